// The operator's settings, and the lines that they draw across the budget.
import time { Milliseconds }
import ./curve { Memory }

pub type Cores = Int where it >= 1, "has to be above zero"
pub type TimeLimit = Milliseconds where it > 0s, "has to be above zero"

pub data Policy {
  budget: Memory,
  patience: Duration = 1h,  // how long a job may be overtaken, and how long one run may be paused
  grace: Duration = 30s,  // between asking a job to stop and killing it
  interval: Duration = 1s,  // between samples
  stall_after: Duration = 1h,  // how long a run may be idle before it counts as stalled
  cores: Cores? = none,  // how many there are to share, if they limit what starts
  time_limit: TimeLimit? = none,  // for a job that's submitted without one
}

// Jobs start only if they're predicted to stay under this together, and resume only under it.
pub fn Policy.start_line(self) -> Memory { @budget * 85 / 100 }

// Above this, growing jobs are paused.
pub fn Policy.pause_line(self) -> Memory { @budget * 90 / 100 }

// Above this, jobs are evicted. The rest of the budget is for what they allocate while they stop.
pub fn Policy.evict_line(self) -> Memory { @budget * 95 / 100 }

// What a job is assumed to need if nothing has been learned from its method. Two such jobs can run
// together.
pub fn Policy.guess(self) -> Memory { @budget * 40 / 100 }
