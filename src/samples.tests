// Jobs for the other tests.
import ./curve { Curve }
import ./jobs { Job, JobId, Run, RunState }
import ./policy { Policy }

pub const gb = 1 << 30

// With this budget, a number of gigabytes is also a percentage.
pub const standard = Policy { budget: 100 * gb }

pub fn job(id: JobId, method: Str = "new", waited: Duration = 0s, evictions: Size = 0) -> Job {
  Job { id, owner: 1000, method, size: 10, waited, evictions }
}

pub fn run_of(
  take started: Job,
  held_gb: Int,
  worked: Duration = 1h,
  state: RunState = :running,
) -> Run {
  Run { job: started, state, held: held_gb * gb, low_mark: held_gb * gb, worked }
}

// Holds `base_gb` for the first three quarters of its time, and then `peak_gb`.
pub fn balloon(base_gb: Int, peak_gb: Int, length: Duration) -> Curve {
  var shape = Curve.new()
  for step in 0..=100 {
    held_gb = if step < 75 { base_gb } else { peak_gb }
    shape.record(length * step / 100, held_gb * gb)
  }

  shape
}
