// A job, and one attempt to run it. Times are totals and not dates, so setting the clock can't
// disturb them.
import json { Json }
import time { Milliseconds }
import ./checkpoints { CheckpointNews }
import ./curve { Curve, Memory }
import ./history { Forecast, History, ProblemSize }
import ./policy { Cores, Policy, TimeLimit }

pub const max_evictions = 2

// Smaller changes than this are the noise of a process at rest.
const least_growth = 1 << 20

// A job still counts as growing for this many samples after it last grew.
const growth_samples = 5

// An evicted job was cut short, so it would probably have grown further.
const outgrown_margin = 1.25

pub type JobId = Int
pub type UserId = Int

// What a job was submitted as needing.
pub data Needs {
  cores: Cores = 1,
  memory: Memory? = none,         // the peak that its owner expects, which is no limit
  time_limit: TimeLimit? = none,  // on the working time of each run
}

pub data Job {
  id: JobId,
  owner: UserId,
  method: Text,
  size: ProblemSize,
  checkpoint: Text? = none,  // an absolute path
  needs: Needs = Needs {},
  waited: Milliseconds = 0s,
  evictions: Size = 0,
  worked_before: Milliseconds = 0s,  // in the runs that were evicted
  peak: Memory = 0,                  // over all of its runs
  // Its first run may have resumed from one. Set as that ends.
  began_with_checkpoint: Bool = false,
}

pub Job is Json

// A protected job is never paused or evicted again.
pub fn Job.is_protected(self) -> Bool { @evictions >= max_evictions }

pub fn Job.forecast(self, past: History, rules: Policy) -> Forecast {
  // No job is expected to peak below what it declared, or below what an eviction has shown.
  claim if @needs.memory is some(declared) { result.peak() >= declared }
  claim if @evictions > 0 { result.peak() >= curve.scale(@peak, 1.25) }

  // Until then, a declared peak gets no margin, and only gives way to a higher one that was
  // learned.
  claim if @needs.memory is some(declared) and @evictions == 0 {
    result == :declared(declared) or (result is :learned(shape) and shape.peak() > declared)
  }

  // Declaring too little never hides what has been learned.
  claim if past.forecast(@method, @size, rules.guess()) is :learned(shape) {
    result.peak() >= shape.peak()
  }

  var usual = past.forecast(@method, @size, rules.guess())
  if @needs.memory is some(declared) and not (usual is :learned(_) and usual.peak() > declared) {
    usual = :declared(declared)
  }

  if @evictions == 0 { return usual }

  outgrown = curve.scale(@peak, outgrown_margin)
  if usual is :declared(peak) and peak >= outgrown { return usual }
  :outgrown(max(usual.peak(), outgrown))
}

pub type StopReason =
  | evicted
  | canceled
  | too_large
  | out_of_time
  | stalled(JobId)  // It's making way for that job.

pub type RunState = running | paused | stopping(StopReason)

// What a run's processes did between two samples.
pub type Activity =
  | working
  | idle
  | held_up  // They didn't work, but were stopped or hadn't started, so perhaps they couldn't.

pub data Run {
  job: Job,
  state: RunState = :running,
  held: Memory = 0,
  shape: Curve = Curve.new(),
  worked: Milliseconds = 0s,
  // the part of `worked` in which it had yet to be started or resumed
  held_back: Milliseconds = 0s,
  paused_for: Milliseconds = 0s,
  stopping_for: Milliseconds = 0s,  // since its processes were first asked to stop
  unwatched: Milliseconds = 0s,     // while the daemon was down or held up
  idle_for: Milliseconds = 0s,      // since it last used a processor, without pauses
  // `idle_for` doesn't show this, since a run may work as it stops.
  was_evicted_stalled: Bool = false,
  // These two are values that `worked` has had.
  checkpointed_at: Milliseconds = 0s,
  grew_at: Milliseconds? = none,
  is_checkpoint_gone: Bool = false,  // `checkpointed_at` is kept, since the file may come back.
  // The least that it has held since it last grew, so that slow growth adds up and is noticed.
  low_mark: Memory = 0,
}

pub Run is Json

// Takes in a sample, `elapsed` after the last one.
pub fn Run.observe(edit self, elapsed: Duration, held: Memory) {
  match @state {
    :running => @worked += elapsed
    :paused => @paused_for += elapsed
    :stopping(_) => {}
  }

  if held >= @low_mark + least_growth {
    @grew_at = @worked
    @low_mark = held
  }

  @low_mark = min(@low_mark, held)
  @held = held
  @job.peak = max(@job.peak, held)
  @shape.record(@worked, held)
}

// Notes what its processes did in the `elapsed` since the last sample.
pub fn Run.note_activity(edit self, activity: Activity, elapsed: Duration) {
  // Work ends a stall, and neither a pause nor a stopped process brings one any nearer.
  claim if activity is :working { @idle_for == 0s }
  claim if activity is :held_up or (activity is :idle and @state is :paused) {
    @idle_for == old @idle_for
  }

  match activity {
    :working => @idle_for = 0s
    :idle => if @state is :running { @idle_for += elapsed }
    :held_up => {}
  }
}

// Notes what became of its checkpoint in the `elapsed` since the last sample.
pub fn Run.note_checkpoint(edit self, news: CheckpointNews, elapsed: Duration) {
  match news {
    :no_news => return
    :gone | :same => {}
    // A file's date can be wrong, so it's only trusted to place a write within that time.
    :written(age) => @checkpointed_at = max(@checkpointed_at, @worked - max(min(age, elapsed), 0s))
    :put_back(age) => @checkpointed_at = max(@worked - max(age, 0s), 0s)
  }

  @is_checkpoint_gone = news is :gone
}

// The working time that an eviction would waste.
pub fn Run.unsaved_work(self) -> Duration {
  if @is_checkpoint_gone { @worked } else { @worked - @checkpointed_at }
}

// A stalled run isn't growing, however lately it grew. Pausing it would only hide its stall.
pub fn Run.is_growing(self, rules: Policy) -> Bool {
  @grew_at is some(at) and @worked - at < rules.interval * growth_samples and not @is_stalled(rules)
}

pub fn Run.is_stalled(self, rules: Policy) -> Bool {
  @state is :running and @idle_for >= rules.stall_after
}

pub fn Run.is_stalled_or_making_way(self, rules: Policy) -> Bool {
  @is_stalled(rules) or @state is :stopping(:stalled(_))
}

// Returns none if it has no time limit.
pub fn Run.time_left(self) -> Duration? {
  limit = try @job.needs.time_limit
  max(limit - (@worked - @held_back), 0s)
}

pub fn Run.is_stopping(self) -> Bool { @state is :stopping(_) }

// Counts every run, since one that's paused or has been told to stop still has all of its memory.
pub fn total_held(runs: [Run]) -> Int { runs.sum(run => run.held) }

// Every run keeps its cores too. A job may ask for any number, so an Int can't hold the total.
pub fn booked_cores(runs: [Run]) -> i128 { runs.sum(run => i128(run.job.needs.cores)) }
