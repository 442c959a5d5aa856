// Every job, and its way from the queue to its end. Nothing here touches the system.
import json { Json }
import ./admission { Verdict }
import ./checkpoints { CheckpointNews }
import ./curve { Memory }
import ./history { History, ProblemSize }
import ./jobs { Activity, Job, JobId, Needs, Run, RunState, UserId }
import ./policy { Policy }
import ./pressure
import ./stall_specs { is_stalled }
import ./stalls

const ended_jobs_kept = 1000

pub type Exit = exited(Int) | killed(Int) | cannot_start(Text)

// What became of a run's command, once all of its processes are gone.
pub type Ending =
  | by_itself(Exit)
  | interrupted  // It ended after it was asked to, so its exit code doesn't show that it finished.
  | leftovers_stopped(Exit)  // It ended by itself, and then what it had left was asked to stop.
  | never_started  // The daemon failed before it gave the word.
  | unknown  // The machine restarted, or the process that was watching it was killed.

pub Ending is Json { is_saved = true }

pub type Outcome =
  | finished(Exit)
  | canceled
  | too_large
  | out_of_time
  | lost
  | stalled(JobId)   // It made way for that job.
  | evicted_stalled  // Its command had ended, or may have, so it wasn't requeued.

pub data EndedJob {
  job: Job,
  outcome: Outcome,
  earlier_exit: Exit? = none,  // how its command had ended, if it had before the run was stopped
}

// An operator is root, or the user that the daemon runs as.
pub data Caller { user: UserId, is_operator: Bool = false }

pub type CancelError = not_active | not_yours

pub type Scheduler {
  pub readonly next_id: JobId = 1,
  pub readonly waiting: List<Job> = [],  // in the order of submission
  pub readonly runs: List<Run> = [],
  pub readonly ended: List<EndedJob> = [],
  pub readonly past: History = History.new(),
}
  // No job is evicted more than twice.
  claim every job in @waiting { job.evictions <= 2 }
  claim every run in @runs {
    run.job.evictions <= if run.state is :stopping(:evicted) { 1 } else { 2 }
  }
  // Only one run at a time can't be evicted, so evicting the others always makes enough room.
  claim @runs.count(run => run.job.evictions >= 2) <= 1
  // The queue is in the order of submission, even after an eviction, so "earlier" means earlier.
  claim every at in 1..@waiting.size { @waiting[at - 1].id < @waiting[at].id }
  // No job waits while it runs.
  // allow(slow-guard): a state is read once, at the start, and few jobs run at a time.
  claim every run in @runs { @waiting.all(job => job.id != run.job.id) }
  // Nor does one run twice at once.
  // allow(slow-guard): few jobs run at a time.
  claim every later in 0..@runs.size {
    every earlier in 0..later { @runs[earlier].job.id != @runs[later].job.id }
  }
  // No new job can get the number of one that's waiting or running.
  claim @waiting.all(job => job.id < @next_id) and @runs.all(run => run.job.id < @next_id)

pub Scheduler is Json

pub fn Scheduler.new() -> Scheduler { Scheduler {} }

pub fn Scheduler.submit(
  edit self,
  owner: UserId,
  method: Str,
  size: ProblemSize,
  take checkpoint: Text?,
  needs: Needs = Needs {},
) -> JobId {
  // The job goes to the back of the queue, under a new number.
  claim result == old @next_id and @next_id == result + 1
  claim @waiting
    == old @waiting + [Job { id: result, owner, method, size, checkpoint: old checkpoint, needs }]
  claim identical(self, Scheduler { ..old self, next_id: @next_id, waiting: @waiting })

  id = @next_id
  @next_id += 1
  @waiting.push(Job { id, owner, method, size, checkpoint, needs })
  id
}

pub fn Scheduler.cancel(edit self, id: JobId, caller: Caller) {
  claim if fails { identical(self, old self) }
  claim if succeeds {
    @waiting.size == (old @waiting).size - 1
      or @runs.any(run => run.job.id == id and run.state is :stopping(:canceled))
  }

  // An ordinary user can't take a colleague's job out of the queue, or change a colleague's run.
  claim every job in old @waiting {
    caller.is_operator or job.owner == caller.user or @waiting.has(job)
  }

  claim @runs.size == (old @runs).size and every at, run in old @runs {
    caller.is_operator or run.job.owner == caller.user or @runs[at] == run
  }

  // No other job is touched, and a job's owner or an operator is never refused.
  claim every job in old @waiting { job.id == id or @waiting.has(job) }
  claim every at, run in old @runs { run.job.id == id or @runs[at] == run }
  claim {
    found = (old @waiting).first_where(job => job.id == id)
      else (old @runs).first_where(run => run.job.id == id)?.job
    succeeds == (found is some(job) and (caller.is_operator or caller.user == job.owner))
  }

  if @waiting.find_where(job => job.id == id) is some(at) {
    if not may_cancel(caller, @waiting[at]) { fail CancelError.not_yours }
    job = @waiting.remove(at)
    @close(EndedJob { job, outcome: :canceled })
    return
  }

  at = @find_run(id) else fail CancelError.not_active
  if not may_cancel(caller, @runs[at].job) { fail CancelError.not_yours }
  @runs[at].state = :stopping(:canceled)
}

fn may_cancel(caller: Caller, job: Job) -> Bool { caller.is_operator or caller.user == job.owner }

pub fn Scheduler.find_run(self, id: JobId) -> Size? { @runs.find_where(run => run.job.id == id) }

pub fn Scheduler.verdicts(self, rules: Policy) -> List<Verdict> {
  admission.review(@waiting, @runs, @past, rules)
}

// Turns the first waiting job that may start into a run, and returns it.
pub fn Scheduler.start_next(edit self, rules: Policy) -> Job? {
  // The first job that's cleared starts, with a fresh run. Nothing else changes.
  claim {
    verdicts = admission.review(old @waiting, old @runs, old @past, rules)
    if verdicts.find_where(verdict => verdict is :ready) is some(at) {
      job = (old @waiting)[at]
      result == job
        and @waiting == (old @waiting).without(at)
        and @runs == old @runs + [Run { job }]
    } else {
      result is none and identical(self, old self)
    }
  }

  claim identical(self, Scheduler { ..old self, waiting: @waiting, runs: @runs })

  // A start never leaves several runs with more cores than there are.
  claim if result is not none and @runs.size > 1 and rules.cores is some(cores) {
    @runs.sum(run => run.job.needs.cores) <= cores
  }

  at = try @verdicts(rules).find_where(verdict => verdict is :ready)
  job = @waiting.remove(at)
  @runs.push(Run { job })
  job
}

// What was seen of one run. `since_asked` is 0 until it has been asked to stop.
pub data Sample {
  held: Memory,
  checkpoint: CheckpointNews = :no_news,
  activity: Activity = :working,
  since_asked: Duration = 0s,
  // for how long after the last sample it had yet to be started or resumed
  held_back: Duration = 0s,
}

// Moves time on by `elapsed`, with a sample for each run, in order.
pub fn Scheduler.observe(edit self, elapsed: Duration, samples: [Sample]) {
  require samples.size == @runs.size

  claim @runs.size == samples.size

  // No run comes nearer to a stall by working or by being paused.
  claim every at, run in old @runs {
    if samples[at].activity is :working {
      @runs[at].idle_for == 0s
    } else if run.state is :paused {
      @runs[at].idle_for == run.idle_for
    }
  }

  // Every waiting job comes that much nearer to the end of its patience, and keeps its place.
  claim @waiting == (old @waiting).map(job => Job { ..job, waited: job.waited + elapsed })

  // Every run is counted with what it was just seen to hold, even if it's paused or stopping. The
  // time counts as work only if it was running, and against its patience only if it was paused.
  claim every at, run in old @runs {
    @runs[at].held == samples[at].held
      and @runs[at].state == run.state
      and @runs[at].job == Job { ..run.job, peak: max(run.job.peak, samples[at].held) }
      and @runs[at].worked == if run.state is :running { run.worked + elapsed } else { run.worked }
      and @runs[at].paused_for
        == if run.state is :paused { run.paused_for + elapsed } else { run.paused_for }
  }

  // A run that does nothing comes that much nearer to a stall.
  claim every at, run in old @runs {
    if run.state is :running and samples[at].activity is :idle {
      @runs[at].idle_for == run.idle_for + elapsed
    }
  }

  // All of its work counts toward its time limit, unless the sample says that it was held back.
  claim every at, run in old @runs {
    @runs[at].held_back
      == if run.state is :running { run.held_back + samples[at].held_back } else { run.held_back }
  }

  // Its grace has run for as long as the sample says.
  claim every at, run in @runs { run.stopping_for == samples[at].since_asked }

  // Work only counts as saved if a checkpoint was seen.
  claim every at, run in old @runs {
    if samples[at].checkpoint is :no_news | :gone | :same {
      @runs[at].checkpointed_at == run.checkpointed_at
    }
  }

  // A checkpoint that's gone saves nothing until a file is back. The same file then saves what it
  // did before, and another saves nothing that was done after its date.
  claim every at, run in old @runs {
    now = @runs[at]
    match samples[at].checkpoint {
      :gone => now.unsaved_work() == now.worked and now.is_checkpoint_gone
      :no_news => now.is_checkpoint_gone == run.is_checkpoint_gone
      :same => now.unsaved_work() == now.worked - run.checkpointed_at
      :written(_) => not now.is_checkpoint_gone
      :put_back(age) => not now.is_checkpoint_gone
        and (now.checkpointed_at == 0s or now.checkpointed_at <= now.worked - age)
    }
  }

  // A run has grown if it's a megabyte above the least that it has held since it last grew.
  claim every at, run in old @runs {
    if samples[at].held >= run.low_mark + (1 << 20) {
      @runs[at].grew_at == @runs[at].worked and @runs[at].low_mark == samples[at].held
    } else {
      @runs[at].grew_at == run.grew_at and @runs[at].low_mark == min(run.low_mark, samples[at].held)
    }
  }

  for edit job in @waiting { job.waited += elapsed }
  for at, sample in samples {
    @runs[at].observe(elapsed, sample.held)
    @runs[at].note_activity(sample.activity, elapsed)
    @runs[at].stopping_for = sample.since_asked
    if @runs[at].state is :running { @runs[at].held_back += sample.held_back }
    @runs[at].note_checkpoint(sample.checkpoint, elapsed)
  }
}

pub fn Scheduler.note_downtime(edit self, time: Duration) {
  for edit run in @runs { run.unwatched += time }
}

// Whether the run at this position has taken this state, and nothing else has changed.
spec fn is_same_but_for_state(
  before: Scheduler,
  after: Scheduler,
  at: Size,
  state: RunState,
) -> Bool {
  at < before.runs.size and is_same_but_for_run(before, after, at, Run { ..before.runs[at], state })
}

// Whether this run has taken the place of the one at this position, and nothing else has changed.
spec fn is_same_but_for_run(before: Scheduler, after: Scheduler, at: Size, run: Run) -> Bool {
  at < before.runs.size
    and after.runs == before.runs.with_item_at(at, run)
    and after.waiting == before.waiting
    and after.ended == before.ended
    and after.next_id == before.next_id
    and identical(after.past, before.past)
}

spec fn has_reached_its_limit(run: Run) -> Bool {
  run.job.needs.time_limit is some(limit) and run.worked - run.held_back >= limit
}

// Stops one run that has reached its time limit, and returns the change. Call it until there's
// none.
pub fn Scheduler.stop_out_of_time(edit self) -> (JobId, RunState)? {
  // No run is stopped before its limit, and one that's already being stopped keeps its reason.
  claim if result is some((id, state)) {
    state is :stopping(:out_of_time) and any at, run in old @runs {
      run.job.id == id
        and has_reached_its_limit(run)
        and run.state is :running | :paused
        and is_same_but_for_state(old self, self, at, state)
    }
  } else {
    identical(self, old self)
  }

  // When it's through, no run goes on past its limit, protected or not.
  claim if result is none {
    every run in @runs { run.state is :stopping(_) or not has_reached_its_limit(run) }
  }

  at = try @runs.find_where(run => not run.is_stopping() and run.time_left() == 0s)
  @runs[at].state = :stopping(:out_of_time)
  (@runs[at].job.id, @runs[at].state)
}

// Makes one change that the runs' memory calls for, and returns it. Call it until there's none.
pub fn Scheduler.relieve(edit self, rules: Policy) -> (JobId, RunState)? {
  // It makes the change that was chosen, and no other. An eviction notes if the run was stalled.
  claim if pressure.next_step(old @runs, rules) is some(step) {
    run = (old @runs)[step.at]
    was_evicted_stalled = step.state is :stopping(:evicted) and is_stalled(run, rules)
    changed = Run { ..run, state: step.state, was_evicted_stalled }
    is_same_but_for_run(old self, self, step.at, changed) and result == (run.job.id, step.state)
  } else {
    result is none and identical(self, old self)
  }

  // When it's through, the runs that aren't being stopped hold at most 95% of the budget.
  claim if result is none {
    @runs.sum(run => if run.state is :running | :paused { run.held } else { 0 }) * 100
      <= rules.budget * 95
  }

  step = try pressure.next_step(@runs, rules)
  edit run = @runs[step.at]
  run.was_evicted_stalled = step.state is :stopping(:evicted) and run.is_stalled(rules)
  run.state = step.state
  (run.job.id, step.state)
}

// Stops one stalled run that's in the way of a waiting job, and returns the change. Call it until
// there's none.
pub fn Scheduler.make_way(edit self, rules: Policy) -> (JobId, RunState)? {
  // Only a stalled run is touched.
  claim @runs.size == (old @runs).size
    and every at, run in old @runs { @runs[at] == run or is_stalled(run, rules) }

  // It stops the run that was chosen, and no other.
  claim if stalls.next_stop(old @waiting, old @runs, old @past, rules) is some(stop) {
    state = RunState.stopping(:stalled(stop.for_job))
    is_same_but_for_state(old self, self, stop.at, state)
      and result == (@runs[stop.at].job.id, state)
  } else {
    result is none and identical(self, old self)
  }

  stop = try stalls.next_stop(@waiting, @runs, @past, rules)
  @runs[stop.at].state = :stopping(:stalled(stop.for_job))
  (@runs[stop.at].job.id, @runs[stop.at].state)
}

// Takes back what `make_way` has just decided, before the run has been signaled.
pub fn Scheduler.undo_make_way(edit self, id: JobId) {
  claim any at, run in old @runs {
    run.job.id == id and is_same_but_for_state(old self, self, at, :running)
  }

  at = @find_run(id) else panic("it was just told to make way")
  @runs[at].state = :running
}

// Ends the run at this position. Returns the job's outcome, or none if it's back in the queue.
pub fn Scheduler.finish(
  edit self,
  at: Size,
  ending: Ending,
  began_with_checkpoint: Bool = false,
) -> Outcome? {
  require at < @runs.size

  // The job is as it was, except that it began with a checkpoint if its first run to start did.
  spec ended = (old @runs)[at]
  spec job = Job {
    ..ended.job,
    began_with_checkpoint: ended.job.began_with_checkpoint
      or (began_with_checkpoint and ended.job.evictions == 0 and ending is not :never_started),
  }

  // What's reported is what happened, and a run whose end nobody saw is never taken for a success.
  claim match (ending, ended.state) {
    (:by_itself(exit), _) => result == :finished(exit)
    (_, :stopping(:canceled)) => result == :canceled
    (_, :stopping(:too_large)) => result == :too_large
    (_, :stopping(:out_of_time)) => result == :out_of_time
    (_, :stopping(:stalled(for_job))) => result == :stalled(for_job)
    (:leftovers_stopped(_) | :unknown, :stopping(:evicted)) if ended.was_evicted_stalled =>
      result == :evicted_stalled
    (_, :stopping(:evicted)) | (:never_started, _) => result is none
    else => result == :lost
  }

  // A job is only run again if it never started, or was evicted before it could finish. If it was
  // evicted as stalled, its command has to be known not to have finished.
  claim if result is none and ending is not :never_started {
    ended.state is :stopping(:evicted)
      and ending is not :by_itself(_)
      and (ending is :interrupted or not ended.was_evicted_stalled)
  }

  // No job is forgotten, and the others stay. This one is on record, or else it's back in the queue
  // as the job that it was, with any eviction counted.
  claim @runs == (old @runs).without(at)
  claim if result is some(outcome) {
    earlier_exit: Exit? = if ending is :leftovers_stopped(exit) { exit } else { none }
    @ended.last() == EndedJob { job, outcome, earlier_exit } and @waiting == old @waiting
  } else {
    evictions = if ending is :never_started { job.evictions } else { job.evictions + 1 }
    any place, queued in @waiting {
      queued == Job { ..job, evictions, worked_before: queued.worked_before }
        and @waiting.without(place) == old @waiting
    }
  }

  // A run teaches, under its own method and size, just if it exited with 0 by itself, the daemon
  // watched nearly all of it, and its job can't have resumed another's calculation.
  claim if ending is :by_itself(:exited(0))
      and ended.unwatched <= ended.worked / 20
      and not job.began_with_checkpoint {
    History.learn(_, job.method, job.size, _) called
  } else {
    identical(@past, old @past)
  }

  var run = @runs.remove(at)

  // After an eviction, the checkpoint that a run finds may be the job's own.
  is_first_run = run.job.evictions == 0 and ending is not :never_started
  if is_first_run and began_with_checkpoint { run.job.began_with_checkpoint = true }

  outcome = outcome_of(run, ending)
  if outcome is some(final) {
    if final is :finished(:exited(0)) { @learn(run) }
    @close(EndedJob {
      job: run.job,
      outcome: final,
      earlier_exit: if ending is :leftovers_stopped(exit) { exit } else { none },
    })
  } else if ending is :never_started {
    @requeue(run.job)
  } else {
    @requeue(Job {
      ..run.job,
      evictions: run.job.evictions + 1,
      worked_before: run.job.worked_before + run.worked,
    })
  }

  outcome
}

fn outcome_of(run: Run, ending: Ending) -> Outcome? {
  if ending is :by_itself(exit) { return :finished(exit) }

  match run.state {
    :stopping(:canceled) => :canceled
    :stopping(:too_large) => :too_large
    :stopping(:out_of_time) => :out_of_time
    :stopping(:stalled(for_job)) => :stalled(for_job)
    // What a command left behind may be its calculation, but not if it had stalled.
    :stopping(:evicted) if run.was_evicted_stalled and ending is :leftovers_stopped(_) | :unknown =>
      :evicted_stalled
    :stopping(:evicted) => none
    // A job that may have run to its end mustn't be started again.
    :running | :paused => if ending is :never_started { none } else { :lost }
  }
}

// The job goes back to its old place, and keeps the time that it has waited.
fn Scheduler.requeue(edit self, take job: Job) {
  proved require job.evictions <= 2 and job.id < @next_id
  proved require @waiting.all(other => other.id != job.id)
    and @runs.all(run => run.job.id != job.id)

  at = @waiting.find_where(other => other.id > job.id) else @waiting.size
  @waiting.insert(at, job)
}

fn Scheduler.close(edit self, take ended: EndedJob) {
  @ended.push(ended)
  if @ended.size > ended_jobs_kept { @ended.remove(0) }
}

fn Scheduler.learn(edit self, run: Run) {
  job = run.job
  if run.unwatched > run.worked / 20 { return }  // Its peak may have been missed.
  if job.began_with_checkpoint { return }        // Its peak may have come before it was submitted.

  // A run that resumed after an eviction shows only the end of the curve.
  has_resumed = job.evictions > 0 and job.checkpoint is not none
  shape = if has_resumed {
    curve.flat(job.peak, job.worked_before + run.worked)
  } else {
    copy run.shape
  }

  @past.learn(job.method, job.size, shape)
}
