// Decides what happens to the runs when memory gets tight.
import ./jobs { Run, RunState, total_held }
import ./policy { Policy }

// The run at this position is to change its state.
pub data Step { at: Size, state: RunState }

// Returns the most urgent change, if one is needed. Make it and ask again, until there's none.
pub fn next_step(runs: [Run], rules: Policy) -> Step? {
  if find_too_large(runs, rules) is some(at) { return Step { at, state: :stopping(:too_large) } }
  if find_victim(runs, rules) is some(at) { return Step { at, state: :stopping(:evicted) } }
  if find_to_resume(runs, rules) is some(at) { return Step { at, state: :running } }
  if find_to_pause(runs, rules) is some(at) { return Step { at, state: :paused } }
  none
}

// A run that has been asked to stop is killed when its grace is over, or the budget is spent.
pub fn must_kill(run: Run, held_by_all: Int, rules: Policy) -> Bool {
  run.is_stopping() and (run.stopping_for >= rules.grace or held_by_all > rules.budget)
}

// Such a job wouldn't fit even alone, so there's no use in evicting others or in requeuing it.
fn find_too_large(runs: [Run], rules: Policy) -> Size? {
  runs.find_where(run => not run.is_stopping() and run.held > rules.evict_line())
}

fn can_evict(run: Run) -> Bool {
  not run.is_stopping() and not run.job.is_protected() and run.held > 0
}

// Returns the cheapest run that frees enough when it goes with all the cheaper ones. Choosing it
// first spares any of those that turn out not to be needed.
fn find_victim(runs: [Run], rules: Policy) -> Size? {
  // Memory that's already on its way out mustn't cost a second job its work.
  excess = runs.sum(run => if run.is_stopping() { 0 } else { run.held }) - rules.evict_line()
  if excess <= 0 { return none }

  var victim: Size? = none
  for at, run in runs {
    if not can_evict(run) or freed_up_to(runs, run.unsaved_work()) < excess { continue }
    if victim is some(best) and not is_better_victim(run, runs[best]) { continue }
    victim = at
  }

  victim
}

fn freed_up_to(runs: [Run], cost: Duration) -> Int {
  runs.sum(run => if can_evict(run) and run.unsaved_work() <= cost { run.held } else { 0 })
}

fn is_better_victim(run: Run, other: Run) -> Bool {
  run.unsaved_work() < other.unsaved_work()
    or (run.unsaved_work() == other.unsaved_work() and run.held > other.held)
}

// A pause frees nothing. It only buys time for another run to end, so one is always left going,
// and the one with the most to lose is the last to be paused.
fn find_to_pause(runs: [Run], rules: Policy) -> Size? {
  if total_held(runs) <= rules.pause_line() { return none }
  if runs.count(run => run.state is not :paused) < 2 { return none }

  var cheapest: Size? = none
  for at, run in runs {
    if run.state is not :running or not run.is_growing(rules) { continue }
    if run.job.is_protected() or run.paused_for >= rules.patience { continue }
    if cheapest is some(best) and runs[best].unsaved_work() <= run.unsaved_work() { continue }
    cheapest = at
  }

  cheapest
}

fn find_to_resume(runs: [Run], rules: Policy) -> Size? {
  // The run that it's waiting for may have stalled, so a pause can't be open-ended.
  out_of_patience =
    runs.find_where(run => run.state is :paused and run.paused_for >= rules.patience)
  if out_of_patience is some(at) { return at }
  if total_held(runs) <= rules.start_line() { return runs.find_where(run => run.state is :paused) }
  if runs.all(run => run.state is :paused) {
    runs.find_max_by(run => run.unsaved_work())
  } else {
    none
  }
}
