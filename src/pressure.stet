// Decides what happens to the runs when memory gets tight.
part pressure_specs, proofs/pressure

import ./jobs { Run, RunState, total_held }
import ./policy { Policy }
import ./stall_specs { is_stalled }

// The run at this position is to change its state.
pub data Step { at: Size, state: RunState }

// Returns the most urgent change, if one is needed. Make it and ask again, until there's none.
pub fn next_step(runs: [Run], rules: Policy) -> Step? {
  claim if result is some(step) {
    step.at < runs.size and runs[step.at].state is not :stopping(_)
  }

  // Nobody is evicted a third time, or while there's room, not even a stalled run.
  claim if result is some(step) and step.state is :stopping(:evicted) {
    runs[step.at].job.evictions < 2 and staying(runs) * 100 > rules.budget * 95
  }

  // No cheaper run could have gone instead, even with all those that are cheaper than it. Of two
  // that cost the same, the larger goes.
  claim if result is some(step) and step.state is :stopping(:evicted) {
    is_cheapest_that_suffices(runs[step.at], runs, runs, rules)
  }

  // No working or paused run loses its work while the stalled ones that can go would free enough.
  claim if result is some(step)
      and step.state is :stopping(:evicted)
      and not is_stalled(runs[step.at], rules) {
    (staying(runs) - held_by_stalled(runs, rules)) * 100 > rules.budget * 95
  }

  // A pause never hits a protected job, one whose patience is used up, or the last one going.
  claim if result is some(step) and step.state is :paused {
    runs[step.at].job.evictions < 2
      and runs[step.at].paused_for < rules.patience
      and runs.count(run => run.state is not :paused) >= 2
  }

  // Nobody is left paused for too long, or with nothing to wait for.
  claim if result is none {
    runs.all(run => run.state is not :paused or run.paused_for < rules.patience)
      and (runs.is_empty() or runs.any(run => run.state is not :paused))
  }

  // Enough is evicted: the runs that stay hold at most 95% of the budget. It takes two protected
  // runs to make that impossible, and a Scheduler never has two.
  claim if result is none and runs.count(run => run.job.evictions >= 2) <= 1 {
    staying(runs) * 100 <= rules.budget * 95
  }

  // Over 90%, every growing run that may be paused is, until it's the last one going.
  claim if result is none
      and runs.sum(run => run.held) * 100 > rules.budget * 90
      and runs.count(run => run.state is not :paused) >= 2 {
    runs.all(run => not is_pausable(run, rules))
  }

  // Nothing else is paused, and the one with the least to lose goes first.
  claim if result is some(step) and step.state is :paused {
    runs.sum(run => run.held) * 100 > rules.budget * 90
      and is_cheapest_to_pause(runs[step.at], runs, rules)
  }

  // Paused runs resume at 85%. Above that, one only resumes if it has been paused for too long, or
  // nothing else is going.
  claim if result is none and runs.sum(run => run.held) * 100 <= rules.budget * 85 {
    runs.all(run => run.state is not :paused)
  }

  claim if result is some(step) and step.state is :running {
    runs[step.at].state is :paused
      and (runs.sum(run => run.held) * 100 <= rules.budget * 85
        or runs[step.at].paused_for >= rules.patience
        or runs.all(run => run.state is :paused))
  }

  // Pressure only ends a job for good if it's over 95% by itself, and nobody is evicted for one.
  claim if result is some(step) and step.state is :stopping(reason) {
    if reason is :evicted {
      runs.all(run => run.state is :stopping(_) or run.held * 100 <= rules.budget * 95)
    } else {
      reason is :too_large and runs[step.at].held * 100 > rules.budget * 95
    }
  }

  if find_too_large(runs, rules) is some(at) { return Step { at, state: :stopping(:too_large) } }
  if find_victim(runs, rules) is some(at) {
    proof stalled_runs_go_first(runs[at], runs, rules)
    return Step { at, state: :stopping(:evicted) }
  }

  proof some_eviction_suffices(runs, rules)
  if find_to_resume(runs, rules) is some(at) { return Step { at, state: :running } }
  if find_to_pause(runs, rules) is some(at) { return Step { at, state: :paused } }
  none
}

// A run that has been asked to stop is killed when its grace is over, or the budget is spent.
pub fn must_kill(run: Run, held_by_all: Int, rules: Policy) -> Bool {
  run.is_stopping() and (run.stopping_for >= rules.grace or held_by_all > rules.budget)
}

// Such a job wouldn't fit even alone, so there's no use in evicting others or in requeuing it.
fn find_too_large(runs: [Run], rules: Policy) -> Size? {
  runs.find_where(run => not run.is_stopping() and run.held > rules.evict_line())
}

fn can_evict(run: Run) -> Bool {
  not run.is_stopping() and not run.job.is_protected() and run.held > 0
}

// Returns the cheapest run that frees enough when it goes with all the cheaper ones. Choosing it
// first spares any of those that turn out not to be needed.
fn find_victim(runs: [Run], rules: Policy) -> Size? {
  claim if result is some(at) {
    at < runs.size and is_evictable(runs[at]) and staying(runs) > rules.evict_line()
  }

  claim if result is some(at) { is_cheapest_that_suffices(runs[at], runs, runs, rules) }

  claim if result is none and staying(runs) > rules.evict_line() {
    every run in runs { not suffices(run, runs, rules) }
  }

  // Memory that's already on its way out mustn't cost a second job its work.
  excess = runs.sum(run => if run.is_stopping() { 0 } else { run.held }) - rules.evict_line()
  if excess <= 0 { return none }

  var victim: Size? = none
  for at, run in runs {
    invariant if victim is some(best) {
      best < at
        and is_evictable(runs[best])
        and is_cheapest_that_suffices(runs[best], runs[..at], runs, rules)
    } else {
      every other in runs[..at] { not suffices(other, runs, rules) }
    }

    if not can_evict(run) or freed_up_to(run, runs, rules) < excess { continue }
    if victim is some(best) and not is_better_victim(run, runs[best], rules) { continue }
    victim = at
  }

  victim
}

// A stalled run isn't going to finish, so it has no work to lose, whatever its checkpoint.
fn is_cheaper(run: Run, other: Run, rules: Policy) -> Bool {
  match (run.is_stalled(rules), other.is_stalled(rules)) {
    (true, true) => run.idle_for > other.idle_for
    (true, false) => true
    (false, true) => false
    (false, false) => run.unsaved_work() < other.unsaved_work()
  }
}

fn freed_up_to(last: Run, runs: [Run], rules: Policy) -> Int {
  runs.sum(run => if can_evict(run) and not is_cheaper(last, run, rules) { run.held } else { 0 })
}

fn is_better_victim(run: Run, other: Run, rules: Policy) -> Bool {
  is_cheaper(run, other, rules) or (not is_cheaper(other, run, rules) and run.held > other.held)
}

// A pause frees nothing. It only buys time for another run to end, so one is always left going,
// and the one with the most to lose is the last to be paused.
fn find_to_pause(runs: [Run], rules: Policy) -> Size? {
  spec is_called_for = runs.sum(run => run.held) * 100 > rules.budget * 90
    and runs.count(run => run.state is not :paused) >= 2
  claim if result is some(at) {
    is_called_for and at < runs.size and is_cheapest_to_pause(runs[at], runs, rules)
  } else {
    not is_called_for or every run in runs { not is_pausable(run, rules) }
  }

  if total_held(runs) <= rules.pause_line() { return none }
  if runs.count(run => run.state is not :paused) < 2 { return none }

  var cheapest: Size? = none
  for at, run in runs {
    invariant if cheapest is some(best) {
      best < at and is_cheapest_to_pause(runs[best], runs[..at], rules)
    } else {
      every other in runs[..at] { not is_pausable(other, rules) }
    }

    if run.state is not :running or not run.is_growing(rules) { continue }
    if run.job.is_protected() or run.paused_for >= rules.patience { continue }
    if cheapest is some(best) and runs[best].unsaved_work() <= run.unsaved_work() { continue }
    cheapest = at
  }

  cheapest
}

fn find_to_resume(runs: [Run], rules: Policy) -> Size? {
  // The run that it's waiting for may have stalled, so a pause can't be open-ended.
  out_of_patience =
    runs.find_where(run => run.state is :paused and run.paused_for >= rules.patience)
  if out_of_patience is some(at) { return at }
  if total_held(runs) <= rules.start_line() { return runs.find_where(run => run.state is :paused) }
  if runs.all(run => run.state is :paused) {
    runs.find_max_by(run => run.unsaved_work())
  } else {
    none
  }
}
