// Which runs may be evicted, paused or killed, for the claims alone. It's kept apart from the code
// that it checks, so that one slip can't change both.
part of pressure

spec fn loss(run: Run) -> Duration {
  if run.is_checkpoint_gone { run.worked } else { run.worked - run.checkpointed_at }
}

// Stalled runs are the cheapest to evict, longest stalled first. The rest cost what they'd lose.
spec fn costs_no_more(run: Run, other: Run, rules: Policy) -> Bool {
  if is_stalled(other, rules) {
    is_stalled(run, rules) and run.idle_for >= other.idle_for
  } else {
    is_stalled(run, rules) or loss(run) <= loss(other)
  }
}

spec fn is_evictable(run: Run) -> Bool {
  run.state is :running | :paused and run.job.evictions < 2 and run.held > 0
}

// The memory of the runs that are going or paused.
spec fn staying(runs: [Run]) -> Int {
  runs.sum(run => if run.state is :running | :paused { run.held } else { 0 })
}

spec fn held_by_stalled(runs: [Run], rules: Policy) -> Int {
  runs.sum(run => if is_stalled(run, rules) and run.job.evictions < 2 { run.held } else { 0 })
}

// Whether evicting this run and all that cost no more than it does gets down to 95%.
spec fn suffices(last: Run, runs: [Run], rules: Policy) -> Bool {
  freed = runs.sum(run => if is_evictable(run) and costs_no_more(run, last, rules) {
    run.held
  } else {
    0
  })

  is_evictable(last) and (staying(runs) - freed) * 100 <= rules.budget * 95
}

spec fn is_cheapest_that_suffices(victim: Run, rivals: [Run], runs: [Run], rules: Policy) -> Bool {
  suffices(victim, runs, rules) and every rival in rivals {
    if suffices(rival, runs, rules) {
      costs_no_more(victim, rival, rules)
        and (rival.held <= victim.held or not costs_no_more(rival, victim, rules))
    }
  }
}

// It has grown within five samples' worth of work, and hasn't stalled since.
spec fn is_pausable(run: Run, rules: Policy) -> Bool {
  run.state is :running
    and run.grew_at is some(grew_at)
    and run.worked - grew_at < rules.interval * 5
    and not is_stalled(run, rules)
    and run.job.evictions < 2
    and run.paused_for < rules.patience
}

spec fn is_cheapest_to_pause(run: Run, rivals: [Run], rules: Policy) -> Bool {
  is_pausable(run, rules) and every rival in rivals {
    if is_pausable(rival, rules) { loss(run) <= loss(rival) }
  }
}

pub spec fn is_due_to_be_killed(run: Run, runs: [Run], rules: Policy) -> Bool {
  run.state is :stopping(_)
    and (run.stopping_for >= rules.grace or runs.sum(each => each.held) > rules.budget)
}
