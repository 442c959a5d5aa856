// Why there is always a run to evict, and why it's a stalled one whenever those would do.
part of pressure

// If no run is too large by itself, and only one is protected, then evicting all the rest will do.
proof fn some_eviction_suffices(runs: [Run], rules: Policy) {
  claim if runs.count(run => run.job.evictions >= 2) <= 1
      and runs.all(run => run.state is :stopping(_) or run.held * 100 <= rules.budget * 95)
      and staying(runs) * 100 > rules.budget * 95 {
    any run in runs { suffices(run, runs, rules) }
  }

  limit = rules.budget * 95 / 100
  if runs.count(run => run.job.evictions >= 2) <= 1
      and runs.all(run => run.state is :stopping(_) or run.held <= limit) {
    only_protected_stay(runs, limit)
    if costliest(runs, rules) is some(last) {
      prove runs.sum(run => if is_evictable(run) and costs_no_more(run, last, rules) {
        run.held
      } else {
        0
      }) == evictable(runs)

      prove suffices(last, runs, rules)
    } else {
      prove evictable(runs) == 0
    }
  }
}

// If the stalled runs could free enough, the last of them would suffice, and be the cheaper victim.
proof fn stalled_runs_go_first(victim: Run, runs: [Run], rules: Policy) {
  require is_cheapest_that_suffices(victim, runs, runs, rules)
  require staying(runs) * 100 > rules.budget * 95

  claim is_stalled(victim, rules)
    or (staying(runs) - held_by_stalled(runs, rules)) * 100 > rules.budget * 95

  if costliest(runs.filter(run => is_stalled(run, rules)), rules) is some(last) {
    prove runs.has(last) and is_stalled(last, rules)
    prove is_stalled(victim, rules) or not suffices(last, runs, rules)
  } else {
    prove held_by_stalled(runs, rules) == 0
  }
}

spec fn evictable(runs: [Run]) -> Int {
  runs.sum(run => if is_evictable(run) { run.held } else { 0 })
}

spec fn costliest(runs: [Run], rules: Policy) -> Run? {
  claim if result is some(found) {
    runs.has(found) and is_evictable(found) and every run in runs {
      if is_evictable(run) { costs_no_more(run, found, rules) }
    }
  } else {
    every run in runs { not is_evictable(run) }
  }

  last = try runs.last()
  earlier = costliest(runs[..runs.size - 1], rules)
  if not is_evictable(last) or (earlier is some(other) and costs_no_more(last, other, rules)) {
    earlier
  } else {
    last
  }
}

proof fn only_protected_stay(runs: [Run], limit: Int) {
  require limit >= 0 and runs.all(run => run.state is :stopping(_) or run.held <= limit)

  claim if runs.count(run => run.job.evictions >= 2) == 0 { staying(runs) == evictable(runs) }
  claim if runs.count(run => run.job.evictions >= 2) == 1 {
    staying(runs) - evictable(runs) <= limit
  }

  if runs.size > 0 { only_protected_stay(runs[..runs.size - 1], limit) }
}
