import ./fixtures { balloon, declaring, gb, job, run_of, standard }

test "time that's spent paused isn't work" {
  var run = Run { job: job(1) }
  run.observe(10m, gb)
  run.state = :paused
  run.observe(1h, gb)
  expect run.unsaved_work() == 10m and run.paused_for == 1h
}

test "a checkpoint saves the work before it, whatever date the file has" {
  (age, unsaved) = each((20s, 20s), (-24h, 0s), (24h, 1m))
  var run = run_of(job(1), 1, worked: 5h)
  run.note_checkpoint(:written(age), elapsed: 1m)
  expect run.unsaved_work() == unsaved
}

test "slow growth is noticed, and a stall ends it" {
  var run = run_of(job(1), 1)
  run.observe(1s, gb + 600_000)
  expect not run.is_growing(standard)
  run.observe(1s, gb + 1_200_000)
  expect run.is_growing(standard)
  for _ in 0..5 { run.observe(1s, gb + 1_200_000) }
  expect not run.is_growing(standard)
}

test "a run is stalled after an hour without processor time, and until it works again" {
  var run = run_of(job(1), 1)
  run.note_activity(:idle, 1h - 1ms)
  expect not run.is_stalled(standard)
  run.note_activity(:idle, 1ms)
  expect run.is_stalled(standard)
  run.note_activity(:working, 1s)
  run.note_activity(:idle, 59m)
  expect not run.is_stalled(standard)
}

test "time that's spent paused or stopped doesn't count toward a stall" {
  (state, activity) = each((RunState.paused, Activity.idle), (RunState.running, Activity.held_up))
  var run = run_of(job(1), 1)
  run.note_activity(:idle, 30m)
  run.state = state
  run.note_activity(activity, 5h)
  expect not run.is_stalled(standard)
  run.state = :running
  expect not run.is_stalled(standard)
  run.note_activity(:idle, 30m)
  expect run.is_stalled(standard)
}

test "an evicted job is expected to need more than it reached" {
  evicted = Job { ..job(1, evictions: 1), peak: 60 * gb }
  expect evicted.forecast(History.new(), standard) == :outgrown(75 * gb)
}

// At size 10, it's predicted to need 23G.
fn with_ccsd_known() -> History {
  var past = History.new()
  past.learn("ccsd", 10, balloon(2 * gb, 20 * gb, 1h))
  past
}

test "a declared peak replaces a guess, an extrapolation or a prediction that's no higher" {
  (method, size, declared_gb) = each(
    ("new", 10, 5),
    ("new", 10, 50),
    ("ccsd", 20, 25),
    ("ccsd", 5, 5),
    ("ccsd", 10, 23),
    ("ccsd", 10, 30),
  )
  declared = Job { ..declaring(job(1, method), declared_gb), size }
  expect declared.forecast(with_ccsd_known(), standard) == :declared(declared_gb * gb)
}

test "a prediction within the known sizes stands if its peak is above the declared one" {
  expect declaring(job(1, "ccsd"), 5).forecast(with_ccsd_known(), standard)
    == job(1, "ccsd").forecast(with_ccsd_known(), standard)
}

test "an evicted job is expected to need what it declared, and a quarter more than it reached" {
  (method, declared_gb, reached_gb, expected) = each(
    ("new", 5, 20, Forecast.outgrown(25 * gb)),
    ("new", 28, 20, Forecast.declared(28 * gb)),
    ("ccsd", 5, 8, Forecast.outgrown(23 * gb)),
  )
  evicted = Job { ..declaring(job(1, method, evictions: 1), declared_gb), peak: reached_gb * gb }
  expect evicted.forecast(with_ccsd_known(), standard) == expected
}
