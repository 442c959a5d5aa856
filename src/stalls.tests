import ./fixtures { balloon, four_cores, gb, job, run_of, standard, with_cores }
import ./jobs { RunState }

// A small run is expected to hold 11.5G, a medium one 57.5G and a big one 80.5G.
fn known_methods() -> History {
  var past = History.new()
  for (method, peak_gb) in [("small", 10), ("medium", 50), ("big", 70)] {
    past.learn(method, 10, balloon(peak_gb * gb, peak_gb * gb, 10h))
  }

  past
}

fn idle(id: JobId, idle_for: Duration, state: RunState = :running, evictions: Size = 0) -> Run {
  Run { ..run_of(job(id, "small", evictions: evictions), 10, state: state), idle_for }
}

// Returns each run that's stopped, in order, with the job that it makes way for.
fn stopped(waiting: [Job], take runs: List<Run>) -> List<(JobId, JobId)> {
  var changing = runs, stops = List<(JobId, JobId)>()
  while next_stop(waiting, changing, known_methods(), standard) is some(stop) {
    changing[stop.at].state = :stopping(:stalled(stop.for_job))
    stops.push((changing[stop.at].job.id, stop.for_job))
  }

  stops
}

test "a stalled run is left alone until a job that needs its room runs out of patience" {
  expect stopped([], [idle(1, 9h)]).is_empty()
  expect stopped([job(8, "small", waited: 9h)], [idle(1, 9h)]).is_empty()
  expect stopped([job(8, "big", waited: 59m)], [idle(1, 9h)]).is_empty()
  expect stopped([job(8, "big", waited: 1h), job(9, "small", waited: 1h)], [idle(1, 1h)])
    == [(1, 8)]
}

test "a run that's working or paused stays, and so do the stalled ones beside it" {
  other = each(idle(2, 59m), idle(2, 9h, :paused))
  expect stopped([job(8, "big", waited: 9h)], [idle(1, 9h), other]).is_empty()
}

test "nothing is stopped for a job that's behind one that still couldn't start" {
  waiting = [job(8, "big", waited: 9h), job(9, "medium", waited: 9h)]
  expect stopped(waiting, [idle(1, 9h), idle(2, 0s), idle(3, 0s)]).is_empty()
}

test "the longest stalled go first, and only until the job can start" {
  runs: List<Run> = [idle(1, 2h), idle(2, 5h), idle(3, 2h), idle(4, 3h)]
  expect stopped([job(8, "medium", waited: 1h)], runs) == [(2, 8), (4, 8)]
  expect stopped([job(8, "big", waited: 1h)], runs) == [(2, 8), (4, 8), (1, 8), (3, 8)]
}

test "room that's on its way spares a stalled run" {
  leaving = idle(3, 0s, :stopping(each(:canceled, :evicted, :stalled(8))))
  expect stopped([job(8, "medium", waited: 1h)], [idle(1, 9h), idle(2, 9h), leaving]).is_empty()
}

test "a protected run makes way too, even if only its protection is in the way" {
  waiting = each(job(8, "big", waited: 1h), job(8, "small", waited: 1h, evictions: 2))
  expect stopped([waiting], [idle(1, 1h, evictions: 2)]) == [(1, 8)]
}

test "a stalled run makes way for a job that's out of patience and needs its cores" {
  (cores, waited, makes_way) = each((4, 1h, true), (4, 59m, false), (3, 1h, false))
  stalled = Run { ..idle(1, 1h), job: with_cores(job(1, "small"), cores) }
  stop = next_stop([job(2, "small", waited)], [stalled], known_methods(), four_cores)
  expect (stop is not none) == makes_way
}
