import ./fixtures { balloon, declaring, four_cores, gb, job, run_of, standard, with_cores }
import ./jobs { RunState }
import ./policy { Cores }

fn known_methods() -> History {
  var past = History.new()
  past.learn("ccsd", 10, balloon(5 * gb, 60 * gb, 8h))
  past.learn("quick", 10, balloon(40 * gb, 40 * gb, 1h))
  past.learn("slow", 10, balloon(40 * gb, 40 * gb, 20h))
  past.learn("tiny", 10, balloon(gb, gb, 1h))
  past.learn("huge", 10, balloon(90 * gb, 90 * gb, 1h))
  past
}

fn verdicts(waiting: [Job], runs: [Run]) -> List<Verdict> {
  review(waiting, runs, known_methods(), standard)
}

test "a job may use the room that another won't need until it's over" {
  small_for_now = run_of(job(1, "ccsd"), 5, worked: 1h)
  [quick, :no_room(slow)] = verdicts([job(2, "quick"), job(3, "slow")], [small_for_now]) else {
    panic("the slow job would meet the balloon")
  }

  expect quick == :ready
  expect 2h < slow.after < 5h and slow.taken == 69 * gb
}

test "a run that's paused, early or overdue is expected to reach its peak and stay there" {
  run = each(
    run_of(job(1, "ccsd"), 5, worked: 1h, state: :paused),
    run_of(job(1, "ccsd"), 20, worked: 1h),
    run_of(job(1, "ccsd"), 5, worked: 20h),
  )
  expect verdicts([job(2, "quick")], [run])[0] is :no_room(Shortage { after: 0s, .. })
}

test "a run's memory counts whatever its state" {
  state = each(RunState.running, :paused, :stopping(:evicted))
  expect verdicts([job(2, "tiny")], [run_of(job(1, "tiny"), 84, state: state)])[0] is :no_room(_)
  expect verdicts([job(2, "tiny")], [run_of(job(1, "tiny"), 83, state: state)])[0] is :ready
}

test "only two unfamiliar jobs run together, even while they're small" {
  expect verdicts([job(2)], [run_of(job(1), 0)])[0] is :ready
  expect verdicts([job(3)], [run_of(job(1), 0), run_of(job(2), 0)])[0] is :no_room(_)
}

test "small jobs overtake a big one until its patience runs out" {
  runs = [run_of(job(1, "tiny"), 1, worked: 1m)]
  expect verdicts([job(2, "huge", waited: 59m), job(3, "tiny")], runs)[1] == :ready
  expect verdicts([job(2, "huge", waited: 1h), job(3, "tiny")], runs)[1] == :behind(2)
}

test "a job that's predicted not to fit at all still runs alone" {
  expect verdicts([job(1, "huge")], [])[0] == :ready
}

test "protected jobs take turns, without holding up the others" {
  waiting = [job(2, "tiny", waited: 5h, evictions: 2), job(3, "tiny")]
  expect verdicts(waiting, [run_of(job(1, "tiny", evictions: 2), 1)])
    == [:after_protected(1), :ready]
}

test "a protected job that's out of patience isn't overtaken while it waits for a stalled one" {
  state = each(RunState.running, :stopping(:stalled(2)))
  stalled = Run { ..run_of(job(1, "tiny", evictions: 2), 1, state: state), idle_for: 1h }
  (waited, next) = each((59m, Verdict.ready), (1h, Verdict.behind(2)))
  expect verdicts([job(2, "tiny", waited, evictions: 2), job(3, "tiny")], [stalled])
    == [:after_protected(1), next]
}

fn tiny(id: JobId, cores: Cores, waited: Duration = 0s) -> Job {
  with_cores(job(id, "tiny", waited), cores)
}

test "a run's cores count whatever its state, but only if the daemon was given a number" {
  runs = [run_of(tiny(1, 3), 1, state: each(RunState.running, :paused, :stopping(:canceled)))]
  waiting = [tiny(2, 2), tiny(3, 1)]
  expect review(waiting, runs, known_methods(), four_cores) == [:no_cores, :ready]
  expect verdicts(waiting, runs) == [:ready, :ready]
}

test "a job that's short of cores isn't overtaken once its patience has run out" {
  waiting = [tiny(2, 2, waited: 1h), tiny(3, 1)]
  expect review(waiting, [run_of(tiny(1, 3), 1)], known_methods(), four_cores)
    == [:no_cores, :behind(2)]
}

test "a job that needs more cores than there are runs alone" {
  wide = tiny(1, each(5, Int.max_value()))
  expect review([wide], [], known_methods(), four_cores) == [:ready]
  expect review([wide], [run_of(tiny(2, 1), 1)], known_methods(), four_cores) == [:no_cores]
  expect review([tiny(2, 1)], [run_of(wide, 1)], known_methods(), four_cores) == [:no_cores]
}

test "a run counts at what it declared, or at what it holds if that's more" {
  (declared_gb, held_gb, has_room) =
    each((80, 1, true), (81, 1, false), (5, 80, true), (5, 81, false))
  run = run_of(declaring(job(1), declared_gb), held_gb)
  expect (verdicts([declaring(job(2), 5)], [run])[0] is :ready) == has_room
}

test "the room that's kept for a protected job isn't given away when a hung one runs out of time" {
  hung = run_of(job(1, "tiny", evictions: 2), 1, state: :stopping(:out_of_time))
  expect verdicts([job(2, "tiny", 1h, evictions: 2), job(3, "tiny")], [hung])
    == [:after_protected(1), :behind(2)]
}
