import ./fixtures { gb, standard }

const ann = Caller { user: 1000 }
const success = Ending.by_itself(:exited(0))

fn with_two_running() -> Scheduler {
  var queue = Scheduler.new()
  for _ in 0..3 { _ = queue.submit(ann.user, "ccsd", 10, "/scratch/chk") }
  while queue.start_next(standard) is not none {}
  queue
}

// Job 2 has just written a checkpoint, so it's the cheaper one.
fn with_second_evicted() -> Scheduler {
  var queue = with_two_running()
  queue.observe(1h, [Sample { held: 48 * gb }, Sample { held: 48 * gb, checkpoint: :written(1m) }])
  expect queue.relieve(standard) == (2, :stopping(:evicted))
  queue
}

test "an evicted job goes back to its place, and waits until it fits" {
  var queue = with_second_evicted()
  expect queue.finish(1, each(:interrupted, :leftovers_stopped(:exited(0)))) is none
  expect queue.waiting.map(job => (job.id, job.evictions)) == [(2, 1), (3, 0)]
  expect queue.verdicts(standard)[0] is :no_room(_)
}

test "a job that finishes before its eviction reaches it isn't run again" {
  var queue = with_second_evicted()
  expect queue.finish(1, success) == :finished(:exited(0))
}

test "a job whose end nobody saw is lost, and one that never started is requeued" {
  var queue = with_two_running()
  expect queue.finish(0, :unknown) == :lost
  expect queue.finish(0, :never_started) is none
  expect queue.waiting.map(job => (job.id, job.evictions)) == [(2, 0), (3, 0)]
}

test "only a success teaches" {
  var queue = with_two_running()
  queue.observe(1h, [Sample { held: gb }, Sample { held: 20 * gb }])
  _ = queue.finish(0, :by_itself(:exited(1)))
  expect queue.past.forecast("ccsd", 10, 5) == :unfamiliar(5)
  _ = queue.finish(0, success)
  expect queue.past.forecast("ccsd", 10, 5).peak() == 23 * gb
}

test "a run teaches nothing if the daemon was down for much of it" {
  (downtime, teaches) = each((1m, true), (10m, false))
  var queue = with_two_running()
  queue.note_downtime(downtime)
  queue.observe(1h, [Sample { held: gb }, Sample { held: gb }])
  _ = queue.finish(0, success)
  expect (queue.past.forecast("ccsd", 10, 5) is :learned(_)) == teaches
}

test "a job that resumed teaches its peak over all of its runs" {
  var queue = with_second_evicted()
  _ = queue.finish(1, :interrupted)
  _ = queue.finish(0, :unknown)
  expect queue.start_next(standard)?.id == 2
  queue.observe(1m, [Sample { held: gb }])
  _ = queue.finish(0, success)
  :learned(shape) = queue.past.forecast("ccsd", 10, 5) else panic("not learned")
  expect shape.peak_between(0s, 0s) > 48 * gb and shape.duration() >= 61m
}

test "a job is canceled by its owner or an operator, and nobody else" {
  var queue = with_second_evicted()
  expect queue.cancel(each(1, 3), Caller { user: 1001 }) fails :not_yours
  expect queue.cancel(4, ann) fails :not_active
  queue.cancel(3, Caller { user: 0, is_operator: true })
  queue.cancel(2, ann)
  expect queue.finish(1, :interrupted) == :canceled
  expect queue.waiting.is_empty()
}

test "a run that's stopped as stalled isn't requeued and teaches nothing, unless it had finished" {
  (ending, outcome) = each(
    (Ending.interrupted, Outcome.stalled(3)),
    (Ending.unknown, Outcome.stalled(3)),
    (Ending.leftovers_stopped(:exited(0)), Outcome.stalled(3)),
    (success, Outcome.finished(:exited(0))),
  )
  var queue = with_two_running()
  queue.observe(1h, [Sample { held: gb }, Sample { held: gb, activity: :idle }])
  expect queue.make_way(standard) == (2, :stopping(:stalled(3)))
  expect queue.finish(1, ending) == outcome
  expect queue.waiting.map(job => job.id) == [3]
  expect (queue.past.forecast("ccsd", 10, 5) is :learned(_)) == (ending == success)
}

test "as many jobs of a new method start as their declared peaks allow" {
  (needs, started) =
    each((Needs { memory: 30 << 20 }, 10), (Needs { memory: 40 << 20 }, 8), (Needs {}, 2))
  var queue = Scheduler.new()
  for _ in 0..10 { _ = queue.submit(ann.user, "new", 10, none, needs) }
  while queue.start_next(Policy { budget: 400 << 20 }) is not none {}
  expect queue.runs.size == started
}

const out_of_time = RunState.stopping(:out_of_time)
const limited = Needs { cores: 3, memory: 5 * gb, time_limit: 6h }

fn with_limited_run() -> Scheduler {
  var queue = Scheduler.new()
  _ = queue.submit(ann.user, "ccsd", 10, none, limited)
  queue.observe(9h, [])
  _ = queue.start_next(standard)
  queue
}

fn expect_stop_after(edit queue: Scheduler, left: Duration) {
  sample = Sample { held: gb, activity: each(Activity.working, :idle) }
  queue.observe(left - 1ms, [sample])
  expect queue.stop_out_of_time() is none
  queue.observe(1ms, [sample])
  expect queue.stop_out_of_time() == (1, out_of_time)
}

test "idle time counts toward a time limit, and waiting and pauses don't" {
  var queue = with_limited_run()
  queue.observe(2h, [Sample { held: gb }])
  queue.runs[0].state = :paused
  queue.observe(5h, [Sample { held: gb }])
  queue.runs[0].state = :running
  expect_stop_after(edit queue, 4h)
}

test "each run has the whole time limit, and protection doesn't extend it" {
  var queue = with_limited_run()
  for _ in 0..each(1, 2) {
    queue.observe(5h, [Sample { held: gb }])
    queue.runs[0].state = :stopping(:evicted)
    _ = queue.finish(0, :interrupted)
    expect queue.start_next(standard)?.needs == limited
  }

  expect_stop_after(edit queue, 6h)
}

test "a run that's already being stopped keeps that reason past its time limit" {
  var queue = with_limited_run()
  queue.observe(7h, [Sample { held: gb }])
  queue.runs[0].state = :stopping(each(:evicted, :canceled, :too_large, :stalled(2)))
  expect queue.stop_out_of_time() is none
}

test "a run that's out of time isn't requeued and teaches nothing, unless it had finished" {
  ending = each(Ending.interrupted, :unknown, :leftovers_stopped(:exited(0)), success)
  var queue = with_limited_run()
  expect_stop_after(edit queue, 6h)
  expect queue.finish(0, ending)
    == if ending == success { Outcome.finished(:exited(0)) } else { :out_of_time }
  expect queue.waiting.is_empty()
  expect (queue.past.forecast("ccsd", 10, 5) is :learned(_)) == (ending == success)
}
