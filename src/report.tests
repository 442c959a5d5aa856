import ./fixtures { four_cores, gb, standard }
import ./jobs { Needs }
import ./policy { Cores }
import ./scheduler { Caller, Sample }

// Job 1 is done, 2 is running, 3 is paused, and 4 and 5 wait.
fn busy_machine() -> Scheduler {
  var queue = Scheduler.new()
  for method in ["hf", "ccsd", "mp2", "hf", "hf"] { _ = queue.submit(1000, method, 10, none) }
  while queue.start_next(standard) is not none {}
  queue.observe(30m, [Sample { held: 20 * gb }, Sample { held: 51 * gb }])
  _ = queue.finish(0, :by_itself(:exited(0)))
  queue.observe(30m, [Sample { held: 10 * gb }])
  _ = queue.start_next(standard)
  queue.observe(1m, [Sample { held: 51 * gb }, Sample { held: 40 * gb }])
  _ = queue.relieve(standard)
  queue
}

test "the status lists every job" {
  expect status(busy_machine(), standard) == """
    Jobs hold 91.0G of 100.0G. They have booked 2 cores.
    JOB  USER  METHOD  SIZE  HOLDS  PEAK    CORES  STATE
    1    1000  hf      10    -      20.0G   1      done
    2    1000  ccsd    10    51.0G  ~51.0G  1      running
    3    1000  mp2     10    40.0G  ~40.0G  1      paused
    4    1000  hf      10    -      ~23.0G  1      waiting
    5    1000  hf      10    -      ~23.0G  1      waiting

    """
}

test "a job with no room is told who has it, paused or not" {
  expect why(busy_machine(), 4, standard) == """
    Job 4 has waited 1h01m. There isn't room for it.
    At once it could need 23.0G while the others need 91.0G, and jobs may plan on 85.0G in all. Right now:
      job 2 holds 51.0G (running)
      job 3 holds 40.0G (paused)
    Its expected peak is 23.0G: from past hf runs, which suggest 30m43s of work.

    """
}

test "every job has an explanation" {
  (id, words) = each(
    (1, "has ended: done"),
    (2, "1h01m isn't in a checkpoint"),
    (3, "it resumes at 85.0G, when nothing else is running, or in 1h00m"),
    (5, "Job 4 has waited over 1h00m"),
  )
  expect why(busy_machine(), id, standard) is some(text) and text.contains(words)
  expect why(busy_machine(), 6, standard) is none
}

// Job 1 has hung, and job 2 is waiting for its room.
fn hung_machine() -> Scheduler {
  var queue = Scheduler.new()
  for method in ["dft", "ccsd"] { _ = queue.submit(1000, method, 10, none) }
  _ = queue.start_next(standard)
  queue.observe(90m, [Sample { held: 50 * gb, activity: :idle }])
  queue
}

fn says(queue: Scheduler, id: JobId, words: Str) -> Bool {
  why(queue, id, standard) is some(text) and text.contains(words)
}

test "a stalled run is shown as one" {
  queue = hung_machine()
  expect status(queue, standard).contains("50.0G  ~50.0G  1      stalled\n")
  expect says(queue, 1, "Job 1 is stalled") and says(queue, 1, "no processor time for 1h30m")
  expect says(queue, 2, "job 1 holds 50.0G (stalled)")
}

test "a stalled run that's stopped names the job that it made way for" {
  var queue = hung_machine()
  _ = queue.make_way(standard)
  expect says(queue, 1, "being stopped to make way for job 2")
  _ = queue.finish(0, :interrupted)
  expect why(queue, 1, standard) == """
    Job 1 has ended: stalled.
    It was stopped to make way for job 2.
    It held at most 50.0G.

    """
}

test "a run that's stopped for good says how its command had already ended" {
  (exit, words) = each(
    (Exit.exited(7), "Its command had already exited with code 7.\n"),
    (Exit.killed(11), "Its command had already been killed by signal 11.\n"),
  )
  outcome = each("stalled", "canceled")
  var queue = hung_machine()
  _ = queue.make_way(standard)
  if outcome == "canceled" { queue.cancel(1, Caller { user: 1000 }) }
  _ = queue.finish(0, :leftovers_stopped(exit))
  expect says(queue, 1, "has ended: {outcome}") and says(queue, 1, words)
}

test "a stalled run that's evicted after its command has ended says so" {
  var queue = hung_machine()
  _ = queue.start_next(Policy { budget: 200 * gb })
  queue.observe(1m, [Sample { held: 50 * gb, activity: :idle }, Sample { held: 46 * gb }])
  _ = queue.relieve(standard)
  expect says(queue, 1, "is being evicted")
  _ = queue.finish(0, :leftovers_stopped(:killed(11)))
  expect why(queue, 1, standard) == """
    Job 1 has ended: stalled.
    It was stopped to free memory.
    Its command had already been killed by signal 11.
    It held at most 50.0G.

    """
}

fn started_with_cores(counts: [Cores], rules: Policy) -> Scheduler {
  var queue = Scheduler.new()
  for cores in counts { _ = queue.submit(1000, "hf", 10, none, Needs { cores }) }
  while queue.start_next(rules) is not none {}
  queue
}

test "the status gives each job's cores, and how many are booked" {
  expect status(started_with_cores([3, 2], four_cores), four_cores) == """
    Jobs hold 0M of 100.0G. They have booked 3 of 4 cores.
    JOB  USER  METHOD  SIZE  HOLDS  PEAK    CORES  STATE
    1    1000  hf      10    0M     ~40.0G  3      running
    2    1000  hf      10    -      ~40.0G  2      waiting

    """
}

test "no number of cores is too large to add up" {
  queue = started_with_cores([Int.max_value(), Int.max_value()], standard)
  expect status(queue, standard).contains("booked 18446744073709551614 cores")
}

test "a job that's short of cores is told who has them" {
  expect why(started_with_cores([3, 2], four_cores), 2, four_cores) == """
    Job 2 has waited 0s. There aren't enough cores for it.
    It needs 2 cores, and 1 is free. Right now:
      job 1 has 3 cores (running)
    Its expected peak is 40.0G: a cautious guess, as no hf run has been learned from yet.

    """
}

test "a job that's short of both memory and cores is told of both" {
  text = why(started_with_cores([1, 1, 3], four_cores), 3, four_cores) else panic("it's waiting")
  expect text.contains("isn't room") and text.contains("It needs 3 cores, and 2 are free.")
}

test "a job that needs more cores than a restart has left is told that it will run alone" {
  expect why(started_with_cores([3, 4], four_cores), 2, Policy { ..standard, cores: 2 })
      is some(text)
    and text.contains("and 0 are free. The daemon has only 2, so it will run alone.")
}

test "a run is told how much of its time limit is left, and then that it has reached it" {
  var queue = Scheduler.new()
  _ = queue.submit(1000, "hf", 10, none, Needs { time_limit: 48h })
  _ = queue.start_next(standard)
  queue.observe(90m, [Sample { held: gb }])
  expect says(queue, 1, "It has 46h30m left of its time limit of 48h00m.")

  queue.observe(47h, [Sample { held: gb }])
  _ = queue.stop_out_of_time()
  expect says(queue, 1, "is out of time, and being stopped") and says(queue, 1, "It has 0s left")

  _ = queue.finish(0, :leftovers_stopped(:exited(7)))
  expect why(queue, 1, standard) == """
    Job 1 has ended: out of time.
    It reached its time limit of 48h00m.
    Its command had already exited with code 7.
    It held at most 1.0G.

    """
}
