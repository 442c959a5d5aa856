// How the supervisor finds stalled runs, has them make way and evicts them.
import sim
import tasks
import ./fixtures { folders, gb, standard }
import ./jobs { JobId }
import ./policy { Policy }
import ./scheduler { Caller, Ending }
import ./supervisor {
  Supervisor, block_logs, end_keeper, next_round, obey_signals, outcomes, put_process, save_now,
  scan_only, set_patience, signals_to_first, starts_of, submit_one, with_two_running, work_for,
}

with supervisor

fn stalled_jobs(daemon: Supervisor) -> List<JobId> {
  daemon.state.queue.runs.filter(run => run.is_stalled(standard)).map(run => run.job.id)
}

test "time without a daemon counts toward a stall, unless the run worked or was left stopped" {
  (state, ticks) = each(("S", 1), ("T", 0))
  var daemon = with_two_running()
  next_round(edit daemon)
  save_now(edit daemon)
  put_process(103, 102, 1, state, ticks)
  _ = tasks.sleep(2h)
  daemon = Supervisor.open(folders, standard)
  daemon.round()
  expect stalled_jobs(daemon) == [1]
}

test "work that's seen in a round that fails still counts" {
  var daemon = with_two_running()
  next_round(edit daemon)
  _ = tasks.sleep(2h)
  put_process(103, 102, 1, ticks: 1)
  scan_only(edit daemon)  // The round got no further.
  daemon.round()
  expect stalled_jobs(daemon) == [1]
}

// Jobs 1 and 2 are about to be found stalled, and job 3 needs the room of one of them.
fn with_two_hung() -> Supervisor {
  var daemon = with_two_running()
  _ = submit_one(edit daemon)
  next_round(edit daemon)
  _ = tasks.sleep(2h)
  daemon
}

test "a hung run makes way for a job whose patience has run out" {
  var daemon = with_two_hung()
  next_round(edit daemon)
  expect ProcessControl.signal_exact(pid: 101, what: :term) called

  next_round(edit daemon)
  expect starts_of(3) == 0
  end_keeper(0, :interrupted)
  next_round(edit daemon)
  expect starts_of(3) == 1 and starts_of(1) == 1
  expect ProcessControl.signal_exact(pid: 103) never called
}

test "a daemon that can't start jobs leaves the stalled runs alone" {
  var daemon = with_two_hung()
  if each(false, true) { block_logs() } else { Fs.free_bytes = 0 }
  for _ in 0..2 { next_round(edit daemon) }
  expect stalled_jobs(daemon) == [1, 2]
  expect ProcessControl.signal_exact never called
}

test "a stalled run isn't signaled until its stop has been saved" {
  var daemon = with_two_hung()
  set_patience(edit daemon, 24h)
  next_round(edit daemon)  // Its saves are up to date, so nothing warns it of the full disk.
  set_patience(edit daemon, 1h)
  Fs.free_bytes = 0
  for _ in 0..2 { next_round(edit daemon) }
  expect ProcessControl.signal_exact never called
}

test "a stalled run that's canceled while it makes way costs no other run its work" {
  var daemon = with_two_hung()
  next_round(edit daemon)
  daemon.cancel(1, Caller { user: 1000 })
  next_round(edit daemon)
  end_keeper(0, :interrupted)
  next_round(edit daemon)
  expect outcomes(daemon) == [:canceled] and stalled_jobs(daemon) == [2] and starts_of(3) == 1
}

// A stall comes sooner than samples are saved, and nothing is paused.
const quick_to_stall = Policy { ..standard, stall_after: 2s, patience: 0s }

// Runs a round in which job 1 has used this much processor time, and job 2 is at work.
fn round_beside_worker(edit daemon: Supervisor, ticks: Int, worker_gb: Int = 1) {
  put_process(101, 100, 38, ticks: ticks)
  put_process(103, 102, worker_gb, "R")
  _ = tasks.sleep(1s)
  daemon.round()
}

// Job 1 has just been found stalled. It has no checkpoint, and started before job 2.
fn with_first_hung() -> Supervisor {
  var daemon = Supervisor.open(folders, quick_to_stall)
  for _ in 0..2 {
    _ = submit_one(edit daemon)
    work_for(edit daemon, 2)
  }

  for _ in 0..3 { round_beside_worker(edit daemon, 7) }
  expect daemon.state.queue.runs[0].is_stalled(quick_to_stall)
  daemon
}

test "a hung run is evicted before a working one, even by a new daemon, unless it has worked again" {
  (ticks, victim) = each((7, 1), (8, 2))
  var daemon = with_first_hung()
  if each(false, true) { daemon = Supervisor.open(folders, quick_to_stall) }
  round_beside_worker(edit daemon, ticks, worker_gb: 60)
  expect daemon.state.queue.runs.filter(run => run.is_stopping()).map(run => run.job.id) == [victim]
}

test "a hung run that's evicted gets its grace, and its job goes back in the queue" {
  sim.set_max_delay(0ms)
  var daemon = with_first_hung()
  for _ in 0..30 { round_beside_worker(edit daemon, 7, worker_gb: 60) }
  expect signals_to_first() == ["term"]
  round_beside_worker(edit daemon, 7, worker_gb: 60)
  expect signals_to_first() == ["term", "kill"]

  end_keeper(0, :interrupted)
  daemon.round()
  expect ProcessControl.signal_exact(pid: 103) never called
  [job] = daemon.state.queue.waiting else panic("it isn't waiting")
  expect job.id == 1 and job.evictions == 1 and outcomes(daemon).is_empty()
  expect job.forecast(daemon.state.queue.past, quick_to_stall).peak() == 38 * gb * 5 / 4
}

// What happens between the choice of a run and its end.
type GraceEvent = round | stirs | restart
type Grace = List<GraceEvent> where it.size <= 4

test "a stalled run is only run again if its command was seen to be cut short" (
  is_stalled: Bool,
  grace: Grace,
  ending: Ending,
) {
  var daemon = with_first_hung(), ticks = if is_stalled { 7 } else { 8 }
  round_beside_worker(edit daemon, ticks, worker_gb: 60)
  (victim, keeper) = if is_stalled { (1, 0) } else { (2, 1) }
  for event in grace {
    if event is :stirs { ticks += 1 }
    if event is :restart { daemon = Supervisor.open(folders, standard) }
    round_beside_worker(edit daemon, ticks, worker_gb: 60)
  }

  end_keeper(keeper, ending)
  daemon.round()
  queue = Supervisor.open(folders, standard).state.queue
  may_run_again = match ending {
    :by_itself(_) => false
    :leftovers_stopped(_) | :unknown => not is_stalled
    :interrupted | :never_started => true
  }

  expect (queue.waiting.any(job => job.id == victim) or starts_of(victim) == 2) == may_run_again
  expect queue.ended.any(ended => ended.job.id == victim) != may_run_again
}

test "whatever fails, one stalled run makes way, and isn't run again" {
  var first = with_two_hung()

  // Otherwise the runs' processes would be new to the next daemon, and so not idle.
  save_now(edit first)
  simulate(() => sim.with_crashes(() => {
    obey_signals() catch _ {}
  }))

  obey_signals()
  expect outcomes(Supervisor.open(folders, standard)) == [:stalled(3)]
  expect [1, 2, 3].all(id => starts_of(id) == 1)
}
