// How the supervisor keeps time limits.
import sim
import tasks
import ./fixtures { folders, standard }
import ./jobs { Needs }
import ./supervisor {
  Supervisor, expect_kill_after_full_grace, finish_commands, next_round, obey_signals, outcomes,
  put_process, save_now, scan_only, signal_only, signals_to_first, start_next_after, starts_of,
  submit_one, work_for,
}

with supervisor

// Job 1 has worked for a second of its minute.
fn with_limited_run() -> Supervisor {
  var daemon = Supervisor.open(folders, standard)
  _ = submit_one(edit daemon, needs: Needs { time_limit: 1m })
  work_for(edit daemon, 2)
  daemon
}

test "a run is asked to stop at its time limit, through a restart or on a full disk" {
  sim.set_max_delay(0ms)
  var daemon = with_limited_run()
  _ = tasks.sleep(57s)
  if each(false, true) { daemon = Supervisor.open(folders, standard) }
  if each(false, true) { Fs.free_bytes = 0 }
  next_round(edit daemon)
  expect signals_to_first().is_empty()
  next_round(edit daemon)
  expect_kill_after_full_grace(edit daemon)
}

fn time_left(daemon: Supervisor) -> Duration? { daemon.state.queue.runs[0].time_left() }

test "a slow start uses none of a run's time limit" {
  sim.set_max_delay(0ms)
  var daemon = Supervisor.open(folders, standard)
  _ = submit_one(edit daemon, needs: Needs { time_limit: 1m })
  start_next_after(edit daemon, 20s)  // The round waits for the disk.
  next_round(edit daemon)
  if each(false, true) { daemon = Supervisor.open(folders, standard) }
  next_round(edit daemon)
  expect time_left(daemon) == 58s
}

test "a pause that a slow disk or a crash draws out uses none of a run's time limit" {
  sim.set_max_delay(0ms)
  var daemon = with_limited_run()
  put_process(101, 100, 1, "T")
  scan_only(edit daemon)
  save_now(edit daemon)  // It counts as running again, and hasn't been sent SIGCONT.
  _ = tasks.sleep(1h)
  if each(false, true) {
    daemon = Supervisor.open(folders, standard)
    daemon.round()
  } else {
    signal_only(edit daemon)
  }

  next_round(edit daemon)
  expect signals_to_first() == ["cont"] and time_left(daemon) == 58s
}

test "a run that keeps stopping itself still reaches its time limit" {
  var daemon = with_limited_run()
  put_process(101, 100, 1, "T")
  for _ in 0..2 {
    _ = tasks.sleep(30s)
    daemon.round()
  }

  expect signals_to_first().has("term")
}

test "a run that ended by itself keeps its outcome, however far past its time limit" {
  _ = with_limited_run()
  _ = tasks.sleep(1h)
  finish_commands()
  var daemon = Supervisor.open(folders, standard)
  next_round(edit daemon)
  expect outcomes(daemon) == [:finished(:exited(0))]
}

test "nobody is evicted for the memory of a run that has just reached its time limit" {
  var daemon = with_limited_run()
  _ = submit_one(edit daemon)
  next_round(edit daemon)
  _ = tasks.sleep(1m)
  next_round(edit daemon, held_gb: 48)

  // That memory is still held, so the other run, which has grown, has to wait for it.
  expect daemon.state.queue.runs.map(run => run.state) == [:stopping(:out_of_time), :paused]
}

test "whatever fails, a run that's past its time limit is stopped, and isn't run again" {
  _ = with_limited_run()
  _ = tasks.sleep(1m)
  simulate(() => sim.with_crashes(() => {
    obey_signals() catch _ {}
  }))

  obey_signals()
  [outcome] = outcomes(Supervisor.open(folders, standard)) else panic("it hasn't ended")
  had_trouble = Log.lines.any(line => line.starts_with("can't start jobs"))
  expect outcome is :out_of_time or (outcome is :lost and had_trouble)
  expect starts_of(1) == 1
}
