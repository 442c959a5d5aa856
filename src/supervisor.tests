// No job is lost or started twice, whatever fails. The other topics are in supervisor_*.tests.
import ./fixtures { gb }

with supervisor

test "a new daemon finds the jobs that are running, and those that ended without it" {
  _ = with_two_running()
  end_keeper(0, :by_itself(:exited(3)))
  var daemon = Supervisor.open(folders, standard)
  next_round(edit daemon, held_gb: 7)
  expect outcomes(daemon) == [:finished(:exited(3))]
  expect daemon.state.queue.runs.map(run => (run.job.id, Int(run.held))) == [(2, 7 * gb)]
  expect Keepers.all.size == 2
  expect io.list_names(folders.orders()) == [".keep", "2.json"]
}

test "after a reboot, a process with a job's number and start time is left alone" {
  _ = with_two_running()
  Fs.files["/proc/sys/kernel/random/boot_id"] = copy "second".bytes
  var daemon = Supervisor.open(folders, standard)
  next_round(edit daemon, held_gb: 99)
  expect outcomes(daemon) == [:lost, :lost]
  expect ProcessControl.signal_exact never called
}

test "on a full disk nothing is accepted or started, but memory is still guarded" {
  var daemon = with_two_running()
  Fs.free_bytes = 0
  expect submit_one(edit daemon) fails io.Error { reason: :full, .. }
  next_round(edit daemon, held_gb: 48)
  expect daemon.trouble is some(cause) and cause.contains("state.json")
  expect ProcessControl.signal_exact(what: :term) called
  expect Keepers.all.size == 2 and daemon.state.queue.waiting.is_empty()
}

test "with no folder for the logs, jobs are accepted and wait, and memory is still guarded" {
  var daemon = with_two_running()
  block_logs()
  for _ in 0..3 { _ = submit_one(edit daemon) }
  next_round(edit daemon, held_gb: 48)
  expect signals_to_first() == ["term"]

  finish_commands()
  next_round(edit daemon)
  expect Keepers.all.size == 2 and daemon.state.queue.waiting.map(job => job.id) == [3, 4, 5]

  io.remove("/state/logs")
  next_round(edit daemon)
  expect daemon.trouble is none and starts_of(3) == 1
}

test "an evicted job's command is kept while it waits, even through a restart" {
  var daemon = with_two_running()
  next_round(edit daemon, held_gb: 48)
  expect signals_to_first() == ["term"]

  end_keeper(0, :interrupted)
  next_round(edit daemon, held_gb: 48)
  expect starts_of(1) == 1

  if each(false, true) { daemon = Supervisor.open(folders, standard) }
  finish_commands()
  next_round(edit daemon)
  expect starts_of(1) == 2 and outcomes(daemon) == [:finished(:exited(0))]
}

test "a job whose saved command is damaged fails, and doesn't block the queue" {
  var daemon = Supervisor.open(folders, standard)
  for _ in 0..2 { _ = submit_one(edit daemon) }
  io.save(folders.order(1), "nonsense")
  next_round(edit daemon)
  expect outcomes(daemon) is [:finished(:cannot_start(_))] and starts_of(2) == 1
}

test "a job that was queued before orders had limits starts with none of its own" {
  var daemon = Supervisor.open(folders, standard)
  id = submit_one(edit daemon)
  io.save(
    folders.order(id),
    `{"account":{"user":1000,"group":100},"invocation":{"words":["calc"],"folder":"/"}}`,
  )
  next_round(edit daemon)
  expect Keepers.release.calls[0].args.launch.order.limits.is_empty()
}

test "a damaged state is refused, and not replaced" {
  io.save(folders.state(), "nonsense")
  expect Supervisor.open(folders, standard) fails json.Error { .. }
}

test "a state with a run that nothing tracks is refused" {
  store.save_state(folders, State { ..with_two_running().state, trackers: Map() })
  expect Supervisor.open(folders, standard) fails error.Error { .. }
}

fn work_through(submissions: Int) {
  var daemon = Supervisor.open(folders, standard)
  for _ in 0..submissions { Log.line("accepted {submit_one(edit daemon)}") }
  for _ in 0..6 {
    next_round(edit daemon)
    finish_commands()
  }
}

fn expect_each_ran_once() {
  work_through(0)
  queue = Supervisor.open(folders, standard).state.queue
  expect queue.waiting.is_empty() and queue.runs.is_empty()
  for id in 1..queue.next_id {
    expect starts_of(id) <= 1
    if Log.lines.has("accepted {id}") {
      expect starts_of(id) == 1
      expect queue.ended.any(ended => ended.job.id == id and ended.outcome == :finished(:exited(0)))
    }
  }
}

fn work_through_crashes() {
  sim.with_crashes(() => {
    work_through(2) catch _ {}
  })
}

test "whatever fails, each accepted job runs exactly once" {
  simulate(() => work_through_crashes())
  expect_each_ran_once()
}

test "a release that comes late doesn't reach the next keeper" {
  faults = "late_request(Keepers.release, 1, 5001ms), crash(Log.line, 4), crash_after(Disk.write_at, 14), order(266451552)"
  simulate(replay: faults, () => work_through_crashes())
  expect_each_ran_once()
}
