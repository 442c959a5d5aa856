// These run the supervisor on a fake disk. Fake keepers put their processes in its /proc.
import file_details
import io
import json
import sim
import system { FakeDisk, FakeLog, FileTime }
import tasks
import unix { FakeProcess }
import ./fixtures { booted_disk, folders, gb, standard }
import ./keeper { Account, Invocation }
import ./processes { Pid, ProcessId }
import ./scheduler { Outcome }

data FakeKeeper { token: Text, pid: Pid, job: JobId? = none, is_gone: Bool = false }

// Each keeper's command has the next process number after its own.
shared type FakeKeepers { all: List<FakeKeeper> = [] }

FakeKeepers is Keepers {
  fn spawn(edit self, token: Str, _job: JobId, _owner: Int) -> Keepers.spawn {
    if sim.should_fail("spawn") { return :failed("too many processes") }
    pid = Pid(100 + 2 * @all.size)
    @all.push(FakeKeeper { token, pid })
    :waiting(ProcessId { pid, started: 500 })
  }

  fn release(edit self, token: Str, launch: Launch) -> Keepers.release {
    for edit keeper in @all {
      if keeper.token == token and not keeper.is_gone { keeper.job = launch.id }
    }

    :done
  }

  fn dismiss(self) {}
  fn reap(self) {}
}

fn disk_with_folders() -> FakeDisk {
  var disk = booted_disk()
  for name in ["logs", "private/orders", "private/endings"] {
    disk.files["/state/{name}/.keep"] = []
  }

  disk
}

with Fs, Disk, FileInfo, FileControl = disk_with_folders(),
  Process, ProcessControl = FakeProcess.new(),
  Keepers = FakeKeepers {},
  Log = FakeLog.new()

fn put_process(pid: Int, parent: Int, held_gb: Int, state: Str = "S", ticks: Int = 0) {
  stat = "{pid} (calc) {state} {parent} 0 0 0 0 0 0 0 0 0 {ticks} 0 0 0 0 0 1 0 500 0"
  Fs.files["/proc/{pid}/stat"] = copy stat.bytes
  Fs.files["/proc/{pid}/status"] =
    copy "RssAnon: {held_gb << 20} kB\nRssShmem: 0 kB\nVmSwap: 0 kB".bytes
}

fn end_keeper(at: Int, ending: Ending) {
  keeper = copy Keepers.all[at]
  Keepers.all[at].is_gone = true
  Fs.files["/state/private/endings/{keeper.token}.json"] = copy json.encode(ending).bytes
  for pid in [Int(keeper.pid), keeper.pid + 1] { _ = Fs.files.swap_remove("/proc/{pid}/stat") }
}

// Brings /proc up to date, and runs a round. A keeper that was never released gives up.
fn next_round(edit daemon: Supervisor, held_gb: Int = 1) {
  for at, keeper in copy Keepers.all {
    if keeper.is_gone { continue }
    if keeper.job is none {
      end_keeper(at, :never_started)
    } else {
      put_process(keeper.pid, 1, 0)
      put_process(keeper.pid + 1, keeper.pid, held_gb)
    }
  }

  _ = tasks.sleep(1s)
  daemon.round()
}

fn finish_commands() {
  for at, keeper in copy Keepers.all {
    if keeper.job is not none and not keeper.is_gone { end_keeper(at, :by_itself(:exited(0))) }
  }
}

fn submit_one(
  edit daemon: Supervisor,
  take checkpoint: Text? = none,
  needs: Needs = Needs {},
) -> JobId {
  invocation = Invocation { words: ["calc"], folder: "/" }
  order = Order { account: Account { user: 1000, group: 100 }, invocation }
  daemon.submit("ccsd", 10, checkpoint, order, needs)
}

fn with_two_running() -> Supervisor {
  var daemon = Supervisor.open(folders, standard)
  for _ in 0..2 { _ = submit_one(edit daemon) }
  next_round(edit daemon)
  daemon
}

fn starts_of(id: JobId) -> Int { Keepers.all.count(keeper => keeper.job == id) }

fn outcomes(daemon: Supervisor) -> List<Outcome> {
  daemon.state.queue.ended.map(ended => ended.outcome)
}

test "a new daemon finds the jobs that are running, and those that ended without it" {
  _ = with_two_running()
  end_keeper(0, :by_itself(:exited(3)))
  var daemon = Supervisor.open(folders, standard)
  next_round(edit daemon, held_gb: 7)
  expect outcomes(daemon) == [:finished(:exited(3))]
  expect daemon.state.queue.runs.map(run => (run.job.id, Int(run.held))) == [(2, 7 * gb)]
  expect Keepers.all.size == 2
  expect io.list_names(folders.orders()) == [".keep", "2.json"]
}

test "a canceled job is asked to stop at once, and stays canceled through a crash" {
  var daemon = with_two_running()
  next_round(edit daemon)
  daemon.cancel(1, Caller { user: 1000 })
  expect ProcessControl.signal_exact(pid: 101, what: :term) called

  end_keeper(0, :interrupted)
  daemon = Supervisor.open(folders, standard)
  next_round(edit daemon)
  expect outcomes(daemon) == [:canceled] and starts_of(1) == 1
}

// The signals that job 1's command has had.
fn signals_to_first() -> List<Text> {
  ProcessControl.signal_exact.calls
    .filter(call => call.args.pid == 101)
    .map(call => "{call.args.what}")
}

// Job 1 has just been asked to stop, and ignores it.
fn expect_kill_after_full_grace(edit daemon: Supervisor) {
  _ = tasks.sleep(28s)
  next_round(edit daemon)
  expect signals_to_first() == ["term"]
  next_round(edit daemon)
  expect signals_to_first() == ["term", "kill"]
  expect ProcessControl.signal_exact(pid: 103) never called
}

test "a grace begins when a run is asked to stop, however long ago the last sample was" {
  var daemon = with_two_running()
  next_round(edit daemon)
  _ = tasks.sleep(each(0s, 10s, 1h))
  daemon.cancel(1, Caller { user: 1000 })
  expect_kill_after_full_grace(edit daemon)
}

test "a run whose stop was saved just before a crash is still asked before it's killed" {
  var daemon = with_two_running()
  next_round(edit daemon)
  daemon.state.queue.cancel(1, Caller { user: 1000 })
  daemon.save()  // The daemon got no further.
  _ = tasks.sleep(1h)
  daemon = Supervisor.open(folders, standard)
  next_round(edit daemon)
  expect_kill_after_full_grace(edit daemon)
}

test "a run that's canceled before its command has been seen gets all of its grace" {
  var daemon = with_two_running()
  daemon.cancel(1, Caller { user: 1000 })
  _ = tasks.sleep(1m)
  next_round(edit daemon)
  expect_kill_after_full_grace(edit daemon)
}

test "neither a second cancel nor a restart begins a grace again" {
  var daemon = with_two_running()
  next_round(edit daemon)
  daemon.cancel(1, Caller { user: 1000 })
  next_round(edit daemon)
  _ = tasks.sleep(1m)
  daemon = Supervisor.open(folders, standard)
  daemon.cancel(1, Caller { user: 1000 })
  next_round(edit daemon)
  expect signals_to_first() == ["term", "kill"]
}

test "after a reboot, a process with a job's number and start time is left alone" {
  _ = with_two_running()
  Fs.files["/proc/sys/kernel/random/boot_id"] = copy "second".bytes
  var daemon = Supervisor.open(folders, standard)
  next_round(edit daemon, held_gb: 99)
  expect outcomes(daemon) == [:lost, :lost]
  expect ProcessControl.signal_exact never called
}

test "on a full disk nothing is accepted or started, but memory is still guarded" {
  var daemon = with_two_running()
  Fs.free_bytes = 0
  expect submit_one(edit daemon) fails io.Error { reason: :full, .. }
  next_round(edit daemon, held_gb: 48)
  expect daemon.trouble is some(cause) and cause.contains("state.json")
  expect ProcessControl.signal_exact(what: :term) called
  expect Keepers.all.size == 2 and daemon.state.queue.waiting.is_empty()
}

fn block_logs() {
  io.remove_tree("/state/logs")
  io.save("/state/logs", "")
}

test "with no folder for the logs, jobs are accepted and wait, and memory is still guarded" {
  var daemon = with_two_running()
  block_logs()
  for _ in 0..3 { _ = submit_one(edit daemon) }
  next_round(edit daemon, held_gb: 48)
  expect signals_to_first() == ["term"]

  finish_commands()
  next_round(edit daemon)
  expect Keepers.all.size == 2 and daemon.state.queue.waiting.map(job => job.id) == [3, 4, 5]

  io.remove("/state/logs")
  next_round(edit daemon)
  expect daemon.trouble is none and starts_of(3) == 1
}

test "an evicted job's command is kept while it waits, even through a restart" {
  var daemon = with_two_running()
  next_round(edit daemon, held_gb: 48)
  expect signals_to_first() == ["term"]

  end_keeper(0, :interrupted)
  next_round(edit daemon, held_gb: 48)
  expect starts_of(1) == 1

  if each(false, true) { daemon = Supervisor.open(folders, standard) }
  finish_commands()
  next_round(edit daemon)
  expect starts_of(1) == 2 and outcomes(daemon) == [:finished(:exited(0))]
}

test "a job whose saved command is damaged fails, and doesn't block the queue" {
  var daemon = Supervisor.open(folders, standard)
  for _ in 0..2 { _ = submit_one(edit daemon) }
  io.save(folders.order(1), "nonsense")
  next_round(edit daemon)
  expect outcomes(daemon) is [:finished(:cannot_start(_))] and starts_of(2) == 1
}

test "a job that was queued before orders had limits starts with none of its own" {
  var daemon = Supervisor.open(folders, standard)
  id = submit_one(edit daemon)
  io.save(
    folders.order(id),
    `{"account":{"user":1000,"group":100},"invocation":{"words":["calc"],"folder":"/"}}`,
  )
  next_round(edit daemon)
  expect Keepers.release.calls[0].args.launch.order.limits.is_empty()
}

test "a damaged state is refused, and not replaced" {
  io.save(folders.state(), "nonsense")
  expect Supervisor.open(folders, standard) fails json.Error { .. }
}

test "a state with a run that nothing tracks is refused" {
  store.save_state(folders, State { ..with_two_running().state, trackers: Map() })
  expect Supervisor.open(folders, standard) fails error.Error { .. }
}

fn write_checkpoint(date: Moment, text: Str = "saved") {
  io.remove("/chk")
  io.save("/chk", text)
  file_details.set_times("/chk", FileTime.of(date), FileTime.of(date))
}

fn work_for(edit daemon: Supervisor, seconds: Int) {
  for _ in 0..seconds { next_round(edit daemon) }
}

// Job 1 has worked for 10s and saved at 8s. Job 2 has worked for 5s, and has no checkpoint.
fn with_first_saved() -> Supervisor {
  var daemon = Supervisor.open(folders, standard)
  _ = submit_one(edit daemon, "/chk")
  work_for(edit daemon, 5)
  _ = submit_one(edit daemon)
  work_for(edit daemon, 4)
  write_checkpoint(Clock.now())
  work_for(edit daemon, 2)
  daemon
}

test "a job whose checkpoint has been removed isn't the cheaper one to evict" {
  (is_removed, victim) = each((false, 1), (true, 2))
  var daemon = with_first_saved()
  if is_removed { io.remove("/chk") }
  next_round(edit daemon, held_gb: 48)
  expect daemon.state.queue.runs.filter(run => run.is_stopping()).map(run => run.job.id) == [victim]
}

type Loss = removed | emptied | hidden

type CheckpointEvent =
  | wait
  | save
  | lose(Loss)
  | put_back(u8)  // one of the files that have been there, after a sample without any

data Turn { event: CheckpointEvent, restarts: Bool }
type Turns = List<Turn> where it.size <= 12

test "a run's unsaved work is what it has done since the checkpoint that's there now" (
  has_leftover: Bool,
  turns: Turns,
) {
  sim.set_max_delay(0ms)
  var dates: List<Moment> = [Clock.now() - 24h, Clock.now() - 1h]
  if has_leftover { write_checkpoint(dates[1]) }
  var daemon = Supervisor.open(folders, standard)
  _ = submit_one(edit daemon, "/chk")
  next_round(edit daemon)
  started = Clock.now()
  var saved_until = started
  for turn in turns {
    match turn.event {
      :wait => {}
      :save => {
        saved_until = Clock.now()
        dates.push(saved_until)
        write_checkpoint(saved_until)
      }
      :lose(loss) => {
        saved_until = started
        io.remove("/chk")
        if loss is :emptied { write_checkpoint(Clock.now(), "") }
        if loss is :hidden { file_details.make_symlink("chk", "/chk") }  // It leads to itself.
      }
      :put_back(which) => {
        io.remove("/chk")
        next_round(edit daemon)
        date = dates[which % dates.size]
        saved_until = max(date, started)
        write_checkpoint(date)
      }
    }

    if turn.restarts { daemon = Supervisor.open(folders, standard) }
    next_round(edit daemon)
    expect daemon.state.queue.runs[0].unsaved_work() == Clock.now() - saved_until
  }
}

test "a checkpoint that was seen to be gone doesn't count while the next is being written" {
  sim.set_max_delay(0ms)
  var daemon = with_first_saved()
  daemon.save()
  io.remove("/chk")
  next_round(edit daemon)
  if each(false, true) { daemon = Supervisor.open(folders, standard) }
  write_checkpoint(Clock.now())
  daemon.round()
  expect daemon.state.queue.runs[0].unsaved_work() == 11s
}

test "a round that fails doesn't hide that an older checkpoint has replaced a newer one" {
  sim.set_max_delay(0ms)
  var daemon = with_first_saved()
  write_checkpoint(Clock.now() - 9s)
  io.remove("/proc/103/status")
  io.make_folders("/proc/103/status")
  daemon.round()
  expect daemon.trouble is not none

  io.remove("/proc/103/status")
  next_round(edit daemon)
  expect daemon.state.queue.runs[0].unsaved_work() == 10s
}

fn has_learned(daemon: Supervisor) -> Bool {
  daemon.state.queue.past.forecast("ccsd", 10, gb) is :learned(_)
}

test "a run that ends while the daemon is suspended teaches nothing" {
  var daemon = with_two_running()
  next_round(edit daemon)
  _ = tasks.sleep(8h)
  finish_commands()
  next_round(edit daemon)
  expect outcomes(daemon).size == 2 and not has_learned(daemon)
}

type Found = nothing | empty_file | file | empty_folder | folder

fn put_checkpoint(found: Found) {
  io.remove_tree("/chk")
  match found {
    :nothing => {}
    :empty_file => write_checkpoint(Clock.now(), "")
    :file => write_checkpoint(Clock.now())
    :empty_folder => io.make_folders("/chk")
    :folder => {
      io.make_folders("/chk")
      io.save("/chk/orbitals", "saved")
    }
  }
}

// What's at the checkpoint's path as a run starts and while it works. Before that, a keeper may
// have given up without starting the command.
data Attempt { at_false_start: Found?, at_start: Found, later: Found, restarts: Bool }
type Attempts = List<Attempt> where 1 <= it.size <= 3

test "a job teaches unless it had something to resume from when its first run started" (
  at_submission: Found,
  attempts: Attempts,
) {
  var daemon = Supervisor.open(folders, standard)
  _ = submit_one(edit daemon, needs: Needs { memory: gb })  // This rival always has more to lose.
  work_for(edit daemon, 9)
  put_checkpoint(at_submission)
  id = submit_one(edit daemon, "/chk")
  for at, attempt in attempts {
    if attempt.at_false_start is some(found) {
      put_checkpoint(found)
      next_round(edit daemon)
      Keepers.all[Keepers.all.size - 1].job = none
    }

    put_checkpoint(attempt.at_start)
    next_round(edit daemon)
    put_checkpoint(attempt.later)
    if attempt.restarts { daemon = Supervisor.open(folders, standard) }
    work_for(edit daemon, 2)

    is_last = at == attempts.size - 1
    if not is_last { next_round(edit daemon, held_gb: 48) }
    end_keeper(Keepers.all.size - 1, if is_last { :by_itself(:exited(0)) } else { :interrupted })
  }

  next_round(edit daemon)
  expect starts_of(id) == attempts.size and outcomes(daemon) == [:finished(:exited(0))]
  expect has_learned(daemon) == (attempts[0].at_start is :nothing | :empty_file | :empty_folder)
}

type Absence = crashed | suspended | unable_to_scan

fn miss_ten_minutes(edit daemon: Supervisor, absence: Absence) {
  daemon.save()
  for _ in 0..20 {
    _ = tasks.sleep(30s)
    if absence is :unable_to_scan {
      Fs.read.answer_next(:failed(:other))
      daemon.round()
      expect daemon.trouble is not none
    }
  }

  if absence is :crashed { daemon = Supervisor.open(folders, standard) }
}

test "a run teaches just if it was watched for nearly all of its time, whatever kept the daemon away" {
  (absence, ends_meanwhile) = (each(Absence.all), each(false, true))
  (watched, teaches) = each((2h, false), (4h, true))
  var daemon = with_two_running()
  for _ in 0..watched / 1m {
    _ = tasks.sleep(55s)
    next_round(edit daemon)
  }

  miss_ten_minutes(edit daemon, absence)
  if not ends_meanwhile { next_round(edit daemon) }
  finish_commands()
  next_round(edit daemon)
  expect outcomes(daemon).size == 2 and has_learned(daemon) == teaches
}

fn stalled_jobs(daemon: Supervisor) -> List<JobId> {
  daemon.state.queue.runs.filter(run => run.is_stalled(standard)).map(run => run.job.id)
}

test "time without a daemon counts toward a stall, unless the run worked or was left stopped" {
  (state, ticks) = each(("S", 1), ("T", 0))
  var daemon = with_two_running()
  next_round(edit daemon)
  daemon.save()
  put_process(103, 102, 1, state, ticks)
  _ = tasks.sleep(2h)
  daemon = Supervisor.open(folders, standard)
  daemon.round()
  expect stalled_jobs(daemon) == [1]
}

test "work that's seen in a round that fails still counts" {
  var daemon = with_two_running()
  next_round(edit daemon)
  _ = tasks.sleep(2h)
  put_process(103, 102, 1, ticks: 1)
  daemon.follow(procfs.scan())  // The round got no further.
  daemon.round()
  expect stalled_jobs(daemon) == [1]
}

// Jobs 1 and 2 are about to be found stalled, and job 3 needs the room of one of them.
fn with_two_hung() -> Supervisor {
  var daemon = with_two_running()
  _ = submit_one(edit daemon)
  next_round(edit daemon)
  _ = tasks.sleep(2h)
  daemon
}

test "a hung run makes way for a job whose patience has run out" {
  var daemon = with_two_hung()
  next_round(edit daemon)
  expect ProcessControl.signal_exact(pid: 101, what: :term) called

  next_round(edit daemon)
  expect starts_of(3) == 0
  end_keeper(0, :interrupted)
  next_round(edit daemon)
  expect starts_of(3) == 1 and starts_of(1) == 1
  expect ProcessControl.signal_exact(pid: 103) never called
}

test "a daemon that can't start jobs leaves the stalled runs alone" {
  var daemon = with_two_hung()
  if each(false, true) { block_logs() } else { Fs.free_bytes = 0 }
  for _ in 0..2 { next_round(edit daemon) }
  expect stalled_jobs(daemon) == [1, 2]
  expect ProcessControl.signal_exact never called
}

test "a stalled run isn't signaled until its stop has been saved" {
  var daemon = with_two_hung()
  daemon.rules.patience = 24h
  next_round(edit daemon)  // Its saves are up to date, so nothing warns it of the full disk.
  daemon.rules.patience = 1h
  Fs.free_bytes = 0
  for _ in 0..2 { next_round(edit daemon) }
  expect ProcessControl.signal_exact never called
}

test "a stalled run that's canceled while it makes way costs no other run its work" {
  var daemon = with_two_hung()
  next_round(edit daemon)
  daemon.cancel(1, Caller { user: 1000 })
  next_round(edit daemon)
  end_keeper(0, :interrupted)
  next_round(edit daemon)
  expect outcomes(daemon) == [:canceled] and stalled_jobs(daemon) == [2] and starts_of(3) == 1
}

// A stall comes sooner than samples are saved, and nothing is paused.
const quick_to_stall = Policy { ..standard, stall_after: 2s, patience: 0s }

// Runs a round in which job 1 has used this much processor time, and job 2 is at work.
fn round_beside_worker(edit daemon: Supervisor, ticks: Int, worker_gb: Int = 1) {
  put_process(101, 100, 38, ticks: ticks)
  put_process(103, 102, worker_gb, "R")
  _ = tasks.sleep(1s)
  daemon.round()
}

// Job 1 has just been found stalled. It has no checkpoint, and started before job 2.
fn with_first_hung() -> Supervisor {
  var daemon = Supervisor.open(folders, quick_to_stall)
  for _ in 0..2 {
    _ = submit_one(edit daemon)
    work_for(edit daemon, 2)
  }

  for _ in 0..3 { round_beside_worker(edit daemon, 7) }
  expect daemon.state.queue.runs[0].is_stalled(quick_to_stall)
  daemon
}

test "a hung run is evicted before a working one, even by a new daemon, unless it has worked again" {
  (ticks, victim) = each((7, 1), (8, 2))
  var daemon = with_first_hung()
  if each(false, true) { daemon = Supervisor.open(folders, quick_to_stall) }
  round_beside_worker(edit daemon, ticks, worker_gb: 60)
  expect daemon.state.queue.runs.filter(run => run.is_stopping()).map(run => run.job.id) == [victim]
}

test "a hung run that's evicted gets its grace, and its job goes back in the queue" {
  sim.set_max_delay(0ms)
  var daemon = with_first_hung()
  for _ in 0..30 { round_beside_worker(edit daemon, 7, worker_gb: 60) }
  expect signals_to_first() == ["term"]
  round_beside_worker(edit daemon, 7, worker_gb: 60)
  expect signals_to_first() == ["term", "kill"]

  end_keeper(0, :interrupted)
  daemon.round()
  expect ProcessControl.signal_exact(pid: 103) never called
  [job] = daemon.state.queue.waiting else panic("it isn't waiting")
  expect job.id == 1 and job.evictions == 1 and outcomes(daemon).is_empty()
  expect job.forecast(daemon.state.queue.past, quick_to_stall).peak() == 38 * gb * 5 / 4
}

// What happens between the choice of a run and its end.
type GraceEvent = round | stirs | restart
type Grace = List<GraceEvent> where it.size <= 4

test "a stalled run is only run again if its command was seen to be cut short" (
  is_stalled: Bool,
  grace: Grace,
  ending: Ending,
) {
  var daemon = with_first_hung(), ticks = if is_stalled { 7 } else { 8 }
  round_beside_worker(edit daemon, ticks, worker_gb: 60)
  (victim, keeper) = if is_stalled { (1, 0) } else { (2, 1) }
  for event in grace {
    if event is :stirs { ticks += 1 }
    if event is :restart { daemon = Supervisor.open(folders, standard) }
    round_beside_worker(edit daemon, ticks, worker_gb: 60)
  }

  end_keeper(keeper, ending)
  daemon.round()
  queue = Supervisor.open(folders, standard).state.queue
  may_run_again = match ending {
    :by_itself(_) => false
    :leftovers_stopped(_) | :unknown => not is_stalled
    :interrupted | :never_started => true
  }

  expect (queue.waiting.any(job => job.id == victim) or starts_of(victim) == 2) == may_run_again
  expect queue.ended.any(ended => ended.job.id == victim) != may_run_again
}

// Each command ends as soon as it's signaled.
fn obey_signals() {
  var daemon = Supervisor.open(folders, standard)
  for _ in 0..4 {
    next_round(edit daemon)
    for at, keeper in copy Keepers.all {
      is_signaled = ProcessControl.signal_exact.calls.any(call => call.args.pid == keeper.pid + 1)
      if is_signaled and not keeper.is_gone { end_keeper(at, :interrupted) }
    }
  }
}

test "whatever fails, one stalled run makes way, and isn't run again" {
  var first = with_two_hung()
  first.save()  // Otherwise the runs' processes would be new to the next daemon, and so not idle.
  simulate(() => sim.with_crashes(() => {
    obey_signals() catch _ {}
  }))

  obey_signals()
  expect outcomes(Supervisor.open(folders, standard)) == [:stalled(3)]
  expect [1, 2, 3].all(id => starts_of(id) == 1)
}

// Job 1 has worked for a second of its minute.
fn with_limited_run() -> Supervisor {
  var daemon = Supervisor.open(folders, standard)
  _ = submit_one(edit daemon, needs: Needs { time_limit: 1m })
  work_for(edit daemon, 2)
  daemon
}

test "a run is asked to stop at its time limit, through a restart or on a full disk" {
  sim.set_max_delay(0ms)
  var daemon = with_limited_run()
  _ = tasks.sleep(57s)
  if each(false, true) { daemon = Supervisor.open(folders, standard) }
  if each(false, true) { Fs.free_bytes = 0 }
  next_round(edit daemon)
  expect signals_to_first().is_empty()
  next_round(edit daemon)
  expect_kill_after_full_grace(edit daemon)
}

fn time_left(daemon: Supervisor) -> Duration? { daemon.state.queue.runs[0].time_left() }

test "a slow start uses none of a run's time limit" {
  sim.set_max_delay(0ms)
  var daemon = Supervisor.open(folders, standard)
  _ = submit_one(edit daemon, needs: Needs { time_limit: 1m })
  job = daemon.state.queue.start_next(standard) else panic("the machine is empty")
  _ = tasks.sleep(20s)  // The round is waiting for the disk.
  daemon.launch(job)
  next_round(edit daemon)
  if each(false, true) { daemon = Supervisor.open(folders, standard) }
  next_round(edit daemon)
  expect time_left(daemon) == 58s
}

test "a pause that a slow disk or a crash draws out uses none of a run's time limit" {
  sim.set_max_delay(0ms)
  var daemon = with_limited_run()
  put_process(101, 100, 1, "T")
  daemon.follow(procfs.scan())
  daemon.save()  // It counts as running again, and hasn't been sent SIGCONT.
  _ = tasks.sleep(1h)
  if each(false, true) {
    daemon = Supervisor.open(folders, standard)
    daemon.round()
  } else {
    daemon.enforce()
  }

  next_round(edit daemon)
  expect signals_to_first() == ["cont"] and time_left(daemon) == 58s
}

test "a run that keeps stopping itself still reaches its time limit" {
  var daemon = with_limited_run()
  put_process(101, 100, 1, "T")
  for _ in 0..2 {
    _ = tasks.sleep(30s)
    daemon.round()
  }

  expect signals_to_first().has("term")
}

test "a run that ended by itself keeps its outcome, however far past its time limit" {
  _ = with_limited_run()
  _ = tasks.sleep(1h)
  finish_commands()
  var daemon = Supervisor.open(folders, standard)
  next_round(edit daemon)
  expect outcomes(daemon) == [:finished(:exited(0))]
}

test "nobody is evicted for the memory of a run that has just reached its time limit" {
  var daemon = with_limited_run()
  _ = submit_one(edit daemon)
  next_round(edit daemon)
  _ = tasks.sleep(1m)
  next_round(edit daemon, held_gb: 48)

  // That memory is still held, so the other run, which has grown, has to wait for it.
  expect daemon.state.queue.runs.map(run => run.state) == [:stopping(:out_of_time), :paused]
}

test "whatever fails, a run that's past its time limit is stopped, and isn't run again" {
  _ = with_limited_run()
  _ = tasks.sleep(1m)
  simulate(() => sim.with_crashes(() => {
    obey_signals() catch _ {}
  }))

  obey_signals()
  [outcome] = outcomes(Supervisor.open(folders, standard)) else panic("it hasn't ended")
  had_trouble = Log.lines.any(line => line.starts_with("can't start jobs"))
  expect outcome is :out_of_time or (outcome is :lost and had_trouble)
  expect starts_of(1) == 1
}

fn work_through(submissions: Int) {
  var daemon = Supervisor.open(folders, standard)
  for _ in 0..submissions { Log.line("accepted {submit_one(edit daemon)}") }
  for _ in 0..6 {
    next_round(edit daemon)
    finish_commands()
  }
}

fn expect_each_ran_once() {
  work_through(0)
  queue = Supervisor.open(folders, standard).state.queue
  expect queue.waiting.is_empty() and queue.runs.is_empty()
  for id in 1..queue.next_id {
    expect starts_of(id) <= 1
    if Log.lines.has("accepted {id}") {
      expect starts_of(id) == 1
      expect queue.ended.any(ended => ended.job.id == id and ended.outcome == :finished(:exited(0)))
    }
  }
}

fn work_through_crashes() {
  sim.with_crashes(() => {
    work_through(2) catch _ {}
  })
}

test "whatever fails, each accepted job runs exactly once" {
  simulate(() => work_through_crashes())
  expect_each_ran_once()
}

test "a release that comes late doesn't reach the next keeper" {
  faults = "late_request(Keepers.release, 1, 5001ms), crash(Log.line, 4), crash_after(Disk.write_at, 14), order(266451552)"
  simulate(replay: faults, () => work_through_crashes())
  expect_each_ran_once()
}
