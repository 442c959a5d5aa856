// A fake machine for the supervisor's tests, whose keepers put their processes in its disk's /proc.
import file_details
import io
import json
import sim
import system { FakeDisk, FakeLog, FileTime }
import tasks
import unix { FakeProcess }
import ./fixtures { booted_disk, folders, standard }
import ./keeper { Account, Invocation }
import ./processes { Pid, ProcessId }
import ./scheduler { Outcome }

pub data FakeKeeper { token: Text, pid: Pid, job: JobId? = none, is_gone: Bool = false }

// Each keeper's command has the next process number after its own.
pub shared type FakeKeepers { pub all: List<FakeKeeper> = [] }

pub FakeKeepers is Keepers {
  fn spawn(edit self, token: Str, _job: JobId, _owner: Int) -> Keepers.spawn {
    if sim.should_fail("spawn") { return :failed("too many processes") }
    pid = Pid(100 + 2 * @all.size)
    @all.push(FakeKeeper { token, pid })
    :waiting(ProcessId { pid, started: 500 })
  }

  fn release(edit self, token: Str, launch: Launch) -> Keepers.release {
    for edit keeper in @all {
      if keeper.token == token and not keeper.is_gone { keeper.job = launch.id }
    }

    :done
  }

  fn dismiss(self) {}
  fn reap(self) {}
}

fn disk_with_folders() -> FakeDisk {
  var disk = booted_disk()
  for name in ["logs", "private/orders", "private/endings"] {
    disk.files["/state/{name}/.keep"] = []
  }

  disk
}

with Fs, Disk, FileInfo, FileControl = disk_with_folders(),
  Process, ProcessControl = FakeProcess.new(),
  Keepers = FakeKeepers {},
  Log = FakeLog.new()

pub fn put_process(pid: Int, parent: Int, held_gb: Int, state: Str = "S", ticks: Int = 0) {
  stat = "{pid} (calc) {state} {parent} 0 0 0 0 0 0 0 0 0 {ticks} 0 0 0 0 0 1 0 500 0"
  Fs.files["/proc/{pid}/stat"] = copy stat.bytes
  Fs.files["/proc/{pid}/status"] =
    copy "RssAnon: {held_gb << 20} kB\nRssShmem: 0 kB\nVmSwap: 0 kB".bytes
}

pub fn end_keeper(at: Int, ending: Ending) {
  keeper = copy Keepers.all[at]
  Keepers.all[at].is_gone = true
  Fs.files["/state/private/endings/{keeper.token}.json"] = copy json.encode(ending).bytes
  for pid in [Int(keeper.pid), keeper.pid + 1] { _ = Fs.files.swap_remove("/proc/{pid}/stat") }
}

// Brings /proc up to date, and runs a round. A keeper that was never released gives up.
pub fn next_round(edit daemon: Supervisor, held_gb: Int = 1) {
  for at, keeper in copy Keepers.all {
    if keeper.is_gone { continue }
    if keeper.job is none {
      end_keeper(at, :never_started)
    } else {
      put_process(keeper.pid, 1, 0)
      put_process(keeper.pid + 1, keeper.pid, held_gb)
    }
  }

  _ = tasks.sleep(1s)
  daemon.round()
}

pub fn finish_commands() {
  for at, keeper in copy Keepers.all {
    if keeper.job is not none and not keeper.is_gone { end_keeper(at, :by_itself(:exited(0))) }
  }
}

pub fn submit_one(
  edit daemon: Supervisor,
  take checkpoint: Text? = none,
  needs: Needs = Needs {},
) -> JobId {
  invocation = Invocation { words: ["calc"], folder: "/" }
  order = Order { account: Account { user: 1000, group: 100 }, invocation }
  daemon.submit("ccsd", 10, checkpoint, order, needs)
}

pub fn with_two_running() -> Supervisor {
  var daemon = Supervisor.open(folders, standard)
  for _ in 0..2 { _ = submit_one(edit daemon) }
  next_round(edit daemon)
  daemon
}

pub fn starts_of(id: JobId) -> Int { Keepers.all.count(keeper => keeper.job == id) }

pub fn outcomes(daemon: Supervisor) -> List<Outcome> {
  daemon.state.queue.ended.map(ended => ended.outcome)
}

// The signals that job 1's command has had.
pub fn signals_to_first() -> List<Text> {
  ProcessControl.signal_exact.calls
    .filter(call => call.args.pid == 101)
    .map(call => "{call.args.what}")
}

// Job 1 has just been asked to stop, and ignores it.
pub fn expect_kill_after_full_grace(edit daemon: Supervisor) {
  _ = tasks.sleep(28s)
  next_round(edit daemon)
  expect signals_to_first() == ["term"]
  next_round(edit daemon)
  expect signals_to_first() == ["term", "kill"]
  expect ProcessControl.signal_exact(pid: 103) never called
}

pub fn block_logs() {
  io.remove_tree("/state/logs")
  io.save("/state/logs", "")
}

pub fn write_checkpoint(date: Moment, text: Str = "saved") {
  io.remove("/chk")
  io.save("/chk", text)
  file_details.set_times("/chk", FileTime.of(date), FileTime.of(date))
}

pub fn work_for(edit daemon: Supervisor, seconds: Int) {
  for _ in 0..seconds { next_round(edit daemon) }
}

// Each command ends as soon as it's signaled.
pub fn obey_signals() {
  var daemon = Supervisor.open(folders, standard)
  for _ in 0..4 {
    next_round(edit daemon)
    for at, keeper in copy Keepers.all {
      is_signaled = ProcessControl.signal_exact.calls.any(call => call.args.pid == keeper.pid + 1)
      if is_signaled and not keeper.is_gone { end_keeper(at, :interrupted) }
    }
  }
}

// The rest take a private step of the supervisor's by itself, as a crash or a slow disk might.

pub fn save_now(edit daemon: Supervisor) { daemon.save() }

pub fn scan_only(edit daemon: Supervisor) { daemon.follow(procfs.scan()) }

pub fn signal_only(edit daemon: Supervisor) { daemon.enforce() }

pub fn cancel_without_signals(edit daemon: Supervisor, id: JobId) {
  daemon.state.queue.cancel(id, Caller { user: 1000 })
  daemon.save()
}

pub fn start_next_after(edit daemon: Supervisor, delay: Duration) {
  job = daemon.state.queue.start_next(daemon.rules) else panic("there's room for it")
  _ = tasks.sleep(delay)
  daemon.launch(job)
}

pub fn set_patience(edit daemon: Supervisor, patience: Duration) {
  daemon.rules.patience = patience
}
