// A keeper is a small process that starts one run and outlives the daemon if it has to. It adopts
// the run's orphans, so that all of the run's processes stay below it, and saves how the run ended.
//
// It does nothing until a whole Launch has arrived on its input. The daemon sends that only once it
// has saved who the keeper is, so there's never a run that the next daemon doesn't know of. Its
// standard output is the job's log.
import error
import exec
import io
import json { Json }
import sockets { SignalQueue }
import system
import tasks
import unix
import ./jobs { JobId }
import ./layout { Layout }
import ./privileges
import ./processes { Pid }
import ./scheduler { Ending, Exit }
import ./ulimits { Limit }

// Holds the run's token in its keeper, and in its processes, so that they can be found even if the
// keeper is killed.
pub const token_variable = "MEMSCHED_RUN"

// Tells a keeper that its run is about to be asked to stop.
pub const stop_notice = unix.SignalKind.usr1

pub type Words = List<Text> where it.size > 0, "a command is needed"
pub type Umask = Int where 0 <= it <= 0o777

// Who submitted a job, according to the kernel.
pub data Account { user: u32, group: u32, groups: List<u32> = [], umask: Umask = 0o022 }

pub data Invocation { words: Words, folder: Text, environment: Map<Text, Text> = Map() }

// An order from an earlier release has no limits, so its command inherits the daemon's.
pub data Order { account: Account, invocation: Invocation, limits: List<Limit> = [] }

pub data Launch { id: JobId, order: Order }

pub Invocation is Json
pub Order is Json { is_saved = true }
pub Launch is Json

spec fn is_same_account(user: exec.User, account: Account) -> Bool {
  user.id == account.user
    and user.group == account.group
    and user.groups == account.groups.map(id => Int(id))
}

pub fn keep(folders: Layout) {
  // The command runs with exactly the user and groups in the order that arrived, unless that user
  // is already this process's own. It starts at most once, and nothing else is run.
  claim before exec.start_detached(_, options) {
    last json.try_decode<Launch>(_) returned some(launch)
      and if options.user is some(user) {
        is_same_account(user, launch.order.account)
      } else {
        Process.user() returned Int(launch.order.account.user)
      }
  }

  claim exec.start_detached.calls.size <= 1
  claim never uses programs except [exec.start_detached, Exec.adopt_orphans, wait_for_all]

  // It has the order's limits, up to this process's hard ones, and they don't bind this process.
  claim before exec.start_detached(_, options) {
    last json.try_decode<Launch>(_) returned some(launch)
      and last privileges.limits_of(pid) returned some(own)
      and Process.pid() returned Int(pid)
      and options.limits.size == launch.order.limits.size
      and every at, wanted in launch.order.limits {
        given = options.limits[at]
        ceiling = ulimits.of(own, wanted.resource).hard
        given.resource == wanted.resource
          and given.soft == min(wanted.soft, ceiling)
          and given.hard == min(wanted.hard, ceiling)
      }
  }

  claim never uses ProcessControl.set_resource_limit

  token = Env.get(token_variable) else fail error.other("only the daemon starts a keeper")

  // Catching the polite signals keeps one that's meant for the daemon from losing an exit code.
  sockets.receive_signals([:chld, stop_notice, :term, :int, :hup], signals => {
    if json.try_decode<Launch>(io.read_stdin().utf8_lossy()) is some(launch) {
      ending = run(launch.order, token, signals) catch e { :by_itself(:cannot_start("{e}")) }
      save_ending(folders.ending(token), ending)
    } else {
      io.save(folders.ending(token), json.encode(Ending.never_started))
    }
  })
}

// Fails only if the command didn't start.
fn run(order: Order, token: Str, signals: SignalQueue) -> Ending {
  if Exec.adopt_orphans() is :failed(cause) { fail error.other("can't adopt orphans: {cause}") }
  wait_for_all(start(order, token), signals)
}

fn start(order: Order, token: Str) -> exec.ChildId {
  // env enters the folder and looks for the program, so that both are done with the owner's rights.
  arguments: List<Text> = ["-C", order.invocation.folder, "--"]
  command = exec.any_program("/usr/bin/env", arguments + words_for_env(order.invocation.words))
  options = exec.Start {
    output: :inherit,
    error: :same_as_output,
    group: :new_group,
    user: user_to_become(order.account, Process.user()),
    limits: allowed_limits(order.limits),
    settings: [exec.unset("*")],
    env: variables(order.invocation.environment, token),
  }

  // It's detached so that the calculation goes on if this process is killed.
  own_umask = ProcessControl.umask(order.account.umask)
  started = exec.start_detached(command, options)
  _ = ProcessControl.umask(own_umask)
  match started {
    :started(child) => child
    :not_runnable => fail error.other("the command can't be passed to /usr/bin/env")
    :failed(cause) => fail error.other("{cause}")
  }
}

// A keeper's hard limits are its daemon's. They cap a job's even if it's root, which could raise
// them.
fn allowed_limits(wanted: [Limit]) -> List<exec.ResourceLimit> {
  own = privileges.limits_of(Pid(Process.pid()))
    else fail error.other("the daemon's limits can't be read")
  wanted.map(limit => {
    ceiling = ulimits.of(own, limit.resource).hard
    exec.ResourceLimit {
      resource: limit.resource,
      soft: min(limit.soft, ceiling),
      hard: min(limit.hard, ceiling),
    }
  })
}

// As in a shell, a command may begin with NAME=VALUE. But env takes any word with = in it for one
// of those, and - for an option, so such a program is started by way of nice, which adds nothing.
fn words_for_env(words: [Text]) -> List<Text> {
  if words.find_where(word => not is_assignment(word)) is some(at)
      and (words[at].contains("=") or words[at] == "-") {
    go_between: List<Text> = ["/usr/bin/nice", "-n", "0", "--"]
    return words[..at] + go_between + words[at..]
  }

  copy words
}

fn is_assignment(word: Str) -> Bool {
  (name, some(_)) = word.cut('=') else return false
  name.bytes.first() is some(first)
    and not first.is_digit()
    and name.bytes.all(byte => byte.is_letter() or byte.is_digit() or byte == '_')
}

fn user_to_become(account: Account, current: Int) -> exec.User? {
  if account.user == current { return none }
  exec.User { id: account.user, group: account.group, groups: account.groups.map(id => Int(id)) }
}

fn variables(environment: Map<Text, Text>, token: Str) -> List<exec.Variable> {
  var all = copy environment
  all[token_variable] = token
  all.map((name, value) => exec.Variable { name: system.any_setting(name), value })
}

// A run lasts until its last process is gone, since a script may leave its calculation running.
fn wait_for_all(child: exec.ChildId, signals: SignalQueue) -> Ending {
  was_command_asked = watch_until(signals, () => Exec.has_ended(child))
  were_leftovers_asked = not has_no_orphans() and watch_until(signals, () => has_no_orphans())
  if was_command_asked { return :interrupted }

  exit: Exit = match exec.wait_for_end(child) {
    :exited(code) => :exited(code)
    :killed(signal) => :killed(signal)
    :gone | :timed_out => return :unknown
  }

  if were_leftovers_asked { :leftovers_stopped(exit) } else { :by_itself(exit) }
}

// Reaps processes until `is_over`, and returns whether a notice to stop came meanwhile.
fn watch_until(signals: SignalQueue, is_over: fn() -> Bool) -> Bool {
  var has_notice = false
  loop {
    while Exec.reap() is :exited(_, _) | :killed(_, _) {}
    if is_over() { break }
    if signals.next(1s) == stop_notice { has_notice = true }
  }

  // The notice is sent before the signal that ends a process, but may be further back in the queue.
  // This doesn't wait for a lull, since orphans may go on exiting.
  _ = tasks.sleep(10ms)
  while signals.next(0s) is some(signal) {
    if signal == stop_notice { has_notice = true }
  }

  has_notice
}

// An orphan that has only just exited may have left another that wasn't listed yet.
fn has_no_orphans() -> Bool { Exec.adopted() is :ok([]) and Exec.unreaped() is :ok([]) }

// Calculations often fill the disk. That's worth waiting out, as nobody else knows the ending.
fn save_ending(path: Path, ending: Ending) {
  loop {
    io.save(path, json.encode(ending)) catch io.Error { reason: :full, .. } {
      _ = tasks.sleep(1s)
      continue
    }

    return
  }
}
