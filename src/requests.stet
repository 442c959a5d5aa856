// Answers one client's request.
import json
import sockets { Credentials }
import unix
import ./jobs { JobId, Needs }
import ./keeper { Account, Invocation, Order }
import ./privileges
import ./processes { Pid }
import ./protocol { Reply, Request, Submission }
import ./report
import ./scheduler { Caller, CancelError }
import ./supervisor { Supervisor }
import ./ulimits { Limit }
import ./units { memory_text }

const max_path_bytes = 4095
const threads_variable = "OMP_NUM_THREADS"

pub fn answer(edit daemon: Supervisor, peer: Credentials, line: [u8]) -> Reply {
  // Whatever the request says, a job gets the caller's own user and group.
  claim before Supervisor.submit(_, _, _, _, order, _) {
    order.account.user == peer.user and order.account.group == peer.group
  }

  // Its other groups and its umask are those of the calling process, which is still that user's.
  claim before Supervisor.submit(_, _, _, _, order, _) {
    last privileges.rights_of(pid) returned some(rights)
      and pid == peer.process
      and rights.user == peer.user
      and order.account.groups == rights.groups
      and order.account.umask == rights.umask
  }

  // It has that process's limits. All that a request can do is lower the soft one on open files.
  claim before Supervisor.submit(_, _, _, _, order, _) {
    last privileges.limits_of(pid) returned some(limits)
      and pid == peer.process
      and order.limits.size == limits.size
      and every at, own in limits {
        given = order.limits[at]
        given.resource == own.resource
          and given.hard == own.hard
          and (given.soft == own.soft or (own.resource is :files and given.soft < own.soft))
      }
  }

  // A daemon that isn't root doesn't lend its account to anyone.
  claim before Supervisor.submit(_, _, _, _, _, _) {
    Process.user() returned 0 or Process.user() returned peer.user
  }

  // All that goes into the state, which is saved whole and often, is small.
  claim before Supervisor.submit(_, method, _, checkpoint, _, _) {
    method.size + (checkpoint?.size else 0) <= 5000
  }

  // No job is made that asks for more than there is.
  claim before Supervisor.submit(jobs, _, _, _, _, needs) {
    if jobs.rules.cores is some(cores) { needs.cores <= cores }
  }

  claim before Supervisor.submit(jobs, _, _, _, _, needs) {
    if needs.memory is some(declared) { declared * 100 <= jobs.rules.budget * 95 }
  }

  // A cancel is made in the caller's name, and only root and the daemon's own user are operators.
  claim before Supervisor.cancel(_, _, caller) {
    caller.user == peer.user
      and caller.is_operator == (peer.user == 0 or Process.user() returned peer.user)
  }

  request = json.decode<Request>(line) catch e { return :refused("the request is malformed: {e}") }
  match request {
    :submit(submission) => submit(edit daemon, peer, submission)
    :cancel(id) => cancel(edit daemon, peer, id)
    :status => :ok(report.status(daemon.state.queue, daemon.rules) + trouble_text(daemon))
    :why(id) => {
      text = report.why(daemon.state.queue, id, daemon.rules)
        else return :refused("there's no record of job {id}")
      :ok(text + trouble_text(daemon))
    }
  }
}

fn trouble_text(daemon: Supervisor) -> Text {
  if daemon.trouble is some(cause) { "No job can start while this lasts: {cause}\n" } else { "" }
}

fn submit(edit daemon: Supervisor, peer: Credentials, submission: Submission) -> Reply {
  // A job gets what it asks for. Only one that gives no time limit gets the daemon's.
  claim before Supervisor.submit(jobs, _, _, _, _, needs) {
    needs.cores == (submission.cores else 1)
      and needs.memory == submission.memory
      and needs.time_limit
        == if submission.time_limit is none { jobs.rules.time_limit } else { submission.time_limit }
  }

  // Only root can run a command as its owner. Anyone else would be lending out their own account.
  if Process.user() != 0 and peer.user != Process.user() {
    return :refused("this daemon isn't running as root, so it only takes its own user's jobs")
  }

  if (submission.checkpoint?.size else 0) > max_path_bytes {
    return :refused("the checkpoint's path is longer than Linux allows")
  }

  needs = Needs {
    cores: submission.cores else 1,
    memory: submission.memory,
    time_limit: submission.time_limit else daemon.rules.time_limit,
  }

  if daemon.rules.cores is some(cores) and needs.cores > cores {
    return :refused("it asks for {needs.cores} cores, and the daemon has only {cores}")
  }

  if needs.memory is some(declared) and declared > daemon.rules.evict_line() {
    budget = memory_text(daemon.rules.budget)
    return :refused(
      "it asks for {memory_text(declared)} of memory, which is over 95% of the {budget} budget"
    )
  }

  // These are read first, so that the check on whose process it is covers them too.
  limits = limits_of(peer) else return :refused("your limits can't be read from /proc")
  account = account_of(peer) else return :refused("your groups can't be read from /proc")
  order = Order {
    account,
    invocation: invocation_of(submission),
    limits: ulimits.with_open_files(limits, submission.open_files else unix.unlimited),
  }

  id = daemon.submit(
    submission.method, submission.size, submission.checkpoint, order, needs,
  ) catch e {
    return :refused("the job couldn't be saved: {e}")
  }

  :ok("{id}\n")
}

fn invocation_of(submission: Submission) -> Invocation {
  var invocation = copy submission.invocation
  if submission.cores is some(cores) and not invocation.environment.has(threads_variable) {
    invocation.environment[threads_variable] = "{cores}"
  }

  invocation
}

fn limits_of(peer: Credentials) -> List<Limit>? {
  privileges.limits_of(try Pid.of(peer.process)) catch _ { none }
}

fn account_of(peer: Credentials) -> Account? {
  rights = try (privileges.rights_of(try Pid.of(peer.process)) catch _ { none })
  if rights.user != peer.user { return none }  // The client is gone, and this is someone else.

  Account {
    user: try u32.of(peer.user),
    group: try u32.of(peer.group),
    groups: rights.groups,
    umask: try keeper.Umask.of(rights.umask),
  }
}

fn cancel(edit daemon: Supervisor, peer: Credentials, id: JobId) -> Reply {
  caller = Caller { user: peer.user, is_operator: peer.user == 0 or peer.user == Process.user() }
  daemon.cancel(id, caller) catch e {
    return match e {
      CancelError(:not_active) => :refused("job {id} isn't waiting or running")
      CancelError(:not_yours) => :refused("job {id} is someone else's")
      else => :refused("job {id} is canceled, but a crash could undo that, as it isn't saved: {e}")
    }
  }

  :ok("")
}
