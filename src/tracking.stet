// Follows one run's processes, and is the only place that signals any.
import format { Flat }
import json { Json }
import time { Milliseconds }
import unix { SignalKind }
import ./checkpoints { Watch }
import ./footprint
import ./jobs { Activity, RunState }
import ./keeper
import ./processes { ProcessId, Seen }
import ./procfs

// A process's start time is the uptime in these units.
const ms_per_tick = 10

pub type Tracker {
  pub readonly token: Text,
  keeper: ProcessId,
  has_keeper: Bool = true,
  pub readonly members: List<Seen> = [],  // as of the last scan, without the keeper
  asked_to_stop: List<ProcessId> = [],
  pub readonly asked_at: Milliseconds? = none,  // the uptime when the first of those was asked
  released_at: Milliseconds = 0s,  // the uptime when its command was started, or last resumed
  // These two cover every scan since the last sample, as a round can fail between the two.
  has_worked: Bool = false,
  was_held_up: Bool = false,
  pub checkpoint: Flat<Watch>,  // It's only here to be saved with the run.
}

pub Tracker is Json

pub fn Tracker.new(token: Str, keeper_id: ProcessId, checkpoint: Watch) -> Tracker {
  Tracker { token, keeper: keeper_id, checkpoint: Flat(checkpoint) }
}

// Finds the run's processes among those that are alive.
pub fn Tracker.refresh(edit self, alive: [Seen]) {
  // The members are the family of the keeper and of the last scan's members. Only if the keeper is
  // gone are any others taken in, by their token.
  claim if succeeds {
    last processes.family(among, known) returned found
      and among == alive
      and @members == found.filter(process => process.id != @keeper)
      and known.has(@keeper)
      and (old @members).all(member => known.has(member.id))
      and every id in known {
        id == @keeper
          or (old @members).any(member => member.id == id)
          or (not @has_keeper
            and procfs.has_variable(id.pid, "MEMSCHED_RUN={@token}") returned true)
      }
  }

  claim @keeper == old @keeper and @has_keeper == alive.any(process => process.id == @keeper)
  claim @asked_at == old @asked_at and @asked_to_stop == old @asked_to_stop

  var known = @members.map(member => member.id)
  known.push(@keeper)
  @has_keeper = alive.any(process => process.id == @keeper)
  if not @has_keeper { known.append(@marked(alive)) }
  found = processes.family(alive, known).filter(process => process.id != @keeper)
  if shows_work(@members, found) { @has_worked = true }
  if is_held_up(@members) or is_held_up(found) { @was_held_up = true }
  @members = found
}

// A process that came or went was working too, however little of that reached a counter.
fn shows_work(before: [Seen], after: [Seen]) -> Bool {
  after.any(process => process.is_runnable) or ticks_by_process(before) != ticks_by_process(after)
}

fn ticks_by_process(members: [Seen]) -> Map<ProcessId, Int> {
  Map.of(members, member => (member.id, member.ticks))
}

// The run's own state doesn't settle this, as a crash can come between saving it and the signals.
fn is_held_up(members: [Seen]) -> Bool {
  members.is_empty() or members.any(member => member.is_stopped)
}

// Returns what the processes have done since `forget_activity`.
pub fn Tracker.activity(self) -> Activity {
  if @has_worked { :working } else if @was_held_up { :held_up } else { :idle }
}

pub fn Tracker.forget_activity(edit self) {
  @has_worked = false
  @was_held_up = false
}

pub fn Tracker.is_stopped(self) -> Bool {
  not @members.is_empty() and @members.all(member => member.is_stopped)
}

pub fn Tracker.note_release(edit self, now: Duration) { @released_at = now }

// A slow disk can put a start or a resumption long after the sample that it was decided on.
pub fn Tracker.held_back_after(self, sampled_at: Duration) -> Duration {
  max(@released_at - sampled_at, 0s)
}

// Without a keeper, orphans go to init, and only their environment shows whose they are.
fn Tracker.marked(self, alive: [Seen]) -> List<ProcessId> {
  claim fails or every id in result {
    procfs.has_variable(id.pid, "MEMSCHED_RUN={@token}") returned true
  }

  var found = List<ProcessId>()
  for process in alive {
    if process.id.started < @keeper.started { continue }
    if procfs.has_variable(process.id.pid, "{keeper.token_variable}={@token}") {
      found.push(process.id)
    }
  }

  found
}

pub spec fn Tracker.has_nobody_left(self, alive: [Seen]) -> Bool {
  @members.is_empty() and alive.all(process => process.id != @keeper)
}

pub fn Tracker.is_over(self) -> Bool { not @has_keeper and @members.is_empty() }

pub fn Tracker.memory(self) -> Int { footprint.memory_of(@members.map(member => member.id)) }

pub spec fn was_sent(process: ProcessId, signal: SignalKind) -> Bool {
  ProcessControl.signal_exact(process.pid, process.started, signal) called
}

// Sends the signals that bring the processes into this state. It's called after every scan, so it
// catches a process that was forked just before its parent's signal, and whatever a crash left
// half done.
pub fn Tracker.enforce(edit self, state: RunState, must_kill: Bool, now: Duration) {
  claim before ProcessControl.signal_exact(pid, started, _) {
    target = ProcessId { pid, started }
    target == old @keeper or (old @members).any(member => member.id == target)
  }

  // No process gets a signal that its run's state doesn't call for, and the keeper only gets
  // notice.
  claim before ProcessControl.signal_exact(pid, started, signal) {
    is_member = (old @members).any(member => member.id == ProcessId { pid, started })
    match signal {
      :kill => is_member and must_kill
      :stop => is_member and state is :paused
      :term => is_member and state is :stopping(_)
      :cont => is_member and state is not :paused
      else => signal == keeper.stop_notice and state is :stopping(_)
    }
  }

  // What a run starts once it has been asked to stop may be saving its work, and isn't interrupted.
  claim before ProcessControl.signal_exact(_, started, signal) {
    if signal is :term and old @asked_at is some(then) { started < then.ms() / 10 }
  }

  // Every process gets the signals that it does call for.
  claim every member in old @members {
    if must_kill {
      was_sent(member.id, :kill)
    } else if state is :paused {
      member.is_stopped or was_sent(member.id, :stop)
    } else {
      (not member.is_stopped or was_sent(member.id, :cont))
        and (state is :running
          or (old @asked_to_stop).has(member.id)
          or (old @asked_at is some(then) and member.id.started >= then.ms() / 10)
          or was_sent(member.id, :term))
    }
  }

  // The grace begins once a process has been asked to stop, and never begins again.
  claim every id in @asked_to_stop { (old @asked_to_stop).has(id) or was_sent(id, :term) }
  claim @asked_at
    == if old @asked_at is none and not @asked_to_stop.is_empty() { now } else { old @asked_at }
  claim identical(self, Tracker { ..old self, asked_to_stop: @asked_to_stop, asked_at: @asked_at })

  if state is :stopping(_) and @has_keeper { send(@keeper, keeper.stop_notice) }
  for member in @members {
    if must_kill {
      send(member.id, :kill)
    } else if state is :paused {
      if not member.is_stopped { send(member.id, :stop) }
    } else {
      if state is :stopping(_) and @has_yet_to_ask(member.id) {
        send(member.id, :term)
        @asked_to_stop.push(member.id)
      }

      if member.is_stopped { send(member.id, :cont) }
    }
  }

  if @asked_at is none and not @asked_to_stop.is_empty() { @asked_at = now }
}

// Many programs take a second SIGTERM as an order to quit without saving, and a process that's
// younger than the first one may be doing the saving.
fn Tracker.has_yet_to_ask(self, process: ProcessId) -> Bool {
  not @asked_to_stop.has(process)
    and if @asked_at is some(then) { process.started < then.ms() / ms_per_tick } else { true }
}

// A grace runs from the first SIGTERM. A slow disk or a crash can put that long after the decision.
pub fn Tracker.since_asked(self, now: Duration) -> Duration { now - (@asked_at else now) }

// The kernel delivers it only if the process with that number still has that start time. If it
// fails for another reason, the next scan shows that nothing changed.
fn send(process: ProcessId, signal: SignalKind) {
  _ = ProcessControl.signal_exact(process.pid, process.started, signal)
}
