// Works out which processes belong to a job.
import json { Json }

// Linux reuses a process number, but never together with the same start time before a reboot.
pub data ProcessId { pid: Pid, started: Int }

pub ProcessId is Json

// Process 1 is init, which is never a job's.
pub type Pid = Int where it > 1

pub data Seen {
  id: ProcessId,
  parent: Int,
  is_stopped: Bool = false,
  is_runnable: Bool = false,  // It's on a processor, or waiting for one.
  ticks: Int = 0,             // the processor time of its threads and of the children it has reaped
}

pub spec fn has_children_of(members: [Seen], parent: ProcessId, alive: [Seen]) -> Bool {
  every process in alive {
    if process.parent == parent.pid and process.id.started >= parent.started {
      members.has(process)
    }
  }
}

// Returns those of `known` that are still alive, and all of their descendants.
pub fn family(alive: [Seen], known: [ProcessId]) -> List<Seen> {
  claim every process in alive {
    if known.has(process.id) { result.has(process) }
  }

  // No descendant is left out, or its memory wouldn't be counted and no signal would reach it.
  claim every member in result { has_children_of(result, member.id, alive) }

  // No stranger gets in: each member is known, or is the child of an earlier member.
  claim every at, member in result {
    alive.has(member)
      and (known.has(member.id) or any earlier in 0..at {
        member.parent == result[earlier].id.pid and member.id.started >= result[earlier].id.started
      })
  }

  var members = alive.filter(process => known.has(process.id)), next = 0
  while next < members.size {
    parent = members[next].id
    for process in alive {
      if is_child(process, parent) and not members.has(process) { members.push(process) }
    }

    next += 1
  }

  members
}

// /proc isn't read in an instant, so a parent's number may have passed to a younger process.
fn is_child(process: Seen, parent: ProcessId) -> Bool {
  process.parent == parent.pid and process.id.started >= parent.started
}
