// Finds the live processes in /proc.
import io
import ./proc_files { Stat, StatField, read_entry }
import ./processes { Pid, ProcessId, Seen }

// Changes at each boot.
pub fn boot_id() -> Text { copy io.read_text("/proc/sys/kernel/random/boot_id").trim() }

// Returns every live process. It fails rather than leave one out, which would look like its end.
pub fn scan() -> List<Seen> {
  var alive = List<Seen>()
  for name in io.list_names("/proc") {
    pid = Pid.of(name.to_int() else continue) else continue
    if look_up(pid) is some(process) { alive.push(process) }
  }

  alive
}

pub fn look_up(pid: Pid) -> Seen? {
  stat = Stat(try read_entry(pid, "stat"))
  process = try parse_stat(pid, stat)
  if stat.word(:state) == "Z" and proc_files.other_thread(pid) is some(thread) {
    return Seen { ..process, is_stopped: thread.state == "T", is_runnable: thread.state == "R" }
  }

  process
}

const tick_fields: [StatField; 4] = [
  :user_ticks,
  :kernel_ticks,
  :children_user_ticks,
  :children_kernel_ticks,
]

// Returns none for a process that has exited and is waiting to be reaped.
fn parse_stat(pid: Pid, stat: Stat) -> Seen? {
  state = try stat.word(:state)
  threads = try stat.int(:thread_count)

  // It also shows as a zombie if its first thread has exited and the others work on.
  if state == "X" or (state == "Z" and threads <= 1) { return none }

  var ticks = 0
  for each in tick_fields { ticks += try Size.of(try stat.int(each)) }

  Seen {
    id: ProcessId { pid, started: try stat.int(:start_time) },
    parent: try stat.int(:parent),
    is_stopped: state == "T",
    is_runnable: state == "R",
    ticks,
  }
}

// Returns whether the process was started with this entry, NAME=VALUE, in its environment.
pub fn has_variable(pid: Pid, entry: Str) -> Bool {
  proc_files.read_from_live_thread(pid, "environ", (_, text) => {
    if text.is_empty() { none } else { text.split(0).any(each => each == entry) }
  }) else false
}
