// Reads a process's files in /proc. It may exit between two reads, and that isn't an error.
import io
import ./processes { Pid }

// Returns none if the process is gone, or hidden from this user.
pub fn read_entry(pid: Pid, name: Str) -> List<u8>? {
  io.read("/proc/{pid}/{name}") catch e {
    if is_out_of_sight(pid, e) { return none }
    fail e
  }
}

fn is_out_of_sight(pid: Pid, failure: io.Error) -> Bool {
  failure.reason is :missing | :denied or not io.exists("/proc/{pid}")
}

// Like `read_entry`, for a file that describes the process's memory, but a missing one is empty. A
// kernel thread has none, nor has a process that's exiting, and then Linux answers ESRCH, which
// comes as `:other`.
pub fn read_memory_entry(pid: Pid, name: Str) -> List<u8> {
  (read_entry(pid, name) catch io.Error { reason: :other, .. } { none }) else []
}

// These have the numbers that proc(5) gives them.
pub table StatField     | number: Int {
  state                 | 3
  parent                | 4
  flags                 | 9
  user_ticks            | 14
  kernel_ticks          | 15
  children_user_ticks   | 16
  children_kernel_ticks | 17
  thread_count          | 20
  start_time            | 22
  stack_address         | 28
}

// A stat file's fields, from the state on.
pub type Stat { fields: List<[u8]> }

pub fn Stat.new(text: [u8]) -> Stat {
  // A process chooses its own name, which may have spaces and parentheses, so count from its end.
  (_, some(after_name)) = text.cut_last(')') else return Stat { fields: [] }
  Stat { fields: after_name.words().list() }
}

pub fn Stat.word(self, field: StatField) -> [u8]? {
  @fields.get(field.number - StatField.state.number)
}

pub fn Stat.int(self, field: StatField) -> Int? { @word(field)?.to_int() }

// A thread's number works in /proc just as a process's does, though it isn't listed there.
pub data Thread { id: Pid, state: Text }

pub fn threads_of(pid: Pid) -> List<Thread> {
  names = io.list_names("/proc/{pid}/task") catch e {
    if is_out_of_sight(pid, e) { return [] }
    fail e
  }

  var threads = List<Thread>()
  for name in names {
    id = Pid.of(name.to_int() else continue) else continue
    stat = Stat(read_entry(id, "stat") else continue)
    threads.push(Thread { id, state: (stat.word(:state) else continue).utf8_lossy() })
  }

  threads
}

// /proc describes a process by its first thread. If that has exited, it shows as a zombie with no
// memory and no variables, and only the other threads show the truth.
pub fn other_thread(pid: Pid) -> Thread? {
  threads_of(pid)
    .first_where(thread => thread.id != pid and thread.state != "Z" and thread.state != "X")
}

// Returns what `parse` finds in a file that describes the process's memory. If it finds nothing in
// the first thread's, it's given another's. It's also told whose file it has.
pub fn read_from_live_thread<T: Owned>(pid: Pid, name: Str, parse: fn(Pid, [u8]) -> T?) -> T? {
  if parse(pid, read_memory_entry(pid, name)) is some(found) { return found }
  thread = try other_thread(pid)
  parse(thread.id, read_memory_entry(thread.id, name))
}

// Returns what follows the colon on the line with this name, in a file such as status.
pub fn field(text: [u8], name: Str) -> [u8]? {
  for line in text.split('\n') {
    (label, value) = line.cut(':')
    if label == name { return value }
  }

  none
}

// Up to a petabyte, the most that a budget can be.
pub type Kilobytes = Int where 0 <= it <= 1 << 40

// Returns the bytes on these lines of a file, or none if any is missing or isn't an amount of
// memory.
pub fn read_amounts(pid: Pid, file: Str, names: [Str]) -> List<Int>? {
  read_from_live_thread(pid, file, (_, text) => amounts_in(text, names))
}

pub fn amounts_in(text: [u8], names: [Str]) -> List<Int>? {
  var found = List<Int>()
  for name in names {
    kilobytes = try field(text, name)?.words().first()?.to_int()
    found.push(1024 * try Kilobytes.of(kilobytes))
  }

  found
}
