// Reads /proc. Any process may exit between two reads, and that isn't an error.
import file_details
import io
import ./mappings { Mapping, MemoryFile }
import ./proc_files { Kilobytes, Stat, StatField, amounts_in, read_amounts, read_entry }
import ./processes { Pid, ProcessId, Seen }

// Changes at each boot.
pub fn boot_id() -> Text { copy io.read_text("/proc/sys/kernel/random/boot_id").trim() }

// Returns every live process. It fails rather than leave one out, which would look like its end.
pub fn scan() -> List<Seen> {
  var alive = List<Seen>()
  for name in io.list_names("/proc") {
    pid = Pid.of(name.to_int() else continue) else continue
    if look_up(pid) is some(process) { alive.push(process) }
  }

  alive
}

pub fn look_up(pid: Pid) -> Seen? {
  stat = Stat(try read_entry(pid, "stat"))
  process = try parse_stat(pid, stat)
  if stat.word(:state) == "Z" and proc_files.other_thread(pid) is some(thread) {
    return Seen { ..process, is_stopped: thread.state == "T", is_runnable: thread.state == "R" }
  }

  process
}

const tick_fields: [StatField; 4] = [
  :user_ticks,
  :kernel_ticks,
  :children_user_ticks,
  :children_kernel_ticks,
]

// Returns none for a process that has exited and is waiting to be reaped.
fn parse_stat(pid: Pid, stat: Stat) -> Seen? {
  state = try stat.word(:state)
  threads = try stat.int(:thread_count)

  // It also shows as a zombie if its first thread has exited and the others work on.
  if state == "X" or (state == "Z" and threads <= 1) { return none }

  var ticks = 0
  for each in tick_fields { ticks += try Size.of(try stat.int(each)) }

  Seen {
    id: ProcessId { pid, started: try stat.int(:start_time) },
    parent: try stat.int(:parent),
    is_stopped: state == "T",
    is_runnable: state == "R",
    ticks,
  }
}

// Returns the memory that these processes hold, in RAM or swap. Pages of ordinary files are left
// out, since the kernel can take those back.
pub fn memory_of(members: [ProcessId]) -> Int {
  segments = filled_segments(members)
  holders = members.map(member => Holder {
    pid: member.pid,
    outside_segments: if segments.is_empty() {
      none
    } else {
      touched_outside(member.pid, segments)
    },
  })

  segments.values().sum() + pages_of(holders)
}

// A segment is shared memory that has no name. A process's figures only have the pages that it has
// touched itself, so this asks how many bytes each segment has. It leaves out any that Linux won't
// tell about.
fn filled_segments(members: [ProcessId]) -> Map<MemoryFile, Int> {
  var filled = Map<MemoryFile, Int>()
  for member in members {
    (thread, found) = read_mappings(member.pid, "maps")
    for mapping in in_memory(thread, found.filter(each => each.is_unlinked)) {
      if not filled.has(mapping.file) and filled_bytes(thread, mapping) is some(bytes) {
        filled[mapping.file] = bytes
      }
    }
  }

  filled
}

fn filled_bytes(thread: Pid, mapping: Mapping) -> Int? {
  link: Path = "/proc/{thread}/map_files/{mapping.range}"
  file = try (file_details.metadata(link.any_links(), follow: true) catch _ { none })

  // Something else may have been mapped there since.
  if file.inode != mapping.file.inode or file.links > 0 { return none }
  1024 * try Kilobytes.of(file.blocks / 2)
}

// Also returns the thread that they were read from.
fn read_mappings(pid: Pid, name: Str) -> (Pid, List<Mapping>) {
  proc_files.read_from_live_thread(pid, name, (thread, text) => {
    if text.is_empty() { none } else { (thread, mappings.parse(text)) }
  }) else (pid, [])
}

fn in_memory(thread: Pid, found: [Mapping]) -> List<Mapping> {
  if found.is_empty() { return [] }

  mounts = proc_files.read_memory_entry(thread, "mountinfo")
  found.filter(mapping => mapping.is_in_memory(mounts))
}

// Pages that a process has. In `share`, each is divided among all the processes that have it.
data Touched { size: Int = 0, share: Int = 0 }

// `outside_segments` is the part of its shared memory that's left to count, if that isn't all of
// it.
data Holder { pid: Pid, outside_segments: Touched? }

// Taking the segments from the process's totals would go wrong whenever it changed in between.
fn touched_outside(pid: Pid, segments: Map<MemoryFile, Int>) -> Touched {
  var touched = Touched {}

  // Reading smaps makes the kernel walk every page.
  if mappings_outside(pid, "maps", segments).is_empty() { return touched }
  for mapping in mappings_outside(pid, "smaps", segments) {
    // A private mapping also has the process's own copies of pages.
    some([size, share, own]) =
      amounts_in(mapping.figures, ["Rss", "Pss", "Anonymous"]) else continue
    touched.size += size - own
    touched.share += max(share - own, 0)
  }

  touched
}

fn mappings_outside(pid: Pid, name: Str, segments: Map<MemoryFile, Int>) -> List<Mapping> {
  (thread, found) = read_mappings(pid, name)
  in_memory(thread, found.filter(mapping => not segments.has(mapping.file)))
}

fn pages_of(holders: [Holder]) -> Int {
  shares = shares_of(holders)

  // Those are slow to read. A process that lets go of its pages meanwhile passes its share on to
  // those that are read later, so each counts for no more than it still has afterward.
  var held = 0, largest = 0
  for at, holder in holders {
    size = holder.size()
    held += min(shares[at] else size, size)
    largest = max(largest, size)
  }

  // Those that were read earlier didn't get that share, but one process's pages are all distinct.
  max(held, largest)
}

// A process's size counts a shared page in full. Dividing it among its sharers makes the kernel
// walk every page, so the largest process's share is left out if no other shares any with it.
fn shares_of(holders: [Holder]) -> List<Int?> {
  largest = holders.find_max_by(holder => holder.size()) else return []
  var shares = List<Int?>.filled(holders.size, none), is_any_shared = false
  for at, holder in holders {
    if at == largest { continue }
    shares[at] = holder.share()
    is_any_shared = is_any_shared
      or ((shares[at] else 0) < holder.size() and may_share(holder.pid, holders[largest].pid))
  }

  if is_any_shared { shares[largest] = holders[largest].share() }
  shares
}

// Other than in shared memory, processes only share pages by a fork. That leaves their stacks at
// the same address, until one of them runs a program.
fn may_share(pid: Pid, other: Pid) -> Bool {
  (some(first), some(second)) = (stack_address(pid), stack_address(other)) else return true
  first == second or read_amounts(pid, "status", ["RssShmem"]) is not some([0])
}

fn stack_address(pid: Pid) -> u64? {
  stat = Stat(try read_entry(pid, "stat"))
  address = try stat.word(:stack_address)?.to_u64()
  if address == 0 { none } else { address }  // It's hidden, or the first thread has exited.
}

fn Holder.size(self) -> Int {
  some([own, swapped, shmem]) =
    read_amounts(@pid, "status", ["RssAnon", "VmSwap", "RssShmem"]) else return 0
  own + swapped + min(shmem, @outside_segments?.size else shmem)
}

fn Holder.share(self) -> Int? {
  if is_borrowing(@pid) { return 0 }
  some([own, swapped, shmem]) =
    read_amounts(@pid, "smaps_rollup", ["Pss_Anon", "SwapPss", "Pss_Shmem"]) else return none
  own + swapped + min(shmem, @outside_segments?.share else shmem)
}

// The flag that a process has from its fork until it runs a program.
const forked_without_exec = 0x40

// A child of vfork, as in system() and posix_spawn, has its parent's address space until it runs
// its program, and Linux credits both with all of it. Nothing in /proc says so, but the two have
// the same figures, and the thread that started it is in an uninterruptible wait.
fn is_borrowing(pid: Pid) -> Bool {
  stat = Stat(read_entry(pid, "stat") else return false)
  flags = stat.int(:flags) else return false
  parent = Pid.of(stat.int(:parent) else return false) else return false

  // The parent's other threads may be filling its memory, which changes neither of these.
  figures = ["VmSize", "RssFile"]
  (flags & forked_without_exec) != 0
    and figures.all(
      name => read_amounts(pid, "status", [name]) == read_amounts(parent, "status", [name])
    )
    and proc_files.threads_of(parent).any(thread => thread.state == "D")
}

// Returns whether the process was started with this entry, NAME=VALUE, in its environment.
pub fn has_variable(pid: Pid, entry: Str) -> Bool {
  proc_files.read_from_live_thread(pid, "environ", (_, text) => {
    if text.is_empty() { none } else { text.split(0).any(each => each == entry) }
  }) else false
}
