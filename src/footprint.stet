// Counts the memory that a job's processes hold, so that each page counts once. It's the sum of two
// parts, which have no page in common:
//
// 1. The job's segments, as far as they've been filled (src/segments.stet).
// 2. Its processes' other pages: anonymous ones, swapped ones and the rest of their shared memory.
//
// Linux gives two figures for a process's pages. Its *size* counts each in full, and is quick to
// read. Its *share* divides each among the processes that have it, and is slow, as the kernel walks
// them all. The second part is the sum of the shares, and a size stands in for any that isn't read.
//
// Nothing is remembered: each `read_` call goes to /proc anew, and may get a different answer.
import ./proc_files { Stat, read_amounts, read_entry }
import ./processes { Pid, ProcessId }
import ./segments { Touched }

// Returns the memory that these processes hold, in RAM or swap. Pages of ordinary files are left
// out, since the kernel can take those back.
pub fn memory_of(members: [ProcessId]) -> Int {
  mapped = segments.read_mapped_by(members)
  holders = members.map(member => Holder {
    pid: member.pid,
    shmem: if mapped.is_empty() {
      :all
    } else {
      :outside_segments(mapped.read_touched_outside(member.pid))
    },
  })

  mapped.filled_bytes() + read_other_pages(holders)
}

// How much of a process's shared memory is left for the second part.
type Shmem = all | outside_segments(Touched)

data Holder { pid: Pid, shmem: Shmem }

fn Holder.read_size(self) -> Int {
  some([own, swapped, shmem]) =
    read_amounts(@pid, "status", ["RssAnon", "VmSwap", "RssShmem"]) else return 0
  own + swapped + if @shmem is :outside_segments(rest) { min(shmem, rest.size) } else { shmem }
}

// Returns none if Linux won't tell.
fn Holder.read_share(self) -> Int? {
  if is_borrowing(@pid) { return 0 }
  some([own, swapped, shmem]) =
    read_amounts(@pid, "smaps_rollup", ["Pss_Anon", "SwapPss", "Pss_Shmem"]) else return none
  own + swapped + if @shmem is :outside_segments(rest) { min(shmem, rest.share) } else { shmem }
}

// A process may let go of its pages while the shares are being read, which passes its share on to
// the others. So the sizes are read again afterward, and bound the sum from both sides.
fn read_other_pages(holders: [Holder]) -> Int {
  shares = read_shares(holders)
  sizes_after = holders.map(holder => holder.read_size())

  // If its share was read before it let go, the shares that were read later have those pages too.
  var total = 0
  for at, size in sizes_after { total += min(shares[at] else size, size) }

  // The shares that were read before it let go are too low. But one process's pages are distinct.
  max(total, sizes_after.max() else 0)
}

// Returns each process's share, or none where its size has to do. The largest one's takes longest,
// and is the same as its size if no other shares any pages with it, so then it isn't read.
fn read_shares(holders: [Holder]) -> List<Int?> {
  largest = holders.find_max_by(holder => holder.read_size()) else return []
  var shares = List<Int?>.filled(holders.size, none), is_any_shared = false
  for at, holder in holders {
    if at == largest { continue }
    shares[at] = holder.read_share()
    is_any_shared = is_any_shared
      or ((shares[at] else 0) < holder.read_size() and may_share(holder.pid, holders[largest].pid))
  }

  if is_any_shared { shares[largest] = holders[largest].read_share() }
  shares
}

// Other than in shared memory, processes only share pages by a fork. That leaves their stacks at
// the same address, until one of them runs a program.
fn may_share(pid: Pid, other: Pid) -> Bool {
  (some(first), some(second)) =
    (read_stack_address(pid), read_stack_address(other)) else return true
  first == second or read_amounts(pid, "status", ["RssShmem"]) is not some([0])
}

fn read_stack_address(pid: Pid) -> u64? {
  stat = Stat(try read_entry(pid, "stat"))
  address = try stat.word(:stack_address)?.to_u64()
  if address == 0 { none } else { address }  // It's hidden, or the first thread has exited.
}

// The flag that a process has from its fork until it runs a program.
const forked_without_exec = 0x40

// A child of vfork, as in system() and posix_spawn, has its parent's address space until it runs
// its program, and Linux credits both with all of it. Nothing in /proc says so, but the two have
// the same figures, and the thread that started it is in an uninterruptible wait.
fn is_borrowing(pid: Pid) -> Bool {
  stat = Stat(read_entry(pid, "stat") else return false)
  flags = stat.int(:flags) else return false
  parent = Pid.of(stat.int(:parent) else return false) else return false

  // The parent's other threads may be filling its memory, which changes neither of these.
  figures = ["VmSize", "RssFile"]
  (flags & forked_without_exec) != 0
    and figures.all(
      name => read_amounts(pid, "status", [name]) == read_amounts(parent, "status", [name])
    )
    and proc_files.threads_of(parent).any(thread => thread.state == "D")
}
