import file_details
import io
import system { FakeDisk }
import unix
import ./fake_proc { forty, put, put_memory, put_thread }

with Fs, Disk, FileInfo, FileControl = FakeDisk.new()

test "memory includes swap but not files, and a process that's gone holds none" {
  expect memory_of([put_memory(10, 500, 20, 1), forty]) == 521 * 1024
}

test "memory that workers share is counted once" {
  workers = [put_memory(10, 99, 1000, 2), put_memory(11, 99, 1000, 2)]
  expect memory_of(workers) == 1200 * 1024

  // Where the shares can't be read, too much is safer than too little.
  _ = Fs.files.swap_remove("/proc/11/smaps_rollup")
  expect memory_of(workers) == 1700 * 1024
}

type PageKind = anonymous | shared_file | swapped
type Doublings = Int where 0 <= it <= 24

// Pages that some of four processes have, from 12 kB to 192G. They divide evenly among any of them.
data Pages { kind: PageKind, doublings: Doublings, holders: [Bool; 4] }
type Layout = List<Pages> where it.size <= 6

fn Pages.kilobytes(self) -> Int { 12 << @doublings }

fn put_holder(at: Int, layout: [Pages]) -> ProcessId {
  var status = "", rollup = ""
  for (kind, whole, share) in [
    (PageKind.anonymous, "RssAnon", "Pss_Anon"),
    (PageKind.shared_file, "RssShmem", "Pss_Shmem"),
    (PageKind.swapped, "VmSwap", "SwapPss"),
  ] {
    own = layout.filter(pages => pages.kind == kind and pages.holders[at])
    status += "{whole}: {own.sum(pages => pages.kilobytes())} kB\n"
    rollup += "{share}: {own.sum(pages => pages.kilobytes() / pages.holders.count(has => has))} kB\n"
  }

  pid = Pid(10 + at)
  put("{pid}/status", status)
  put("{pid}/smaps_rollup", rollup)
  ProcessId { pid, started: 1 }
}

test "each page counts once, whichever processes have it and whatever their sizes" (
  layout: Layout,
  hides_stack: [Bool; 4],
) {
  // Those that share more than files are forks of one another.
  are_forks =
    layout.any(pages => pages.kind is not :shared_file and pages.holders.count(has => has) > 1)
  for at, is_hidden in hides_stack {
    put_stack(Pid(10 + at), if is_hidden { 0 } else if are_forks { 5000 } else { 5000 + at })
  }

  members = List.filled_by(4, at => put_holder(at, layout))
  held = layout.filter(pages => pages.holders.has(true))
  expect memory_of(members) == 1024 * held.sum(pages => pages.kilobytes())
}

test "a small child's pages count once" {
  layout = [
    Pages { kind: :anonymous, doublings: 10, holders: [true, true, false, false] },
    Pages { kind: :anonymous, doublings: 15, holders: [true, false, false, false] },
  ]
  expect memory_of([put_holder(0, layout), put_holder(1, layout)]) == (12 + 384) << 20
}

fn put_stack(pid: Pid, address: Int) {
  put("{pid}/stat", "{pid} (g16) S{" 0".repeat(24)} {address} 0\n")
}

test "a large calculation's pages aren't walked for a script that shares none with it" {
  members = [put_memory(10, 99, 0, 1), put_memory(11, 1 << 27, 0, 1)]
  io.remove("/proc/11/smaps_rollup")
  io.make_folders("/proc/11/smaps_rollup")  // Reading that would fail.
  expect memory_of(members) == (101 + (1 << 27)) * 1024

  // Now it shares all of its pages, but with a subshell.
  for (pid, stack) in [(Pid(10), 5000), (Pid(11), 7000), (Pid(12), 5000)] { put_stack(pid, stack) }
  subshell = put_memory(12, 99, 0, 1)
  for pid in [10, 12] {
    put("{pid}/smaps_rollup", "Pss_Anon: 49 kB\nPss_Shmem: 0 kB\nSwapPss: 1 kB\n")
  }

  expect memory_of([members[0], members[1], subshell]) == (101 + (1 << 27)) * 1024
}

// The process has touched 1,000 kB of a segment and 300 kB of a file in /dev/shm, as has one other.
fn put_sharer(pid: Pid) -> ProcessId {
  headings = ["10-20 rw-s 0 00:01 7 /dev/zero (deleted)", "20-30 rw-s 0 00:1f 3 /dev/shm/table"]
  put("{pid}/maps", "{headings[0]}\n{headings[1]}\n")
  put(
    "{pid}/smaps",
    "{headings[0]}\nRss: 1000 kB\nPss: 500 kB\nAnonymous: 0 kB\n"
      + "{headings[1]}\nRss: 300 kB\nPss: 150 kB\nAnonymous: 0 kB\n",
  )
  put("{pid}/mountinfo", "30 25 0:31 / /dev/shm rw - tmpfs tmpfs rw\n")
  put_memory(pid, 99, 1300, 2)
}

// What Linux says of a mapped file that has 5,000 kB.
fn filled_file(inode: Int, links: Int) -> FileInfo.stat {
  folder = file_details.metadata("/proc", follow: true) else panic("it's missing")
  :ok(unix.Metadata { ..folder, kind: :file, inode, links, blocks: 10_000 })
}

test "a segment counts as far as it's filled, or else as far as it's been touched" {
  workers = [put_sharer(10), put_sharer(11)]
  (answers, segment_kb): (List<FileInfo.stat>, Int) = each(
    ([filled_file(7, 0)], 5000),
    ([:failed(:missing), filled_file(7, 0)], 5000),  // The first has just unmapped it.
    ([:failed(:denied), :failed(:denied)], 1000),    // The daemon isn't root.
    ([filled_file(8, 0), filled_file(8, 0)], 1000),  // Another file has taken its place.
    ([filled_file(7, 1), filled_file(7, 1)], 1000),  // It still has a name.
  )
  for answer in answers { FileInfo.stat.answer_next(answer) }
  expect memory_of(workers) == (200 + 300 + segment_kb) * 1024
}

// Measures these processes as if the first reads had had these results, and returns every result.
fn measure_after(members: [ProcessId], earlier: [Fs.read]) -> (Int, List<Fs.read>) {
  for answer in earlier { Fs.read.answer_next(answer) }
  first = Fs.read.calls.size
  held = memory_of(members)
  (held, Fs.read.calls[first..].filter_map(call => call.result))
}

// After so many more reads of /proc, a worker exits or turns into a tiny program.
data Departure { after_reads: FewReads, runs_another: Bool }
type FewReads = Int where 0 <= it <= 24
type Departures = List<Departure> where it.size <= 4

test "whenever workers leave, their parent's memory counts once" (departures: Departures) {
  members = List.filled_by(
    departures.size + 1,
    at => put_memory(Pid(10 + at), 0, 120_000, departures.size + 1),
  )
  var earlier = List<Fs.read>()
  for gone, departure in departures {
    earlier =
      copy measure_after(members, earlier).1.first_items(earlier.size + departure.after_reads)
    staying = departures.size - gone
    for member in members[..staying] { _ = put_memory(member.pid, 0, 120_000, staying) }
    if departure.runs_another {
      _ = put_memory(members[staying].pid, 0, 0, 1)
    } else {
      Fs.files.retain((path, _) => not path.starts_with("/proc/{members[staying].pid}/"))
    }
  }

  // Each process also has a kilobyte in swap.
  expect 120_000 <= measure_after(members, earlier).0 / 1024 <= 120_000 + members.size
}

type Child =
  | forked     // shares its parent's pages, but has touched less of the program's file
  | borrowing  // has its parent's very address space, until it runs a program
  | twin       // ran the same program again, and has the same figures

type Children = List<Child> where it.size <= 5

// Process 10, or a child of it, with 120,000 kB that so many address spaces map.
fn put_relative(pid: Pid, has_run_program: Bool, file_kb: Int, sharers: Int) -> ProcessId {
  flags = if has_run_program { 4_194_304 } else { 4_194_368 }
  put("{pid}/stat", "{pid} (g16) S {if pid == 10 { 9 } else { 10 }} 9 9 0 -1 {flags} 0 0\n")
  put(
    "{pid}/status",
    "VmSize: 200000 kB\nRssAnon: 120000 kB\nRssFile: {file_kb} kB\nRssShmem: 0 kB\nVmSwap: 0 kB\n",
  )
  put("{pid}/smaps_rollup", "Pss_Anon: {120_000 / sharers} kB\nPss_Shmem: 0 kB\nSwapPss: 0 kB\n")
  ProcessId { pid, started: 1 }
}

test "each page counts once, however a process's children came to be" (
  children: Children,
  waits_for_disk: Bool,
) {
  sharers = 1 + children.count(child => child is :forked)
  var members: List<ProcessId> = [put_relative(10, true, 900, sharers)]
  put_thread(10, 98, "R")
  put_thread(10, 99, if waits_for_disk or children.has(:borrowing) { "D" } else { "S" })
  for at, child in children {
    members.push(match child {
      :forked => put_relative(Pid(11 + at), false, 300, sharers)
      :borrowing => put_relative(Pid(11 + at), false, 900, sharers)
      :twin => put_relative(Pid(11 + at), true, 900, 1)
    })
  }

  expect memory_of(members) == (1 + children.count(child => child is :twin)) * 120_000 * 1024
}

test "a forked child with its parent's figures counts, as its parent isn't waiting for it" {
  put_thread(10, 98, "S")
  members = [put_relative(10, true, 900, 1), put_relative(11, false, 900, 1)]
  expect memory_of(members) == 240_000 * 1024
}
