import system { FakeDisk }
import unix

with Fs, Disk, FileInfo, FileControl = FakeDisk.new()

fn put(path: Str, text: Str) { Fs.files["/proc/{path}"] = copy text.bytes }

fn stat(name: Str, state: Str, threads: Int = 1) -> Text {
  "40 ({name}) {state} 7 40 40 0 -1 4194304 114 0 0 0 0 0 0 0 20 0 {threads} 0 22829 519741440 415\n"
}

fn put_thread(pid: Pid, id: Pid, state: Str) {
  for folder in ["{pid}/task/{id}", "{id}"] { put("{folder}/stat", stat("g16", state)) }
}

const forty = ProcessId { pid: 40, started: 22_829 }

test "a process can't pose as another by its name" {
  name = each("g16", "a b", ") Z 1 (", "x\ny")
  expect parse_stat(40, Stat(stat(name, "S"))) == Seen { id: forty, parent: 7 }
}

test "processor time is the process's own and its finished children's, in user and kernel mode" {
  busy = "40 (g16) R 7 40 40 0 -1 4194304 114 9 9 9 1000 200 30 4 20 0 1 0 22829 519741440 415\n"
  expect parse_stat(40, Stat(busy)) == Seen { id: forty, parent: 7, is_runnable: true, ticks: 1234 }
}

test "a zombie is gone, unless it still has threads" {
  expect parse_stat(40, Stat(stat("g16", "Z"))) is none
  expect parse_stat(40, Stat(stat("g16", "Z", threads: 3))) is not none
}

test "a scan skips what isn't a process, and a process that has just exited" {
  put("40/stat", stat("g16", "T"))
  put("41/status", "")
  put("meminfo", "")
  expect scan() == [Seen { id: forty, parent: 7, is_stopped: true }]
}

fn put_memory(pid: Pid, private_kb: Int, shared_kb: Int, sharers: Int) -> ProcessId {
  put(
    "{pid}/status",
    "RssAnon:\t {private_kb} kB\nRssFile:\t 999 kB\nRssShmem:\t {shared_kb} kB\nVmSwap:\t 1 kB\n",
  )
  put(
    "{pid}/smaps_rollup",
    "Pss_Anon: {private_kb} kB\nPss_Shmem: {shared_kb / sharers} kB\nSwapPss: 1 kB\n",
  )
  ProcessId { pid, started: 1 }
}

test "memory includes swap but not files, and a process that's gone holds none" {
  expect memory_of([put_memory(10, 500, 20, 1), forty]) == 521 * 1024
}

test "memory that workers share is counted once" {
  workers = [put_memory(10, 99, 1000, 2), put_memory(11, 99, 1000, 2)]
  expect memory_of(workers) == 1200 * 1024

  // Where the shares can't be read, too much is safer than too little.
  _ = Fs.files.swap_remove("/proc/11/smaps_rollup")
  expect memory_of(workers) == 1700 * 1024
}

type PageKind = anonymous | shared_file | swapped
type Doublings = Int where 0 <= it <= 24

// Pages that some of four processes have, from 12 kB to 192G. They divide evenly among any of them.
data Pages { kind: PageKind, doublings: Doublings, holders: [Bool; 4] }
type Layout = List<Pages> where it.size <= 6

fn Pages.kilobytes(self) -> Int { 12 << @doublings }

fn put_holder(at: Int, layout: [Pages]) -> ProcessId {
  var status = "", rollup = ""
  for (kind, whole, share) in [
    (PageKind.anonymous, "RssAnon", "Pss_Anon"),
    (PageKind.shared_file, "RssShmem", "Pss_Shmem"),
    (PageKind.swapped, "VmSwap", "SwapPss"),
  ] {
    own = layout.filter(pages => pages.kind == kind and pages.holders[at])
    status += "{whole}: {own.sum(pages => pages.kilobytes())} kB\n"
    rollup += "{share}: {own.sum(pages => pages.kilobytes() / pages.holders.count(has => has))} kB\n"
  }

  pid = Pid(10 + at)
  put("{pid}/status", status)
  put("{pid}/smaps_rollup", rollup)
  ProcessId { pid, started: 1 }
}

test "each page counts once, whichever processes have it and whatever their sizes" (
  layout: Layout,
  hides_stack: [Bool; 4],
) {
  // Those that share more than files are forks of one another.
  are_forks =
    layout.any(pages => pages.kind is not :shared_file and pages.holders.count(has => has) > 1)
  for at, is_hidden in hides_stack {
    put_stack(Pid(10 + at), if is_hidden { 0 } else if are_forks { 5000 } else { 5000 + at })
  }

  members = List.filled_by(4, at => put_holder(at, layout))
  held = layout.filter(pages => pages.holders.has(true))
  expect memory_of(members) == 1024 * held.sum(pages => pages.kilobytes())
}

test "a small child's pages count once" {
  layout = [
    Pages { kind: :anonymous, doublings: 10, holders: [true, true, false, false] },
    Pages { kind: :anonymous, doublings: 15, holders: [true, false, false, false] },
  ]
  expect memory_of([put_holder(0, layout), put_holder(1, layout)]) == (12 + 384) << 20
}

fn put_stack(pid: Pid, address: Int) {
  put("{pid}/stat", "{pid} (g16) S{" 0".repeat(24)} {address} 0\n")
}

test "a large calculation's pages aren't walked for a script that shares none with it" {
  members = [put_memory(10, 99, 0, 1), put_memory(11, 1 << 27, 0, 1)]
  io.remove("/proc/11/smaps_rollup")
  io.make_folders("/proc/11/smaps_rollup")  // Reading that would fail.
  expect memory_of(members) == (101 + (1 << 27)) * 1024

  // Now it shares all of its pages, but with a subshell.
  for (pid, stack) in [(Pid(10), 5000), (Pid(11), 7000), (Pid(12), 5000)] { put_stack(pid, stack) }
  subshell = put_memory(12, 99, 0, 1)
  for pid in [10, 12] {
    put("{pid}/smaps_rollup", "Pss_Anon: 49 kB\nPss_Shmem: 0 kB\nSwapPss: 1 kB\n")
  }

  expect memory_of([members[0], members[1], subshell]) == (101 + (1 << 27)) * 1024
}

// The process has touched 1,000 kB of a segment and 300 kB of a file in /dev/shm, as has one other.
fn put_sharer(pid: Pid) -> ProcessId {
  headings = ["10-20 rw-s 0 00:01 7 /dev/zero (deleted)", "20-30 rw-s 0 00:1f 3 /dev/shm/table"]
  put("{pid}/maps", "{headings[0]}\n{headings[1]}\n")
  put(
    "{pid}/smaps",
    "{headings[0]}\nRss: 1000 kB\nPss: 500 kB\nAnonymous: 0 kB\n"
      + "{headings[1]}\nRss: 300 kB\nPss: 150 kB\nAnonymous: 0 kB\n",
  )
  put("{pid}/mountinfo", "30 25 0:31 / /dev/shm rw - tmpfs tmpfs rw\n")
  put_memory(pid, 99, 1300, 2)
}

// What Linux says of a mapped file that has 5,000 kB.
fn filled_file(inode: Int, links: Int) -> FileInfo.stat {
  folder = file_details.metadata("/proc", follow: true) else panic("it's missing")
  :ok(unix.Metadata { ..folder, kind: :file, inode, links, blocks: 10_000 })
}

test "a segment counts as far as it's filled, or else as far as it's been touched" {
  workers = [put_sharer(10), put_sharer(11)]
  (answers, segment_kb): (List<FileInfo.stat>, Int) = each(
    ([filled_file(7, 0)], 5000),
    ([:failed(:missing), filled_file(7, 0)], 5000),  // The first has just unmapped it.
    ([:failed(:denied), :failed(:denied)], 1000),    // The daemon isn't root.
    ([filled_file(8, 0), filled_file(8, 0)], 1000),  // Another file has taken its place.
    ([filled_file(7, 1), filled_file(7, 1)], 1000),  // It still has a name.
  )
  for answer in answers { FileInfo.stat.answer_next(answer) }
  expect memory_of(workers) == (200 + 300 + segment_kb) * 1024
}

// Measures these processes as if the first reads had had these results, and returns every result.
fn measure_after(members: [ProcessId], earlier: [Fs.read]) -> (Int, List<Fs.read>) {
  for answer in earlier { Fs.read.answer_next(answer) }
  first = Fs.read.calls.size
  held = memory_of(members)
  (held, Fs.read.calls[first..].filter_map(call => call.result))
}

// After so many more reads of /proc, a worker exits or turns into a tiny program.
data Departure { after_reads: FewReads, runs_another: Bool }
type FewReads = Int where 0 <= it <= 24
type Departures = List<Departure> where it.size <= 4

test "whenever workers leave, their parent's memory counts once" (departures: Departures) {
  members = List.filled_by(
    departures.size + 1,
    at => put_memory(Pid(10 + at), 0, 120_000, departures.size + 1),
  )
  var earlier = List<Fs.read>()
  for gone, departure in departures {
    earlier =
      copy measure_after(members, earlier).1.first_items(earlier.size + departure.after_reads)
    staying = departures.size - gone
    for member in members[..staying] { _ = put_memory(member.pid, 0, 120_000, staying) }
    if departure.runs_another {
      _ = put_memory(members[staying].pid, 0, 0, 1)
    } else {
      Fs.files.retain((path, _) => not path.starts_with("/proc/{members[staying].pid}/"))
    }
  }

  // Each process also has a kilobyte in swap.
  expect 120_000 <= measure_after(members, earlier).0 / 1024 <= 120_000 + members.size
}

type Child =
  | forked     // shares its parent's pages, but has touched less of the program's file
  | borrowing  // has its parent's very address space, until it runs a program
  | twin       // ran the same program again, and has the same figures

type Children = List<Child> where it.size <= 5

// Process 10, or a child of it, with 120,000 kB that so many address spaces map.
fn put_relative(pid: Pid, has_run_program: Bool, file_kb: Int, sharers: Int) -> ProcessId {
  flags = if has_run_program { 4_194_304 } else { 4_194_368 }
  put("{pid}/stat", "{pid} (g16) S {if pid == 10 { 9 } else { 10 }} 9 9 0 -1 {flags} 0 0\n")
  put(
    "{pid}/status",
    "VmSize: 200000 kB\nRssAnon: 120000 kB\nRssFile: {file_kb} kB\nRssShmem: 0 kB\nVmSwap: 0 kB\n",
  )
  put("{pid}/smaps_rollup", "Pss_Anon: {120_000 / sharers} kB\nPss_Shmem: 0 kB\nSwapPss: 0 kB\n")
  ProcessId { pid, started: 1 }
}

test "each page counts once, however a process's children came to be" (
  children: Children,
  waits_for_disk: Bool,
) {
  sharers = 1 + children.count(child => child is :forked)
  var members: List<ProcessId> = [put_relative(10, true, 900, sharers)]
  put_thread(10, 98, "R")
  put_thread(10, 99, if waits_for_disk or children.has(:borrowing) { "D" } else { "S" })
  for at, child in children {
    members.push(match child {
      :forked => put_relative(Pid(11 + at), false, 300, sharers)
      :borrowing => put_relative(Pid(11 + at), false, 900, sharers)
      :twin => put_relative(Pid(11 + at), true, 900, 1)
    })
  }

  expect memory_of(members) == (1 + children.count(child => child is :twin)) * 120_000 * 1024
}

test "a forked child with its parent's figures counts, as its parent isn't waiting for it" {
  put_thread(10, 98, "S")
  members = [put_relative(10, true, 900, 1), put_relative(11, false, 900, 1)]
  expect memory_of(members) == 240_000 * 1024
}

test "all that's read of a process is the same, whether or not its first thread has exited" {
  (has_exited, state) = (each(false, true), each("R", "S", "T"))
  for id in [Pid(40), 41, 42] {
    is_dead = id == 40 and has_exited
    put_thread(40, id, if is_dead { "Z" } else { state })
    if is_dead {
      put("40/status", "State:\tZ (zombie)\n")
    } else {
      _ = put_memory(id, 99, 1000, 2)
      put("{id}/environ", "RUN=abc\0")
    }
  }

  put("40/stat", stat("g16", if has_exited { "Z" } else { state }, threads: 3))
  expect look_up(40)
    == Seen { id: forty, parent: 7, is_stopped: state == "T", is_runnable: state == "R" }
  expect memory_of([forty]) == 1100 * 1024
  expect memory_of([forty, put_memory(50, 99, 1000, 2)]) == 1200 * 1024
  expect has_variable(40, "RUN=abc")
}

test "a figure that can't be an amount of memory is as good as missing" {
  put("40/status", "RssAnon:{each(-1, 23_372_036_854_775_807)}")
  expect read_amounts(40, "status", ["RssAnon"]) is none
}

test "a variable has to match as a whole" {
  put("40/environ", "A=1\0RUN=abc\0")
  expect has_variable(40, "RUN=abc") and not has_variable(40, "RUN=ab")
}

test "a kernel thread has no variables, but an unreadable process isn't taken for gone" {
  put("40/stat", stat("kworker/0:1", "I"))
  Fs.read.answer_next(:failed(:other))
  expect not has_variable(40, "RUN=abc")
  Fs.read.answer_next(:failed(:other))
  expect scan() fails io.Error { reason: :other, .. }
}
