// Measures a job's segments, which are its shared memory that has no name. A process's own figures
// only have the pages that it has touched itself, so they miss any that an exited worker filled.
import file_details
import ./mappings { Mapping, MemoryFile }
import ./proc_files { Kilobytes }
import ./processes { Pid, ProcessId }

// How many bytes have been filled in each segment.
pub type Segments { filled: Map<MemoryFile, Int> }

// Finds the segments that these processes have mapped, apart from any that Linux won't tell about.
pub fn read_mapped_by(members: [ProcessId]) -> Segments {
  var filled = Map<MemoryFile, Int>()
  for member in members {
    (thread, found) = read_mappings(member.pid, "maps")
    for mapping in in_memory(thread, found.filter(each => each.is_unlinked)) {
      if not filled.has(mapping.file) and read_filled_bytes(thread, mapping) is some(bytes) {
        filled[mapping.file] = bytes
      }
    }
  }

  Segments { filled }
}

pub fn Segments.is_empty(self) -> Bool { @filled.is_empty() }

pub fn Segments.filled_bytes(self) -> Int { @filled.values().sum() }

fn read_filled_bytes(thread: Pid, mapping: Mapping) -> Int? {
  link: Path = "/proc/{thread}/map_files/{mapping.range}"
  file = try (file_details.metadata(link.any_links(), follow: true) catch _ { none })

  // Something else may have been mapped there since.
  if file.inode != mapping.file.inode or file.links > 0 { return none }
  1024 * try Kilobytes.of(file.blocks / 2)
}

// Pages that a process has. In `share`, each is divided among all the processes that have it.
pub data Touched { size: Int = 0, share: Int = 0 }

// Returns the shared memory that a process has touched, other than in these segments. It's added up
// by mapping, since taking the segments from its totals would go wrong if it changed in between.
pub fn Segments.read_touched_outside(self, pid: Pid) -> Touched {
  var touched = Touched {}

  // Reading smaps makes the kernel walk every page.
  if @read_mappings_outside(pid, "maps").is_empty() { return touched }
  for mapping in @read_mappings_outside(pid, "smaps") {
    // A private mapping also has the process's own copies of pages.
    some([size, share, own]) =
      proc_files.amounts_in(mapping.figures, ["Rss", "Pss", "Anonymous"]) else continue
    touched.size += size - own
    touched.share += max(share - own, 0)
  }

  touched
}

fn Segments.read_mappings_outside(self, pid: Pid, name: Str) -> List<Mapping> {
  (thread, found) = read_mappings(pid, name)
  in_memory(thread, found.filter(mapping => not @filled.has(mapping.file)))
}

// Also returns the thread that they were read from.
fn read_mappings(pid: Pid, name: Str) -> (Pid, List<Mapping>) {
  proc_files.read_from_live_thread(pid, name, (thread, text) => {
    if text.is_empty() { none } else { (thread, mappings.parse(text)) }
  }) else (pid, [])
}

fn in_memory(thread: Pid, found: [Mapping]) -> List<Mapping> {
  if found.is_empty() { return [] }

  mounts = proc_files.read_memory_entry(thread, "mountinfo")
  found.filter(mapping => mapping.is_in_memory(mounts))
}
