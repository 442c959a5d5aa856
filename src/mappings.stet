// Picks out a process's shared memory from its mappings in /proc.

// Linux keeps all shared memory in files, even if it's anonymous. A System V segment has its own
// number in place of an inode's, so the two can be equal.
pub data MemoryFile { device: Int, inode: Int, is_system_v: Bool = false }

pub data Mapping {
  range: Text,  // its name in map_files
  file: MemoryFile,
  is_internal: Bool = false,  // Linux made the file, and it was never in a folder.
  is_unlinked: Bool = false,  // It has lost the name that it was opened by, but may have another.
  figures: List<u8> = [],     // the lines that smaps has below it
}

const internal_names: List<Text> = [
  "/dev/zero", "/anon_hugepage", "[anon_shmem:", "/memfd:", "/SYSV",
]

// Takes the text of maps or smaps, and leaves out the mappings that have no file, or one on a disk.
pub fn parse(text: [u8]) -> List<Mapping> {
  var found = List<Mapping>(), current: Mapping? = none
  for line in text.split('\n') {
    if not line.cut(' ').0.ends_with(":") {
      if current.take() is some(mapping) { found.push(mapping) }
      current = parse_heading(line)
    } else if edit current is some(mapping) {
      mapping.figures.extend(line)
      mapping.figures.push('\n')
    }
  }

  if take current is some(mapping) { found.push(mapping) }
  found
}

fn parse_heading(line: [u8]) -> Mapping? {
  device = try (try line.words().get(3)?.strip_prefix("00:")).parse_digits(16)
  [range, _, _, _, inode, name, ..] = line.words().list() else return none
  (start, some(end)) = range.cut('-') else return none
  if device == 0 { return none }

  is_unlinked = line.ends_with(" (deleted)") or name.starts_with("[anon_shmem:")
  is_internal = is_unlinked and internal_names.any(prefix => name.starts_with(prefix))
  Mapping {
    // These are padded with zeros here, and not in map_files.
    range: "{(try start.parse_digits(16)).hex(1)}-{(try end.parse_digits(16)).hex(1)}",
    file: MemoryFile {
      device: try Int.of(device),
      inode: try inode.to_int(),
      is_system_v: is_internal and name.starts_with("/SYSV"),
    },
    is_internal,
    is_unlinked,
  }
}

// Takes the text of mountinfo. A file that's on neither this nor a disk may be on another machine.
pub fn Mapping.is_in_memory(self, mounts: [u8]) -> Bool {
  device = "0:{@file.device}"
  @is_internal
    or mounts.split('\n')
      .any(line => line.words().get(2) == device.bytes and line.contains(" - tmpfs "))
}
