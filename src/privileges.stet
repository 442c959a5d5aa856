// Reads a process's rights and limits from /proc, so that its job can be given the same.
import unix { Resource }
import ./proc_files { field, read_entry }
import ./processes { Pid }
import ./ulimits { Bound, Limit }

pub data Rights { user: Int, groups: List<u32>, umask: Int }

// Returns a process's effective user, its supplementary groups and its umask.
pub fn rights_of(pid: Pid) -> Rights? {
  status = try read_entry(pid, "status")
  var groups = List<u32>()
  for word in (try field(status, "Groups")).words() { groups.push(try u32.of(try word.to_int())) }
  user = try field(status, "Uid")?.words().get(1)?.to_int()
  Rights { user, groups, umask: try Int.of(try field(status, "Umask")?.trim().parse_digits(8)) }
}

table limit_label(resource: Resource) -> Str {
  :core      => "Max core file size"
  :cpu       => "Max cpu time"
  :heap      => "Max data size"
  :file_size => "Max file size"
  :files     => "Max open files"
  :stack     => "Max stack size"
  :memory    => "Max address space"
  :processes => "Max processes"
  :locked    => "Max locked memory"
}

// Returns a process's limit on every Resource, or none if any can't be read.
pub fn limits_of(pid: Pid) -> List<Limit>? {
  text = try read_entry(pid, "limits")
  var limits = List<Limit>()
  for resource in Resource.all {
    (_, some(figures)) = text.cut_bytes(limit_label(resource)) else return none
    soft = try parse_bound(try figures.words().get(0))
    hard = try parse_bound(try figures.words().get(1))
    limits.push(Limit { resource, soft, hard })
  }

  limits
}

fn parse_bound(word: [u8]) -> Bound? {
  if word == "unlimited" { return unix.unlimited }

  // Linux has numbers that are too large to pass on, and those mustn't become unlimited.
  Bound.of(Int(min(try word.to_u64(), u64(unix.unlimited - 1))))
}
