// Jobs, settings and disks that several modules' tests use.
import sockets { Credentials }
import system { FakeDisk }
import ./curve { Curve, Memory }
import ./jobs { Job, JobId, Needs, Run, RunState }
import ./layout { Layout }
import ./policy { Cores, Policy }

pub const gb = 1 << 30

// With this budget, a number of gigabytes is also a percentage.
pub const standard = Policy { budget: 100 * gb }
pub const four_cores = Policy { ..standard, cores: 4 }

pub fn job(id: JobId, method: Str = "new", waited: Duration = 0s, evictions: Size = 0) -> Job {
  Job { id, owner: 1000, method, size: 10, waited, evictions }
}

pub fn with_cores(take plain: Job, cores: Cores) -> Job { Job { ..plain, needs: Needs { cores } } }

pub fn declaring(take plain: Job, memory_gb: Int) -> Job {
  Job { ..plain, needs: Needs { memory: memory_gb * gb } }
}

pub fn run_of(
  take started: Job,
  held_gb: Int,
  worked: Duration = 1h,
  state: RunState = :running,
) -> Run {
  Run { job: started, state, held: held_gb * gb, low_mark: held_gb * gb, worked }
}

// Holds `base` for the first three quarters of its time, and then `peak`.
pub fn balloon(base: Memory, peak: Memory, length: Duration) -> Curve {
  var shape = Curve.new()
  for step in 0..=100 {
    shape.record(length * step / 100, if step < 75 { base } else { peak })
  }

  shape
}

// A process's file of limits in /proc.
pub const limits_file = """
  Limit                     Soft Limit           Hard Limit           Units
  Max cpu time              500                  unlimited            seconds
  Max file size             unlimited            unlimited            bytes
  Max data size             1000000              2000000              bytes
  Max stack size            8388608              unlimited            bytes
  Max core file size        0                    0                    bytes
  Max resident set          7                    7                    bytes
  Max processes             5000                 96520                processes
  Max open files            1024                 4096                 files
  Max locked memory         65536                8388608              bytes
  Max address space         3000000              4000000              bytes
  Max file locks            7                    7                    locks
  """

pub const folders = Layout { top: "/state" }

pub fn booted_disk() -> FakeDisk {
  var disk = FakeDisk.new()
  disk.files["/proc/sys/kernel/random/boot_id"] = copy "first".bytes
  disk
}

// What /proc says of a client's process. `open_files` is its soft limit.
pub data FakeClient { peer: Credentials, umask: Text, groups: Text, open_files: Int }

pub fn disk_with_clients(clients: [FakeClient]) -> FakeDisk {
  var disk = booted_disk()
  for client in clients {
    status = "Umask:\t{client.umask}\nUid:\t5\t{client.peer.user}\t5\t5\nGroups:\t{client.groups}\n"
    disk.files["/proc/{client.peer.process}/status"] = copy status.bytes
    disk.files["/proc/{client.peer.process}/limits"] =
      limits_file.replace("1024", "{client.open_files}").into_bytes()
  }

  disk
}
