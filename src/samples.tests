// Jobs for the other tests.
import ./curve { Curve }
import ./jobs { Job, JobId, Needs, Run, RunState }
import ./policy { Cores, Policy }

pub const gb = 1 << 30

// With this budget, a number of gigabytes is also a percentage.
pub const standard = Policy { budget: 100 * gb }
pub const four_cores = Policy { ..standard, cores: 4 }

pub fn job(id: JobId, method: Str = "new", waited: Duration = 0s, evictions: Size = 0) -> Job {
  Job { id, owner: 1000, method, size: 10, waited, evictions }
}

pub fn with_cores(take plain: Job, cores: Cores) -> Job { Job { ..plain, needs: Needs { cores } } }

pub fn declaring(take plain: Job, memory_gb: Int) -> Job {
  Job { ..plain, needs: Needs { memory: memory_gb * gb } }
}

pub fn run_of(
  take started: Job,
  held_gb: Int,
  worked: Duration = 1h,
  state: RunState = :running,
) -> Run {
  Run { job: started, state, held: held_gb * gb, low_mark: held_gb * gb, worked }
}

// Holds `base_gb` for the first three quarters of its time, and then `peak_gb`.
pub fn balloon(base_gb: Int, peak_gb: Int, length: Duration) -> Curve {
  var shape = Curve.new()
  for step in 0..=100 {
    held_gb = if step < 75 { base_gb } else { peak_gb }
    shape.record(length * step / 100, held_gb * gb)
  }

  shape
}

// A process's file of limits in /proc.
pub const limits_file = """
  Limit                     Soft Limit           Hard Limit           Units
  Max cpu time              500                  unlimited            seconds
  Max file size             unlimited            unlimited            bytes
  Max data size             1000000              2000000              bytes
  Max stack size            8388608              unlimited            bytes
  Max core file size        0                    0                    bytes
  Max resident set          7                    7                    bytes
  Max processes             5000                 96520                processes
  Max open files            1024                 4096                 files
  Max locked memory         65536                8388608              bytes
  Max address space         3000000              4000000              bytes
  Max file locks            7                    7                    locks
  """
