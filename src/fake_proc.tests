// Writes processes into the /proc of a fake disk, for the tests of the modules that read it.
import system { FakeDisk }
import ./processes { Pid, ProcessId }

with Fs, Disk, FileInfo, FileControl = FakeDisk.new()

pub fn put(path: Str, text: Str) { Fs.files["/proc/{path}"] = copy text.bytes }

pub fn stat(name: Str, state: Str, threads: Int = 1) -> Text {
  "40 ({name}) {state} 7 40 40 0 -1 4194304 114 0 0 0 0 0 0 0 20 0 {threads} 0 22829 519741440 415\n"
}

pub fn put_thread(pid: Pid, id: Pid, state: Str) {
  for folder in ["{pid}/task/{id}", "{id}"] { put("{folder}/stat", stat("g16", state)) }
}

pub const forty = ProcessId { pid: 40, started: 22_829 }

pub fn put_memory(pid: Pid, private_kb: Int, shared_kb: Int, sharers: Int) -> ProcessId {
  put(
    "{pid}/status",
    "RssAnon:\t {private_kb} kB\nRssFile:\t 999 kB\nRssShmem:\t {shared_kb} kB\nVmSwap:\t 1 kB\n",
  )
  put(
    "{pid}/smaps_rollup",
    "Pss_Anon: {private_kb} kB\nPss_Shmem: {shared_kb / sharers} kB\nSwapPss: 1 kB\n",
  )
  ProcessId { pid, started: 1 }
}
