import system { FakeDisk }
import ./fake_proc { forty, put, stat }

with Fs, Disk, FileInfo, FileControl = FakeDisk.new()

test "a process can't pose as another by its name" {
  name = each("g16", "a b", ") Z 1 (", "x\ny")
  expect parse_stat(40, Stat(stat(name, "S"))) == Seen { id: forty, parent: 7 }
}

test "processor time is the process's own and its finished children's, in user and kernel mode" {
  busy = "40 (g16) R 7 40 40 0 -1 4194304 114 9 9 9 1000 200 30 4 20 0 1 0 22829 519741440 415\n"
  expect parse_stat(40, Stat(busy)) == Seen { id: forty, parent: 7, is_runnable: true, ticks: 1234 }
}

test "a zombie is gone, unless it still has threads" {
  expect parse_stat(40, Stat(stat("g16", "Z"))) is none
  expect parse_stat(40, Stat(stat("g16", "Z", threads: 3))) is not none
}

test "a scan skips what isn't a process, and a process that has just exited" {
  put("40/stat", stat("g16", "T"))
  put("41/status", "")
  put("meminfo", "")
  expect scan() == [Seen { id: forty, parent: 7, is_stopped: true }]
}

test "a variable has to match as a whole" {
  put("40/environ", "A=1\0RUN=abc\0")
  expect has_variable(40, "RUN=abc") and not has_variable(40, "RUN=ab")
}

test "a kernel thread has no variables, but an unreadable process isn't taken for gone" {
  put("40/stat", stat("kworker/0:1", "I"))
  Fs.read.answer_next(:failed(:other))
  expect not has_variable(40, "RUN=abc")
  Fs.read.answer_next(:failed(:other))
  expect scan() fails io.Error { reason: :other, .. }
}
