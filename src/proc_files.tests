import system { FakeDisk }
import ./fake_proc { forty, put, put_memory, put_thread, stat }
import ./footprint { memory_of }
import ./processes { Seen }
import ./procfs { has_variable, look_up }

with Fs, Disk, FileInfo, FileControl = FakeDisk.new()

test "all that's read of a process is the same, whether or not its first thread has exited" {
  (has_exited, state) = (each(false, true), each("R", "S", "T"))
  for id in [Pid(40), 41, 42] {
    is_dead = id == 40 and has_exited
    put_thread(40, id, if is_dead { "Z" } else { state })
    if is_dead {
      put("40/status", "State:\tZ (zombie)\n")
    } else {
      _ = put_memory(id, 99, 1000, 2)
      put("{id}/environ", "RUN=abc\0")
    }
  }

  put("40/stat", stat("g16", if has_exited { "Z" } else { state }, threads: 3))
  expect look_up(40)
    == Seen { id: forty, parent: 7, is_stopped: state == "T", is_runnable: state == "R" }
  expect memory_of([forty]) == 1100 * 1024
  expect memory_of([forty, put_memory(50, 99, 1000, 2)]) == 1200 * 1024
  expect has_variable(40, "RUN=abc")
}

test "a figure that can't be an amount of memory is as good as missing" {
  put("40/status", "RssAnon:{each(-1, 23_372_036_854_775_807)}")
  expect read_amounts(40, "status", ["RssAnon"]) is none
}
