fn seen(pid: Pid, parent: Int, started: Int = 100) -> Seen {
  Seen { id: ProcessId { pid, started }, parent }
}

fn pids(alive: [Seen], known: [Seen]) -> List<Int> {
  family(alive, known.map(process => process.id)).map(process => Int(process.id.pid)).sorted()
}

test "a family has every generation, even after process numbers have wrapped around" {
  alive = [seen(5, 900), seen(20, 1), seen(21, 20), seen(800, 1), seen(900, 800)]
  expect pids(alive, [seen(800, 1)]) == [5, 800, 900]
}

test "a known process stays a member when it's orphaned" {
  expect pids([seen(11, 1), seen(12, 11)], [seen(10, 1), seen(11, 10)]) == [11, 12]
}

test "a stranger with a member's number isn't a member, and nor are its children" {
  expect pids([seen(10, 1, started: 500), seen(11, 10, started: 501)], [seen(10, 1)]).is_empty()
}

test "a process that's older than a member isn't its child" {
  expect pids([seen(10, 1), seen(11, 10, started: 99)], [seen(10, 1)]) == [10]
}

test "parents that seem to go round in a circle are each listed once" {
  expect pids([seen(10, 11), seen(11, 10)], [seen(10, 1)]) == [10, 11]
}
