import system { FakeDisk }
import unix { FakeProcess }
import ./processes { Pid }

with Fs, Disk, FileInfo, FileControl = FakeDisk.new(), Process, ProcessControl = FakeProcess.new()

fn seen(pid: Pid, parent: Int, started: Int = 100, is_stopped: Bool = false) -> Seen {
  Seen { id: ProcessId { pid, started }, parent, is_stopped }
}

// The keeper is process 10.
fn tracker_of(alive: [Seen]) -> Tracker {
  var tracker = Tracker.new("abc", seen(10, 1).id, Watch(none))
  tracker.refresh(alive)
  tracker
}

fn sent() -> Text {
  ProcessControl.signal_exact.calls.map(call => "{call.args.what} {call.args.pid}").join(", ")
}

test "pausing and resuming reach the processes that need it, and leave the keeper alone" {
  (state, signals) = each((RunState.paused, "stop 11"), (RunState.running, "cont 12"))
  var tracker = tracker_of([seen(10, 1), seen(11, 10), seen(12, 11, is_stopped: true), seen(13, 1)])
  tracker.enforce(state, must_kill: false, now: 1h)
  expect sent() == signals
}

test "a paused process is woken to hear that it should stop, and is asked just once" {
  var tracker = tracker_of([seen(10, 1), seen(11, 10, is_stopped: true)])
  tracker.enforce(:stopping(:evicted), must_kill: false, now: 1h)
  tracker.refresh([seen(10, 1), seen(11, 10)])
  tracker.enforce(:stopping(:evicted), must_kill: false, now: 1h)
  tracker.enforce(:stopping(:evicted), must_kill: true, now: 1h)
  expect sent() == "usr1 10, term 11, cont 11, usr1 10, usr1 10, kill 11"
}

test "a process that the first ask missed is asked too, but not one that started after it" {
  var tracker = tracker_of([seen(10, 1), seen(11, 10)])
  tracker.enforce(:stopping(:evicted), must_kill: false, now: 5005ms)
  tracker.refresh([seen(11, 1), seen(12, 11, started: 499), seen(13, 11, started: 500)])
  tracker.enforce(:stopping(:evicted), must_kill: false, now: 6s)
  tracker.enforce(:stopping(:evicted), must_kill: true, now: 1m)
  expect sent() == "usr1 10, term 11, term 12, kill 11, kill 12, kill 13"
}

test "strangers that have inherited a run's numbers get no signal" {
  var tracker = tracker_of([seen(10, 1), seen(11, 10)])
  tracker.refresh([seen(10, 1, started: 900), seen(11, 10, started: 901)])
  tracker.enforce(:stopping(:canceled), must_kill: true, now: 1h)
  expect tracker.is_over() and sent() == ""
}

test "without its keeper, a run's processes are found by their token" {
  Fs.files["/proc/20/environ"] = copy "MEMSCHED_RUN=abc\0".bytes
  Fs.files["/proc/30/environ"] = copy "MEMSCHED_RUN=other\0".bytes
  tracker = tracker_of([seen(20, 1), seen(21, 20), seen(30, 1)])
  expect tracker.members == [seen(20, 1), seen(21, 20)] and not tracker.is_over()
}

const shell = seen(11, 10)
const child = Seen { ..seen(12, 11), ticks: 50 }

// The keeper wakes now and then, so its own time grows from scan to scan.
fn activity_over(first: List<Seen>, later: [List<Seen>]) -> Activity {
  var tracker = tracker_of(first + [seen(10, 1)])
  tracker.forget_activity()
  for at, scan in later {
    tracker.refresh(scan + [Seen { ..seen(10, 1), ticks: at + 1 }])
  }

  tracker.activity()
}

test "a run is working if any of its processes computes, waits for a processor, starts or ends" {
  after: List<Seen> = each(
    [shell, Seen { ..child, ticks: 51 }],
    [shell, Seen { ..child, is_runnable: true }],
    [shell, child, seen(13, 12)],
    [shell, Seen { ..seen(12, 11, started: 101), ticks: 50 }],
    [shell],
  )
  expect activity_over([shell, child], [after]) == :working
  expect activity_over([shell, child], [after, after]) == :working
}

test "a run is idle if only its keeper and strangers work" {
  stranger = Seen { ..seen(20, 1), is_runnable: true, ticks: 7 }
  expect activity_over([shell, child], [[child, shell, stranger]]) == :idle
}

test "a run isn't idle while a process is stopped, or before its command has started" {
  stopped = Seen { ..child, is_stopped: true }
  expect activity_over([shell, child], [[shell, stopped]]) == :held_up
  expect activity_over([shell, stopped], [[shell, child], [shell, child]]) == :held_up
  expect activity_over([], [[]]) == :held_up
}
