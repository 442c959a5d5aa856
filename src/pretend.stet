// Pretend calculations, which hold real memory and keep a processor busy.
import cli
import error
import exec
import io
import sockets
import tasks
import ./units { Amount }

pub type Shape =
  | steady   // hold the peak throughout
  | balloon  // sit small for half the time, grow to the peak, and hold it for the last fifth
  | spike    // sit small, apart from a worker process that briefly takes the peak
  | stall    // grow to the peak, and then hang without ever finishing

pub Shape is cli.Cli

pub data Pretend {
  shape: Shape,
  peak: Amount,           // the most memory that it holds, such as 200M
  time: Length = 10s,     // how long it works for, not counting pauses
  checkpoint: cli.File?,  // save progress here after each tenth, and resume from it
  stubborn: Bool,         // ignore SIGTERM, SIGINT and SIGHUP
}

pub Pretend is cli.Cli {
  shape as "SHAPE"
  peak as "--peak MEMORY"
  time as "--time DURATION"
  checkpoint as "--checkpoint FILE"
}

type Length = Duration where it > 0s

// Progress is counted in steps and not read from the clock, so that a pause really holds it up.
const step_count = 100

const block_bytes = 1 << 18

// The share of the peak that the main process holds at a step.
table percent_held(shape: Shape, step: Int) -> Int {
  :steady  | _       => 100
  :balloon | 0..=49  => 10
  :balloon | 50..=79 => 10 + (step - 49) * 3
  :balloon | _       => 100
  :spike   | _       => 10
  :stall   | _       => step + 1
}

table percent_in_worker(shape: Shape, step: Int) -> Int {
  :spike | 50..=69 => 90
  _      | _       => 0
}

test percent_held {
  :balloon, 49 => 10
  :balloon, 79 => 100
  :stall, 99   => 100
}

pub fn run(options: Pretend) {
  if options.stubborn {
    sockets.ignore_signals([:term, :int, :hup], () => calculate(options))
  } else {
    calculate(options)
  }
}

fn calculate(options: Pretend) {
  first_step = if options.checkpoint is some(file) { saved_step(file.path()) } else { 0 }
  say("starting at {first_step}%")
  var blocks = List<List<u8>>(), worker: exec.Child? = none
  for step in first_step..step_count {
    // Pages only count once they're written to, so the blocks aren't zeros.
    while blocks.size * block_bytes < options.peak.bytes * percent_held(options.shape, step) / 100 {
      blocks.push(List.filled(block_bytes, u8(1)))
    }

    worker_bytes = options.peak.bytes * percent_in_worker(options.shape, step) / 100
    if worker_bytes == 0 {
      worker = none
    } else if worker is none {
      worker = start_worker(max(worker_bytes, 1 << 20))
    }

    compute_for(options.time / step_count)
    if (step + 1) % 10 == 0 and options.checkpoint is some(file) {
      io.save(file.path(), "{step + 1}\n", durable: false)
    }
  }

  if options.shape is :stall {
    say("stalled")
    _ = tasks.sleep(forever)
  }

  say("finished, with {units.memory_text(blocks.size * block_bytes)}")
}

// Sleeping here would look just like a hang.
fn compute_for(time: Duration) {
  end = Clock.monotonic() + time
  while Clock.monotonic() < end {}
}

fn say(line: Str) { io.write_stdout("{line}\n") }

fn saved_step(checkpoint: Path) -> Int {
  text = io.read_text(checkpoint) catch io.Error { reason: :missing, .. } { return 0 }
  if text.trim().to_int() is some(step) and 0 <= step <= step_count { return step }
  fail error.other("the checkpoint is damaged")
}

// The worker is killed when the result is dropped.
fn start_worker(bytes: Int) -> exec.Child {
  command: Command = "/proc/self/exe pretend steady --time 1000h --peak {bytes}"
  :started(worker) = exec.start(command) else fail error.other("the worker didn't start")
  worker
}
