// The commands that talk to the daemon.
import cli
import error
import exec
import io
import json
import net
import streams
import system
import tasks
import ./history { ProblemSize }
import ./keeper { Invocation, Words }
import ./policy { Cores }
import ./privileges
import ./processes { Pid }
import ./protocol { Method, Reply, Request, Submission }
import ./ulimits { Bound }
import ./units { Amount, Span }

pub data Submit {
  method: Method,         // what kind of calculation it is, such as ccsd
  size: ProblemSize,      // how big it is, in any unit that you always use for the method
  checkpoint: FileName?,  // the file that it saves its progress in
  cores: Cores?,          // the cores to book, if not 1, and the default for OMP_NUM_THREADS
  memory: Amount?,        // the peak that you expect, such as 12G
  time_limit: Span?,      // how long each run may work, such as 48h, in place of the daemon's limit
  words: Words,           // the command, after --
}

// An empty one would name the whole folder.
pub type FileName = Text where not it.is_empty(), "can't be empty"

pub Submit is cli.Cli {
  method as "--method NAME"
  checkpoint as "--checkpoint FILE"
  cores as "--cores N"
  memory as "--memory MEMORY"
  words as "WORD"
}

// The command will run in this folder, with these environment variables.
pub fn Submit.request(self) -> Request {
  folder = io.real_path(".")
  var environment = Map<Text, Text>()
  for name in Env.names() {
    environment[name] = copy Str(Env.get_any(name) else continue)
  }

  :submit(Submission {
    method: @method,
    size: @size,
    checkpoint: @checkpoint.map(file => if file.starts_with("/") {
      file
    } else {
      "{folder}/{file}"
    }),
    cores: @cores,
    memory: @memory?.bytes,
    time_limit: @time_limit,
    invocation: Invocation { words: @words, folder, environment },
    open_files: inherited_open_files()
      else fail error.other("can't start a process to find your limit on open files"),
  })
}

// Stet raises this soft limit to the hard one before main begins, so the daemon can't see what it
// was. But a child gets the old one back, and /proc shows that until the child is reaped.
fn inherited_open_files() -> Bound? {
  :started(child) = exec.start("/usr/bin/env --version") else return none
  limits = try privileges.limits_of(try Pid.of(Exec.pid(child)))
  _ = take child
  ulimits.of(limits, :files).soft
}

// Prints the daemon's answer, and returns the exit code.
pub fn ask(socket: Path, request: Request) -> u8 {
  connection = net.connect_at(socket) catch e {
    return io.report(1, "memsched: is the daemon running? {e}")
  }

  reply = tasks.limit_waits(2m, () => exchange(connection, request)) catch e {
    return io.report(1, "memsched: no answer, so check the status before you try again: {e}")
  }

  match reply {
    :ok(text) => io.write_stdout(text)
    :refused(reason) => return io.report(1, "memsched: {system.unquoted_line(reason)}")
  }

  0
}

fn exchange(connection: net.Conn, request: Request) -> Reply {
  connection.add("{json.encode(request)}\n")
  var lines = streams.LineReader.new(system.no_limit)
  if not connection.next_line(edit lines) { fail error.other("the daemon hung up") }
  json.decode<Reply>(lines.line())
}
