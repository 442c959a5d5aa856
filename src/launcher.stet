// Starts keepers, in two steps, so that the daemon can save in between.
import exec
import file_details
import io
import json
import net
import system
import unix
import ./jobs { JobId, UserId }
import ./keeper { Launch }
import ./layout { Layout }
import ./processes { Pid, ProcessId }
import ./procfs

pub port Keepers {
  // Opens the job's log, and starts a keeper, which waits to be released or dismissed.
  spawn(token: Str, job: JobId, owner: UserId) within 1m -> waiting(ProcessId) | failed(Text)

  // Tells the keeper with this token what to run. Its ending will say whether it heard.
  release(token: Str, launch: Launch) within 10s -> done

  // Makes any waiting keeper exit with nothing done, as the daemon's death would.
  dismiss()

  // Collects the keepers that have exited.
  reap()
}

// `gates` has the input of each keeper that's waiting, by its token.
pub type Launcher { folders: Layout, gates: Map<Text, net.ConnId> = Map() }

pub fn Launcher.new(take folders: Layout) -> Launcher { Launcher { folders } }

pub Launcher is Keepers {
  fn spawn(edit self, token: Str, job: JobId, owner: UserId) -> Keepers.spawn {
    log = open_log(@folders.log(job), owner) catch e { return :failed("{e}") }
    options = exec.Start {
      input: :pipe,
      input_permit: exec.any_input(),
      output: :conn(log.id()),
      error: :file(@folders.keepers_log(), :append),
      group: :new_session,
      argv0: "memsched",
      privileges: exec.any_privileges(),  // A job may use set-id programs, as its owner can.
      // Anyone can read a command line, and whoever has the token can pass for part of the run.
      settings: [exec.any_env(keeper.token_variable, token)],
    }

    command: Command = "/proc/self/exe --dir={exec.any_argument(@folders.top)} keep"
    child = match exec.start_detached(command, options) {
      :started(started) => started
      :not_runnable => return :failed("this program can't be run again")
      :failed(cause) => return :failed("{cause}")
    }

    @gates[token] = Exec.stream(child, :input) else panic("the input is a pipe")

    // The child keeps its number until it's reaped, so this can't find a stranger.
    pid = Pid.of(Exec.pid(child)) else return :failed("it exited at once")
    found = procfs.look_up(pid) catch e { return :failed("{e}") }
    if found is some(process) { :waiting(process.id) } else { :failed("it exited at once") }
  }

  fn release(edit self, token: Str, launch: Launch) -> Keepers.release {
    gate = @gates.swap_remove(token) else panic("that keeper is waiting")
    gate.add(json.encode(launch)) catch e {
      Log.line("job {launch.id}: its keeper didn't listen: {e}")
    }

    Net.close(gate)
    :done
  }

  fn dismiss(edit self) {
    for _, gate in @gates { Net.close(gate) }
    @gates.clear()
  }

  fn reap(self) {
    while Exec.reap() is :exited(_, _) | :killed(_, _) {}
  }
}

// A keeper gets its log already open, so that clearing the logs can't keep its command from
// starting.
fn open_log(path: Path, owner: UserId) -> net.Conn {
  file = match FileControl.open_append(:path(path), 0o600) {
    :ok(handle) => io.File.of(handle, path.display())
    :failed(reason) => fail io.error(path, reason)
  }

  if owner != Process.user() { file_details.set_metadata(file, user: owner) }
  match Exec.from_file_at_end(file.handle) {
    :ok(log) => log
    :failed(reason) => fail file.error(reason)
  }
}
