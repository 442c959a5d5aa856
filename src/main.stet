import cli
import settings
import unix
import ./client { Submit }
import ./daemon
import ./jobs { JobId }
import ./keeper
import ./layout { Layout }
import ./policy { Cores, Policy }
import ./pretend { Pretend }
import ./requests
import ./store
import ./supervisor
import ./tracking
import ./units { Amount, Span }

// There's no other way to signal a process by its number.
claim never uses ProcessControl.signal except [tracking.Tracker.enforce]
claim never uses tracking.Tracker.enforce except [supervisor.Supervisor.enforce]

// Jobs are only submitted and canceled by way of the checks on who is asking.
claim never uses store.save_order except [supervisor.Supervisor.submit]
claim never uses supervisor.Supervisor.submit except [requests.answer]
claim never uses supervisor.Supervisor.cancel except [requests.answer]

// Shares a workstation's memory among calculations.
data Memsched {
  dir: cli.File?,  // the daemon's folder, if it isn't $MEMSCHED_DIR or /var/lib/memsched
  command: Action,
}

type Action =
  | serve(Serve)        // run the daemon
  | submit(Submit)      // queue a calculation, and print its job number
  | status              // list the jobs
  | why(job: JobId)     // explain why a job is waiting, paused, stalled or over
  | cancel(job: JobId)  // stop a job for good
  | pretend(Pretend)    // act like a calculation, to try the scheduler with
  | keep                // watch over one run (only for the daemon to use)

data Serve {
  budget: Amount,           // the memory that all jobs together may use, such as 120G
  cores: Cores?,            // the cores that all jobs together may book, if there's a limit
  patience: Wait = 1h,      // how long a job may be overtaken, and how long a run may be paused
  grace: Wait = 30s,        // how long a job gets between SIGTERM and SIGKILL
  interval: Interval = 1s,  // the time between samples
  stall_after: Span = 1h,   // how long a run may use no processor time before it's stalled
  time_limit: Span?,        // the time limit of a job that's submitted without one
}

type Wait = Duration where it >= 0s, "can't be negative"
type Interval = Duration where it >= 10ms, "has to be at least 10ms"

Memsched is cli.Cli { dir as "--dir FOLDER", command as "COMMAND" }
Serve is cli.Cli { budget as "--budget MEMORY", cores as "--cores N" }

fn Serve.policy(self) -> Policy {
  Policy {
    budget: @budget.bytes,
    patience: @patience,
    grace: @grace,
    interval: @interval,
    stall_after: @stall_after,
    cores: @cores,
    time_limit: @time_limit,
  }
}

fn main() -> u8 {
  options = cli.read<Memsched>("memsched") catch e { return cli.report(e) }
  folders = Layout {
    top: options.dir?.path() else settings.path("MEMSCHED_DIR") else "/var/lib/memsched",
  }

  match options.command {
    :serve(serve) => daemon.serve(folders, serve.policy())
    :submit(submit) => return client.ask(folders.socket(), submit.request())
    :status => return client.ask(folders.socket(), :status)
    :why(job) => return client.ask(folders.socket(), :why(job))
    :cancel(job) => return client.ask(folders.socket(), :cancel(job))
    :pretend(calculation) => pretend.run(calculation)
    :keep => keeper.keep(folders)
  }

  0
}
