import cli
import ./pretend { Pretend }

// Shares a workstation's memory among calculations.
data Memsched { command: Action }

type Action =
  | pretend(Pretend)  // act like a calculation, to try the scheduler with

Memsched is cli.Cli { command as "COMMAND" }

fn main() -> u8 {
  options = cli.read<Memsched>("memsched") catch e { return cli.report(e) }
  match options.command {
    :pretend(calculation) => pretend.run(calculation)
  }

  0
}
