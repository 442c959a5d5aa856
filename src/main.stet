import cli
import settings
import ./keeper
import ./layout { Layout }
import ./pretend { Pretend }

// Shares a workstation's memory among calculations.
data Memsched {
  dir: cli.File?,  // the daemon's folder, if it isn't $MEMSCHED_DIR or /var/lib/memsched
  command: Action,
}

type Action =
  | pretend(Pretend)   // act like a calculation, to try the scheduler with
  | keep(token: Text)  // watch over one run (only for the daemon to use)

Memsched is cli.Cli { dir as "--dir FOLDER", command as "COMMAND" }

fn main() -> u8 {
  options = cli.read<Memsched>("memsched") catch e { return cli.report(e) }
  folders = Layout {
    top: options.dir?.path() else settings.path("MEMSCHED_DIR") else "/var/lib/memsched",
  }

  match options.command {
    :pretend(calculation) => pretend.run(calculation)
    :keep(token) => keeper.keep(folders, token)
  }

  0
}
