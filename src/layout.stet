// The daemon's folder.
//
//   socket                      anyone may connect
//   logs/ID.log                 a job's output, which only its owner may read
//   private/lock                held by the daemon, so that there's only one
//   private/state.json          the queue, the runs and what has been learned
//   private/keepers.log         the keepers' own errors
//   private/orders/ID.json      an unfinished job's command and environment
//   private/endings/TOKEN.json  how a run ended, until that's in the state
import error
import file_details
import io
import ./jobs { JobId }

pub data Layout { top: Path }

pub fn Layout.socket(self) -> Path { "{@top}/socket" }
pub fn Layout.log(self, id: JobId) -> Path { "{@top}/logs/{id}.log" }
pub fn Layout.lock(self) -> Path { "{@top}/private/lock" }
pub fn Layout.state(self) -> Path { "{@top}/private/state.json" }
pub fn Layout.keepers_log(self) -> Path { "{@top}/private/keepers.log" }
pub fn Layout.orders(self) -> Path { "{@top}/private/orders" }
pub fn Layout.order(self, id: JobId) -> Path { "{@top}/private/orders/{id}.json" }
pub fn Layout.endings(self) -> Path { "{@top}/private/endings" }
pub fn Layout.ending(self, token: Str) -> Path { "{@top}/private/endings/{token}.json" }

// Makes the folders that are missing. Whoever could write in one could run commands as anybody, so
// this fails unless they're all `user`'s alone.
pub fn Layout.prepare(self, user: Int) {
  own_folder(@top, 0o755, user)
  @prepare_logs(user) catch io.Error { .. } {}  // Each round tries again, and jobs wait meanwhile.
  own_folder("{@top}/private", 0o700, user)
  own_folder(@orders(), 0o700, user)
  own_folder(@endings(), 0o700, user)
}

// The logs may be cleared at any time, by removing their folder.
pub fn Layout.prepare_logs(self, user: Int) { own_folder("{@top}/logs", 0o755, user) }

fn own_folder(path: Path, mode: u16, user: Int) {
  if not io.exists(path) {
    file_details.make_folder(path, mode)
    file_details.chmod(path, mode)  // The umask may have taken some of it away.
  }

  found = file_details.metadata(path, follow: true) else fail io.error(path, :missing)
  if found.kind is not :folder { fail io.error(path, :not_folder) }
  if found.user != user or (found.mode & 0o022) != 0 {
    fail error.other("{path.display()} has to belong to this user, and be writable by nobody else")
  }
}
