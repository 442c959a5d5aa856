// A client sends one line of JSON over the socket, and gets one back.
import json { Json }
import ./curve { Memory }
import ./history { ProblemSize }
import ./jobs { JobId }
import ./keeper { Invocation }
import ./policy { Cores, TimeLimit }
import ./ulimits { Bound }

// Twice what Linux usually allows for a command's arguments and environment together.
pub const max_request_bytes = 4 << 20

pub type Method = Text where is_method(it), "has to be a name of 1 to 200 bytes"

fn is_method(name: Str) -> Bool {
  1 <= name.size <= 200 and not name.chars.any(char => char.is_unsafe_to_print())
}

// It doesn't say who is asking. The kernel does.
pub data Submission {
  method: Method,
  size: ProblemSize,
  checkpoint: Text? = none,
  cores: Cores? = none,
  memory: Memory? = none,
  time_limit: TimeLimit? = none,
  invocation: Invocation,
  open_files: Bound? = none,  // a soft limit, which only counts if it's below the sender's own
}
  where invocation.folder.starts_with("/") and (checkpoint else "/").starts_with("/"),
    "paths have to be absolute"

pub type Request = submit(Submission) | status | why(JobId) | cancel(JobId)

pub type Reply = ok(Text) | refused(Text)

pub Request is Json
pub Reply is Json
