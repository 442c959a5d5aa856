# Shared by the scripts here, each of which starts in an empty folder.

# wait_for COMMAND...: waits up to 30 seconds for the command to succeed.
wait_for() {
  for _ in $(seq 600); do
    if "$@"; then return; fi
    sleep 0.05
  done
  echo "still not true: $*"
  exit 1
}

# fails COMMAND...: `set -e` ignores a command that begins with `!`.
fails() { if "$@"; then echo "should have failed: $*"; return 1; fi; }

is_gone() { ! grep -qs '^State:.[^Z]' "/proc/$1/status"; }
is_stopped() { grep -q '^State:.T' "/proc/$1/status"; }
