# Shared by the scripts here, each of which starts in an empty folder.

# wait_for COMMAND...: waits up to 30 seconds for the command to succeed.
wait_for() {
  for _ in $(seq 600); do
    if "$@"; then return 0; fi
    sleep 0.05
  done
  echo "still not true: $*"
  exit 1
}

# fails COMMAND...: `set -e` ignores a command that begins with `!`.
fails() { if "$@"; then echo "should have failed: $*"; return 1; fi; }

is_gone() { ! grep -qs '^State:.[^Z]' "/proc/$1/status"; }

export MEMSCHED_DIR=state
daemon=

# start_daemon OPTION...
start_daemon() {
  "$PROGRAM" serve --interval "${interval:-50ms}" "$@" 2>> daemon.log &
  daemon=$!
  trap clean_up EXIT
  wait_for is_serving
}

is_serving() { "$PROGRAM" status > /dev/null 2>&1; }

crash_daemon() {
  kill -KILL "$daemon"
  wait "$daemon" 2> /dev/null || true
  daemon=
}

# Jobs outlive their daemon, so whatever a script leaves is ended by one that gives no grace.
clean_up() {
  code=$?
  if [ $code != 0 ]; then tail -n 40 daemon.log state/private/keepers.log state/logs/* || true; fi
  if [ -n "$daemon" ]; then crash_daemon; fi
  start_daemon --budget 1T --grace 0s
  for job in $(active_jobs); do "$PROGRAM" cancel "$job" || true; done
  wait_for is_idle
  crash_daemon
  exit $code
}

active_jobs() { "$PROGRAM" status | awk '$6 ~ /^~/ { print $1 }'; }
is_idle() { test -z "$(active_jobs)"; }

# submit METHOD ARGUMENT...: prints the job's number.
submit() {
  method=$1
  shift
  "$PROGRAM" submit --method "$method" --size 10 "$@"
}

# says JOB PATTERN
says() { "$PROGRAM" why "$1" | grep -q "$2"; }

# after FILE COMMAND...: a job's command, which waits for the file to appear.
cat > after <<'END'
#!/bin/sh
until [ -e "$1" ]; do sleep 0.05; done
shift
exec "$@"
END
chmod +x after
