# Shared by the scripts here, each of which starts in an empty folder.
export MEMSCHED_DIR=state
unset OMP_NUM_THREADS

## Waiting and checking

# wait_for COMMAND...: waits up to 30 seconds for the command to succeed.
wait_for() {
  for _ in $(seq 600); do
    if "$@"; then return 0; fi
    sleep 0.05
  done
  echo "still not true: $*"
  exit 1
}

# fails COMMAND...: `set -e` ignores a command that begins with `!`.
fails() { if "$@"; then echo "should have failed: $*"; return 1; fi; }

is_gone() { ! grep -qs '^State:.[^Z]' "/proc/$1/status"; }

now_ms() { date +%s%3N; }

## The daemon

daemon=  # its process number, while it's running

# serve OPTION...: starts a daemon with just these options.
serve() {
  last_options=$*
  "$PROGRAM" serve "$@" 2>> daemon.log &
  daemon=$!
  trap clean_up EXIT
  wait_for is_serving
}

is_serving() { "$PROGRAM" status > /dev/null 2>&1; }

crash_daemon() {
  kill -KILL "$daemon"
  wait "$daemon" 2> /dev/null || true
  daemon=
}

# Starts a daemon like the one that has crashed.
serve_again() { serve $last_options; }

restart_daemon() { crash_daemon; serve_again; }

# Jobs outlive their daemon, so whatever a script leaves is ended by one that gives no grace.
clean_up() {
  code=$?
  if [ $code != 0 ]; then tail -n 40 daemon.log state/private/keepers.log state/logs/* || true; fi
  if [ -n "$daemon" ]; then crash_daemon; fi
  serve --budget 1T --interval 50ms --grace 0s
  for job in $(active_jobs); do "$PROGRAM" cancel "$job" || true; done
  wait_for is_idle
  crash_daemon
  exit $code
}

# serve_refuses OPTION VALUE
serve_refuses() {
  fails timeout 10 "$PROGRAM" --dir other serve --budget 400M "$@" 2> refusal
  grep -e "$1" refusal
}

## Submitting

# submit METHOD ARGUMENT...: prints the job's number.
submit() {
  method=$1
  shift
  "$PROGRAM" submit --method "$method" --size 10 "$@"
}

# submit_light ARGUMENT...
submit_light() { submit light --memory 20M "$@"; }

# submit_until FILE OPTION...: the job counts as working until the file appears, but keeps no core
# busy.
submit_until() {
  file=$1
  shift
  submit_light "$@" -- ./after "$file" true
}

# is_refused REASON OPTION...
is_refused() {
  reason=$1
  shift
  fails submit refused "$@" -- true 2> refusal
  grep -e "$reason" refusal
  test "$("$PROGRAM" status | wc -l)" = 2
}

# after FILE COMMAND...: a job's command, which waits for the file to appear.
cat > after <<'END'
#!/bin/sh
until [ -e "$1" ]; do sleep 0.05; done
shift
exec "$@"
END
chmod +x after

## Asking about jobs

# says JOB PATTERN
says() { "$PROGRAM" why "$1" | grep -q "$2"; }

# listed_as JOB STATE
listed_as() { "$PROGRAM" status | grep -q "^$1 .*  $2\$"; }

active_jobs() { "$PROGRAM" status | awk '$6 ~ /^~/ { print $1 }'; }
is_idle() { test -z "$(active_jobs)"; }

# has_filled JOB COUNT: that many times, a `pretend stall` of the job's has reached its peak.
has_filled() { test "$(grep -cs stalled "state/logs/$1.log")" = "$2"; }

# logged_in_order LINE LINE: the daemon logged both, once each and in this order.
logged_in_order() {
  test "$(grep -o -e "$1" -e "$2" daemon.log | tr '\n' '|')" = "$1|$2|"
}

## Cases that mostly wait, and so run side by side

cases=

# run_case 'OPTION...' FUNCTION ARGUMENT...: runs it in a folder of its own, on a new daemon that has
# these options, a budget of 400M and an interval of 100ms.
run_case() {
  case_options=$1
  shift
  name=$(echo "$*" | tr ' ' -)
  (
    mkdir "$name" && cp after "$name" && cd "$name"
    serve --budget 400M --interval 100ms $case_options
    "$@"
  ) > "$name.log" 2>&1 &
  cases="$cases $name:$!"
}

wait_for_cases() {
  code=0
  for each in $cases; do
    if ! wait "${each#*:}"; then
      echo "failed: ${each%:*}"
      cat "${each%:*}.log"
      code=1
    fi
  done
  exit $code
}
