#!/bin/bash
# A job runs under the limits of the shell that submitted it.
set -eu
. "$(dirname "$0")/helpers.sh"

if ! (ulimit -Ss unlimited && ulimit -Sn 4096); then
  echo "this machine's hard limits are too low" > "$SKIP_FILE"
  exit 0
fi

ulimit -Ss 8192
show='ulimit -Ss; ulimit -Sn; ulimit -Hn'

# printed JOB WORDS
printed() { test "$(echo $(cat "state/logs/$1.log"))" = "$2"; }

# submit_limited COMMAND...: the job shows its limits, and then runs the command.
submit_limited() (ulimit -Ss 4096 && ulimit -n 256 && submit limited -- bash -c "$show"'; exec "$@"' - "$@")

# serve_under OPTION...: replaces the daemon with one that has this ulimit.
serve_under() {
  crash_daemon
  (ulimit "$@" && exec "$PROGRAM" serve --budget 400M --interval 100ms 2>> daemon.log) &
  daemon=$!
  wait_for is_serving
}

# slow/deep_recursion.sh does this with eight times the stack and the depth.
deep_recursion() {
  serve_under -Ss 1024
  (ulimit -Ss unlimited && submit deep -- bash -c 'f() { (($1)) && f $(($1-1)); }; f 2500; echo ok')
  submit_limited true
  wait_for says 1 'has ended'
  says 1 'ended: done'
  printed 1 ok
  wait_for says 2 'ended: done'
  printed 2 '4096 256 256'
}

through_a_restart() {
  for _ in 1 2; do submit new -- ./after finish true; done
  submit_limited true
  restart_daemon
  says 3 'has waited'
  touch finish
  wait_for says 3 'ended: done'
  printed 3 '4096 256 256'
}

through_an_eviction() {
  submit swelling -- ./after swell "$PROGRAM" pretend steady --peak 280M --time 3s
  sleep 2
  submit_limited sh -c 'test -e swell || { touch swell; exec "$0" pretend steady --peak 120M --time 30s > /dev/null; }' "$PROGRAM"
  wait_for says 2 'ended: done'
  says 2 'evicted 1 time'
  printed 2 '4096 256 256 4096 256 256'
}

above_the_daemons() {
  serve_under -n 1024
  for soft in 512 2048; do
    job=$(ulimit -n 4096 && ulimit -Sn $soft && submit new -- bash -c "$show")
    wait_for says "$job" 'ended: done'
  done
  printed 1 '8192 512 1024'
  printed 2 '8192 1024 1024'
}

unable_to_write() {
  job=$(ulimit -f 0 && submit new -- sh -c 'exit 7')
  wait_for says "$job" 'failed with exit code 7'
  wait_for says "$(submit new -- sh -c 'echo result > file')" 'ended: done'
  test "$(cat file)" = result
}

usual='--stall-after 3s --patience 0s --grace 1s'
run_case "$usual" deep_recursion
run_case "$usual" through_a_restart
run_case "$usual" through_an_eviction
run_case "$usual" above_the_daemons
run_case "$usual" unable_to_write
wait_for_cases
