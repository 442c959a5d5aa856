#!/bin/sh
# A run that's stopped with only its command's leftovers alive says how that command ended.
set -eu
. "$(dirname "$0")/helpers.sh"
. "$(dirname "$0")/stall_jobs.sh"

# stalls SCRIPT: it runs as job 3, and makes way for job 4.
stalls() {
  submit script -- sh -c "$1"
  submit_big
  wait_for says 4 'ended: done'
  says 3 'ended: stalled'
  says 3 'job 4'
}

failed() {
  stalls 'sleep 600 & exit 7'
  says 3 '^Its command had already exited with code 7\.$'
  restart_daemon
  says 3 '^Its command had already exited with code 7\.$'
}

succeeded() {
  stalls 'sleep 600 & exit 0'
  says 3 '^Its command had already exited with code 0\.$'
  says "$(submit script -- sleep 600)" 'expected peak is 160M: a cautious guess'
}

crashed() {
  stalls 'sleep 600 & kill -SEGV $$'
  says 3 '^Its command had already been killed by signal 11\.$'
}

still_alive() {
  stalls 'trap "exit 0" TERM; sleep 600 & wait'
  fails says 3 'Its command'
}

without_a_keeper() {
  stalls 'kill -KILL $PPID; sleep 600 & exit 7'
  fails says 3 'Its command'
}

for each in failed succeeded crashed still_alive without_a_keeper; do
  run_case '--stall-after 3s --patience 0s --grace 1s' after_two_jobs $each
done
wait_for_cases
