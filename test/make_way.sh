#!/bin/sh
# A run that has really hung makes way for a job whose patience has run out.
set -eu
. "$(dirname "$0")/stall_helpers.sh"

hung_ahead_of_the_queue() {
  submit_hung
  sleep 3
  submit_big
  sleep 3
  submit_small
  submitted=$(date +%s)
  wait_for says 5 'ended: done'
  wait_for says 4 'ended: done'
  test $(($(date +%s) - submitted)) -le 15
  logged_in_order 'job 4: started' 'job 5: started'
  says 3 'ended: stalled'
  says 3 'job 4'
  test "$(grep -c starting state/logs/3.log)" = 1
  says "$(submit dft -- sleep 600)" 'expected peak is 160M: a cautious guess'
}

run_case hung_ahead_of_the_queue
wait_for_cases
