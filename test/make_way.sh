#!/bin/sh
# A run that has really hung makes way for a job whose patience has run out.
set -eu
. "$(dirname "$0")/helpers.sh"
. "$(dirname "$0")/stall_jobs.sh"

hung_ahead_of_the_queue() {
  submit_hung
  sleep 3
  submit_big
  sleep 3
  submit_small
  submitted=$(date +%s)
  wait_for says 5 'ended: done'
  wait_for says 4 'ended: done'
  test $(($(date +%s) - submitted)) -le 15
  logged_in_order 'job 4: started' 'job 5: started'
  says 3 'ended: stalled'
  says 3 'job 4'
  test "$(grep -c starting state/logs/3.log)" = 1
  says "$(submit dft -- sleep 600)" 'expected peak is 160M: a cautious guess'
}

hung_beside_a_working_job() {
  submit_hung
  submit scf -- "$PROGRAM" pretend steady --peak 40M --time 15s
  submit_big
  sleep 12
  says 4 'is running'
  says 3 'is stalled, and holds'
  wait_for says 5 'ended: done'
  says 3 'ended: stalled'
  logged_in_order 'job 4: done' 'job 3: stalled, and being stopped'
}

stubborn_through_a_crash() {
  submit_hung --stubborn
  sleep 3
  submit_big
  sleep 3
  submit_small
  wait_for says 3 'being stopped'
  restart_daemon
  says 4 'has waited'
  fails is_gone "$(cat pid)"
  wait_for test -e state/logs/4.log
  is_gone "$(cat pid)"
  wait_for says 4 'ended: done'
  wait_for says 5 'ended: done'
  says 3 'ended: stalled'
  says 3 'job 4'
  test "$(grep -c starting state/logs/3.log)" = 1
}

# Job 3 has more work to lose, and swells twice to have job 4 evicted.
hung_after_two_evictions() {
  submit swelling -- sh -c 'for n in 1 2; do ./after swell$n "$0" pretend steady --peak 280M --time 1s; done' "$PROGRAM"
  sleep 3
  submit dft -- "$PROGRAM" pretend stall --peak 120M --time 200ms
  for n in 1 2; do
    wait_for has_filled 4 $n
    touch swell$n
    wait_for says 4 "evicted $n time"
  done
  wait_for has_filled 4 3
  wait_for says "$(submit_big)" 'ended: done'
  says 4 'ended: stalled'
  says 4 'evicted 2 times'
  has_filled 4 3
}

usual='--stall-after 3s --patience 2s'
for each in hung_ahead_of_the_queue hung_beside_a_working_job hung_after_two_evictions; do
  run_case "$usual --grace 1s" after_two_jobs $each
done
run_case "$usual --grace 5s" after_two_jobs stubborn_through_a_crash
wait_for_cases
