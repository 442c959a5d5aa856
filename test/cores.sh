#!/bin/sh
# Real jobs share the cores that the daemon was given.
set -eu
. "$(dirname "$0")/helpers.sh"

overtaking() {
  submit_until end --cores 3
  submit_until last --cores 2
  wait_for says "$(submit_light -- true)" 'ended: done'
  wait_for says 2 'has waited [5-9]s'
  says 2 'needs 2 cores, and 1 is free'
  says 2 'job 1 has 3 cores'
  "$PROGRAM" status | grep 'booked 3 of 4 cores'
  submit_until last
  sleep 0.5
  says 4 'Job 2 has waited over 5s'
  touch end
  wait_for says 4 'is running'
  says 2 'is running'
}

unlimited() {
  for cores in 3 2 1 1; do submit_until end --cores $cores; done
  for job in 1 2 3 4; do wait_for says $job 'is running'; done
}

stalled_in_the_way() {
  submit_light --cores 4 -- sleep 600
  wait_for says "$(submit_light -- true)" 'ended: done'
  says 1 'ended: stalled'
  logged_in_order 'job 1: stalled, and' 'job 2: started'
}

stalled_out_of_the_way() {
  submit_light --cores 3 -- sleep 600
  wait_for says "$(submit_until end)" 'is running'
  wait_for says 1 'is stalled, and holds'
  sleep 1
  says 1 'is stalled, and holds'
}

kept_until_killed() {
  submit_light --cores 4 -- sh -c 'trap "" TERM; echo $$ > pid; exec ./after end true'
  submit_light -- sh -c '! kill -0 "$(cat pid)"'
  wait_for test -s pid
  "$PROGRAM" cancel 1
  wait_for says 2 'ended: done'
  logged_in_order 'job 1: canceled' 'job 2: started'
}

# threads_with OPTION...: prints what such a job sees.
threads_with() {
  job=$(submit_light "$@" -- sh -c 'echo "${OMP_NUM_THREADS-unset}"')
  wait_for says "$job" 'ended: done'
  cat "state/logs/$job.log"
}

restarted_with_fewer() {
  submit_until end --cores 3
  submit_until last --cores 4
  wait_for test -e state/logs/1.log
  crash_daemon
  serve --budget 400M --interval 100ms --stall-after 3s --grace 1s --patience 2s --cores 2
  says 2 'will run alone'
  submit_light -- true
  touch end
  wait_for says 2 'is running'
  says 1 'ended: done'
  says 3 'job 2 has 4 cores'
  touch last
  wait_for says 2 'ended: done'
  fails submit_light --cores 3 -- true
  test "$(threads_with --cores 2)" = 2
  test "$(export OMP_NUM_THREADS=1; threads_with --cores 2)" = 1
  test "$(threads_with)" = unset
}

refusals() {
  is_refused 'the daemon has only 4' --cores 5
  is_refused 'above zero' --cores 0
  is_refused 'has to be an integer' --cores 1.5
  serve_refuses --cores 0
  serve_refuses --cores 1.5
}

usual='--stall-after 3s --grace 1s'
for each in stalled_in_the_way stalled_out_of_the_way kept_until_killed restarted_with_fewer refusals; do
  run_case "$usual --patience 2s --cores 4" $each
done

# A busy machine may be slow to submit the job that overtakes.
run_case "$usual --patience 5s --cores 4" overtaking
run_case "$usual --patience 5s" unlimited
wait_for_cases
