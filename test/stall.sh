#!/bin/sh
# Real runs are shown as stalled when they hang, and not when they work or are paused.
set -eu
. "$(dirname "$0")/helpers.sh"
. "$(dirname "$0")/stall_jobs.sh"

fails "$PROGRAM" serve --budget 400M --stall-after 0s

hung_but_in_nobodys_way() {
  submit_hung
  sleep 3
  wait_for says "$(submit_small)" 'ended: done'
  sleep 10
  fails is_gone "$(cat pid)"
  says 3 'is stalled'
  listed_as 3 stalled
}

# is_done_unstalled JOB: for wait_for. It ends the case if the job is shown as stalled.
is_done_unstalled() {
  if says "$1" stalled || listed_as "$1" stalled; then echo "job $1 is shown as stalled"; exit 1; fi
  says "$1" 'ended: done'
}

# works_ahead_of_the_big_job COMMAND...
works_ahead_of_the_big_job() {
  submit dft -- "$@"
  submit_big
  wait_for is_done_unstalled 3
  wait_for says 4 'ended: done'
  logged_in_order 'job 3: done' 'job 4: started'
}

working() { works_ahead_of_the_big_job "$PROGRAM" pretend steady --peak 40M --time 15s; }

waiting_for_a_child() {
  works_ahead_of_the_big_job sh -c '"$0" pretend steady --peak 40M --time 15s; true' "$PROGRAM"
}

wakes_up() {
  submit dft -- sh -c 'touch began; sleep 6; exec "$0" pretend steady --peak 40M --time 3s' "$PROGRAM"
  wait_for test -e began
  sleep 5
  says 3 'is stalled'
  sleep 3
  fails says 3 stalled
  wait_for is_done_unstalled 3
}

paused() {
  submit steady -- ./after grow "$PROGRAM" pretend stall --peak 300M --time 100ms
  submit growing -- ./after go "$PROGRAM" pretend balloon --peak 70M --time 4s
  wait_for says 4 'is running'
  touch grow
  wait_for says 3 'is stalled'
  touch go
  wait_for says 4 'is paused'
  for _ in $(seq 20); do
    says 4 'is paused'
    listed_as 4 paused
    sleep 0.5
  done
  "$PROGRAM" cancel 3
  wait_for is_done_unstalled 4
}

usual='--stall-after 3s --grace 1s'
for each in hung_but_in_nobodys_way working waiting_for_a_child wakes_up; do
  run_case "$usual --patience 2s" after_two_jobs $each
done
run_case "$usual --patience 20s" after_two_jobs paused
wait_for_cases
