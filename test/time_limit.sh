#!/bin/sh
# Real runs are stopped at their time limits, and not before.
set -eu
. "$(dirname "$0")/helpers.sh"

spin='while :; do :; done'

# runs_out MILLISECONDS ARGUMENT...: job 1 ends as out of time, and no sooner than that.
runs_out() {
  earliest=$(($(now_ms) + $1))
  shift
  submit_light "$@"
  wait_for says 1 'ended: out of time'
  test "$(now_ms)" -ge $earliest
  says 1 'time limit of 2s'
  test "$(grep -c 'job 1: started' daemon.log)" = 1
}

spinning() { runs_out 2000 --time-limit 2s -- sh -c "$spin"; }

stubborn() { runs_out 3000 --time-limit 2s -- sh -c "trap '' TERM; $spin"; }

exits_politely() {
  runs_out 2000 --time-limit 2s -- sh -c "trap 'touch asked; exit 0' TERM; $spin"
  test -e asked
  says "$(submit light -- sleep 600)" 'expected peak is 160M: a cautious guess'
}

leaves_a_helper() {
  runs_out 2000 --time-limit 2s -- sh -c 'sleep 600 & exit 7'
  says 1 'had already exited with code 7'
}

by_default() {
  runs_out 2000 -- sh -c "$spin"
  submit_until end --time-limit 1m
  wait_for says 2 'has worked for [4-9]s'
  touch end
  wait_for says 2 'ended: done'
}

while_the_daemon_is_down() {
  submit_until never --time-limit 3s
  submit_until end --time-limit 3s
  wait_for test -e state/logs/2.log
  crash_daemon
  sleep 4
  touch end
  sleep 2
  serve_again
  says 1 'out of time'
  wait_for says 1 'ended: out of time'
  says 2 'ended: done'
}

# Job 2 needs 4s, and is paused for 5s on the way.
paused() {
  submit_light -- "$PROGRAM" pretend stall --peak 310M --time 100ms
  wait_for grep -qs stalled state/logs/1.log
  submit_light --time-limit 6s -- sh -c '
    "$0" pretend stall --peak 58M --time 100ms &
    for _ in 1 2 3 4; do sleep 1; done
    kill $!' "$PROGRAM"
  wait_for says 2 'is paused'
  sleep 5
  says 2 'is paused'
  "$PROGRAM" cancel 1
  wait_for says 2 'ended: done'
}

# Job 1 has more work to lose, and swells to have job 2 evicted.
evicted() {
  submit_light -- ./after swell "$PROGRAM" pretend stall --peak 200M --time 100ms
  wait_for says 1 'has worked for [1-9]s'
  submit victim --memory 50M --cores 2 --time-limit 6s -- sh -c '
    "$0" pretend stall --peak 200M --time 100ms &
    if [ -e swell ]; then sleep 4; else ./after never true; fi
    kill $!; echo "$OMP_NUM_THREADS threads"' "$PROGRAM"
  wait_for says 2 'has worked for [3-5]s'
  touch swell
  wait_for says 2 'evicted 1 time'
  says 2 'expected peak is 25[0-9]M'
  "$PROGRAM" cancel 1
  wait_for says 2 'ended: done'
  grep '2 threads' state/logs/2.log
}

# It's killed at 5s, when its first grace is over. A second one would last until 7s.
canceled_in_its_grace() {
  earliest=$(($(now_ms) + 5000))
  submit_light --time-limit 1s -- "$PROGRAM" pretend steady --peak 20M --time 60s --stubborn
  wait_for says 1 'out of time, and being stopped'
  sleep 2
  says 1 'out of time, and being stopped'
  too_late=$(($(now_ms) + 4000))
  "$PROGRAM" cancel 1
  wait_for says 1 'ended: canceled'
  test "$(now_ms)" -ge $earliest
  test "$(now_ms)" -lt $too_late
  fails says 1 'time limit'
}

refusals() {
  is_refused 'above zero' --time-limit 0s
  is_refused 'time-limit.* has to be' --time-limit=-1s
  serve_refuses --time-limit 0s
}

usual='--stall-after 3s --grace 1s'
for each in spinning stubborn exits_politely leaves_a_helper while_the_daemon_is_down refusals; do
  run_case "$usual --patience 2s --cores 4" $each
done
run_case "$usual --patience 1m --cores 4" paused
run_case "$usual --patience 0s --cores 4" evicted  # With no patience, nothing is paused.
run_case "$usual --patience 0s --time-limit 2s" by_default
run_case '--patience 0s --grace 4s' canceled_in_its_grace
wait_for_cases
