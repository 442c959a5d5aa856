#!/bin/sh
# Real memory pressure evicts a run that has hung before one that's working.
set -eu
. "$(dirname "$0")/helpers.sh"

# Each job has a new method.
submit_unfamiliar() { submit "new$(date +%s%N)" --memory 20M "$@"; }

# In a job's script, `hold MEMORY` leaves that much in an idle process. `./after` counts as work.
hold='hold() { "$0" pretend stall --time 100ms --peak "$@" & held="${held-} $!"; }'

# submit_script SCRIPT OPTION...
submit_script() {
  script=$1
  shift
  submit_unfamiliar "$@" -- sh -c "$hold; $script" "$PROGRAM"
}

# A pretend calculation's runtime stirs in its first four seconds, which a sample may see as work.
is_long_stalled() { says "$1" 'no processor time for \([5-9]\|[1-9][0-9]\)s'; }

# hang MEMORY
hang() { wait_for is_long_stalled "$(submit_script "hold $1; wait")"; }

# start_grower MEMORY MORE: the job works until the file `end` appears, and takes more at `grow`.
start_grower() {
  grower=$(submit_script "hold $1; ./after grow true; hold $2; ./after end kill \$held")
  wait_for has_filled "$grower" 1
}

grow_unwatched() {
  touch grow
  wait_for has_filled "$grower" 2
}

# The daemon sees the growth as one step, however busy this machine is.
grow() {
  kill -STOP "$daemon"
  grow_unwatched
  kill -CONT "$daemon"
}

grow_while_the_daemon_is_down() {
  crash_daemon
  grow_unwatched
  serve_again
}

# evicts JOB...: these go back in the queue, and no other job is evicted or stopped.
evicts() {
  for job in "$@"; do wait_for says "$job" 'has waited'; done
  sleep 1
  test "$(sed -n 's/^job \([0-9]*\): .*being.*/\1/p' daemon.log | sort | xargs)" = "$*"
  for job in "$@"; do says "$job" 'evicted 1 time'; done
}

# is_done_in_one_run JOB
is_done_in_one_run() {
  touch end
  wait_for says "$1" 'ended: done'
  test "$(sed -n "s/^job $1: //p" daemon.log | xargs)" = 'started done'
}

beside_a_balloon() {
  submit_unfamiliar -- "$PROGRAM" pretend stall --peak 150M --time 200ms
  wait_for says 1 'is stalled'
  submit_unfamiliar -- "$PROGRAM" pretend balloon --peak 300M --time 8s
  wait_for says 1 'has waited'
  says 1 'evicted 1 time'
  says 1 'expected peak is 19[0-9]M'
  wait_for has_filled 1 2
  grep finished state/logs/2.log
  is_done_in_one_run 2
}

longest_stalled_first() {
  submit_script 'hold 60M; ./after save cp after saved; wait' --checkpoint saved
  hang 60M
  touch save
  wait_for says 1 'is stalled'
  start_grower 5M 270M
  grow
  evicts 2
  says 1 'is stalled'
  is_done_in_one_run 3
}

two_for_one() {
  for _ in 1 2; do submit_script 'hold 30M; wait'; done
  for job in 1 2; do wait_for is_long_stalled $job; done
  start_grower 5M 360M
  grow
  evicts 1 2
  is_done_in_one_run 3
}

too_small_to_help() {
  hang 10M
  start_grower 50M 270M
  wait_for says 2 'has worked for [1-9]s'
  submit_script 'hold 100M; ./after never true'
  wait_for has_filled 3 1
  grow_while_the_daemon_is_down
  evicts 3
  says 1 'is stalled'
}

found_by_a_new_daemon() {
  submit_script 'hold 150M; ./after hang true; wait'
  wait_for says 1 'has worked for [1-9]s'
  start_grower 5M 235M
  touch hang
  wait_for is_long_stalled 1
  grow_while_the_daemon_is_down
  evicts 1
}

works_again() {
  mkfifo wake
  submit_script 'hold 150M; read -r _ < wake; ./after never true'
  wait_for says 1 'is stalled'
  start_grower 5M 235M
  echo > wake
  wait_for says 1 'is running'
  grow
  evicts 2
}

not_yet_stalled() {
  submit_script 'hold 150M; wait'
  wait_for says 1 'has worked for [3-9]s'
  start_grower 5M 235M
  grow
  evicts 2
}

under_the_line() {
  hang 150M
  start_grower 5M 210M
  grow
  evicts
  is_done_in_one_run 2
  says 1 'is stalled'
}

# Together they stay under the budget, or there would be no grace.
stubborn() {
  submit_script 'trap "touch asked" TERM; hold 150M --stubborn; wait; wait'
  wait_for is_long_stalled 1
  start_grower 5M 230M
  earliest=$(($(now_ms) + 1000))
  grow
  wait_for says 1 'has waited'
  test -e asked
  test "$(now_ms)" -ge $earliest
  evicts 1
  is_done_in_one_run 2
}

beside_one_that_is_too_large() {
  hang 10M
  start_grower 50M 338M
  grow_while_the_daemon_is_down
  wait_for says 2 'ended: too large'
  says 1 'is stalled'
  fails says 1 evicted
}

# leave_helper END OPTION...: the script writes its result and does END, leaving 150M idle.
leave_helper() {
  end=$1
  shift
  wait_for is_long_stalled "$(submit_script "hold 150M $*; echo result >> results; $end")"
}

is_not_run_again() {
  wait_for says 1 'ended: stalled'
  says 1 '^It was stopped to free memory\.$'
  is_done_in_one_run 2
  test "$(cat results)" = result
}

finished_beside_a_balloon() {
  leave_helper 'exit 0'
  submit_unfamiliar -- "$PROGRAM" pretend balloon --peak 300M --time 8s
  is_not_run_again
  says 1 '^Its command had already exited with code 0\.$'
}

failed_and_restarted_in_the_grace() {
  leave_helper 'exit 3' --stubborn
  start_grower 5M 230M
  grow
  wait_for grep -q 'job 1: being evicted' daemon.log
  wait_for is_serving  # It answers once that round is over.
  restart_daemon
  is_not_run_again
  says 1 '^Its command had already exited with code 3\.$'
}

finished_and_canceled_in_the_grace() {
  leave_helper 'exit 0' --stubborn
  submit_unfamiliar -- "$PROGRAM" pretend steady --peak 235M --time 8s
  wait_for says 1 'is being evicted'
  "$PROGRAM" cancel 1
  wait_for says 1 'ended: canceled'
  says 1 '^Its command had already exited with code 0\.$'
  fails says 1 'free memory\|evict'
  is_done_in_one_run 2
}

finished_without_a_keeper() {
  leave_helper 'kill -KILL $PPID'
  start_grower 5M 235M
  grow
  is_not_run_again
}

# What this script leaves is its calculation.
working_in_the_background() {
  start_grower 5M 235M
  wait_for says 1 'has worked for [1-9]s'
  submit_script 'hold 150M; ./after end kill $held & echo result >> results'
  wait_for has_filled 2 1
  grow
  evicts 2
  is_done_in_one_run 1
  wait_for says 2 'ended: done'
  test "$(wc -l < results)" = 2
}

# With no patience, nothing is paused.
usual='--patience 0s --grace 1s'
for each in beside_a_balloon longest_stalled_first two_for_one too_small_to_help \
    found_by_a_new_daemon works_again under_the_line stubborn beside_one_that_is_too_large \
    finished_beside_a_balloon failed_and_restarted_in_the_grace finished_without_a_keeper \
    working_in_the_background; do
  run_case "$usual --stall-after 2s" $each
done
run_case "$usual --stall-after 1h" not_yet_stalled
run_case '--patience 0s --grace 4s --stall-after 2s' finished_and_canceled_in_the_grace
wait_for_cases
