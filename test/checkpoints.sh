#!/bin/sh
# A checkpoint only makes its job cheap to evict while the file is there.
set -eu
. "$(dirname "$0")/helpers.sh"

# submit_growing METHOD PEAK OPTION...: the job works until the file `grow` appears, and then grows.
submit_growing() {
  method=$1 peak=$2
  shift 2
  submit "$method" "$@" -- ./after grow "$PROGRAM" pretend stall --peak "$peak" --time 100ms
}

has_saved_nothing() { says 1 "worked for \([^ ]*\), of which \1 isn't"; }

keep() { :; }
remove() { rm saved; }
empty() { : > saved; }
move_and_return() { mv saved away; wait_for has_saved_nothing; mv away saved; }

remove_unwatched() {
  "$PROGRAM" cancel "$(submit extra -- true)"  # This saves a state in which the checkpoint counts.
  crash_daemon
  rm saved
  serve_again
}

# evicts JOB CHANGE: only that job is evicted after this change to job 1's checkpoint.
evicts() {
  submit_growing saver 200M --checkpoint saved
  sleep 5
  submit_growing other 190M
  wait_for says 2 'is running'
  sleep 3
  echo progress > saved
  sleep 2
  fails has_saved_nothing
  "$2"
  sleep 2
  if [ "$1" = 2 ]; then has_saved_nothing; else fails has_saved_nothing; fi
  touch grow
  wait_for says "$1" 'evicted 1 time'
  test "$(grep -c 'being evicted' daemon.log)" = 1
}

left_over() {
  echo progress > saved
  submit_growing saver 200M --checkpoint saved
  sleep 3
  mv saved away
  sleep 1
  mv away saved
  sleep 2
  has_saved_nothing
}

usual='--stall-after 3s --patience 0s --grace 1s'
run_case "$usual" evicts 1 keep
run_case "$usual" evicts 2 remove
run_case "$usual" evicts 2 empty
run_case "$usual" evicts 2 remove_unwatched
run_case "$usual" evicts 1 move_and_return
run_case "$usual" left_over
wait_for_cases
