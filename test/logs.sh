#!/bin/sh
# Clearing the logs costs no job its run or its place.
set -eu
. "$(dirname "$0")/helpers.sh"
umask 077

submit_hello() { submit hello -- echo hello; }

# Job 1 runs until the file `end` appears, and jobs 2 to 6 wait for its core.
fill_queue() {
  submit first -- ./after end echo lost
  for _ in 2 3 4 5 6; do submit_hello; done
  wait_for test -e state/logs/1.log
}

# are_done_in_order LAST
are_done_in_order() {
  wait_for says "$1" 'has ended'
  test "$(sed -n 's/^job \([0-9]*\): done$/\1/p' daemon.log | xargs)" = "$(seq "$1" | xargs)"
  test "$(stat -c %a state/logs)" = 755
  for job in $(seq 2 "$1"); do
    test "$(cat "state/logs/$job.log")" = hello
    test "$(stat -c %a "state/logs/$job.log")" = 600
  done
}

removed() {
  fill_queue
  rm -r state/logs
  touch end
  are_done_in_order 6
}

# The daemon mustn't get between the two steps.
put_file_in_place() {
  kill -STOP "$daemon"
  rm -r state/logs
  : > state/logs
  kill -CONT "$daemon"
}

# blocked ACTION: that's done while a plain file is in the folder's place.
blocked() {
  fill_queue
  put_file_in_place
  touch end
  wait_for says 1 'ended: done'
  "$1"
  submit_hello
  sleep 1
  for job in 2 3 4 5 6 7; do listed_as $job waiting; done
  says 2 'No job can start while this lasts: .*logs'
  rm state/logs
  are_done_in_order 7
}

folder_in_a_logs_place() {
  mkdir state/logs/1.log
  for _ in 1 2; do submit_hello; done
  trouble='No job can start while this lasts: .*1\.log'
  wait_for says 2 "$trouble"
  "$PROGRAM" status | grep "$trouble"
  for job in 1 2; do listed_as $job waiting; done
  rmdir state/logs/1.log
  for job in 1 2; do
    wait_for says $job 'ended: done'
    test "$(cat "state/logs/$job.log")" = hello
  done
  logged_in_order 'job 1: started' 'job 2: started'
}

usual='--patience 0s --grace 1s --cores 1'
run_case "$usual" removed
run_case "$usual" blocked true
run_case "$usual" blocked restart_daemon
run_case '--patience 0s --grace 1s' folder_in_a_logs_place
wait_for_cases
