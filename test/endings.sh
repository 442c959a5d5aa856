#!/bin/sh
# What's told of the jobs that have ended.
set -eu
. "$(dirname "$0")/helpers.sh"

only_the_last_ten_are_listed() {
  for _ in $(seq 12); do submit quick -- true; done
  wait_for says 12 'ended: done'
  test "$("$PROGRAM" status | awk 'NR > 2 && $NF == "done" { print $1 }')" = "$(seq 3 12)"
  test "$("$PROGRAM" status | wc -l)" = 12
  says 1 'ended: done'
}

without_a_folder_or_input() {
  submit first -- ./after end true
  mkdir doomed
  (cd doomed && MEMSCHED_DIR=../state submit homeless -- true)
  rmdir doomed
  submit killed -- sh -c 'kill -KILL $$'
  printf 'a\nb\nc\n' | submit reader -- wc -l
  touch end
  wait_for says 4 'ended: done'
  says 2 'failed with exit code 125'
  grep /doomed state/logs/2.log
  says 3 'killed by signal 9'
  test "$(cat state/logs/4.log)" = 0
}

usual='--patience 0s --grace 1s --cores 1'
run_case "$usual" only_the_last_ten_are_listed
run_case "$usual" without_a_folder_or_input
wait_for_cases
