#!/bin/sh
# Real jobs are planned by the peaks that they declare, and counted at what they hold.
set -eu
. "$(dirname "$0")/helpers.sh"

# together COUNT OPTION...: that many of ten such jobs run at once.
together() {
  count=$1
  shift
  for _ in $(seq 10); do submit new "$@" -- sh -c 'while sleep 1; do :; done'; done
  wait_for says "$count" 'is running'
  sleep 1
  test "$("$PROGRAM" status | grep -c running)" = "$count"
}

outgrown() {
  submit new --memory 50M -- sh -c '"$0" pretend stall --peak 300M --time 200ms & ./after end true; kill $!' "$PROGRAM"
  wait_for says 1 'holds 3[0-9][0-9]M'
  submit other --memory 50M -- test -e end  # It fails if it starts while the memory is held.
  sleep 1
  says 2 "isn't room"
  touch end
  wait_for says 2 'ended: done'
  wait_for says 1 'ended: done'
}

# expects SIZE MEMORY PATTERN
expects() {
  says "$("$PROGRAM" submit --method known --size "$1" --memory "$2" -- ./after end true)" "expected peak is $3"
}

learned() {
  wait_for says "$(submit known -- "$PROGRAM" pretend steady --peak 200M --time 1s)" 'ended: done'
  expects 10 50M '23[0-9]M: from past'
  expects 10 300M '300M: as declared'
  expects 20 250M '250M: as declared'
}

largest() {
  is_refused 'over 95% of the 400M budget' --memory 381M
  wait_for says "$(submit new --cores 4 --memory 380M -- true)" 'ended: done'
}

restarted_with_less() {
  submit_until end
  submit large --memory 380M -- true
  wait_for test -e state/logs/1.log
  crash_daemon
  serve --budget 200M --interval 100ms --patience 0s --grace 1s
  sleep 1
  listed_as 2 waiting
  touch end
  wait_for says 2 'ended: done'
  logged_in_order 'job 1: done' 'job 2: started'
  fails submit large --memory 380M -- true 2> refusal
  grep 'over 95% of the 200M budget' refusal
}

usual='--stall-after 3s --patience 2s --grace 1s'
run_case "$usual --cores 4" learned
run_case "$usual --cores 4" largest
run_case "$usual" together 10 --memory 30M
run_case "$usual" together 8 --memory 40M
run_case "$usual" together 2
run_case "$usual" outgrown
run_case '--patience 0s --grace 1s' restarted_with_less
wait_for_cases
