#!/bin/sh
# A job that may have resumed from a checkpoint teaches nothing.
set -eu
. "$(dirname "$0")/helpers.sh"

# Its spike is over once it has saved 80%, and it then holds a tenth of that.
spike='exec "$0" pretend spike --peak 300M --time 10s --checkpoint "$1"'

# submit_spike CHECKPOINT FIRST: the script does FIRST before it calculates.
submit_spike() { submit mp2 --checkpoint "$1" -- sh -c "$2; $spike" "$PROGRAM" "$1"; }

is_guessed() { says "$1" 'expected peak is 160M: a cautious guess'; }
is_learned() { says "$1" 'expected peak is 3[4-6][0-9]M: from past'; }

submitted_again() {
  submit mp2 --checkpoint a --time-limit 8.5s -- sh -c "$spike" "$PROGRAM" a
  wait_for says 1 'ended: out of time'
  wait_for says "$(submit_spike a :)" 'ended: done'
  is_guessed "$(submit_spike b :)"
  wait_for says 3 'ended: done'
  is_learned "$(submit_spike c :)"
}

empty_at_first() {
  : > a
  wait_for says "$(submit_spike a 'rm a')" 'ended: done'
  is_learned "$(submit_spike b :)"
}

# there_at_first ACTION: that's done during the run.
there_at_first() {
  echo 0 > a
  submit_spike a 'rm a'
  wait_for grep -qs starting state/logs/1.log
  "$1"
  wait_for says 1 'ended: done'
  is_guessed "$(submit_spike b :)"
}

usual='--patience 0s --grace 1s'
run_case "$usual" submitted_again
run_case "$usual" empty_at_first
run_case "$usual" there_at_first true
run_case "$usual" there_at_first restart_daemon
wait_for_cases
