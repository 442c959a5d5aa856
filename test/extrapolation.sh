#!/bin/sh
# A real run's peak is scaled to the sizes of its method that haven't been seen.
set -eu
. "$(dirname "$0")/helpers.sh"
serve --budget 400M --interval 100ms --patience 0s --grace 1s

wait_for says "$(submit hf -- "$PROGRAM" pretend steady --peak 40M --time 2s)" 'ended: done'
says 1 'held at most 4[1-4]M'
held=$("$PROGRAM" why 1 | sed -n 's/.*held at most \([0-9]*\)M.*/\1/p')

# expects SIZE PERCENT: a job of that size is expected to need that much of what job 1 held. Both
# amounts are shown rounded up.
expects() {
  job=$("$PROGRAM" submit --method hf --size "$1" -- ./after never true)
  says "$job" 'extrapolated from hf runs of other sizes'
  peak=$("$PROGRAM" why "$job" | sed -n 's/.*expected peak is \([0-9]*\)M.*/\1/p')
  test "$peak" -gt $(((held - 1) * $2 / 100))
  test "$peak" -le $((held * $2 / 100 + 1))
}

expects 20 600  # about 247M
expects 5 150   # about 62M
