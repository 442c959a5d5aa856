#!/bin/sh
# Real memory pressure evicts the job that has just saved a checkpoint, and real runs are learned from.
set -eu
. "$(dirname "$0")/helpers.sh"

# With no patience, nothing is paused.
serve --budget 300M --interval 50ms --patience 0s --grace 1s

# The older job is the cheaper one, and it ignores SIGTERM.
saver=$(submit saver --checkpoint saved -- ./after grow sh -c '
  "$0" pretend stall --peak 150M --time 100ms --stubborn &
  ./after save cp after saved; wait' "$PROGRAM")
other=$(submit other -- ./after go "$PROGRAM" pretend stall --peak 140M --time 100ms)
wait_for says "$other" 'is running'
touch grow
wait_for grep -qs stalled "state/logs/$saver.log"
sleep 3
touch save
wait_for test -s saved
sleep 1.5
touch go
wait_for says "$saver" 'evicted 1 time'
says "$saver" "isn't room"
says "$other" 'is running'

"$PROGRAM" cancel "$other"
wait_for has_filled "$saver" 2
"$PROGRAM" cancel "$saver"

wait_for says "$(submit huge -- "$PROGRAM" pretend stall --peak 320M --time 500ms)" 'ended: too large'

# A worker's brief spike is part of what's learned.
wait_for says "$(submit spiky -- "$PROGRAM" pretend spike --peak 100M --time 5s)" 'ended: done'
says "$(submit spiky -- sleep 600)" 'expected peak is 1[12][0-9]M: from past spiky runs'
