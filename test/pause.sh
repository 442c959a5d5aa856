#!/bin/sh
# A growing job is really paused near the budget, still counts, and goes on when there's room.
set -eu
. "$(dirname "$0")/helpers.sh"
serve --budget 1000M --interval 50ms

steady=$(submit steady -- ./after grow "$PROGRAM" pretend stall --peak 780M --time 100ms)
growing=$(submit growing -- ./after go sh -c 'echo $$ > pid; exec "$0" pretend stall --peak 200M --time 10s' "$PROGRAM")
wait_for says "$growing" 'is running'
touch grow
wait_for grep -qs stalled "state/logs/$steady.log"
sleep 1  # By now it no longer counts as growing.
touch go
wait_for says "$growing" 'is paused'
wait_for grep -q '^State:.T' "/proc/$(cat pid)/status"

# The next daemon takes the pause over.
restart_daemon
waiting=$(submit small -- true)
says "$waiting" "job $growing holds 1[0-9][0-9]M (paused)"

"$PROGRAM" cancel "$steady"
wait_for grep -q stalled "state/logs/$growing.log"
wait_for says "$waiting" 'ended: done'
test "$(grep -c starting "state/logs/$growing.log")" = 1
