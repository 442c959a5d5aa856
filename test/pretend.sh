#!/bin/sh
# The pretend calculations hold real memory, use processor time, resume from checkpoints and can
# ignore polite signals.
set -eu
. "$(dirname "$0")/helpers.sh"

"$PROGRAM" pretend stall --peak 50M --time 200ms --stubborn > stall.log &
stalled=$!
trap 'kill -KILL $stalled' EXIT
wait_for grep -q stalled stall.log
test "$(awk '/^RssAnon/ { print $2 }' /proc/$stalled/status)" -ge 51200
kill -TERM $stalled
sleep 0.3
fails is_gone $stalled

echo 60 > progress
"$PROGRAM" pretend spike --peak 50M --time 200ms --checkpoint progress > spike.log
grep -q 'starting at 60%' spike.log
test "$(cat progress)" = 100

# However long its steps are, one that's working goes on using the processor.
"$PROGRAM" pretend steady --peak 10M --time 1000h > /dev/null &
working=$!
trap 'kill -KILL $stalled $working' EXIT
has_used_half_a_second() { test "$(awk '{ print $14 + $15 }' /proc/$working/stat)" -ge 50; }
wait_for has_used_half_a_second
