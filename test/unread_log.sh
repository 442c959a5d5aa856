#!/bin/sh
# The daemon goes on guarding the budget while nobody reads its log.
set -eu
. "$(dirname "$0")/helpers.sh"

# This pipe is open and full, like one to a pager that has been left alone.
mkfifo pager
exec 3<> pager
fails dd if=/dev/zero of=pager oflag=nonblock 2> /dev/null

"$PROGRAM" serve --budget 100M --interval 50ms 2> pager &
daemon=$!
trap clean_up EXIT
wait_for test -S state/socket
timeout 20 sh -c 'until "$0" status; do sleep 0.05; done' "$PROGRAM"

job=$(submit greedy -- "$PROGRAM" pretend stall --peak 150M --time 100ms)
wait_for says "$job" 'ended: too large'

# It can still be stopped politely.
kill "$daemon"
wait_for is_gone "$daemon"
daemon=
