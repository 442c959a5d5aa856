#!/bin/sh
# A run's token lets a process into it, so a colleague mustn't be able to find it out.
set -eu
. "$(dirname "$0")/helpers.sh"
start_daemon --budget 400M

job=$(submit new -- sh -c 'echo $MEMSCHED_RUN > token; echo $PPID > keeper; exec ./after finish true')
wait_for test -s keeper

# A stranger tries the last word that ps shows for the keeper.
MEMSCHED_RUN=$(tr '\0' '\n' < "/proc/$(cat keeper)/cmdline" | tail -n 1) sleep 40 &
stranger=$!
touch finish
wait_for says "$job" 'ended: done'
kill "$stranger"
