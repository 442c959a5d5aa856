#!/bin/sh
# A run's token lets a process into it, so a colleague mustn't be able to find it out.
set -eu
. "$(dirname "$0")/helpers.sh"
export MEMSCHED_RUN=outer  # The daemon might itself have been started by a job.
serve --budget 400M --interval 50ms

job=$(submit new -- sh -c 'echo $MEMSCHED_RUN > token; echo $PPID > keeper; exec ./after finish true')
wait_for test -s keeper

# Everything that another user can read about the daemon and its processes.
public() {
  cat /proc/[0-9]*/cmdline /proc/[0-9]*/comm daemon.log 2> /dev/null || true
  "$PROGRAM" status
  "$PROGRAM" why "$job"
  find state ! -perm -o=r -prune -print -o -print -type f -exec cat {} +
}

public > seen
fails grep -qaFf token seen

# A stranger tries the last word that ps shows for the keeper.
MEMSCHED_RUN=$(tr '\0' '\n' < "/proc/$(cat keeper)/cmdline" | tail -n 1) sleep 40 &
stranger=$!
touch finish
wait_for says "$job" 'ended: done'
kill "$stranger"
