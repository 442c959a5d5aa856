#!/bin/sh
# Plays the daemon's part with a real keeper.
set -eu
. "$(dirname "$0")/helpers.sh"
mkdir -p state/private/endings work

# launch ID SCRIPT [LIMIT]
launch() {
  printf '{"id":%s,"order":{"account":{"user":%s,"group":%s,"umask":63},' "$1" "$(id -u)" "$(id -g)"
  printf '"limits":[%s],' "${3:-}"
  printf '"invocation":{"words":["sh","-c","%s"],"folder":"%s/work","environment":{"A":"b"}}}}' "$2" "$PWD"
}
ended() { test "$(cat "state/private/endings/$1.json")" = "$2"; }

# The command gets its owner's folder, variables and umask, and leads a process group.
launch 1 'echo $A$B $(umask) $(($(cut -d\\  -f5 /proc/$$/stat) - $$)); echo oops >&2; touch here; exit 3' |
  B=secret MEMSCHED_RUN=one "$PROGRAM" --dir state keep > log
ended one '{"by_itself":{"exited":3}}'
test "$(cat log)" = 'b 0077 0
oops'
test -e work/here

# The run isn't over until a process that escaped to a session of its own has ended.
launch 2 "setsid sh -c 'sleep 0.5; touch late' &" | MEMSCHED_RUN=two "$PROGRAM" --dir state keep
test -e work/late

# A daemon that dies partway through giving the word starts nothing.
launch 3 'touch never' | head -c -1 | MEMSCHED_RUN=three "$PROGRAM" --dir state keep
ended three '"never_started"'
test ! -e work/never

# A command that exits with 0 once it has been asked to stop hasn't finished its work.
launch 4 'kill -USR1 $PPID' | MEMSCHED_RUN=four "$PROGRAM" --dir state keep
ended four '"interrupted"'

# A command's ending is saved, however low its limits are.
for resource in core cpu heap file_size files stack memory processes locked; do
  launch 5 'exit 7' "{\"resource\":\"$resource\",\"soft\":0,\"hard\":0}" |
    MEMSCHED_RUN=$resource "$PROGRAM" --dir state keep
  grep -q by_itself "state/private/endings/$resource.json"
done

# Whichever way a command ends, that's saved unless the notice to stop came first. A helper's own
# exit code is never taken for it.
for end in 'exit 0/"exited":0' 'exit 7/"exited":7' 'exit 255/"exited":255' 'kill -9 $$/"killed":9' 'kill $$/"killed":15'; do
  for notice in never before after; do
    first=: last=: ending="{\"by_itself\":{${end#*/}}}"
    case $notice in
      before) first='kill -USR1 $PPID' ending='"interrupted"' ;;
      after) last='kill -USR1 $PPID' ending="{\"leftovers_stopped\":{${end#*/}}}" ;;
    esac
    helper="while test -e /proc/\$\$; do sleep 0.05; done; sleep 0.5; $last; exit 9"
    launch 6 "($helper) & $first; ${end%/*}" | MEMSCHED_RUN=six "$PROGRAM" --dir state keep
    ended six "$ending" || { echo "wrong: ${end%/*}, with notice $notice"; exit 1; }
  done
done
