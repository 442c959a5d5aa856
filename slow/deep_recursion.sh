#!/bin/bash
# A calculation that overflows the usual stack. bash takes over a minute to recurse this deep.
# Run it in an empty folder, with the built program's path in PROGRAM.
set -eu
. "$(dirname "$0")/../test/helpers.sh"
ulimit -Ss 8192
serve --budget 400M --interval 50ms

ulimit -Ss unlimited
job=$(submit deep -- bash -c 'f() { (($1)) && f $(($1-1)); }; f 20000; echo ok')
until says "$job" 'has ended' || ((SECONDS > 600)); do sleep 1; done
says "$job" 'ended: done'
test "$(cat "state/logs/$job.log")" = ok
