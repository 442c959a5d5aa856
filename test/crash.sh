#!/bin/sh
# Kills the real daemon and a keeper, and gives a job's process number to a stranger.
set -eu
. "$(dirname "$0")/helpers.sh"
serve --budget 400M --interval 50ms --grace 200ms

# However often the daemon dies, each job runs exactly once.
for n in $(seq 30); do submit "method$n" -- ./after go sh -c "echo $n >> starts" > /dev/null; done
crash_daemon
touch go
for n in $(seq 60); do
  "$PROGRAM" serve --budget 400M --interval 10ms 2>> daemon.log &
  daemon=$!
  sleep "0.0$((n % 4))$((n % 10))"
  crash_daemon
done
serve_again
wait_for is_idle
test "$(sort -n starts)" = "$(seq 30)"
for job in $(seq 30); do says "$job" 'ended: done'; done

# A job that ends while there's no daemon keeps its exit code.
job=$(submit new -- sh -c 'echo $PPID > keeper; exec ./after finish sh -c "exit 7"')
wait_for test -s keeper
crash_daemon
touch finish
wait_for is_gone "$(cat keeper)"
serve_again
wait_for says "$job" 'exit code 7'

# With the daemon and the keeper both dead, an orphan that neither has seen is still found.
rm keeper
job=$(submit new -- sh -c 'echo $PPID > keeper; ./after fork true
  setsid "$0" pretend stall --peak 60M --time 100ms & echo $! > orphan' "$PROGRAM")
wait_for test -s keeper
crash_daemon
kill -KILL "$(cat keeper)"
touch fork
wait_for grep -q stalled "state/logs/$job.log"
serve_again
wait_for says "$job" 'is running, and holds 6[0-9]M'
"$PROGRAM" cancel "$job"
wait_for is_gone "$(cat orphan)"

# Editing the state stands in for the kernel's reuse of a dead keeper's number.
rm keeper
job=$(submit new -- sh -c 'echo $PPID > keeper; exec ./after die sh -c "kill -KILL \$PPID"')
wait_for test -s keeper
crash_daemon
touch die
wait_for is_gone "$(cat keeper)"
sleep 0.1
sleep 60 &
stranger=$!
sed -i "s/\"pid\":$(cat keeper),/\"pid\":$stranger,/" state/private/state.json
grep -q "\"pid\":$stranger," state/private/state.json
serve --budget 400M --interval 50ms --grace 0s
wait_for says "$job" 'ended: lost'
fails "$PROGRAM" cancel "$job"
grep -q '^State:.S' "/proc/$stranger/status"
kill "$stranger"
