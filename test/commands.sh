#!/bin/sh
# Submits, explains and cancels jobs through a real daemon.
set -eu
. "$(dirname "$0")/helpers.sh"

fails "$PROGRAM" status
serve --budget 400M --interval 50ms --grace 500ms
fails "$PROGRAM" serve --budget 400M

# A command gets its submitter's folder, variables and exact arguments.
mkdir work
odd=$(printf 'a b\n\377')
job=$(cd work && MEMSCHED_DIR=../state BASIS=cc-pvdz submit echo -- sh -c 'echo $BASIS; printf %s "$0" > argument' "$odd")
wait_for says "$job" 'ended: done'
test "$(cat "state/logs/$job.log")" = cc-pvdz
test "$(cat work/argument)" = "$odd"

# The real kernel says who is asking. The umask is the client's, and not the daemon's.
job=$(umask 027 && submit me -- sh -c 'cp "state/private/orders/$0.json" order; id -u; umask' $((job + 1)))
wait_for says "$job" 'ended: done'
test "$(cat "state/logs/$job.log")" = "$(id -u; echo 0027)"
"$PROGRAM" status | grep -q "^$job  *$(id -u)  *me "
groups=$(echo $(sed -n 's/^Groups://p' /proc/self/status) | tr ' ' ,)
grep -qF "\"account\":{\"user\":$(id -u),\"group\":$(id -g),\"groups\":[$groups],\"umask\":23}" order

# It can use set-id programs, such as a container's starter, if its submitter can.
job=$(submit me -- grep NoNewPrivs /proc/self/status)
wait_for says "$job" 'ended: done'
test "$(cat "state/logs/$job.log")" = "$(grep NoNewPrivs /proc/self/status)"

# A program's path may have = in it.
mkdir basis=tz
printf '#!/bin/sh\necho "calculated $*"\n' > basis=tz/run
chmod +x basis=tz/run
job=$(submit odd -- ./basis=tz/run echo water)
wait_for says "$job" 'ended: done'
test "$(cat "state/logs/$job.log")" = 'calculated echo water'

wait_for says "$(submit broken -- sh -c 'exit 3')" 'exit code 3'
wait_for says "$(submit broken -- no-such-program)" 'exit code 127'
fails says 99 .

# An unset variable mustn't turn the job's whole folder into its checkpoint.
fails submit broken --checkpoint '' -- true

# Two unfamiliar jobs run at once. The memory of a process that has left its group still counts.
first=$(submit new -- sh -c 'setsid "$0" pretend stall --peak 60M --time 100ms --stubborn & echo $! > escaped' "$PROGRAM")
second=$(submit new -- sleep 600)
third=$(submit new -- sleep 600)
wait_for says "$third" "job $first holds 6[0-9]M"
says "$third" "job $second holds"

# Canceling reaches that process too, though it ignores SIGTERM.
"$PROGRAM" cancel "$first"
wait_for says "$first" 'ended: canceled'
is_gone "$(cat escaped)"
wait_for says "$third" 'is running'

# Many clients at once each get a job of their own.
clients=
for _ in $(seq 100); do
  submit new -- true >> numbers &
  clients="$clients $!"
done
for client in $clients; do wait "$client"; done
test "$(sort -u numbers | wc -l)" = 100
