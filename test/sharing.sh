#!/bin/sh
# What a job's processes share counts, and counts once.
set -eu
. "$(dirname "$0")/stall_helpers.sh"

serve() { start_daemon --budget 400M --patience 0s --grace 1s; }

# submit_python CODE
submit_python() {
  submit sharer -- python3 -c "import mmap, os, time
$1"
}

# submit_forker MEGABYTES: it fills that much more after it has forked a small child. The
# interpreter's own few megabytes are part of the child's 20M.
submit_forker() {
  submit_python "
own = int(open('/proc/self/status').read().split('RssAnon:')[1].split()[0]) << 10
small = b'x' * ((20 << 20) - own)
child = os.fork()
if child == 0: time.sleep(600)
big = b'x' * ($1 << 20)
time.sleep(3)
os.kill(child, 9)"
}

fits_with_a_small_child() {
  submit_forker 350
  wait_for says 1 'has ended'
  says 1 'ended: done'
  says 1 'held at most 37[0-4]M'
}

too_large_with_a_small_child() {
  submit_forker 370
  wait_for says 1 'ended: too large'
}

run_fresh_case fits_with_a_small_child
run_fresh_case too_large_with_a_small_child
wait_for_cases
