#!/bin/sh
# What a job's processes share counts, and counts once.
set -eu
. "$(dirname "$0")/helpers.sh"

# submit_python CODE
submit_python() {
  submit sharer -- python3 -c "import mmap, os, time
$1"
}

# submit_forker MEGABYTES: it fills that much more after it has forked a small child. The
# interpreter's own few megabytes are part of the child's 20M.
submit_forker() {
  submit_python "
own = int(open('/proc/self/status').read().split('RssAnon:')[1].split()[0]) << 10
small = b'x' * ((20 << 20) - own)
child = os.fork()
if child == 0: time.sleep(600)
big = b'x' * ($1 << 20)
time.sleep(3)
os.kill(child, 9)"
}

fits_with_a_small_child() {
  submit_forker 350
  wait_for says 1 'has ended'
  says 1 'ended: done'
  says 1 'held at most 37[0-4]M'
}

too_large_with_a_small_child() {
  submit_forker 370
  wait_for says 1 'ended: too large'
}

# submit_table WORKERS THEN: each worker fills another 20M of a 600M table, and exits unless THEN is
# `stay`. With `read`, their parent reads all that they filled.
submit_table() {
  submit_python "
part = 20 << 20
table = mmap.mmap(-1, 30 * part)
filled, has_filled = os.pipe()
def wait_for_end():
    while not os.path.exists('end'): time.sleep(0.05)
for at in range(0, $1 * part, part):
    if os.fork() == 0:
        for page in range(at, at + part, 4096): table[page] = 1
        os.write(has_filled, b'.')
        if '$2' == 'stay': wait_for_end()
        os._exit(0)
    os.read(filled, 1)
if '$2' == 'read': table.find(b'x', 0, $1 * part)
open('filled', 'w')
wait_for_end()"
}

# Linux only tells root how much of its shared memory a process has filled.
can_see_segments() { stat -L /proc/$$/map_files/* > /dev/null 2>&1; }

too_large_once_filled() {
  submit_table 30 exit
  wait_for says 1 'ended: too large'
}

# holds_what_was_filled THEN MOST: the rest of MOST megabytes is the interpreters' own.
holds_what_was_filled() {
  submit_table 10 "$1"
  wait_for test -e filled
  submit next --memory 200M -- true
  sleep 1
  held=$("$PROGRAM" status | awk '$1 == 1 { print $5 + 0 }')
  echo "it holds ${held}M"
  test "$held" -ge 200
  test "$held" -le "$2"
  listed_as 2 waiting
  touch end
  wait_for says 2 'ended: done'
  logged_in_order 'job 1: done' 'job 2: started'
}

usual='--patience 0s --grace 1s'
run_case "$usual" fits_with_a_small_child
run_case "$usual" too_large_with_a_small_child
if can_see_segments; then
  run_case "$usual" too_large_once_filled
  run_case "$usual" holds_what_was_filled exit 212
fi
run_case "$usual" holds_what_was_filled read 212
run_case "$usual" holds_what_was_filled stay 225
wait_for_cases
