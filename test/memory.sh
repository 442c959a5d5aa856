#!/bin/sh
# Each of these calculations holds 200M, however it arranges its processes, and is seen to.
set -eu
. "$(dirname "$0")/helpers.sh"
serve --budget 400M --interval 10ms

# holds_200M METHOD PYTHON: the code calls `fill` to take its memory.
holds_200M() {
  job=$(submit "$1" -- python3 -c "import os, time
def fill(): return b'x' * (200 << 20)
$2")
  wait_for says "$job" 'has ended'
  "$PROGRAM" why "$job"
  says "$job" 'ended: done'
  says "$job" 'held at most 2[0-4][0-9]M'
}

# Workers share their parent's pages, and some exit while they're being measured.
holds_200M workers '
block = fill()
end = time.monotonic() + 3
while time.monotonic() < end:
    for _ in range(4):
        if os.fork() == 0:
            time.sleep(0.02)
            os._exit(0)
    for _ in range(4):
        os.wait()'

# Workers map their parent's shared memory again, read it and let it go while they're being measured.
holds_200M mappers '
import mmap
fd = os.memfd_create("table")
os.ftruncate(fd, 200 << 20)
table = mmap.mmap(fd, 0)
for page in range(0, len(table), 4096): table[page] = 1
end = time.monotonic() + 3
while time.monotonic() < end:
    for _ in range(2):
        if os.fork() == 0:
            mmap.mmap(fd, 0, mmap.MAP_SHARED | mmap.MAP_POPULATE).close()
            os._exit(0)
    for _ in range(2):
        os.wait()'

# Until it has loaded its program, a spawned child borrows its parent's memory. Here it's held up
# for a second by its input, as it might be by a slow disk or a pause.
holds_200M spawner '
block = fill()
os.mkfifo("input")
os.system("(sleep 1; : > input) &")
os.posix_spawnp("true", ["true"], os.environ,
    file_actions=[(os.POSIX_SPAWN_OPEN, 0, "input", os.O_RDONLY, 0)])
os.wait()'

# A process lasts as long as any of its threads, though Linux shows it as a zombie after the first.
# It stops itself too, and has to be continued like one that was paused.
holds_200M threads '
import ctypes, signal, threading
def work():
    time.sleep(0.5)
    block = fill()
    os.kill(os.getpid(), signal.SIGSTOP)
    time.sleep(1)
    os._exit(0)
threading.Thread(target=work).start()
ctypes.CDLL(None).pthread_exit(None)'
