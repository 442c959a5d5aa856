#!/usr/bin/env python3
"""However and whenever the logs are cleared, each job runs once, in its turn, with a private log."""
import contextlib, glob, os, shutil, threading, time
from helpers import ask, seeded_random, serving, wait_for

JOBS = 100
LOGS = "state/logs"
draw = seeded_random()


def remove_files():
    for log in glob.glob(f"{LOGS}/*"):
        os.remove(log)


def remove_folder():
    shutil.rmtree(LOGS)


def move_folder():
    os.rename(LOGS, f"old{draw.randrange(1 << 60)}")


def replace_folder():
    remove_folder()
    os.mkdir(LOGS, 0o755)


def block_with(make):
    remove_folder()
    make()
    time.sleep(draw.uniform(0, 0.03))
    os.remove(LOGS)


def block_with_file():
    block_with(lambda: open(LOGS, "x").close())


def block_with_link():
    block_with(lambda: os.symlink("nowhere", LOGS))


def keep_clearing():
    ways = [remove_files, remove_folder, move_folder, replace_folder, block_with_file, block_with_link]
    while True:
        time.sleep(draw.uniform(0, 0.01))
        with contextlib.suppress(OSError):  # The daemon may get between two steps.
            draw.choice(ways)()


with serving("--budget", "1G", "--interval", "10ms", "--cores", "1"):
    threading.Thread(target=keep_clearing, daemon=True).start()

    # Each job notes its number and the mode of the file that its output goes to.
    for job in range(1, JOBS + 1):
        script = f'echo {job} $(stat -L -c %a /proc/$$/fd/1) | tee -a ran'
        assert ask("submit", "--method", "hf", "--size", "1", "--", "sh", "-c", script) == f"{job}\n"

    for job in range(1, JOBS + 1):
        wait_for(lambda: "has ended" in ask("why", str(job)), seconds=60)
        assert "ended: done" in ask("why", str(job)), ask("why", str(job))

    assert open("ran").read().splitlines() == [f"{job} 600" for job in range(1, JOBS + 1)]
