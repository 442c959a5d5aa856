"""Shared by the Python scripts here, each of which starts in an empty folder."""
import contextlib, os, random, subprocess, time

PROGRAM = os.environ["PROGRAM"]
SOCKET = "state/socket"


def ask(*words, before=None):
    """Returns what the program prints. `before` is called in its process, before it starts."""
    command = [PROGRAM, "--dir", "state", *words]
    return subprocess.run(command, preexec_fn=before, capture_output=True, text=True).stdout


def wait_for(is_true, seconds=30, describe=lambda: "timed out"):
    deadline = time.monotonic() + seconds
    while not is_true():
        assert time.monotonic() < deadline, describe()
        time.sleep(0.05)


@contextlib.contextmanager
def serving(*options, before=None):
    """Has a daemon answering inside the block. `before` is as for `ask`."""
    command = [PROGRAM, "--dir", "state", "serve", *options]
    daemon = subprocess.Popen(command, preexec_fn=before, stderr=subprocess.DEVNULL)
    try:
        wait_for(lambda: ask("status"))
        yield
    finally:
        daemon.kill()
        daemon.wait()


def seeded_random():
    """Prints its seed. To repeat a run, set SEED to that."""
    seed = int(os.environ.get("SEED", random.randrange(1 << 30)))
    print("SEED", seed)
    return random.Random(seed)
