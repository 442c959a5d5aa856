#!/usr/bin/env python3
"""Whatever limits a submitter and the daemon have, a job gets the submitter's, up to the daemon's."""
import json, os, random, resource, socket
from helpers import SOCKET, ask, serving, wait_for

UNLIMITED = float("inf")
SHOW = ["/bin/cat", "/proc/self/limits"]

# Each limit's name in /proc, its number, and an amount that the programs here can run with.
KINDS = {
    "stack size": (resource.RLIMIT_STACK, 1 << 20),
    "open files": (resource.RLIMIT_NOFILE, 100),
    "core file size": (resource.RLIMIT_CORE, 1),
    "file size": (resource.RLIMIT_FSIZE, 1 << 20),
    "data size": (resource.RLIMIT_DATA, 1 << 46),
    "address space": (resource.RLIMIT_AS, 1 << 47),  # more than a process can reserve
    "locked memory": (resource.RLIMIT_MEMLOCK, 4096),
    "processes": (resource.RLIMIT_NPROC, 5000),
    "cpu time": (resource.RLIMIT_CPU, 1000),
}


def parse(text):
    return {
        line[4:26].strip(): tuple(UNLIMITED if word == "unlimited" else int(word) for word in line[26:].split()[:2])
        for line in text.splitlines() if line[4:26].strip() in KINDS
    }


OWN = parse(open("/proc/self/limits").read())
rng = random.Random(1)


def draw():
    return {
        name: tuple(sorted(min(least * rng.choice([1, 2, 3, 4, 5, UNLIMITED]), OWN[name][1]) for _ in range(2)))
        for name, (_, least) in KINDS.items()
    }


def adopt(limits):
    for name, pair in limits.items():
        resource.setrlimit(KINDS[name][0], [resource.RLIM_INFINITY if n == UNLIMITED else n for n in pair])


def submit_by_command(limits):
    assert ask("submit", "--method", "m", "--size", "1", "--", *SHOW, before=lambda: adopt(limits))


def submit_asking_for_more(limits):
    if os.fork() == 0:
        try:
            adopt(limits)
            more = {"open_files": 1 << 20, "limits": [{"resource": "files", "soft": 1 << 20, "hard": 1 << 20}]}
            submission = {"method": "m", "size": 1, "invocation": {"words": SHOW, "folder": "/", **more}, **more}
            with socket.socket(socket.AF_UNIX) as client:
                client.connect(SOCKET)
                client.sendall(json.dumps({"submit": submission}).encode() + b"\n")
                client.recv(1000)
        finally:
            os._exit(0)
    os.wait()


job = 0
for _ in range(4):
    ceilings = draw()
    with serving("--budget", "1G", "--interval", "50ms", before=lambda: adopt(ceilings)):
        for submit in [submit_by_command, submit_asking_for_more] * 4:
            limits = draw()
            submit(limits)
            job += 1
            wait_for(lambda: "ended: done" in ask("why", str(job)))
            expected = {name: tuple(min(n, ceilings[name][1]) for n in pair) for name, pair in limits.items()}
            found = parse(open(f"state/logs/{job}.log").read())
            assert found == expected, f"job {job} had {found}, and not {expected}"
