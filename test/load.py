#!/usr/bin/env python3
"""A long queue, a wide process tree and rude clients, against the built daemon."""
import json, os, socket, time
from helpers import PROGRAM, SOCKET, serving, wait_for

QUEUED = int(os.environ.get("QUEUED", 1000))


def connect():
    client = socket.socket(socket.AF_UNIX)
    client.settimeout(60)
    client.connect(SOCKET)
    return client


def send(line):
    with connect() as client:
        client.sendall(line + b"\n")
        return json.loads(client.makefile().readline())


def request(message):
    """Goes straight to the socket, which is quicker than the command and takes longer words."""
    return send(json.dumps(message).encode())["ok"]


def submit(method, size, *words, **needs):
    invocation = {"words": words, "folder": os.getcwd(), "environment": {"PATH": os.environ["PATH"]}}
    return int(request({"submit": {"method": method, "size": size, "invocation": invocation, **needs}}))


def wait_until_says(job, words):
    wait_for(lambda: words in request({"why": job}), seconds=60)


def timed(name, action):
    start = time.monotonic()
    result = action()
    print(f"{name}: {time.monotonic() - start:.3f} s")
    return result


with serving("--budget", "1G", "--interval", "100ms"):
    # Clients that say nothing, too much or nonsense don't keep the others waiting.
    silent = [connect() for _ in range(20)]
    assert "too large" in send(b"x" * ((4 << 20) + 1))["refused"]
    assert "malformed" in send(b"[" * (4 << 20))["refused"]
    assert "malformed" in send(b"\xff\0")["refused"]

    # A command that's too long for Linux fails, and doesn't stay in the queue.
    wait_until_says(submit("long", 1, "true", "x" * 4_000_000), "couldn't start")

    for size in [10, 20, 40, 10_000]:
        wait_until_says(submit("known", size, PROGRAM, "pretend", "steady", "--peak", "100M", "--time", "1s"), "done")

    # These two leave no room. They end by themselves if this script dies.
    wide = submit("wide", 1, "sh", "-c", "for n in $(seq 500); do sleep 300 & done; touch forked; wait")
    narrow = submit("narrow", 1, "sleep", "300")
    wait_for(lambda: os.path.exists("forked"), seconds=60)
    wait_until_says(narrow, "is running")

    queued = timed("submit", lambda: [submit("known", 10 + n, "true") for n in range(QUEUED)])
    assert "isn't room" in timed("why", lambda: request({"why": queued[-1]}))
    assert timed("status", lambda: request("status")).count("waiting") == QUEUED

    # A job may ask for as much as can be written.
    largest = submit("largest", 1, "true", cores=2**63 - 1, memory=(95 << 30) // 100, time_limit=2**60 // 1000)
    assert "as declared" in request({"why": largest}) and str(2**63 - 1) in request("status")

    for job in [wide, narrow]:
        request({"cancel": job})
    wait_until_says(wide, "ended: canceled")
    wait_until_says(narrow, "ended: canceled")
    wait_until_says(queued[0], "done")

time.sleep(0.5)  # The last keepers are still saving their endings.
