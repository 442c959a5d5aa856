#!/usr/bin/env python3
"""Draws ways for a real job to share memory, and expects it to hold just what has been filled."""
import ctypes, glob, itertools, json, mmap, os, sys, threading, time
from helpers import ask, seeded_random, serving, wait_for

PART = 20  # megabytes, which is more than the interpreters' own
SEGMENTS = ["anonymous", "memfd", "system_v", "unlinked"]
NAMED = ["named", "relinked"]
KINDS = SEGMENTS + NAMED + ["on_disk", "inherited"]
FILLERS = ["parent", "worker", "gone"]


def parts_held(region):
    if region["kind"] in NAMED:
        is_counted = region["filler"] != "gone" or region["readers"]
    else:
        is_counted = region["kind"] != "on_disk"
    return region["parts"] if is_counted else 0


libc = ctypes.CDLL(None)
libc.mmap.restype = libc.shmat.restype = ctypes.c_void_p


def map_file(fd, size, flags, hint=0):
    return libc.mmap(ctypes.c_void_p(hint), ctypes.c_size_t(size), 3, flags, fd, ctypes.c_long(0))


def map_region(region, name, hint):
    """Returns the address to fill it at, and the one to read it at. Most of it is never touched."""
    kind, size = region["kind"], 10 * PART << 20
    if kind in ["anonymous", "inherited"]:
        sharing = mmap.MAP_SHARED if kind == "anonymous" else mmap.MAP_PRIVATE
        return [map_file(-1, size, sharing | mmap.MAP_ANONYMOUS, hint)] * 2
    if kind == "system_v":
        segment = libc.shmget(0, ctypes.c_size_t(size), 0o600)
        addresses = [libc.shmat(segment, None, 0) for _ in range(2)]
        libc.shmctl(segment, 0, None)  # It's removed once it's no longer attached.
        return addresses

    path = f"/var/tmp/{name}" if kind == "on_disk" else f"/dev/shm/{name}"
    fd = os.memfd_create(name) if kind == "memfd" else os.open(path, os.O_RDWR | os.O_CREAT)
    os.ftruncate(fd, size)
    first = map_file(fd, size, mmap.MAP_SHARED, hint)
    second = first if kind in NAMED else map_file(fd, size, region["second_mapping"])
    os.close(fd)
    if kind == "relinked":
        os.link(path, f"{path}.other")
    if kind in ["unlinked", "relinked", "on_disk"]:
        os.remove(path)
    return first, second


def be_job(plan):
    regions = plan["regions"]
    addresses = [map_region(region, f"{plan['name']} {at}", 0x0800_0000 if region["is_low"] else 0)
                 for at, region in enumerate(regions)]

    def fill(who):
        for region, (first, _) in zip(regions, addresses):
            if who == ("parent" if region["kind"] == "inherited" else region["filler"]):
                ctypes.memset(first, 1, region["parts"] * PART << 20)

    def read(who):
        for region, (_, second) in zip(regions, addresses):
            if who in region["readers"]:
                libc.memchr(ctypes.c_void_p(second), 2, ctypes.c_size_t(region["parts"] * PART << 20))

    def stay():
        time.sleep(120)
        os._exit(0)

    fill("parent")
    if os.fork() == 0:
        fill("gone")
        os._exit(0)
    os.wait()
    ready, is_ready = os.pipe()
    if os.fork() == 0:
        fill("worker")
        read("worker")
        os.write(is_ready, b".")
        stay()
    os.read(ready, 1)
    read("parent")
    if plan["ends_first_thread"]:
        threading.Thread(target=stay).start()
    open(plan["name"], "w").close()
    libc.pthread_exit(None) if plan["ends_first_thread"] else stay()


def draw_region(kind, filler):
    return {"kind": kind, "filler": filler, "parts": draw.randint(1, 2), "is_low": draw.random() < 0.3,
            "readers": draw.sample(["parent", "worker"], draw.randint(0, 2)),
            "second_mapping": draw.choice([mmap.MAP_SHARED, mmap.MAP_PRIVATE])}


def check(regions):
    name = f"memsched-test-{os.getpid()}-{draw.randrange(1 << 60)}"
    plan = {"name": name, "regions": regions, "ends_first_thread": draw.random() < 0.3}
    expected = PART * sum(map(parts_held, regions))
    job = ask("submit", "--method", "hf", "--size", "1", "--", sys.executable, __file__, json.dumps(plan)).strip()

    def held():
        return int(ask("why", job).split("holds ")[1].split("M")[0])

    try:
        wait_for(lambda: os.path.exists(name))
        time.sleep(0.2)
        wait_for(lambda: expected <= held() < expected + PART, describe=lambda: f"{held()}M for {expected}M, with {plan}")
    finally:
        ask("cancel", job)
        for path in glob.glob(f"/dev/shm/{name}*"):
            os.remove(path)
        wait_for(lambda: "has ended" in ask("why", job))


if len(sys.argv) > 1:
    be_job(json.loads(sys.argv[1]))

if not any(map(os.path.exists, glob.glob("/proc/self/map_files/*"))):
    open(os.environ["SKIP_FILE"], "w").write("Linux only tells root how much shared memory is filled")
    sys.exit()

draw = seeded_random()
with serving("--budget", "1G", "--interval", "50ms"):
    for kind, filler in itertools.product(KINDS, FILLERS):
        others = [draw_region(draw.choice(KINDS), draw.choice(FILLERS)) for _ in range(draw.randint(0, 3))]
        check([draw_region(kind, filler), *others])
