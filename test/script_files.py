#!/usr/bin/env python3
# Changes a script's file under the built program, $PROGRAM, for each way of giving it a file.
import fcntl
import os
import subprocess
import time
from itertools import product

from program import PROGRAM, later

HEADING = b"# Corrections\n"
LINES = 20_000

# The operands, and how standard input is opened on the file, and how much of it has been read.
WAYS = [(["script"], "rb", 0)] + [
    (name, mode, offset)
    for name in ([], ["/dev/stdin"])
    for mode, offset in (("rb", 0), ("r+b", 0), ("rb", len(HEADING)))
]


def commits():
    return int(later("report", "db").split()[1])


def write_script(mode, usage, lines=LINES):
    with open("script", mode) as file:
        file.write(HEADING + b"correct ann %d\n" % usage * lines)


def start(name, mode, offset):
    with open("script", mode, buffering=0) as file:
        file.seek(offset)
        command = [PROGRAM, "run", "db", *name]
        return subprocess.Popen(command, stdin=file, stdout=subprocess.DEVNULL, stderr=subprocess.PIPE)


def has_opened_database(process):
    descriptors = f"/proc/{process.pid}/fd"
    try:
        return any(os.path.samefile(f"{descriptors}/{n}", "db") for n in os.listdir(descriptors))
    except FileNotFoundError:
        return False


def check_change_during_wait(way, change):
    write_script("wb", 19999)
    before = commits()
    lock = os.open("db", os.O_RDONLY)
    fcntl.flock(lock, fcntl.LOCK_EX)
    with start(*way) as process:
        while process.poll() is None and not has_opened_database(process):
            time.sleep(0.001)
        write_script(*change)
        os.close(lock)
        assert process.stderr.read() == b"", (way, change)
    assert process.returncode == 0 and commits() == before + LINES, (way, change)
    assert later("read", "db", "usage", "ann").startswith("usage ann 19999 "), (way, change)


def check_change_during_read(way):
    """The file's time keeps changing, as a writer's would. The run may be too quick to see that."""
    with open("script", "wb") as file:
        file.write(HEADING + b"correct ann 1\n#" + b"-" * 20_000_000)
    for _ in range(100):
        before = commits()
        with start(*way) as process:
            while process.poll() is None:
                os.utime("script", ns=(0, time.time_ns()))
            message = process.stderr.read()
        if process.returncode != 0:
            assert process.returncode == 3 and b"changed" in message, (way, message)
            assert commits() == before, way
            return
    assert False, f"no run saw the change: {way}"


later("init", "db")
later("run", "db", script="install ann north 0\n")
for way, change in product(WAYS, [("r+b", 20000), ("wb", 20000, 1), ("ab", 20000)]):
    check_change_during_wait(way, change)
for way in WAYS:
    check_change_during_read(way)
