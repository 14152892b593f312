#!/usr/bin/env python3
# Runs each command of the built program, $PROGRAM, with an output that nobody is reading.
import os
import shutil
import socket
import subprocess
import time
from contextlib import suppress
from itertools import product

from program import PROGRAM, later

SCRIPT = b"update ann 9\nread total north\n" * 1000
COMMANDS = [
    "read {} bills north jan",
    "read {} usage ann",
    "read {} usage nobody",
    "read {} total north",
    "read {} periods north",
    "report {}",
    "run {}",
    "run {} script",
    "run {} bad_script",
]


def socket_ends():
    return [end.detach() for end in socket.socketpair()]


def fill(writer):
    os.set_blocking(writer, False)
    with suppress(BlockingIOError):
        while True:
            os.write(writer, b"." * 4096)
    os.set_blocking(writer, True)


def start(command, folder, output):
    shutil.rmtree(folder, ignore_errors=True)
    shutil.copytree("start", folder)
    arguments = [PROGRAM, *command.format(folder).split()]
    reader, writer = os.pipe()
    os.write(writer, SCRIPT[:3000])
    os.close(writer)
    process = subprocess.Popen(arguments, stdin=reader, stdout=output, stderr=subprocess.STDOUT)
    os.close(reader)
    return process


def check_keeps_nobody_waiting(command, make_ends):
    """The output is full already, so even one line stalls."""
    free = start(command, "free", subprocess.PIPE)
    expected = free.communicate()[0]

    reader, writer = make_ends()
    fill(writer)
    with start(command, "db", writer) as stalled, open(reader, "rb") as output:
        os.close(writer)
        for _ in range(5):
            time.sleep(0.02)
            later("report", "db")
        assert stalled.poll() is None, command
        assert output.read().lstrip(b".") == expected, command
    assert stalled.returncode == free.returncode, command


def check_file_gets_answers_during_turn():
    with open("long_script", "wb") as file:
        file.write(b"update ann 9\n" * 5_000_000 + b"limit 7\n")
    with open("answers", "wb") as answers, start("run {} long_script", "db", answers) as process:
        while process.poll() is None and os.path.getsize("answers") == 0:
            time.sleep(0.001)
        process.kill()
    assert later("report", "db").endswith("depth limit: 100\n")


later("init", "start")
later("run", "start", script="install ann north 0\nupdate ann 3\nclose north jan\nupdate ann 5\n")
for name, script in ("script", SCRIPT), ("bad_script", SCRIPT + b"update ann\n"):
    with open(name, "wb") as file:
        file.write(script)
for command, make_ends in product(COMMANDS, [os.pipe, socket_ends]):
    check_keeps_nobody_waiting(command, make_ends)
check_file_gets_answers_during_turn()
