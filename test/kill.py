#!/usr/bin/env python3
# Kills the built program, $PROGRAM, again and again during one long script. After each kill, every
# record has to hold what running the surviving transactions at once would have left in it, and
# the depth limit has to be the last that they set.
import os
import random
import subprocess
import tty
from contextlib import suppress

from program import PROGRAM, later

FIRST_LIMIT = 20
METERS = [f"m{n}" for n in range(500)]
NEIGHBORHOODS = [f"p{n}" for n in range(10)]
rng = random.Random(1)


def make_script(length):
    """Returns transactions that all commit, so that a transaction's number is its line's."""
    homes = {meter: NEIGHBORHOODS[n % len(NEIGHBORHOODS)] for n, meter in enumerate(METERS)}
    readings = dict.fromkeys(METERS, 0)
    script = [("install", meter, neighborhood, 0) for meter, neighborhood in homes.items()]
    while len(script) < length:
        meter, roll = rng.choice(METERS), rng.random()
        if roll < 0.002:
            script.append(("reset", rng.choice(NEIGHBORHOODS)))
        elif roll < 0.02:
            script.append(("correct", meter, rng.randrange(1000)))
        elif roll < 0.04:
            homes[meter] = rng.choice([other for other in NEIGHBORHOODS if other != homes[meter]])
            script.append(("move", meter, homes[meter]))
        elif roll < 0.0405:
            script.append(("limit", rng.randrange(1, 40)))
        else:
            readings[meter] += rng.randrange(50)
            script.append(("update", meter, readings[meter]))
    return script


class Immediate:
    def __init__(self):
        self.home, self.reading, self.usage = {}, {}, {}
        self.limit = FIRST_LIMIT

    def run(self, command, name, *rest):
        if command == "install":
            self.home[name], self.reading[name], self.usage[name] = *rest, 0
        elif command == "update":
            self.usage[name] += rest[0] - self.reading[name]
            self.reading[name] = rest[0]
        elif command == "correct":
            self.usage[name] = rest[0]
        elif command == "move":
            self.home[name] = rest[0]
        elif command == "limit":
            self.limit = name
        else:
            self.usage.update({meter: 0 for meter in METERS if self.home[meter] == name})

    def records(self):
        usages = [("usage", meter, self.usage[meter]) for meter in METERS]
        return usages + [
            ("total", each, sum(self.usage[m] for m in METERS if self.home[m] == each))
            for each in NEIGHBORHOODS
        ]


def some_answers(output):
    return b"".join(output.readline() for _ in range(rng.randrange(1000, 20_000)))


def answers_until_a_snapshot(output):
    """Returns once the run has begun to write a new journal, or has replaced the old one."""
    answers, journal = [output.readline()], os.stat("db/journal").st_ino
    while os.listdir("db") == ["journal"] and os.stat("db/journal").st_ino == journal:
        answers.append(output.read1())
        assert answers[-1], "the script ended before a snapshot"
    return b"".join(answers)


def run_until_killed(transactions, wait_for):
    """Returns the number of the last commit that the program announced."""
    with open("script", "w") as file:
        file.writelines(" ".join(map(str, words)) + "\n" for words in transactions)

    # A terminal gets the answers during the turn, and the run can't get far ahead of its reader.
    reader, terminal = os.openpty()
    tty.setraw(terminal)
    command = [PROGRAM, "run", "db", "script"]
    with subprocess.Popen(command, stdout=terminal) as process, open(reader, "rb") as output:
        os.close(terminal)
        answers = wait_for(output)
        process.kill()
        with suppress(OSError):  # That's how a terminal ends.
            while rest := output.read1():
                answers += rest
    assert process.returncode == -9, "the script ended before the kill"
    return int(answers.split(b"\n")[-2].split()[1])


script, immediate, done = make_script(1_100_000), Immediate(), 0
later("init", "db", "--depth-limit", str(FIRST_LIMIT))
for length, wait_for in [(100_000, some_answers)] * 10 + [(700_000, answers_until_a_snapshot)]:
    announced = run_until_killed(script[done : done + length], wait_for)
    assert announced < done + length, "the script ended before the kill"
    rows = (line.split(":") for line in later("report", "db").splitlines())
    report = {name.strip(): int(n) for name, n in rows}
    assert report["transactions"] >= announced, (report, announced)
    fates = ["done for reads", "done for the depth limit", "postponed", "made unnecessary"]
    assert sum(report[fate] for fate in fates) == report["placeholders"], report

    for words in script[done : report["transactions"]]:
        immediate.run(*words)
    done = report["transactions"]
    assert 0 < report["longest chain"] <= report["depth limit"] == immediate.limit, report
    records = immediate.records()
    answers = later("run", "db", script="".join(f"read {kind} {name}\n" for kind, name, _ in records))
    expected = [list(map(str, each)) for each in records]
    assert [line.split()[:3] for line in answers.splitlines()] == expected
