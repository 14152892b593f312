#!/usr/bin/env python3
# Checks that jobs of the built program, $PROGRAM, cost about the same however they're arranged.
# It compares processor time, which other scripts that run meanwhile hardly change.
import os
import resource
import shutil
import subprocess

PROGRAM = os.environ["PROGRAM"]


def write(name, lines):
    with open(name, "w") as file:
        file.writelines(line + "\n" for line in lines)


def shell(command):
    return subprocess.check_output(["timeout", "120", "sh", "-ec", command], text=True)


def set_up(lines):
    write("setup", lines)
    shell('rm -rf start; "$PROGRAM" init start; "$PROGRAM" run start setup > /dev/null')


def seconds_used():
    usage = resource.getrusage(resource.RUSAGE_CHILDREN)
    return usage.ru_utime + usage.ru_stime


def measure(command):
    """Runs the command on a new copy of the database, and returns its seconds and its output."""
    shutil.rmtree("db", ignore_errors=True)
    shutil.copytree("start", "db")
    before = seconds_used()
    output = shell(command)
    return seconds_used() - before, output


def check_two_feeds():
    meters = 1_000_000
    set_up(f"install m{m} p{m % 10_000} 0" for m in range(meters))
    for first, name in enumerate(["even", "odd"]):
        write(name, (f"update m{m} {n}" for n in (1, 2) for m in range(first, meters, 2)))

    feed = '"$PROGRAM" run db | tail -n 1'
    one, _ = measure(f"cat even odd | {feed}")
    two, output = measure(f"cat even | {feed} & cat odd | {feed}; wait")
    assert f"committed {3 * meters}\n" in output, output
    assert two < 5 * one, (one, two)


check_two_feeds()
