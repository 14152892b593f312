#!/usr/bin/env python3
# Runs the built program, $PROGRAM, on real pipes and files, beside other copies of itself.
# Each check starts in a folder of its own, with an empty database, `db`.
import os
import random
import socket
import subprocess
import tempfile
import time
from concurrent.futures import ThreadPoolExecutor
from contextlib import contextmanager
from subprocess import PIPE

from program import PROGRAM, later


@contextmanager
def started(*arguments, stdin=PIPE, stdout=PIPE):
    with subprocess.Popen([PROGRAM, *arguments], stdin=stdin, stdout=stdout, text=True) as process:
        try:
            yield process
        finally:
            process.kill()


def install(neighborhood, *meters):
    return later("run", "db", script="".join(f"install {m} {neighborhood} 0\n" for m in meters))


def check_loop_of_reads():
    install("north", "ann", "bo")
    loop = """
      for m in ann bo; do "$PROGRAM" read db usage $m | awk '{print "correct", $2, $3 + 1}'; done |
        "$PROGRAM" run db
    """
    output = subprocess.check_output(["timeout", "60", "sh", "-c", loop], text=True)
    assert output == "committed 3\ncommitted 4\n", output


def check_feed_into_feed():
    """There are more answers than the pipes can hold."""
    install("north", "ann", "bo")
    pipeline = """
      yes 'read usage ann' | head -n 50000 | "$PROGRAM" run db | awk '{print "correct bo", $3}' |
        "$PROGRAM" run db
    """
    output = subprocess.check_output(["timeout", "60", "sh", "-c", pipeline], text=True)
    assert output.count("committed") == 50_000


def check_file_into_feed():
    """The file's run has more answers than the pipes can hold, in one batch or in many."""
    install("n", *(f"m{n}" for n in range(100_000)))
    later("run", "db", script="close n jan\n")
    pipeline = """
      "$PROGRAM" run db reads | awk '$1 != "total" {print "correct", $2, 5}' |
        "$PROGRAM" run db
    """
    for script, count in ("read bills n jan\n", 100_000), ("read usage m7\n" * 20_000, 20_000):
        with open("reads", "w") as file:
            file.write(script)
        output = subprocess.check_output(["timeout", "60", "sh", "-c", pipeline], text=True)
        assert output.count("committed") == count
    assert later("read", "db", "total", "n").startswith("total n 500000 ")


def check_lets_others_in(feed, writer):
    os.write(writer, b"correct ann 7\nread us")
    assert feed.stdout.readline().startswith("committed")
    assert later("read", "db", "usage", "ann") == "usage ann 7 (evaluated 0)\n"
    later("run", "db", script="correct ann 8\n")
    os.write(writer, b"age ann\n")
    assert feed.stdout.readline() == "usage ann 8 (evaluated 0)\n"


def check_each_kind_of_feed():
    install("north", "ann")
    for name in [], ["/dev/stdin"]:
        with started("run", "db", *name) as feed:
            check_lets_others_in(feed, feed.stdin.fileno())

    os.mkfifo("fifo")
    with started("run", "db", "fifo") as feed, open("fifo", "w") as fifo:
        check_lets_others_in(feed, fifo.fileno())

    sockets = [end.detach() for end in socket.socketpair()]
    for writer, reader in os.openpty(), sockets, [os.open("fifo", os.O_RDWR)] * 2:
        with started("run", "db", stdin=reader) as feed:
            check_lets_others_in(feed, writer)


def check_keeps_turn(*name, stdin=PIPE):
    """The billing run stalls on an unread terminal, which is the other run's chance to slip in."""
    reader, terminal = os.openpty()
    with started("run", "db", *name, stdin=stdin, stdout=terminal), open(reader) as answers:
        os.close(terminal)
        answers.readline()
        with started("run", "db", "correction") as other:
            time.sleep(0.3)
            assert other.poll() is None
            reset = next(int(line.split()[1]) for line in answers if line.startswith("committed"))
            assert other.stdout.read() == f"committed {reset + 1}\n"


def check_each_kind_of_file():
    install("north", "ann")
    heading = "# Billing\n"
    with open("billing", "w") as file:
        file.write(heading + "read usage ann\n" * 100_000 + "reset north\n")
    with open("correction", "w") as file:
        file.write("correct ann 9\n")

    check_keeps_turn("billing")
    for name in [], ["/dev/stdin"]:
        for mode, offset in ("rb", 0), ("r+b", 0), ("rb", len(heading)):
            with open("billing", mode, buffering=0) as file:
                file.seek(offset)
                check_keeps_turn(*name, stdin=file)


def feed_and_kill(meter):
    """Updates the meter by one feed after another, and returns the answers."""
    rng, reading = random.Random(meter), 0
    answers = [install("south", meter)]
    for _ in range(10):
        with started("run", "db") as feed:
            for _ in range(rng.randrange(1, 20)):
                reading += 1
                print("update", meter, reading, file=feed.stdin, flush=True)
                answers.append(feed.stdout.readline())
                time.sleep(rng.random() / 500)

            # The kill races with this line, which leaves the usage as it is.
            print("update", meter, reading, file=feed.stdin, flush=True)
            time.sleep(rng.random() / 5000)
        assert later("read", "db", "usage", meter).startswith(f"usage {meter} {reading} ")
    return answers


def check_feeds_at_once():
    with ThreadPoolExecutor(4) as pool:
        answers = sum(pool.map(feed_and_kill, "abcd"), [])
    assert all(answer.startswith("committed") for answer in answers), answers
    assert len(set(answers)) == len(answers), answers


def check_busy_feeds_let_others_in():
    install("north", "ann", "bo")
    install("south", "cy")
    endless = 'yes "correct $0 1" | "$PROGRAM" run db > /dev/null'
    feeds = [subprocess.Popen(["timeout", "120", "sh", "-c", endless, m]) for m in ("ann", "bo")]
    try:
        for usage in range(10):
            time.sleep(0.02)
            answers = later("run", "db", script=f"correct cy {usage}\nread usage cy\n")
            assert answers.endswith(f"usage cy {usage} (evaluated 0)\n"), answers
        assert all(feed.poll() is None for feed in feeds)
    finally:
        for feed in feeds:
            feed.terminate()
            feed.wait()


def check_closes_beside_feeds():
    """The feeds' meters rise by 1 at a time, so their bills add up to their last readings."""

    def feed(meter):
        reading = 0
        for _ in range(10):
            with started("run", "db") as process:
                for _ in range(20):
                    reading += 1
                    print("update", meter, reading, file=process.stdin, flush=True)
                    assert process.stdout.readline().startswith("committed")
                    time.sleep(0.001)

    install("east", "x", "y")
    rng, answered = random.Random(1), []
    with ThreadPoolExecutor(2) as pool:
        feeds = pool.map(feed, "xy")
        for n in range(40):
            with started("run", "db") as closer:
                print(f"close east a{n}", file=closer.stdin, flush=True)
                assert closer.stdout.readline().startswith("committed")
                answered.append(f"a{n}")
                time.sleep(rng.random() / 200)

                # The kill races with this line.
                print(f"close east b{n}", file=closer.stdin, flush=True)
                time.sleep(rng.random() / 2000)
        list(feeds)

    later("run", "db", script="close east last\n")
    periods = later("read", "db", "periods", "east").split()[2:]
    assert [period for period in periods if period in answered] == answered, periods
    bills = [
        [int(line.split()[3]) for line in later("read", "db", "bills", "east", period).splitlines()]
        for period in periods
    ]
    assert all(x + y == total for x, y, total in bills), bills
    assert [sum(column) for column in zip(*bills)] == [200, 200, 400], bills


top = os.getcwd()
for check in [
    check_loop_of_reads,
    check_feed_into_feed,
    check_file_into_feed,
    check_each_kind_of_feed,
    check_each_kind_of_file,
    check_feeds_at_once,
    check_busy_feeds_let_others_in,
    check_closes_beside_feeds,
]:
    os.chdir(tempfile.mkdtemp(dir=top))
    later("init", "db")
    check()
