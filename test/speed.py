#!/usr/bin/env python3
# Checks that jobs of the built program, $PROGRAM, cost about the same however they're arranged.
# It compares processor time, which other scripts that run meanwhile hardly change.
import random
import resource
import shutil
import subprocess


def write(name, lines):
    with open(name, "w") as file:
        file.writelines(line + "\n" for line in lines)


def shell(command):
    return subprocess.check_output(["timeout", "120", "sh", "-ec", command], text=True)


def set_up(lines):
    write("setup", lines)
    shell('rm -rf start; "$PROGRAM" init start; "$PROGRAM" run start setup > /dev/null')


def seconds_used():
    usage = resource.getrusage(resource.RUSAGE_CHILDREN)
    return usage.ru_utime + usage.ru_stime


def measure(command):
    """Runs the command on a new copy of the database, and returns its seconds and its output."""
    shutil.rmtree("db", ignore_errors=True)
    shutil.copytree("start", "db")
    before = seconds_used()
    output = shell(command)
    return seconds_used() - before, output


def check_two_feeds():
    meters = 1_000_000
    set_up(f"install m{m} p{m % 10_000} 0" for m in range(meters))
    for first, name in enumerate(["even", "odd"]):
        write(name, (f"update m{m} {n}" for n in (1, 2) for m in range(first, meters, 2)))

    feed = '"$PROGRAM" run db | tail -n 1'
    one, _ = measure(f"cat even odd | {feed}")
    two, output = measure(f"cat even | {feed} & cat odd | {feed}; wait")
    assert f"committed {3 * meters}\n" in output, output
    assert two < 5 * one, (one, two)


def set_up_periods(meters, hours, moves):
    """`moves` gives the meters that move just after an hour's close, and where they go."""
    lines = [f"install m{m} north 0" for m in range(meters)]
    for hour in range(1, hours + 1):
        lines += [f"close north h{hour}"] + [f"move m{m} {to}" for m, to in moves.get(hour, [])]
    set_up(lines)


def seconds_to_forget(hours):
    write("script", (f"forget north h{hour}" for hour in hours))
    seconds, output = measure('"$PROGRAM" run db script')
    assert output.count("committed") == len(hours)
    return seconds


def check_forgetting_half_a_year():
    set_up_periods(1000, 8760, {4380: [(m, "south") for m in range(500)]})
    newest_first = seconds_to_forget(range(4380, 0, -1))
    oldest_first = seconds_to_forget(range(1, 4381))
    assert oldest_first < 3 * newest_first, (oldest_first, newest_first)


def check_forgetting_in_any_order():
    """Each meter leaves and comes back at drawn hours. None of that adds a bill to forget."""
    meters, hours = 100, list(range(1, 6001))
    set_up_periods(meters, len(hours), {})
    with_no_moves = seconds_to_forget(hours[::-1])

    rng = random.Random(1)
    for moves_each in 1, 2, 3, 8:
        moves = {}
        for m in range(meters):
            for n, hour in enumerate(sorted(rng.sample(hours, moves_each))):
                moves.setdefault(hour, []).append((m, ["south", "north"][n % 2]))
        set_up_periods(meters, len(hours), moves)
        for order in hours, hours[::-1], rng.sample(hours, len(hours)):
            seconds = seconds_to_forget(order)
            assert seconds < 4 * with_no_moves, (moves_each, order[:3], seconds, with_no_moves)


check_two_feeds()
check_forgetting_in_any_order()
check_forgetting_half_a_year()
