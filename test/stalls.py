#!/usr/bin/env python3
"""Runs the built program with legs on memories whose records have many rivals that are about as
good. Each takes a few seconds at most, where a search that tried those in turn takes minutes."""
import os
import random
import resource
import subprocess
import sys

sys.dont_write_bytecode = True
from collar import SPRING, encode

# Of processor time, which other work on the machine doesn't use up.
MAX_SECONDS = 20


def write(numbers_and_times, is_nested):
    """If it's nested, the fifth record has a stale one inside, so there are shared bytes to settle."""
    with open("stalls_dump", "wb") as file:
        for i, (number, seconds) in enumerate(numbers_and_times):
            file.write(encode(number, SPRING + seconds, sensors=encode(7, 7) if is_nested and i == 4 else b""))


def rows_from(name, *options):
    def limit():
        resource.setrlimit(resource.RLIMIT_CPU, (MAX_SECONDS, MAX_SECONDS))

    run = subprocess.run([os.environ["PROGRAM"], "stalls_dump", *options], capture_output=True, preexec_fn=limit)
    assert run.returncode == 0, f"{name}, {' '.join(options)}: stalled or failed, with {run.returncode}"
    return run.stdout.splitlines()[1:]


def check_reboots(count, period, is_nested, leg_sizes):
    write(((1 + i % period, 60 * i) for i in range(count)), is_nested)
    legs = rows_from(f"a reboot after every {period}", "--show", "legs")
    assert [int(leg.split(b",")[2]) for leg in legs] == leg_sizes, period


def check_late_stamps(count):
    tracks = []
    for is_nested in [False, True]:
        rng = random.Random(1)
        write(((1 + i, i + rng.randrange(3)) for i in range(count)), is_nested)
        tracks.append([row.partition(b",")[2] for row in rows_from("late stamps", "--legs")])
    assert tracks[0] == tracks[1], "a stale record changed the track"


def drawn_life(rng, count):
    """A collar with any mix of faults that repeat, in its numbers, its clock and its memory."""
    period, clock_period = (rng.choice([count, int(2 ** rng.uniform(1, 12))]) for _ in range(2))
    step, pace, lateness = rng.choice([1, 1, 2]), rng.choice([1, 2, 60]), rng.choice([1, 3, 10])
    losses, page = rng.choice([0, 0.02]), rng.choice([count, count // 2, 64])
    pages = [range(first, first + page) for first in range(0, count, page)]
    rng.shuffle(pages)
    return [
        (1 + step * (i % period), pace * (i % clock_period) + i // clock_period + rng.randrange(lateness))
        for indexes in pages
        for i in indexes
        if rng.random() >= losses
    ]


def check_life(seed):
    rng, name = random.Random(seed), f"life {seed}"
    write(drawn_life(rng, 300_000), is_nested=seed % 2 == 0)
    chain = rows_from(name)
    assert len(rows_from(name, "--leg-cost", str(rng.choice([1, 10, 1000])))) >= len(chain), name
    assert rows_from(name, "--leg-cost", "1000000000") == [row + b",1" for row in chain], name


for seed in range(16):
    check_life(seed)

check_reboots(160_000, 8, False, [8])
check_reboots(700_000, 100, True, [100] * 7000)
check_reboots(11_600_000, 1440, True, [1440] * 8055 + [800])
check_late_stamps(350_000)
