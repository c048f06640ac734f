#!/usr/bin/env python3
"""Runs the built program with legs on drawn memories, none of which may make it stall."""
import random
import sys
from pathlib import Path

sys.dont_write_bytecode = True
import program
from collar import records

MAX_CPU_SECONDS = 20


def drawn_life(rng, count):
    """A collar with any mix of faults that repeat, in its numbers, its clock and its memory."""
    period, clock_period = (rng.choice([count, int(2 ** rng.uniform(1, 12))]) for _ in range(2))
    step, pace, lateness = rng.choice([1, 1, 2]), rng.choice([1, 2, 60]), rng.choice([1, 3, 10])
    losses, page = rng.choice([0, 0.02]), rng.choice([count, count // 2, 64])
    pages = [range(first, first + page) for first in range(0, count, page)]
    rng.shuffle(pages)
    return [
        (1 + step * (i % period), pace * (i % clock_period) + i // clock_period + rng.randrange(lateness))
        for indexes in pages
        for i in indexes
        if rng.random() >= losses
    ]


def check_life(seed):
    rng, name = random.Random(seed), f"life {seed}"
    Path("dump").write_bytes(records(drawn_life(rng, 300_000), is_nested=seed % 2 == 0))

    def track(*options):
        return program.rows_from(name, "dump", *options, max_cpu_seconds=MAX_CPU_SECONDS)

    chain = track()
    assert len(track("--leg-cost", str(rng.choice([1, 10, 1000])))) >= len(chain), name
    assert track("--leg-cost", "1000000000") == [row + ",1" for row in chain], name


for seed in range(16):
    check_life(seed)
