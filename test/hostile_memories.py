#!/usr/bin/env python3
"""Runs the built program on large memories that are as awkward as can be. Each takes seconds at
most, where a search that compared every pair of records would take an hour."""
import random
import sys

sys.dont_write_bytecode = True
import program
from collar import MARKER, encode, records

COUNT = 1_000_000
rng = random.Random(1)


def check(name, memory, expected_records, distinct_times=None):
    def track(memory, *options):
        return program.rows_from(name, "-", *options, input=memory, has_records=expected_records > 0)

    assert len(track(memory)) == expected_records, name

    # Free legs give a row for each time.
    times = [row.split(",")[2] for row in track(memory, "--leg-cost", "0")]
    assert len(times) == (distinct_times or expected_records), name
    assert all(a < b for a, b in zip(times, times[1:])), name

    # No second leg is worth the highest cost. That's the slowest search, so it gets less to do.
    quarter = memory[:len(memory) // 4]
    assert track(quarter, "--leg-cost", "1000000000") == [row + ",1" for row in track(quarter)], name


check("erased", b"\xff" * (64 << 20), 0)
check("noise", rng.randbytes(64 << 20), 0)
check("nothing but markers", MARKER * (32 << 20), 0)
check("short erased stretches", (b"\xff" * 8 + b"\0") * (7 << 20), 0)
check("one record over and over", encode(1, 1) * COUNT, 1)
check("written backward", records(((i, i) for i in range(COUNT, 0, -1)), since=0), 1, COUNT)
check("a clock that runs backward", records(((i, COUNT - i) for i in range(COUNT)), since=0), 1, COUNT)

# Each of a thousand numbers comes a thousand times at random, around one chain that has them all.
shuffled = [(rng.randrange(1000), rng.randrange(1 << 32)) for _ in range(COUNT)]
shuffled[::1000] = [(i, (1 << 31) + i) for i in range(1000)]
check("shuffled", records(shuffled, since=0), 1000, len({seconds for _, seconds in shuffled}))
