#!/usr/bin/env python3
"""Runs the built program on large memories that are as awkward as can be. Each takes seconds at
most, where a search that compared every pair of records would take an hour."""
import os
import random
import subprocess
import sys
import time

sys.dont_write_bytecode = True
from collar import MARKER, encode

COUNT = 1_000_000
rng = random.Random(1)


def rows_from(name, memory, *options):
    start = time.monotonic()
    run = subprocess.run([os.environ["PROGRAM"], "-", *options], input=memory, capture_output=True, timeout=120)
    print(f"{' '.join([name, *options])}: {time.monotonic() - start:.2f} s")
    rows = run.stdout.splitlines()[1:]
    assert run.returncode == (0 if rows else 1), (name, run.stderr)
    return rows


def check(name, memory, expected_records, distinct_times=None):
    assert len(rows_from(name, memory)) == expected_records, name

    # Free legs give a row for each time.
    times = [row.split(b",")[2] for row in rows_from(name, memory, "--leg-cost", "0")]
    assert len(times) == (distinct_times or expected_records), name
    assert all(a < b for a, b in zip(times, times[1:])), name

    # No second leg is worth the highest cost. That's the slowest search, so it gets less to do.
    name, memory = f"a quarter of {name}", memory[:len(memory) // 4]
    assert rows_from(name, memory, "--leg-cost", "1000000000") == [row + b",1" for row in rows_from(name, memory)], name


def records(numbers_and_times):
    return b"".join(encode(sequence, seconds) for sequence, seconds in numbers_and_times)


check("erased", b"\xff" * (64 << 20), 0)
check("noise", rng.randbytes(64 << 20), 0)
check("nothing but markers", MARKER * (32 << 20), 0)
check("short erased stretches", (b"\xff" * 8 + b"\0") * (7 << 20), 0)
check("one record over and over", encode(1, 1) * COUNT, 1)
check("written backward", records((i, i) for i in range(COUNT, 0, -1)), 1, COUNT)
check("a clock that runs backward", records((i, COUNT - i) for i in range(COUNT)), 1, COUNT)

# Each of a thousand numbers comes a thousand times at random, around one chain that has them all.
shuffled = [(rng.randrange(1000), rng.randrange(1 << 32)) for _ in range(COUNT)]
shuffled[::1000] = [(i, (1 << 31) + i) for i in range(1000)]
check("shuffled", records(shuffled), 1000, len({seconds for _, seconds in shuffled}))
