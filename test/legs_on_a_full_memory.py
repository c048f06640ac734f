#!/usr/bin/env python3
"""Runs the built program on a full 256 MiB of the shortest records, which has restarted halfway,
and then on the same after it has wrapped. It also thins each to hourly rows. Each takes seconds
at most."""
import sys
import time

sys.dont_write_bytecode = True
import program
from collar import SPRING, encode

SIZE = 256 << 20
PER_LEG = SIZE // 46 - 1


def seconds_of(leg, number):
    return SPRING + 10 * (leg * PER_LEG + number)


def written(leg):
    """The last record has a stale one in its sensor readings, so there are shared bytes to settle."""
    memory = bytearray()
    for number in range(1, PER_LEG):
        memory += encode(number, seconds_of(leg, number))
    return memory + encode(PER_LEG, seconds_of(leg, PER_LEG), sensors=encode(7, 7))


first_leg = written(0)
memory = first_leg + written(1)


def cells(leg, number, turn):
    offset = (leg * len(first_leg) + 23 * (number - 1) - turn) % len(memory)
    return f"{offset},{number},{time.strftime('%Y-%m-%dT%H:%M:%SZ', time.gmtime(seconds_of(leg, number)))}"


def check(name, turn, legs):
    """The memory starts `turn` bytes into what was written."""
    with open("dump", "wb") as file:
        file.write((memory[turn:] + memory[:turn]).ljust(SIZE, b"\xff"))

    table = program.rows_from(name, "dump", "--show", "legs", max_seconds=60)
    assert table == [
        f"{i},{begins},{last - first + 1},0,{cells(leg, first, turn)},{cells(leg, last, turn)}"
        for i, (begins, leg, first, last) in enumerate(legs, 1)
    ], (name, table)

    rows, tail = 0, b""
    with program.start("dump", "--legs") as process:
        while chunk := process.stdout.read(1 << 20):
            rows, tail = rows + chunk.count(b"\n"), (tail + chunk)[-100:]
        process.stderr.read()
    assert process.returncode == 0 and rows == 1 + 2 * PER_LEG, (name, rows)
    assert tail.decode().endswith(f"\n{cells(1, PER_LEG, turn)},0.0000000,0.0000000,0,{len(legs)}\n"), tail

    # A fix comes every ten seconds, so each tick but the first and the last is exactly on one.
    hourly = program.rows_from(name, "dump", "--legs", "--every", "3600", max_seconds=60)
    assert len(hourly) == 1 + round(2 * PER_LEG / 360), (name, len(hourly))
    for hour, row in enumerate(hourly):
        count = min(max(360 * hour, 1), 2 * PER_LEG)
        leg, number = (count - 1) // PER_LEG, (count - 1) % PER_LEG + 1
        offset = cells(leg, number, turn).split(",")[0]
        listed = next(i for i, (_, its, first, last) in enumerate(legs, 1) if its == leg and first <= number <= last)
        assert row.endswith(f"Z,0.0000000,0.0000000,{offset},{number},{10 * count - 3600 * hour},{listed}"), row


check("restarted", 0, [("", 0, 1, PER_LEG), ("restart", 1, 1, PER_LEG)])
check(
    "restarted and wrapped",
    len(first_leg) + 23 * 8000,
    [("", 0, 1, PER_LEG), ("restart", 1, 1, 8000), ("wrap", 1, 8001, PER_LEG)],
)
