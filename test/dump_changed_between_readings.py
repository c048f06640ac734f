#!/usr/bin/env python3
"""Changes a dump between the built program's two readings of it.

The heading is printed after the first reading. The program then reads only a few parts ahead of
its output, so it can't reach the end of the dump until this script takes more of that."""
import os
import sys

sys.dont_write_bytecode = True
import program
from collar import SPRING, encode

# Each core may be four parts of 240 KiB ahead. This is twice that, and more than a pipe holds.
PAIRS = (os.cpu_count() + 2) * 2 * 4 * 240 * 1024 // 46


def pair(number, latitude=0):
    """A record of the track, and a stale one that's rejected."""
    return encode(number, SPRING + number, latitude) + encode(0, 0xFFFF_FFFF, latitude)


memory = b"".join(pair(number) for number in range(1, PAIRS + 1))
LAST = len(memory) - 46


def run(table, change):
    with open("dump", "wb") as file:
        file.write(memory)

    with program.start("dump", "--show", table) as process:
        first_byte = process.stdout.read(1)
        with open("dump", "r+b") as file:
            change(file)
        rest, errors = process.communicate(timeout=120)
    return process.returncode, first_byte + rest, errors


def write_at(offset, data):
    return lambda file: os.pwrite(file.fileno(), data, offset)


CHANGES = {
    "other valid records": write_at(LAST, pair(PAIRS, latitude=123_456_789)),
    "one bit of a latitude": write_at(LAST + 11, b"\x01"),
    "cut short": lambda file: file.truncate(len(memory) - 1),
}

for table in ["track", "rejected"]:
    unchanged = run(table, lambda _: None)
    code, whole, _ = unchanged
    assert code == 0 and whole.count(b"\n") == 1 + PAIRS, table

    for name, change in CHANGES.items():
        code, printed, errors = run(table, change)
        assert code == 2, (table, name, code, errors)
        assert errors.count(b"\n") == 1 and b"changed" in errors, (table, name, errors)
        assert whole.startswith(printed) and printed.endswith(b"\n"), (table, name)
        last_offset = int(printed.splitlines()[-1].split(b",")[0])
        assert last_offset < LAST, (table, name, "a row came from the changed bytes")

    assert run(table, write_at(len(memory), pair(PAIRS + 1))) == unchanged, (table, "added bytes")
