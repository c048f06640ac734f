"""Writes the load that the program is tuned on: a nearly full collar memory.

    python3 bench/load.py MIB [last-year|earlier|repeat|random] > tmp/load.bin

The second word says what the stale records are, since that decides how hard the search is.
"""
import os
import random
import sys

sys.dont_write_bytecode = True
sys.path.append(os.path.join(os.path.dirname(__file__), "..", "test"))
from collar import SPRING, encode

rng = random.Random(1)

# Each gives a stale record's number and time, from those of the record before it.
STALE = {
    "last-year": lambda number, _: (number + rng.randint(-50, 50), SPRING - rng.randint(1, 10**7)),
    "earlier": lambda number, _: (old := rng.randrange(number), SPRING + 74 * old),
    "repeat": lambda number, time: (number, time),
    "random": lambda _, __: (rng.randrange(1 << 24), rng.randrange(1 << 32)),
}


def load(size, stale):
    memory = bytearray()
    sequence, time, latitude, longitude = 1000, SPRING, 615_000_000, -1_492_500_000
    while len(memory) < size * 0.9:
        sequence += 1
        time += 60 + rng.randrange(30)
        latitude += rng.randint(-2000, 2000)
        longitude += rng.randint(-4000, 4000)
        record = encode(sequence, time, latitude, longitude, rng.randbytes(rng.randrange(33)))
        memory += record[:rng.randrange(1, len(record))] if rng.random() < 1 / 50 else record
        if rng.random() < 1 / 200:
            memory += encode(*stale(sequence, time), sensors=rng.randbytes(rng.randrange(33)))

    for _ in range(len(memory) // 16384):
        at, length = rng.randrange(len(memory) - 1024), rng.randint(1, 1024)
        memory[at:at + length] = rng.choice([rng.randbytes(length), b"\xff" * length])

    return memory.ljust(size, b"\xff")


kind = sys.argv[2] if len(sys.argv) > 2 else "last-year"
sys.stdout.buffer.write(load(int(sys.argv[1]) << 20, STALE[kind]))
