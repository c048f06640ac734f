#!/usr/bin/env python3
"""Runs the built program on a simulated collar's 64 MiB, and compares it with what really survived."""
import bisect
import re
import sys
import time

sys.dont_write_bytecode = True
import collar
import program

memory, survivors = collar.deploy(64 << 20, seed=1)
with open("dump", "wb") as file:
    file.write(memory)


def table(name, *options):
    return program.rows_from("simulated", "dump", "--show", name, *options)


previous = None
for line, (at, _, sequence, seconds, latitude, longitude) in zip(table("track"), survivors, strict=True):
    utc = time.strftime("%Y-%m-%dT%H:%M:%SZ", time.gmtime(seconds))
    missing = "" if previous is None else sequence - previous - 1
    expected = f"{at},{sequence},{utc},{latitude / 1e7:.7f},{longitude / 1e7:.7f},{missing}"
    assert line == expected, (line, expected)
    previous = sequence

# The collar takes a fix about every 915 s, so one step thins its track, and its fixes drift past the other.
times = [seconds for _, _, _, seconds, _, _ in survivors]
for step in [3600, 900]:
    first, last = (min(t - t % step, t + -t % step, key=lambda tick: abs(tick - t)) for t in (times[0], times[-1]))
    for line, tick in zip(table("track", "--every", str(step)), range(first, last + 1, step), strict=True):
        after = bisect.bisect(times, tick)
        around = survivors[max(after - 1, 0):after + 1]
        at, _, sequence, seconds, latitude, longitude = min(around, key=lambda fix: abs(fix[3] - tick))
        is_bridged = around[-1][2] - around[0][2] == 1 and around[-1][3] - around[0][3] <= 1.5 * step
        cells = f"{latitude / 1e7:.7f},{longitude / 1e7:.7f},{at},{sequence},{seconds - tick}"
        utc = time.strftime("%Y-%m-%dT%H:%M:%SZ", time.gmtime(tick))
        expected = f"{utc},{cells if abs(seconds - tick) <= step / 2 or is_bridged else ',,,,'}"
        assert line == expected, (step, line, expected)

# One letter for each byte: recovered, erased or damaged.
states, outside = bytearray(b"d" * len(memory)), bytearray(memory)
for at, length, *_ in survivors:
    states[at:at + length] = b"r" * length
    outside[at:at + length] = bytes(length)
for run in re.finditer(rb"\xff{8,}|\xff+\Z", outside):
    states[run.start():run.end()] = b"e" * len(run[0])

mapped = bytearray()
for line in table("map"):
    at, size, state = line.split(",")[:3]
    assert int(at) == len(mapped), line
    mapped += state[0].encode() * int(size)
assert mapped == states, "the map differs from a plain scan's"
