#!/usr/bin/env python3
"""Overwrites a dump, from front to back, while the built program makes its first reading of it.

A run has to tell of bytes that the file held at one moment, or exit with 2. It's a race, so a bug
may get through one run of this script, but a right program always passes."""
import itertools
import os
import subprocess
import sys
import threading
import time
from concurrent.futures import ProcessPoolExecutor

sys.dont_write_bytecode = True
from collar import SPRING, encode


def check_one_plain_write(name):
    """The write has set the file's time before the program starts, and is still under way."""
    old, new = (
        b"".join(encode(i, SPRING + i, degrees * 10**7, sensors=bytes(200)) for i in range(20_000)).hex().encode()
        for degrees in (1, 2)
    )
    file = os.open(name, os.O_RDWR | os.O_CREAT)
    for run in range(300):
        os.pwrite(file, old, 0)
        time.sleep(0.02)
        writer = threading.Timer(run % 10 / 2000, os.pwrite, (file, new, 0))
        writer.start()
        done = subprocess.run([os.environ["PROGRAM"], "--hex", name], capture_output=True)
        writer.join()
        latitudes = (float(row.split(b",")[3]) for row in done.stdout.splitlines()[1:])
        stretches = [latitude for latitude, _ in itertools.groupby(latitudes)]
        assert (done.returncode, stretches) in [(0, [1]), (0, [2]), (0, [2, 1]), (2, [])], (done.returncode, stretches)


if __name__ == "__main__":
    with ProcessPoolExecutor(5) as pool:
        list(pool.map(check_one_plain_write, "abcde"))
