#!/usr/bin/env python3
"""Overwrites a dump, from front to back, while the built program makes its first reading of it.

A run has to tell of bytes that the file held at one moment, or exit with 2. It's a race, so a bug
may get through one run of this script, but a right program always passes."""
import itertools
import mmap
import os
import sys
import threading
import time
from concurrent.futures import ProcessPoolExecutor

sys.dont_write_bytecode = True
import program
from collar import SPRING, encode


def check_one_plain_write(name):
    """The write has set the file's time before the program starts, and is still under way."""
    old, new = (
        b"".join(encode(i, SPRING + i, degrees * 10**7, sensors=bytes(200)) for i in range(20_000)).hex().encode()
        for degrees in (1, 2)
    )
    file = os.open(name, os.O_RDWR | os.O_CREAT)
    for run in range(300):
        os.pwrite(file, old, 0)
        time.sleep(0.02)
        writer = threading.Timer(run % 10 / 2000, os.pwrite, (file, new, 0))
        writer.start()
        done = program.run("--hex", name)
        writer.join()
        latitudes = (float(row.split(b",")[3]) for row in done.stdout.splitlines()[1:])
        stretches = [latitude for latitude, _ in itertools.groupby(latitudes)]
        assert (done.returncode, stretches) in [(0, [1]), (0, [2]), (0, [2, 1]), (2, [])], (done.returncode, stretches)


def check_endless_write(name, count, form, source, table):
    """A writer goes round and round a mapping, which leaves the file's time alone. Each round puts
    up the numbers by one, so at any moment the later records are at most one round behind."""
    command, column = f'"$PROGRAM" {form} --show {table} {source} {name}', {"track": 1, "map": 3}[table]

    def spell(data):
        return data.hex().encode() if form == "--hex" else data

    def record(i, rounds):
        return spell(encode(i * 10**6 + rounds, SPRING + 2 * 10**6 * i))

    def keep_writing():
        for rounds in itertools.count(1):
            for i in range(count):
                memory[i * len(page):i * len(page) + len(new)] = (new := record(i, rounds))
            if is_over.is_set():
                return

    page = spell(b"\xff" * 4096)
    with open(name, "w+b", buffering=0) as file:
        file.write(b"".join(record(i, 0) + page[len(record(i, 0)):] for i in range(count)))
        memory, is_over = mmap.mmap(file.fileno(), 0), threading.Event()
    writer = threading.Thread(target=keep_writing, daemon=True)
    writer.start()
    for _ in range(20):
        done = program.run_in_shell(command)
        if done.returncode == 2:
            assert b"changed" in done.stderr, (command, done.stderr)
            continue
        cells = (row.split(b",")[column] for row in done.stdout.splitlines()[1:])
        rounds = [n for n, _ in itertools.groupby(int(cell) % 10**6 for cell in cells if cell)]
        assert done.returncode == 0 and rounds in ([rounds[0]], [rounds[0], rounds[0] - 1]), (command, count, rounds)
    is_over.set()
    writer.join()


if __name__ == "__main__":
    # The smaller is read whole, and the larger in pieces. Standard input may be read as a stream.
    cases = itertools.product([60, 1000], ["", "--hex"], ["", "- <", "- <>"], ["track", "map"])
    with ProcessPoolExecutor(5) as pool:
        for check in [pool.submit(check_endless_write, f"mapped{i}", *case) for i, case in enumerate(cases)]:
            check.result()
        list(pool.map(check_one_plain_write, "abcde"))
