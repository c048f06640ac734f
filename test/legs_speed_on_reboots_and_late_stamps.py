#!/usr/bin/env python3
"""Runs the built program with legs on memories whose records have many rivals that are about as
good. Each takes a few seconds at most, where a search that tried those in turn takes minutes."""
import random
import sys
from pathlib import Path

sys.dont_write_bytecode = True
import program
from collar import records

MAX_CPU_SECONDS = 20


def check_reboots(count, period, is_nested, leg_sizes):
    Path("dump").write_bytes(records(((1 + i % period, 60 * i) for i in range(count)), is_nested))
    legs = program.rows_from(f"a reboot after every {period}", "dump", "--show", "legs", max_cpu_seconds=MAX_CPU_SECONDS)
    assert [int(leg.split(",")[2]) for leg in legs] == leg_sizes, period


def check_late_stamps(count):
    tracks = []
    for is_nested in [False, True]:
        rng = random.Random(1)
        Path("dump").write_bytes(records(((1 + i, i + rng.randrange(3)) for i in range(count)), is_nested))
        rows = program.rows_from("late stamps", "dump", "--legs", max_cpu_seconds=MAX_CPU_SECONDS)
        tracks.append([row.partition(",")[2] for row in rows])
    assert tracks[0] == tracks[1], "a stale record changed the track"


check_reboots(160_000, 8, False, [8])
check_reboots(700_000, 100, True, [100] * 7000)
check_reboots(11_600_000, 1440, True, [1440] * 8055 + [800])
check_late_stamps(350_000)
