"""Writes a memory, and runs the built program on it with a limit on its time."""
import os
import resource
import subprocess

from collar import SPRING, encode

# Of processor time, which other work on the machine doesn't use up.
MAX_SECONDS = 20


def write(numbers_and_times, is_nested):
    """If it's nested, the fifth record has a stale one inside, so there are shared bytes to settle."""
    with open("dump", "wb") as file:
        for i, (number, seconds) in enumerate(numbers_and_times):
            file.write(encode(number, SPRING + seconds, sensors=encode(7, 7) if is_nested and i == 4 else b""))


def rows_from(name, *options):
    def limit():
        resource.setrlimit(resource.RLIMIT_CPU, (MAX_SECONDS, MAX_SECONDS))

    run = subprocess.run([os.environ["PROGRAM"], "dump", *options], capture_output=True, preexec_fn=limit)
    assert run.returncode == 0, f"{name}, {' '.join(options)}: stalled or failed, with {run.returncode}"
    return run.stdout.splitlines()[1:]
