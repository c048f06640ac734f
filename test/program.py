"""Starts the built program, which is in $PROGRAM, for the scripts beside this file."""
import os
import resource
import subprocess
import time
from pathlib import Path

SAMPLE = (Path(__file__).parent / "../samples/wolf.bin").read_bytes()


def start(*arguments):
    """For a script that reads the output as it comes."""
    return subprocess.Popen([os.environ["PROGRAM"], *arguments], bufsize=0, stdout=subprocess.PIPE, stderr=subprocess.PIPE)


def run(*arguments, input=b"", max_seconds=120, max_cpu_seconds=None):
    """Other work on the machine doesn't use up processor time, so that limit can be much tighter."""
    def limit():
        resource.setrlimit(resource.RLIMIT_CPU, (max_cpu_seconds, max_cpu_seconds))

    command = [os.environ["PROGRAM"], *arguments]
    return subprocess.run(
        command, input=input, capture_output=True, timeout=max_seconds, preexec_fn=limit if max_cpu_seconds else None
    )


def run_in_shell(line):
    """For redirections and pipes. The line names the program as "$PROGRAM"."""
    return subprocess.run(line, shell=True, stdin=subprocess.DEVNULL, capture_output=True)


def rows_from(name, *arguments, has_records=True, **options):
    """Returns a table's rows, without its heading. It checks the exit code, and prints the time."""
    name, began = " ".join([f"{name}:", *arguments]), time.monotonic()
    done = run(*arguments, **options)
    print(f"{name}: {time.monotonic() - began:.2f} s")
    assert done.returncode == (0 if has_records else 1), f"{name}: stalled or failed, with {done.returncode}: {done.stderr}"
    rows = done.stdout.decode().splitlines()[1:]
    assert bool(rows) == has_records, name
    return rows
