#!/usr/bin/env python3
"""Runs the built program with every mix of options, a way to name the dump, and a redirection."""
import itertools
import os
import pathlib
import sys

sys.dont_write_bytecode = True
import program
from program import SAMPLE

dump = pathlib.Path("d")
dump.write_bytes(SAMPLE)
os.symlink("d", "link")
os.link("d", "a=b")

RIGHT = ["{}", "{} --show map", "--legs --every 60 {}", "--hex {}", "-- {}"]
WRONG = [
    "--bogus {}", "{} --every 1h", "--every 1h {}", "--show tracks {}", "--leg-cost {}", "--dump={}", "{} other",
    "'' --x= --=y -x=y {} -- --x=y",
]
HELP = ["--help {}", "{} -h"]

# Each is an argument, and any redirection of standard input.
NAMES = [("d", ""), ("link", ""), ("a=b", ""), ("/dev/stdin", "< d"), ("-", "< d"), ("-", "<> d"), ("-", "0>> d")]
INTO_DUMP = [">> d", "1<> link", "2>> d", "2<> d", ">> d 2>&1", ">> other 2>> d", ">> d 2>> other"]


def run(line, first="", memory=SAMPLE):
    done = program.run_in_shell(f'{{ {first} "$PROGRAM" {line}')
    assert dump.read_bytes() == memory, f"{first} {line} changed the dump"
    return done


def check_refusals(options, name, source, memory=SAMPLE):
    # The shell may have read some of standard input already.
    for first, redirection in itertools.product(["", "read -r _;"], INTO_DUMP):
        line = f"{options.format(name)} {redirection}; }} {source}"
        done = run(line, first, memory)
        assert done.returncode == 2 and done.stdout == b"", (first, line, done)


for options, (name, source) in itertools.product(RIGHT + WRONG + HELP, NAMES):
    check_refusals(options, name, source)

    # A file that the command line doesn't name takes output as a pipe does.
    piped = run(f"{options.format(name)}; }} {source}")
    assert run(f"{options.format(name)} > out 2> err; }} {source}").returncode == piped.returncode
    assert (pathlib.Path("out").read_bytes(), pathlib.Path("err").read_bytes()) == (piped.stdout, piped.stderr)
    if options in WRONG:
        assert piped.returncode == 2 and piped.stderr.count(b"collar-salvage: ") == 1 and b"denied" not in piped.stderr, piped
    if options in HELP:
        assert piped.returncode == 0 and b"usage" in piped.stdout and piped.stderr == b"", piped

# With a right command line, an option's value isn't the dump, and nor is an unused standard input.
assert run("d --show map > map; }").returncode == 0
assert run("d >> other; } < other").returncode == 0
assert run("--help >> other; } < other").returncode == 0

refused = run("d 1<> d; }")
assert refused.returncode == 2 and b"is the dump itself" in refused.stderr, refused

# What's written to a stream isn't read back from it, so one may be both.
assert run("/dev/null > /dev/null; }").returncode == 1

# A large dump is read in pieces, and a hex one has to be hex to get as far as a table.
for options, memory in [("{}", SAMPLE * 200), ("--hex {}", SAMPLE.hex(" ", 16).replace(" ", "\n").encode())]:
    dump.write_bytes(memory)
    assert run(f"{options.format('d')}; }}", memory=memory).returncode == 0
    for name, source in NAMES:
        check_refusals(options, name, source, memory)
