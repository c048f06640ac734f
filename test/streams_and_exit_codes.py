#!/usr/bin/env python3
"""Runs the built program on real files and pipes, and checks its output and its exit codes."""
import sys
from pathlib import Path

sys.dont_write_bytecode = True
import program


def expect(exit_code, line, error_has=b""):
    """Runs a line of shell, and returns its output."""
    done = program.run_in_shell(line)
    assert done.returncode == exit_code and error_has in done.stderr, (line, done.returncode, done.stderr)
    return done.stdout


Path("dump").write_bytes(program.SAMPLE)
track = expect(0, '"$PROGRAM" dump', b"Recovered  433 records")
assert b"27,1002,2026-03-01T00:30:22Z,61.5036905,-149.2500079,0" in track
assert Path("dump").read_bytes() == program.SAMPLE
assert expect(0, '"$PROGRAM" - < dump') == track

expect(0, "od -An -v -tx1 dump > text")
assert expect(0, '"$PROGRAM" --hex text') == track
assert expect(0, '"$PROGRAM" --hex - < text') == track
expect(2, '"$PROGRAM" --hex dump', b"hex")

# A large file is read in pieces, by name or as standard input, and a pipe is read whole.
Path("large").write_bytes(program.SAMPLE * 200)
for show in ["track", "map", "rejected", "legs", "track --legs", "track --every 3600"]:
    table = expect(0, f'"$PROGRAM" large --show {show}')
    assert expect(0, f'"$PROGRAM" - --show {show} < large') == table, show
    assert expect(0, f'cat large | "$PROGRAM" - --show {show}') == table, show

# The reader goes away, as `head` does.
with program.start("large", "--show", "rejected") as process:
    process.stdout.readline()
    process.stdout.close()
    errors = process.stderr.read()
assert process.returncode == 141 and errors == b"", (process.returncode, errors)

expect(1, '"$PROGRAM" - < /dev/null', b"no records")
if Path("/dev/full").is_char_device():
    expect(3, '"$PROGRAM" dump > /dev/full', b"the output is incomplete")

expect(2, '"$PROGRAM" missing', b"no such file or folder")
assert b"usage" in expect(0, '"$PROGRAM" --help')
