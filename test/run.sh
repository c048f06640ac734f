#!/bin/sh
# Tests the output and exit codes of the built program, $PROGRAM. It runs in an empty folder.
set -e

# Runs a command, saves what it prints in the files out and err, and checks its exit code.
expect_exit() {
  expected_code=$1
  shift
  code=0
  "$@" > out 2> err || code=$?
  if [ "$code" != "$expected_code" ]; then
    echo "$*: expected exit code $expected_code, but got $code: $(cat err)"
    exit 1
  fi
}

expect_text() {
  grep -qF -- "$2" "$1" || { echo "expected '$2' in $1, but got: $(cat "$1")"; exit 1; }
}

sample="$(dirname "$0")/../samples/wolf.bin"
cp "$sample" dump
expect_exit 0 "$PROGRAM" dump
expect_text out '27,1002,2026-03-01T00:30:22Z,61.5036905,-149.2500079,0'
expect_text err 'Recovered  433 records'
cmp "$sample" dump

mv out from_file
expect_exit 0 "$PROGRAM" - < dump
cmp from_file out

od -An -v -tx1 dump > text
expect_exit 0 "$PROGRAM" --hex text
cmp from_file out
expect_exit 0 "$PROGRAM" --hex - < text
cmp from_file out
expect_exit 2 "$PROGRAM" --hex dump
expect_text err hex

# A large file is read in pieces, by name or as standard input, and a pipe is read whole.
for _ in $(seq 200); do cat dump; done > large
for show in track map rejected legs "track --legs" "track --every 3600"; do
  expect_exit 0 "$PROGRAM" large --show $show
  "$PROGRAM" - --show $show < large 2> /dev/null | cmp out -
  cat large | "$PROGRAM" - --show $show 2> /dev/null | cmp out -
done

{ "$PROGRAM" large --show rejected 2> err || echo $? > code; } | head -n 1 > /dev/null
expect_text code 141
[ ! -s err ]

expect_exit 1 "$PROGRAM" - < /dev/null
expect_text err 'no records'

if [ -c /dev/full ]; then
  expect_exit 3 sh -c '"$PROGRAM" dump > /dev/full'
  expect_text err 'the output is incomplete'
fi

expect_exit 2 "$PROGRAM" missing
expect_text err 'no such file or folder'

expect_exit 0 "$PROGRAM" --help
expect_text out usage
