# Collar Memory Salvage

An animal's tracking collar often comes back from the field with half-written records and stretches
of corrupted memory. This command reads a copy of that memory, which is called a *dump*, and
recovers the animal's track as CSV. It also shows what was lost, and where. It never makes up a
position, and it never changes the dump.

## Recovering a track

Build the program, and run it on a dump. The examples use a sample from a simulated collar, and you
can run them in order from this folder.

    stet build -o tmp/collar-salvage
    tmp/collar-salvage samples/wolf.bin > tmp/track.csv

The track goes to standard output. Each row gives a record's offset in the memory, its sequence
number, its time and position, and how many records are missing just before it:

    offset,sequence,time,latitude,longitude,missing_before
    0,1001,2026-03-01T00:15:07Z,61.5018839,-149.2468667,
    27,1002,2026-03-01T00:30:22Z,61.5036905,-149.2500079,0
    ...

A summary and a picture of the memory go to standard error:

    Recovered  433 records, from 2026-03-01T00:15:07Z to 2026-03-06T00:25:13Z
    Missing    41 records, in 15 gaps
    Rejected   6 records with a good checksum (--show rejected)
    Try        --legs, if the collar may have wrapped, rebooted or been reused
    Memory     16,384 bytes
               13,377 recovered
                2,329 erased
                  678 damaged

            0  ======x============X==x=====x===================================
         4096  ===xx=========X=====================xx=======================xxx
         8192  ===============XXXXXxx========================================x.
        12288  ......x=====xx=========x==========-...............XX............
               = recovered  . erased  - both  x some damage  X mostly damaged

A *whole record* has its marker, a length that fits, a checksum that matches and a position on the
globe. The track is the longest *chain* of whole records that goes forward in the memory, in number
and in time. A whole record that doesn't fit it, such as a stale one from an earlier deployment, is
*rejected*. If there are any, the summary says what to try: `--legs`, or with legs a lower
`--leg-cost`, unless that's 0.

Check the summary's dates before you rely on the track, and see "Limits" if they look wrong.

| Exit code | Meaning |
|-|-|
| 0 | At least one record was recovered. |
| 1 | No record was found. |
| 2 | The command line is wrong, the dump can't be read, isn't hex or has changed, or the output leads to the dump. |
| 3 | The output couldn't be written. |

### Seeing what was lost

`--show` chooses another table, and `-` reads the dump from standard input:

    tmp/collar-salvage --show map - < samples/wolf.bin

| Table | A row for each | Columns |
|-|-|-|
| `track` | recovered record | offset, sequence, time, latitude, longitude, and how many records are missing just before it |
| `map` | stretch of memory | offset, size, state, and for a loss, the sequence and time of the recovered record on each side |
| `rejected` | whole record that isn't in the track | offset, sequence, time, latitude, longitude, and the reason: `overlap` if it shares bytes with a recovered record, or else `out_of_order` |
| `legs` | leg | its number, how it begins, its counts of records and of missing ones, and the offset, sequence and time of its first and last records |

### If the collar wrapped, rebooted or was reused

Try `--legs` when the summary has many rejected records, or the track ends too early or is from the
wrong year. The collar may have wrapped around its memory, rebooted and counted from 1 again, or
been redeployed over old records. One chain can hold only a part of such a life, so `--legs`
recovers several, in order of time. Each is called a *leg*.

This example swaps the sample's halves, as if it had wrapped. One chain then has 256 records, and
two legs have 432.

    (tail -c 8192 samples/wolf.bin; head -c 8192 samples/wolf.bin) > tmp/wrapped.bin
    tmp/collar-salvage --legs tmp/wrapped.bin > tmp/track.csv
    tmp/collar-salvage --show legs tmp/wrapped.bin

- The track gains a last column, `leg`, which counts from 1, and the summary gains a line, `Legs`.
- A later leg begins with a `wrap` if its first number is higher than the row before's, by no more
  than the seconds between them. Missing records are counted across that. Otherwise it begins with a
  `restart`, and the count is blank.
- The map, the picture and the `rejected` table count every leg's records as recovered, and stay in
  order of offset. A loss's neighbors are the nearest recovered records in the memory.
- Each leg after the first costs 10 records, so that a few strays make no leg. `--leg-cost N` sets
  that, from 0 to 1000000000. Lower it to find short legs. It and `--show legs` each imply `--legs`.

### A row at regular times

To compare two animals, or thin a track for a map, `--every N` gives the track a row every N
seconds, for N from 1 to 1000000000:

    tmp/collar-salvage --every 3600 samples/wolf.bin

    time,latitude,longitude,offset,sequence,seconds_off
    ...
    2026-03-04T04:00:00Z,61.5205084,-149.1978562,9126,1299,-248
    2026-03-04T05:00:00Z,,,,,
    2026-03-04T06:00:00Z,,,,,
    2026-03-04T07:00:00Z,61.5181740,-149.2147688,9476,1311,-133

- A *tick* is a whole multiple of N seconds since 1970, so every collar has the same ones. The rows
  go from the tick nearest the earliest recovered record to the tick nearest the latest.
- `time` is the tick, and the next four cells are the nearest recovered record's. `seconds_off` is
  that record's time less the tick. A tie goes to the earlier tick, or the earlier record.
- **A gap stays a gap.** A tick with no record within N/2 seconds has a row with only its time. The
  exception is a tick between records with consecutive numbers that are at most 1.5 N apart, as when
  fixes come about halfway between ticks.
- So an N that's much shorter than the collar's schedule adds empty rows, and no positions. To
  compare two collars, use the slower one's schedule.
- With `--legs`, all legs count, and a last column, `leg`, gives the record's.

The summary, the picture and the other tables are the same with `--every` as without it.

### A dump in hex

With `--hex`, the dump is text, as when it's pasted into a report:

    od -An -v -tx1 samples/wolf.bin > tmp/wolf.hex
    tmp/collar-salvage --hex tmp/wolf.hex > tmp/track.csv

The text has two hex digits for each byte, in either case, with any spaces, tabs and line ends
between bytes. Anything else, or half a byte, is refused with its line and column. Offsets and sizes
still count the memory's bytes.

## Limits

**The dump has to be in the right form.**
- Hex without `--hex`, or a compressed dump, looks like a ruined collar. The summary says that no
  records were recovered, and gives no hint.
- Addresses in a hex dump are read as memory, so records are lost and offsets are wrong. Leave them
  out, as `od -An` does.

**The track can have the wrong records.**
- The layout can't identify a deployment, so an old record that fits the track or a leg joins it. A
  redeployment can look like a wrap, with a count of missing records that means nothing.
- Without `--legs`, a longer old deployment can take the new one's place.
- One record with a wrong clock can stretch the track by decades, and give `--every` millions of
  rows.
- On a large memory, scattered stale records can make false legs. A higher `--leg-cost` removes
  them.
- With `--every`, one fix can give two ticks' rows, when fixes come about halfway between ticks.

**Good records can be left out.**
- Where a clock covers the same time twice, some good records stay rejected, even with `--legs`.
- A collar is taken never to write two records in one second, or to split one across the memory's
  end.
- A record whose position is off the globe is a plain loss, even if its checksum is good. It isn't
  listed as rejected.

**The dump has to stay still.** A file is read twice, and if the readings differ, the command exits
with 2. So the output tells of bytes that the file held at one moment, with these limits:
- A half-written file that stays still while it's read can't be told from a finished one. Let a copy
  finish before you run the command.
- Bytes that change and then change back between the two readings may go unnoticed.
- A pipe or a device is read once, with no check. So is a standard input that's partly read or open
  for writing, if the command has no right to open its file.

**A shell can still harm the dump.** The command has no permission to write a file. If standard
output or standard error is redirected to the dump, it writes nothing there, and exits with 2. With
a wrong command line or `--help`, every file that's named counts as the dump, and so does standard
input's if `-` is given. But a shell's `>` empties the file before any program can stop it, and
nothing tells which file is behind a pipe.

## What's proved, and what's only tested

The compiler proves some rules for every possible memory. Others are checked each time the program
runs, and the rest are only tested on examples. In short, it's proved that no position is invented
and that every byte is accounted for. That the program picks the best of the records which conflict
is only tested.

### Proved

These hold for any memory, with or without `--legs` unless they say otherwise.
- **No position is invented.** Each record of the track is a whole record that's stored in the
  memory at its offset.
- **Every whole record is found,** just as by a plain scan of every offset. Each is either in the
  track or has a row in the `rejected` table.
- **Without `--legs`, if all the whole records form one chain, the track has them all.**
- **The whole map has each byte exactly once,** in order. A byte is recovered just if it's in a
  record of the track, and is erased or damaged just as "The map" below says.
- **The rows have the right digits.** Without `--every`, the track's rows are those of its records,
  each once and in order, with the stored values, the count of missing records and any leg. The
  map's rows give its stretches and their neighbors, and each rejected row gives a stored record.
- **With `--legs`, a leg begins just where a row can't follow the one before.**
- **With `--every`, each tick has one row,** in rising order, from the tick nearest the earliest
  recovered record to the tick nearest the latest. A row is empty just if its tick is in a gap, as
  "A row at regular times" says. Otherwise it gives the nearest recovered record, how far off that
  is, and any leg. A record that's exactly on a tick gives that tick's row.
- **With `--every`, no fix is more than three quarters of N from its row's tick.** It's more than
  N/2 away only if the tick lies between two records with consecutive numbers.
- **All of the input is read,** from a file or standard input. With `--hex`, a text is accepted
  just if it's pairs of digits with spacing between them, and the memory is what they spell.
- **A run that succeeds prints the table that was asked for once,** after one heading. The `legs`
  table's heading and rows are only tested.
- **No table, help or usage error is printed before the check** that neither stream leads to the
  dump. That the check looks at the right files, and judges them rightly, is only tested.

### Checked on every run

The program stops if one of these is false. For the first three, it's proved that no track skips the
check.
- **No two records of the track overlap.**
- **The track only goes forward.** Every row is later than the one before. Without `--legs`, the
  numbers rise too, and each step in number takes at least a second.
- Without `--legs`, the track has at least as many records as a quick first guess at it. So it's
  empty only if the memory has no whole record.
- The parts that the cores scan and print come back in order, with none left out.
- A dump's file has the same size and time of modification after its first reading as before it.
- It reads the same the second time: byte for byte if it's read whole, or else by the CRC-64 of each
  piece.

### Only tested

The main thing that's only tested is **that the track has the right records,** whenever `--legs` is
used or any two whole records conflict. One stale record is enough for that. A bug here could reject
any number of good records, or put a stale one in the track, and break no proof.
- The chain is compared with a search of all chains on small inputs, with one full search on larger
  ones, and with the records that really survived in a simulated 64 MiB collar.
- The legs are compared with a search of all choices on small inputs, with a search of all pairs on
  larger ones, and with what was written in a full 256 MiB.

These are only tested too:
- `--legs` settles shared bytes by the rule, and never recovers fewer records.
- The `rejected` table is in order, has no record twice or from the track, and gives the right
  reasons. No two neighbors in the map have the same state.
- The `legs` table, the text of the headings, the summary and the exit codes are right. The tables,
  the totals and the exit code are compared with a plain version's, on generated memories.
- `--every` leaves the summary and the other tables as they are.
- The dump, the table and the options are the ones on the command line.
- Every byte of a file is read twice. So a dump which changes, at any step of a run, gives the
  output for bytes that it held at one moment, or else exit code 2.
- Nothing is printed into the dump, for right and wrong command lines and each redirection.
- An error in a hex dump has the right line and column.
- The program doesn't crash or stall, on generated and hostile memories.

### Where the proofs stop

- They suppose that the dump's file stays as it is during the run.
- They're about runs that finish. A crash, a failure or an endless loop wouldn't break them. Only
  the plain record reader, src/record.stet, is proved never to crash.
- They end where a table's rows are handed to standard output, a part at a time and in order.
- They rely on the standard library's claims, as for CRC-32 and dates.

## How the track is chosen

**The records.** Erased memory reads as 0xFF. A record may start at any offset, and its numbers are
little-endian.

| Offset | Bytes | Field |
|-|-|-|
| 0 | 2 | the marker, `C0 1A` |
| 2 | 1 | the length of the whole record, from 23 to 255 |
| 3 | 4 | the sequence number |
| 7 | 4 | the time, in seconds since 1970 (UTC) |
| 11 | 4 | the latitude, signed, in ten-millionths of a degree, within ±90° |
| 15 | 4 | the longitude, likewise, within ±180° |
| 19 | 0 to 232 | sensor readings, which may be any bytes and aren't decoded |
| last | 4 | the CRC-32 (zlib's) of all of the above |

**The chain.** One record can follow another if it starts at or after the other's end, has a higher
sequence number, and is later by at least a second for each step in number. The track is the chain
with the most records. A tie goes to the one in which more records carry the very next number, and
then to the one that lies earlier in the memory, comparing from the last record back.

**The legs.** Shared bytes are settled first. That chain's records are kept, and then, in order of
offset, each other whole record that overlaps none that's kept. The track is a choice of those whose
times strictly rise, and a new leg begins at each row that can't follow the one before. Each row
scores 1, each leg after the first has its cost, and the highest score wins. A tie goes to fewer
legs, then to more steps to the very next number within legs, and then to lower offsets, comparing
from the last row back.

**The map.** A byte is *recovered* if it's in a record of the track. Outside those records, a run of
0xFF is *erased* if it has eight bytes or more, or ends the memory. Every other byte is *damaged*,
which as a rule includes those of a rejected record.

## Speed

An ordinary memory takes a fraction of a second, even at 256 MiB. It takes longer when many records
are in conflict, since most of that search runs on one core. These times were measured on four cores
of an AMD EPYC with AVX-512, with the dump in the file cache and the output thrown away.

The first table is for a nearly full 256 MiB with six million records, which this writes:

    python3 bench/load.py 256 > tmp/load.bin

| Options | Time | Memory used |
|-|-|-|
| none | 0.04 s | 17 MB |
| `--show map` | 0.03 s | 14 MB |
| `--show rejected` | 0.08 s | 14 MB |
| `--every 3600` | 0.1 s | 160 MB |
| `--every 1`, which prints a row for each second of fifteen years | 10 s | 165 MB |
| `--legs` | 0.7 s | 360 MB |
| `--hex`, on the same memory as text | 0.4 s | 810 MB |

The second is for harder memories, made of the shortest records.

| The memory | Without `--legs` | With `--legs` |
|-|-|-|
| 11.6 million records, with a restart halfway | 1.3 s and 1.6 GB | 0.5 s and 680 MB |
| 11.6 million, a second apart and stamped up to 2 s late, with one stale record inside another | 12 s and 1.8 GB | 30 s and 1.8 GB |
| A million, shuffled | 3 s and 180 MB | 1.2 s and 230 MB, or 12 s at the highest `--leg-cost` |

A large file is read in pieces, but a pipe's input or a hex dump is held in memory. `--legs` holds
every whole record, and `--every` holds those of the track.

## Finding your way in the source

A run has these steps, and their files are in src/.

1. The dump is opened (dump.stet), once it's known that no output leads to it (dump_guard.stet).
2. The first reading finds every marker and every erased stretch with vector comparisons, and tests
   each marker's record (survey.stet, scan.stet, checking.stet and lane_checksums.stet). It keeps
   just the ends of each run of consecutive records (runs.stet).
3. The track is chosen (salvage.stet). Without legs, a quick draft leaves a few places where another
   chain could be as good, and only those are searched (draft.stet and track.stet). With legs, all
   the records are (leg_choice.stet). search.stet says which search is which.
4. The table is printed, by one of the files that end in _table.stet. The dump gets its second
   reading along the way (read_twice.stet), and the summary comes last (summary.stet).

The claims are about the code that the command runs, vector code included. To read them, start with
those on `salvage`, `salvage_legs`, `print_track`, `print_legs_track`, `print_ticks`, `print_map`
and `print_rejected`. The longer lemmas are in src/proofs/.

A module's tests are beside it. main.tests and src/scenes/ run the whole command on a simulated
machine, and plain.tests and plain_tables.tests are the slow, plain versions that it's compared
with. The scripts in test/ run the built program. These commands check the proofs and run all the
tests:

    stet prove --thorough
    stet test --thorough --scripts

The sample came from this command:

    python3 test/collar.py 16384 3 > tmp/wolf.bin
