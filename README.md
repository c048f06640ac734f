# Collar Memory Salvage

Recovers the track from a copy of a damaged animal collar's memory, with a map of what was lost.

Vector comparisons find every record marker and every erased stretch. Each marker is tested for a
length that fits and a checksum that matches, and the most consistent chain of those that pass
becomes the track. With `--legs`, several chains do.

## Running it

    stet build -o tmp/collar-salvage
    tmp/collar-salvage samples/wolf.bin > tmp/track.csv

The track goes to standard output as CSV, and this summary goes to standard error:

    Recovered  433 records, from 2026-03-01T00:15:07Z to 2026-03-06T00:25:13Z
    Missing    41 records, in 15 gaps
    Rejected   6 records with a good checksum (--show rejected)
    Try        --legs, if the collar may have wrapped, rebooted or been reused
    Memory     16,384 bytes
               13,377 recovered
                2,329 erased
                  678 damaged

            0  ======x============X==x=====x===================================
         4096  ===xx=========X=====================xx=======================xxx
         8192  ===============XXXXXxx========================================x.
        12288  ......x=====xx=========x==========-...............XX............
               = recovered  . erased  - both  x some damage  X mostly damaged

`Rejected` is followed by what to try: `--legs`, or with legs a lower `--leg-cost`, unless that's 0.

`--show` chooses another table, and `-` reads the memory from standard input:

    tmp/collar-salvage --show map - < samples/wolf.bin

| Table | A row for each | Columns |
|-|-|-|
| `track` | recovered record | offset, sequence, time, latitude, longitude, and how many records are missing just before it |
| `map` | stretch of memory | offset, size, state, and for a loss, the sequence and time of the recovered record on each side |
| `rejected` | whole record that isn't in the track | offset, sequence, time, latitude, longitude, and the reason: `overlap` if it shares bytes with a recovered record, or else `out_of_order` |
| `legs` | leg | its number, how it begins, its counts of records and of missing ones, and the offset, sequence and time of its first and last records |

With `--hex`, the dump is text, as when it's pasted into a report. It has two hex digits for each
byte, in either case, with any spaces, tabs and line ends between bytes. Offsets and sizes still
count the memory's bytes. Anything else, or half a byte, is refused with its line and column.

It exits with 0 if it recovered any record, 1 if it found none, 2 for a wrong command line or a dump
that can't be read, isn't hex or changes, and 3 if the output couldn't be written. It has no
permission to write a file. It also exits with 2 if standard output or standard error is redirected
to the dump, and writes nothing there. With a wrong command line or `--help`, every file that's
named counts as the dump, and so does standard input's if `-` is given. But a shell's `>` empties
the file before any program can stop it, and nothing tells which file is behind a pipe.

A file is read twice, and if the readings differ, the command exits with 2. So the output tells of
bytes that the file held at one moment. The limits:
- A half-written file that stays still while it's read can't be told from a finished one. Let a copy
  finish before you run the command.
- Bytes that change and then change back between the two readings may go unnoticed.
- A pipe or a device is read once, with no check. So is a standard input that's partly read or open
  for writing, if the command has no right to open its file.

The sample is from a simulation: `python3 test/collar.py 16384 3 > tmp/wolf.bin`.

## Regular times

To compare two animals, or thin a track for a map, `--every N` gives the track a row every N
seconds, for N from 1 to 1000000000:

    tmp/collar-salvage --every 3600 samples/wolf.bin

    time,latitude,longitude,offset,sequence,seconds_off
    ...
    2026-03-04T04:00:00Z,61.5205084,-149.1978562,9126,1299,-248
    2026-03-04T05:00:00Z,,,,,
    2026-03-04T06:00:00Z,,,,,
    2026-03-04T07:00:00Z,61.5181740,-149.2147688,9476,1311,-133

- A *tick* is a whole multiple of N seconds since 1970, so every collar has the same ones. The rows
  go from the tick nearest the earliest recovered record to the tick nearest the latest.
- `time` is the tick, and the next four cells are the nearest recovered record's. `seconds_off` is
  that record's time less the tick. A tie goes to the earlier tick, or the earlier record.
- **A gap stays a gap.** A tick with no record within N/2 seconds has a row with only its time. The
  exception is a tick between records with consecutive numbers that are at most 1.5 N apart, as when
  fixes come about halfway between ticks.
- So an N that's much shorter than the collar's schedule adds empty rows, and no positions. To
  compare two collars, use the slower one's schedule.
- With `--legs`, all legs count, and a last column, `leg`, gives the record's.

The summary, the picture and the other tables are the same with it as without.

## Legs

Try `--legs` when the summary has many rejected records, or the track ends too early or is from the
wrong year. The collar may have wrapped around its memory, rebooted and counted from 1 again, or
been redeployed over old records. One chain can hold only a part of such a life, so `--legs`
recovers several, in order of time:

    tmp/collar-salvage --legs dump.bin > tmp/track.csv
    tmp/collar-salvage --show legs dump.bin

- The track gains a last column, `leg`, which counts from 1, and the summary gains a line, `Legs`.
- A later leg begins with a `wrap` if its first number is higher than the row before's, by no more
  than the seconds between them. Missing records are counted across that. Otherwise it begins with a
  `restart`, and the count is blank.
- The map, the picture and the `rejected` table count every leg's records as recovered, and stay in
  order of offset. A loss's neighbors are the nearest recovered records in the memory.
- Each leg after the first costs 10 records, so that a few strays make no leg. `--leg-cost N` sets
  that, from 0 to 1000000000. Lower it to find short legs. It and `--show legs` each imply `--legs`.

The limits:
- The layout can't identify a deployment. An old record that fits a leg joins it, and a redeployment
  can look like a wrap, with a count of missing records that means nothing.
- Where a clock covers the same time twice, some good records stay rejected.
- A collar is taken never to write two records in one second, or to split one across the memory's
  end. A position that's off the globe is a plain loss.

## Speed

On four cores of a 2.1 GHz Xeon, for a nearly full 256 MiB memory with six million records
(`python3 bench/load.py 256 > tmp/load.bin`):

| Table | Output thrown away | Without AVX-512 | Output to a file | Memory |
|-|-|-|-|-|
| `track` | 0.087 s | 0.14 s | 0.19 s | 16 to 22 MB |
| `map` | 0.084 s | not measured | 0.086 s | 11 MB |

A file is read twice, in pieces, on all cores, so it mustn't change meanwhile. Input from a pipe is
held in memory instead.

1. The first reading tests every marker, and keeps just the ends of each run of consecutive records
   (src/survey.stet, scan.stet, checking.stet and lane_checksums.stet).
2. A quick draft of the chain leaves a few places where another chain could be as good
   (src/draft.stet). Only those get the full search (src/track.stet and search.stet).
3. The second reading prints the records (src/track_table.stet, track_rows.stet and like_rows.stet).
   The pieces that a table doesn't need are read again just to compare them (src/dump.stet).

Where much of a memory is in conflict, as in one that's shuffled or has two deployments with the
same numbers, much of it gets the full search, on one core. A million such records take up to 3 s
and 180 MB, and four million up to 17 s and 690 MB.

`--legs` holds every whole record in memory, and has a search of its own, on one core
(src/leg_search.stet and strands.stet). These times are for a full 256 MiB of the shortest records,
11.7 million of them, which take about 650 MB. They were taken on a busy machine, and halve on a
quiet one.

| The memory | Time |
|-|-|
| Wrapped or restarted | 2 s |
| The same or with twenty restarts, and with 2% of its records torn and 170,000 stale ones, most inside others | 4 to 6 s |
| That damage, with a clock that covers the same time twice | 12 s |
| That damage, with a thousand restarts | 12 s |
| A restart after every 8, 100 or 1,440 records, and one stale record inside another | 3 to 5 s |
| A fix a second, each stamped up to 2 s late, and that stale record | 45 s and 1.7 GB |

That search is quick on most memories, but not on all, such as the last. So its work is limited, and
then one that takes n log² n steps at worst starts afresh (src/search.stet or time_search.stet).
A million shuffled records can take half a minute, if some overlap or a leg's cost is very high.
`--hex` holds the whole text in memory, and takes about a second more for 256 MiB.

`--every` holds the track's records in memory. Thinning the load above to hourly rows takes 0.15 s
and 150 MB, or 1 s and 350 MB with `--legs`. Every tick has a row, so `--every 1` takes 11 s to
print that load's fifteen years. The time to recover the records is the same as without it, so a
full memory that has restarted takes about 15 s to thin, or under 2 s with `--legs`.

## The memory

Erased memory reads as 0xFF. A record may start at any offset, and its numbers are little-endian.

| Offset | Bytes | Field |
|-|-|-|
| 0 | 2 | the marker, `C0 1A` |
| 2 | 1 | the length of the whole record, from 23 to 255 |
| 3 | 4 | the sequence number |
| 7 | 4 | the time, in seconds since 1970 (UTC) |
| 11 | 4 | the latitude, signed, in ten-millionths of a degree, within ±90° |
| 15 | 4 | the longitude, likewise, within ±180° |
| 19 | 0 to 232 | sensor readings, which may be any bytes and aren't decoded |
| last | 4 | the CRC-32 (zlib's) of all of the above |

**The chain.** One record can follow another if it starts at or after the other's end, has a higher
sequence number, and is later by at least a second for each step in number. The track is the chain
with the most records. A tie goes to the one in which more records carry the very next number, and
then to the one that lies earlier in the memory, comparing from the last record back.

**The legs.** Shared bytes are settled first. That chain's records are kept, and then, in order of
offset, each other whole record that overlaps none that's kept. The track is a choice of those whose
times strictly rise, and a new leg begins at each row that can't follow the one before. Each row
scores 1, each leg after the first has its cost, and the highest score wins. A tie goes to fewer
legs, then to more steps to the very next number within legs, and then to lower offsets, comparing
from the last row back.

**The map.** A byte is *recovered* if it's in a record of the track. Outside those records, a run of
0xFF is *erased* if it has eight bytes or more, or ends the memory. Every other byte is *damaged*.

## What's proved, and what isn't

A *whole record* has the marker, a length that fits, a checksum that matches and a position on the
globe. A stale record from an earlier deployment is whole too.

Proved, for any memory, with or without `--legs` unless it says otherwise:
- **No position is invented.** Each record of the track is a whole record that's stored in the
  memory at its offset.
- **Every whole record is found,** just as by a plain scan of every offset. Each is either in the
  track or has a row in the `rejected` table.
- **Without `--legs`, if all the whole records form one chain, the track has them all.**
- **The whole map has each byte exactly once,** in order. A byte is recovered just if it's in a
  record of the track, and is erased or damaged just as "The map" above says.
- **The rows have the right digits.** Without `--every`, the track's rows are those of its records,
  each once and in order, with the stored values, the count of missing records and any leg. The
  map's rows give its stretches and their neighbors, and each rejected row gives a stored record.
- **With `--legs`, a leg begins just where a row can't follow the one before.**
- **With `--every`, each tick has one row,** in rising order, from the tick nearest the earliest
  recovered record to the tick nearest the latest. A row is empty just if its tick is in a gap, as
  "Regular times" says. Otherwise it gives the nearest recovered record, how far off that is, and
  any leg. A record that's exactly on a tick gives that tick's row.
- **With `--every`, no fix is more than three quarters of N from its row's tick.** It's more than
  N/2 away only if the tick lies between two records with consecutive numbers.
- **All of the input is read,** from a file or standard input. With `--hex`, a text is accepted
  just if it's pairs of digits with spacing between them, and the memory is what they spell.
- **A run that succeeds prints the table that was asked for once,** after one heading. The `legs`
  table's heading and rows are only tested.
- **No table, help or usage error is printed before the check** that neither stream leads to the
  dump. That the check looks at the right files, and judges them rightly, is only tested.

Checked on every run. The program stops rather than go on if one of these is false, and for the
first three it's proved that no track skips the check:
- **No two records of the track overlap.**
- **The track only goes forward.** Every row is later than the one before. Without `--legs`, the
  numbers rise too, and each step in number takes at least a second.
- Without `--legs`, the track has at least as many records as a quick first guess at it. So it's
  empty only if the memory has no whole record.
- The parts that the cores scan and print come back in order, with none left out.
- A dump's file has the same size and time of modification after its first reading as before it.
- It reads the same the second time: byte for byte if it's read whole, or else by the CRC-64 of each
  piece.

Only tested:
- **That the track has the right records,** whenever `--legs` is used or any two whole records
  conflict. One stale record is enough for that. A bug here could reject any number of good records,
  or put a stale one in the track, and break no proof.
  - The chain is compared with a search of all chains on small inputs, with one full search on
    larger ones, and with the records that really survived in a simulated 64 MiB collar.
  - The legs are compared with a search of all choices on small inputs, with a search of all pairs
    on larger ones, and with what was written in a full 256 MiB. That `--legs` settles shared bytes
    by the rule, and never recovers fewer records, is only tested too.
- That the `rejected` table is in order, has no record twice or from the track, and gives the right
  reasons, and that no two neighbors in the map have the same state.
- The `legs` table, the text of the headings, the summary and the exit codes. The tables, the totals
  and the exit code are compared with a plain version's, on generated memories.
- That `--every` leaves the summary and the other tables as they are.
- That the dump, the table and the options are the ones on the command line.
- That every byte of a file is read twice. So a dump which changes, at any step of a run, gives the
  output for bytes that it held at one moment, or else exit code 2.
- That nothing is printed into the dump, for right and wrong command lines and each redirection.
- The line and column of an error in a hex dump.
- That the program doesn't crash or stall, on generated and hostile memories.

Where the proofs stop:
- They suppose that the dump's file stays as it is during the run.
- They're about runs that finish. A crash, a failure or an endless loop wouldn't break them. Only
  the plain record reader, src/record.stet, is proved never to crash.
- They end where a table's rows are handed to standard output, a part at a time and in order.
- They rely on the standard library's claims, as for CRC-32 and dates.

The claims are about the code that the command runs, vector code included. To read them, start with
those on `salvage`, `salvage_legs`, `print_track`, `print_legs_track`, `print_ticks`, `print_map`
and `print_rejected`. The longer lemmas are in src/proofs/.
