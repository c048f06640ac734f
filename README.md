# Collar Memory Salvage

Recovers the track from a copy of a damaged animal collar's memory, with a map of what was lost.

Vector comparisons find every record marker and every erased stretch. Each marker is tested for a
length that fits and a checksum that matches, and the most consistent chain of those that pass
becomes the track.

## Running it

    stet build -o tmp/collar-salvage
    tmp/collar-salvage samples/wolf.bin > tmp/track.csv

The track goes to standard output as CSV, and this summary goes to standard error:

    Recovered  433 records, from 2026-03-01T00:15:07Z to 2026-03-06T00:25:13Z
    Missing    41 records, in 15 gaps
    Rejected   6 records with a good checksum (--show rejected)
    Memory     16,384 bytes
               13,377 recovered
                2,329 erased
                  678 damaged

            0  ======x============X==x=====x===================================
         4096  ===xx=========X=====================xx=======================xxx
         8192  ===============XXXXXxx========================================x.
        12288  ......x=====xx=========x==========-...............XX............
               = recovered  . erased  - both  x some damage  X mostly damaged

`--show` chooses another table, and `-` reads the memory from standard input:

    tmp/collar-salvage --show map - < samples/wolf.bin

| Table | A row for each | Columns |
|-|-|-|
| `track` | recovered record | offset, sequence, time, latitude, longitude, and how many records are missing just before it |
| `map` | stretch of memory | offset, size, state, and for a loss, the sequence and time of the recovered record on each side |
| `rejected` | whole record that isn't in the track | offset, sequence, time, latitude, longitude, and the reason: `overlap` if it shares bytes with a recovered record, or else `out_of_order` |

With `--hex`, the dump is text, as when it's pasted into a report. It has two hex digits for each
byte, in either case, with any spaces, tabs and line ends between bytes. Offsets and sizes still
count the memory's bytes. Anything else, or half a byte, is refused with its line and column.

It exits with 0 if it recovered any record, 1 if it found none, 2 for a wrong command line or a dump
that can't be read or that changes, and 3 if the output couldn't be written. It has no permission to
write a file. It also exits with 2 if standard output or standard error is redirected to the dump,
and writes nothing there. But a shell's `>` empties the file before any program can stop it.

The sample is from a simulation: `python3 test/collar.py 16384 3 > tmp/wolf.bin`.

## Speed

On four cores of a 2.1 GHz Xeon, for a nearly full 256 MiB memory with six million records
(`python3 bench/load.py 256 > tmp/load.bin`):

| Table | Output thrown away | Without AVX-512 | Output to a file | Memory |
|-|-|-|-|-|
| `track` | 0.087 s | 0.14 s | 0.19 s | 16 to 22 MB |
| `map` | 0.054 s | 0.089 s | 0.065 s | 11 MB |

A file is read twice, in pieces, on all cores, so it mustn't change meanwhile. Input from a pipe is
held in memory instead.

1. The first reading tests every marker, and keeps just the ends of each run of consecutive records
   (src/survey.stet, scan.stet, checking.stet and lane_checksums.stet).
2. A quick draft of the chain leaves a few places where another chain could be as good
   (src/draft.stet). Only those get the full search (src/track.stet and search.stet).
3. The second reading prints the records (src/track_table.stet, track_rows.stet and like_rows.stet).
   The map doesn't need it.

Where much of a memory is in conflict, as in one that's shuffled or has two deployments with the
same numbers, much of it gets the full search, on one core. A million such records take up to 3 s
and 180 MB, and four million up to 17 s and 690 MB.

## The memory

Erased memory reads as 0xFF. A record may start at any offset, and its numbers are little-endian.

| Offset | Bytes | Field |
|-|-|-|
| 0 | 2 | the marker, `C0 1A` |
| 2 | 1 | the length of the whole record, from 23 to 255 |
| 3 | 4 | the sequence number |
| 7 | 4 | the time, in seconds since 1970 (UTC) |
| 11 | 4 | the latitude, signed, in ten-millionths of a degree, within ±90° |
| 15 | 4 | the longitude, likewise, within ±180° |
| 19 | 0 to 232 | sensor readings, which may be any bytes and aren't decoded |
| last | 4 | the CRC-32 (zlib's) of all of the above |

**The chain.** One record can follow another if it starts at or after the other's end, has a higher
sequence number, and is later by at least a second for each step in number. The track is the chain
with the most records. A tie goes to the one in which more records carry the very next number, and
then to the one that lies earlier in the memory, comparing from the last record back.

**The map.** A byte is *recovered* if it's in a record of the track. Outside those records, a run of
0xFF is *erased* if it has eight bytes or more, or ends the memory. Every other byte is *damaged*.

## What's proved, and what isn't

A *whole record* has the marker, a length that fits, a checksum that matches and a position on the
globe. The claims are about the code that the command runs, vector code included. Start with those
on `salvage`, `print_track`, `print_map` and `print_rejected`. The longer lemmas are in src/proofs/.

Proved, for any memory:
- **No position is invented.** Each record of the track is a whole record that's stored in the
  memory at its offset, and is one of the candidates.
- **Every whole record is found.** The candidates are just what a plain scan of every offset finds.
  Each is either in the track or has a row in the `rejected` table. If they all form a chain, the
  track has them all.
- **No two records of the track overlap,** their numbers rise, and each step in number takes at
  least a second. The track is held as runs of records that lie end to end. This is proved outright
  within a run, and between runs it rests on a check, which is below.
- **The whole map has each byte exactly once,** in order. A byte is recovered just if it's in a
  record of the track, and is erased or damaged just as "The map" above says.
- **The rows have the right digits.** The track's rows are those of its records, each once and in
  order, with the stored values and the count of missing records. The map's rows spell its stretches
  and their neighbors, and each rejected row spells a stored record.
- **The opened dump has all of the input,** from a file or standard input. A run that succeeds
  prints the table that was asked for once, after one heading.
- The plain record reader accepts every whole record at an offset, and nothing else, and can't
  crash.

Where those proofs stop:
- They suppose that a file which is read in pieces stays as it is, so that every read agrees with
  one memory. That's the file's bytes up to the size that it had when it was opened.
- They're about runs that finish. A crash, a failure or an endless loop wouldn't break them.
- They end where a table's rows are handed to standard output, a part at a time and in order.
- They rely on the standard library's claims, as for CRC-32 and dates.

Checked on every run. The program stops rather than go on if one of these is false, and for the
first two it's proved that no track skips the check:
- Each run of the track can follow the one before.
- The track has at least as many records as the quick draft. With that, it's proved that the track
  is empty only if the memory has no whole record.
- The parts that the cores scan and print come back in order, with none left out.
- The dump has the same size and time of modification after its first reading as when it was opened.
  That misses a write which leaves both alone, as one through a mapping may, or one within the same
  tick of the disk's clock as the write before it. A device is read once, with no such check.
- A piece of the dump that's read again has the same CRC-64 as when its records were tested.

The runtime enforces that the program can't open any file to write it.

Only tested:
- That the track is the best chain, where some whole records conflict. A bug there could move a
  good record to the `rejected` table. The track is compared with a search of all chains on small
  inputs, with one full search on larger ones, and with the records that really survived in a
  simulated 64 MiB collar.
- That the `rejected` table is in order, has no record twice or from the track, and gives the right
  reasons, and that no two neighbors in the map have the same state.
- The text of the headings, the summary and the exit codes. The tables, the totals and the exit code
  are compared with a plain version's, on generated memories.
- That the dump and the table are the ones on the command line.
- That a dump which changes, at any step of a run, gives the output for its old bytes or its new
  ones, or else exit code 2 and no row from the changed bytes.
- That nothing is printed into the dump (test/run.sh).
- That the program doesn't crash or stall, on generated and hostile memories.
