# Collar Memory Salvage

Recovers the track from a copy of a damaged animal collar's memory, with a map of what was lost.

Vector comparisons find every record marker and every erased stretch. Each marker is tested for a
length that fits and a checksum that matches, and the most consistent chain of those that pass
becomes the track.

## Running it

    stet build -o tmp/collar-salvage
    tmp/collar-salvage samples/wolf.bin > tmp/track.csv

The track goes to standard output as CSV, and this summary goes to standard error:

    Recovered  433 records, from 2026-03-01T00:15:07Z to 2026-03-06T00:25:13Z
    Missing    41 records, in 15 gaps
    Rejected   6 records with a good checksum (--show rejected)
    Memory     16,384 bytes
               13,377 recovered
                2,329 erased
                  678 damaged

            0  ======x============X==x=====x===================================
         4096  ===xx=========X=====================xx=======================xxx
         8192  ===============XXXXXxx========================================x.
        12288  ......x=====xx=========x==========-...............XX............
               = recovered  . erased  - both  x some damage  X mostly damaged

`--show` chooses another table, and `-` reads the memory from standard input:

    tmp/collar-salvage --show map - < samples/wolf.bin

| Table | A row for each | Columns |
|-|-|-|
| `track` | recovered record | offset, sequence, time, latitude, longitude, and how many records are missing just before it |
| `map` | stretch of memory | offset, size, state, and for a loss, the sequence and time of the recovered record on each side |
| `rejected` | whole record that isn't in the track | offset, sequence, time, latitude, longitude, and the reason: `overlap` if it shares bytes with a recovered record, or else `out_of_order` |

It exits with 0 if it recovered any record, 1 if it found none, 2 for a wrong command line or a dump
that can't be read or that changes, and 3 if the output couldn't be written. It has no permission to
write a file, so it can't change the dump.

The sample is from a simulation: `python3 test/collar.py 16384 3 > tmp/wolf.bin`.

## Speed

On four cores of a 2.1 GHz Xeon, for a nearly full 256 MiB memory with six million records
(`python3 bench/load.py 256 > tmp/load.bin`):

| Table | Output thrown away | Without AVX-512 | Output to a file | Memory |
|-|-|-|-|-|
| `track` | 0.087 s | 0.14 s | 0.19 s | 16 to 22 MB |
| `map` | 0.054 s | 0.089 s | 0.065 s | 11 MB |

A file is read twice, in pieces, on all cores, so it mustn't change meanwhile. Input from a pipe is
held in memory instead.

1. The first reading tests every marker, and keeps just the ends of each run of consecutive records
   (src/survey.stet, scan.stet and checking.stet).
2. A quick draft of the chain leaves a few places where another chain could be as good
   (src/draft.stet). Only those get the full search (src/track.stet and search.stet).
3. The second reading prints the records (src/track_rows.stet and like_rows.stet). The map doesn't
   need it.

Where much of a memory is in conflict, as in one that's shuffled or has two deployments with the
same numbers, much of it gets the full search, on one core. That takes up to 3 s and 170 MB for each
million records.

## The memory

Erased memory reads as 0xFF. A record may start at any offset, and its numbers are little-endian.

| Offset | Bytes | Field |
|-|-|-|
| 0 | 2 | the marker, `C0 1A` |
| 2 | 1 | the length of the whole record, from 23 to 255 |
| 3 | 4 | the sequence number |
| 7 | 4 | the time, in seconds since 1970 (UTC) |
| 11 | 4 | the latitude, signed, in ten-millionths of a degree, within ±90° |
| 15 | 4 | the longitude, likewise, within ±180° |
| 19 | 0 to 232 | sensor readings, which may be any bytes and aren't decoded |
| last | 4 | the CRC-32 (zlib's) of all of the above |

**The chain.** One record can follow another if it starts at or after the other's end, has a higher
sequence number, and is later by at least a second for each step in number. The track is the chain
with the most records. A tie goes to the one in which more records carry the very next number, and
then to the one that lies earlier in the memory, comparing from the last record back.

**The map.** A byte is *recovered* if it's in a record of the track. Outside those records, a run of
0xFF is *erased* if it has eight bytes or more, or ends the memory. Every other byte is *damaged*.

## What's proved, and what isn't

The track is held as runs of records that lie end to end, with consecutive numbers.

Proved:
- Given the runs and the erased stretches in a section of the memory, that section's map has each of
  its bytes exactly once, and calls it recovered just if it's in one of those runs.
- The plain record reader accepts every valid record at an offset, and nothing else, and can't
  crash. It reads the rejected records and tests those over 64 bytes. Shorter ones are tested by
  vector code, which isn't proved.

Checked on every run:
- No two runs of the track overlap, and their numbers and times rise. The program would stop rather
  than print a track that broke this, and it's proved that no track skips the check.
- A piece of the dump that's read again has the same CRC-64 as when its records were tested.

Only tested:
- That each record of the track is stored in the memory at its offset, with a checksum that matches,
  so that no position is invented, and that the records within a run are in order. The vector code
  that tests and groups them is compared with a plain scan.
- That the vector scan misses no marker, that erased and damaged bytes are told apart correctly, and
  that the map's sections get the right runs and join up. All are compared with a plain scan.
- That the track is the best chain. It's compared with a search of all chains on small inputs, with
  one full search on larger ones, and with the records that really survived in a simulated 64 MiB
  collar.
- The list of rejected records, the counts of missing ones, and the text of the tables and summary.
- That the rest of the program doesn't crash or stall, on generated and hostile memories.
