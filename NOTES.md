# Notes

## Open questions
None.

## Rules that must always hold
1. Every position in the track is that of a record which is stored in the memory and passes its
   checksum. A gap stays a gap, with `--every` too.
2. No two recovered records share a byte, whatever their legs. Every byte is counted once, as
   recovered, erased or damaged, just as a plain scan would count it.
3. The animal is never in two places at once: every row of the track is later than the one before,
   across legs too. Within a leg, or in all of the track without `--legs`, the sequence numbers rise
   as well, and each step in number takes at least a second.
4. Without `--legs`, no chain that goes forward in that way has more records than the track.
   `--legs` never recovers fewer records than the same command without it.
5. With `--every`, each row's time is a tick, and a recovered record that's exactly on a tick gives
   that tick's row.
6. No memory is too damaged to be read.
7. The dump is never changed, whether or not the command line is right.
8. The output tells of the dump as it was at one moment, or else the exit code is 2.

## Other rules
- Records are counted as missing only between two recovered ones, by their sequence numbers, so the
  first row's count is blank. Those that are missing across a wrap belong to the later leg.
- A position is never judged by how far the animal would have had to move.
- The picture has at most 256 cells of equal size, and a single lost byte changes its cell.
- A tick can be later than any time that a record can hold, which ends in 2106.
- With `--hex`, LF, CR LF and a lone CR each end one line, however they're mixed. A byte-order mark
  isn't hex, and a text with no digits is an empty memory.
- A binary dump of more than 256 KiB has to stay as it is until the command ends. If its size or its
  time of modification changes during the first reading, the command stops with exit code 2 and
  prints no table. After that, it stops just if the bytes that it read first have changed, and
  before it prints any record from them. A smaller dump, a hex one, or one on a standard input
  that's partly read or open for writing, is read whole twice before anything is printed.
- If standard error is redirected to the dump, the command gives no message at all.
- On a wrong command line, the VALUE in `--NAME=VALUE` counts as a file that's named.
