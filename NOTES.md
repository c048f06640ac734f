# Notes

## Open questions
None.

## Rules that must always hold
1. No two recovered records share a byte, whatever their legs.
2. Every recovered record passes its checksum.
3. Every position in the track is one that's stored in the memory. A gap stays a gap, with
   `--every` too.
4. Every byte is counted once, as recovered, erased or damaged, just as a plain scan would count it.
5. Without `--legs`, the track only goes forward, by at least a second for each step in sequence
   number, and no such chain has more records. With it, each leg goes forward in that way.
6. No memory is too damaged to be read, and the dump is never changed, whether or not the command
   line is right.
7. The output tells of the dump as it was at one moment, or else the exit code is 2.
8. The animal is never in two places at once: every row of the track is later than the one before,
   across legs too.
9. `--legs` never recovers fewer records than the same command without it.
10. With `--every`, the rows' times are ticks, in rising order, and none comes twice. A recovered
    record that's exactly on a tick gives that tick's row.

## Other rules
- A collar never writes two records in one second, and never splits one across the memory's end.
- The layout can't identify a deployment, so an old record that fits the track or a leg joins it.
- A record with a good checksum but a position that's off the globe isn't a record. Its bytes are a
  loss, and it isn't listed as rejected.
- A rejected record's bytes are treated like any others outside the track: damaged, as a rule.
- With `--legs`, shared bytes go to the single chain's records, and then to the record that starts
  first. From those that are kept, the track is the rows with rising times and the highest score: 1
  for each row, less `--leg-cost` for each leg after the first.
- Records are counted as missing only between two recovered ones, by their sequence numbers. Nothing
  says how many came before the first, after the last or at a restart, so the count is blank in the
  first row and at a restart. It's counted across a wrap, where it belongs to the later leg.
- With `--legs`, a loss's neighbors in the map are the nearest recovered records in the memory, so
  the one before it may be the later in time.
- With `--every N`, a tick is in a gap if no recovered record is within N/2 seconds of it. The one
  exception is a tick between two records with consecutive numbers that are at most 1.5 N apart.
  Those are one step apart, to the nearest step, so nothing is absent there.
- A tick can be later than any time that a record can hold, which ends in 2106.
- With `--hex`, LF, CR LF and a lone CR each end one line, however they're mixed. A byte-order mark
  isn't hex, and a text with no digits is an empty memory.
- A binary dump of more than 256 KiB has to stay as it is until the command ends. If its size or its
  time of modification changes during the first reading, the command stops with exit code 2 and
  prints no table. After that, it stops just if the bytes that it read first have changed, and
  before it prints any record from them. A smaller dump, a hex one, or one on a standard input
  that's partly read or open for writing, is read whole twice before anything is printed.
- If standard error is redirected to the dump, the command exits with 2 and gives no message.
- On a wrong command line, the VALUE in `--NAME=VALUE` names a file too.
- A position is never judged by how far the animal would have had to move.
- The picture has at most 256 cells of equal size, and a single lost byte changes its cell.
