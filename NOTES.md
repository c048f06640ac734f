# Notes

## Open questions
SPEC.md leaves these open. Each has the answer that the program uses today.

- **Does a collar write its memory as a ring, or restart its numbering or its clock?** Taken as no:
  it writes once, from the first byte on. If one does, only one part of its memory makes the track.
  The other records are counted and listed as rejected, with their positions, so none goes unseen.
- **Can a record from an earlier deployment be told from this one's?** Only by its order, as the
  layout has no deployment id. One that fits the chain, such as before its start, joins the track.
- **Which chain is the most consistent?** Taken as the one with the most records, and of those, the
  one in which the most records carry the very next sequence number.
- **Can a collar write two records in one second?** Taken as no: each step in number needs a second.
  If one does, nearly all of such a burst is listed as rejected: of 100 records at two a second, 2
  make the track. The alternative is to ask only that the time doesn't fall.
- **What are the bytes of a record that passes its checksum but doesn't fit the chain?** There are
  only three states, so they're treated like any other bytes outside the track: damaged, as a rule.
- **How many 0xFF bytes make an erased stretch?** Taken as eight, since data has shorter runs by
  chance. A shorter run at the very end of the memory counts too, as a full collar may leave one.

## Rules that must always hold
1. No two recovered records share a byte.
2. Every recovered record passes its checksum.
3. Every position in the track is one that's stored in the memory. A gap stays a gap.
4. Every byte is counted once, as recovered, erased or damaged, just as a plain scan would count it.
5. The track only goes forward, by at least a second for each step in sequence number, and no such
   chain has more records.
6. No memory is too damaged to be read, and the dump is never changed.
7. The output tells of the dump as it was at one moment, and never mixes its old and new bytes.

## Other rules
- A record with a good checksum but a position that's off the globe isn't a record. Its bytes are a
  loss, and it isn't listed as rejected.
- Records are counted as missing only between two recovered ones, by their sequence numbers. Nothing
  says how many came before the first or after the last, so the first row's count is blank.
- A dump of more than 256 KiB is read twice, so it has to stay as it is until the command ends. If
  its size or its time of modification changes during the first reading, the command stops with exit
  code 2 and prints no table. After that, it stops just if bytes that it reads again have changed,
  and before it prints any record from them. A smaller dump that changes is read again.
- If standard error is redirected to the dump, the command exits with 2 and gives no message.
- A position is never judged by how far the animal would have had to move.
- The picture has at most 256 cells of equal size, and a single lost byte changes its cell.
