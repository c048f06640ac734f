import ./dump { Dump, Rereader }
import ./mishaps { Events, memory_after }
import ./plain
import ./salvage { salvage, track_of }

test "every whole record is either recovered or listed as rejected" (
  events: Events,
  piece_size: u8,
) {
  memory = memory_after(events)
  dump = Dump.of(memory, Int(piece_size) + 1)
  found = salvage(dump)
  var reader = Rereader.new(dump, found.fingerprints), listed = List<Rejected>()
  for base in 0..dump.size by dump.piece_size {
    reader.seek(base)
    listed.append(rejected_in(found, reader.piece))
  }

  track = track_of(memory)
  expect found.candidates == track.size + listed.size
  expect listed.map(rejected => rejected.record)
    == plain.plain_candidates(memory).filter(record => not track.has(record))

  for rejected in listed {
    (start, end) = (rejected.record.start, rejected.record.end())
    overlaps = track.any(record => max(start, record.start) < min(end, record.end()))
    expect (rejected.reason == :overlap) == overlaps
  }
}
