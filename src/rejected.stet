// Finds the whole records that the track leaves out, and why.
import ./piece { Piece }
import ./record { Record, is_record_at, is_stored }
import ./runs { Run, members_are_listed, starts_of }
import ./salvage { Salvage }
import ./survey { records_in }

pub type Reason = overlap | out_of_order

// A record that passes its checksum, but isn't in the track.
pub data Rejected { record: Record, reason: Reason }

// Whether the listed records are stored in the memory, and each whole record that starts in this
// range is either among them or in the track.
pub spec fn lists_the_rest(
  memory: [u8],
  track: [Run],
  listed: [Rejected],
  from: Int,
  to: Int,
) -> Bool {
  (every rejected in listed { is_stored(memory, rejected.record) }) and every start in from..to {
    if is_record_at(memory, start) {
      starts_of(memory, track).has(start)
        or any rejected in listed { rejected.record.start == start }
    }
  }
}

// Finds the rejected records that start in a piece.
pub fn rejected_in(found: Salvage, piece: Piece) -> List<Rejected> {
  claim every memory: List<u8> {
    if piece.is_of(memory) and found.is_of(memory) {
      lists_the_rest(memory, found.track, result, piece.base, piece.base + piece.size)
    }
  }

  rejected_from(records_in(piece), recovered_in(found, piece), found.track)
}

fn recovered_in(found: Salvage, piece: Piece) -> List<Record> {
  claim every memory: List<u8> {
    if piece.is_of(memory) and found.is_of(memory) {
      every record in result { starts_of(memory, found.track).has(record.start) }
    }
  }

  var records = List<Record>()
  for i in found.run_from(piece.base)..found.run_from(piece.base + piece.size) {
    members = found.track[i].records(piece.held(), piece.base)
    prove every memory: List<u8> {
      if piece.is_of(memory) and found.is_of(memory) {
        every record in members { starts_of(memory, found.track).has(record.start) }
      }
    } by {
      members_are_listed(memory, found.track, i, members)
    }

    records.extend(members)
  }

  records
}

// The lists are in the order of the memory, and `recovered` has those of the candidates that are in
// the track.
fn rejected_from(candidates: [Record], recovered: [Record], track: [Run]) -> List<Rejected> {
  claim every rejected in result { candidates.has(rejected.record) }
  claim every record in candidates {
    (any other in recovered { other.start == record.start })
      or any rejected in result { rejected.record == record }
  }

  var listed = List<Rejected>(), next: Size = 0
  for record in candidates {
    if next < recovered.size and recovered[next].start == record.start {
      next += 1
      continue
    }

    nearest = track.get(track.partition_point(run => run.end() <= record.start))
    overlaps = nearest is some(run) and run.start < record.end()
    listed.push(Rejected { record, reason: if overlaps { :overlap } else { :out_of_order } })
  }

  listed
}
