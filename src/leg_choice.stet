// Chooses the records that make up a track with legs.
import ./legs { LegCost, Legs }
import ./piece { PieceSize }
import ./record { Record, is_stored }
import ./runs { Run, are_stored, lie_in_order, records_are_apart, starts_of }
import ./search { best_chain, best_rows }
import ./track { runs_at }

// Whether the rows are stored in the memory, and are just the records of the track's runs.
pub spec fn are_rows_of(memory: [u8], rows: [Record], track: [Run]) -> Bool {
  starts = starts_of(memory, track)
  (every row in rows { is_stored(memory, row) and starts.has(row.start) })
    and (every start in starts {
      any row in rows { row.start == start }
    })
}

pub spec fn share_no_byte(rows: [Record]) -> Bool {
  every j in 0..rows.size {
    every i in 0..j {
      rows[i].end() <= rows[j].start or rows[j].end() <= rows[i].start
    }
  }
}

// Returns the chosen records twice: in order of time, and as runs in the order of the memory, which
// is the candidates' order too.
pub fn choose_legs(
  take candidates: List<Record>,
  leg_cost: LegCost,
  piece_size: PieceSize,
) -> (Legs, List<Run>) {
  claim lie_in_order(result.1)
  claim every memory: List<u8> {
    if every record in old candidates { is_stored(memory, record) } {
      are_stored(memory, result.1)
        and are_rows_of(memory, result.0.rows, result.1)
        and share_no_byte(result.0.rows)
    }
  } by {
    rows_share_no_byte(memory, result.0, result.1)
  }

  kept = without_overlaps(candidates)
  chosen = best_rows(kept, leg_cost)
  track = track_of_rows(kept, chosen, piece_size)
  (Legs.of(chosen.map(index => kept[index]), leg_cost), track)
}

proof fn rows_share_no_byte(memory: [u8], legs: Legs, track: [Run]) {
  require are_stored(memory, track), lie_in_order(track), are_rows_of(memory, legs.rows, track)
  claim share_no_byte(legs.rows)

  prove every j in 0..legs.rows.size {
    every i in 0..j {
      legs.rows[i].end() <= legs.rows[j].start or legs.rows[j].end() <= legs.rows[i].start
    }
  } by {
    records_are_apart(memory, track, legs.rows[i].start, legs.rows[j].start)
  }
}

// Settles shared bytes. It keeps the single best chain's records, and then each other candidate
// that overlaps none that's kept. The candidates are in the order of the memory.
fn without_overlaps(take candidates: List<Record>) -> List<Record> {
  claim every record in result { (old candidates).has(record) }

  var has_overlaps = false
  for i in 1..candidates.size {
    has_overlaps |= candidates[i - 1].end() > candidates[i].start
  }

  if not has_overlaps { return candidates }

  // This is the chain that `choose_track` gives, whose own search is slow when two halves of a
  // memory are in conflict, as they are after a wrap or a restart.
  chain = best_chain(candidates)
  var kept: Size = 0, next: Size = 0
  for i in 0..candidates.size {
    record = candidates[i]
    if chain.get(next) == i {
      next += 1
    } else if (kept > 0 and record.start < candidates[kept - 1].end())
        or (chain.get(next) is some(index) and candidates[index].start < record.end()) {
      continue
    }

    candidates[kept] = record
    kept += 1
  }

  candidates.truncate(kept)
  candidates
}

// Groups the chosen records in the order of the memory, and checks that none overlap.
fn track_of_rows(kept: [Record], chosen: [Size], piece_size: PieceSize) -> List<Run> {
  require every index in chosen { index < kept.size }
  claim lie_in_order(result)
  claim every memory: List<u8> {
    if every record in kept { is_stored(memory, record) } {
      are_stored(memory, result) and are_rows_of(memory, chosen.map(index => kept[index]), result)
    }
  }

  var indexes = copy chosen
  indexes.sort_by_int(index => index)
  track = runs_at(kept, indexes, piece_size)
  for i in 1..track.size {
    if track[i - 1].end() > track[i].start { panic("records that share bytes were kept") }
  }

  track
}
