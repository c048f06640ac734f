// The first pass over the memory, which finds all the valid records, as runs, and all the blanks.
import cores
import ./checking { Columns, add_valid_runs }
import ./dump { Dump, Fingerprint }
import ./piece { Piece }
import ./record { Record, record_at }
import ./runs { Run }
import ./scan { Markers, Span, add_blank, find_landmarks }

// Each list is in the order of the memory, and there's a fingerprint for each piece.
pub data Survey {
  runs: List<Run> = [],
  blanks: List<Span> = [],
  // How many records the runs have.
  candidates: Int = 0,
  fingerprints: List<Fingerprint> = [],
}

const pieces_per_job = 16

pub fn survey(dump: Dump) -> Survey {
  jobs = List.filled_by(dump.piece_count().ceil_div(pieces_per_job), i => i * pieces_per_job)
  cores.fold(jobs, :in_order, Survey {}, first => survey_from(dump, first), Survey.append)
}

fn Survey.append(edit self, take later: Survey) {
  @runs.extend(later.runs)
  for blank in later.blanks { add_blank(edit @blanks, blank) }
  @candidates += later.candidates
  @fingerprints.extend(later.fingerprints)
}

fn survey_from(dump: Dump, first: Size) -> Survey {
  var found = Survey {}, piece = Piece.new(), markers = Markers.new(), columns = Columns.new()
  for index in first..min(first + pieces_per_job, dump.piece_count()) {
    found.fingerprints.push(dump.load(index, edit piece))
    find_landmarks(piece, edit markers, edit found.blanks)
    add_valid_runs(piece, markers, edit columns, edit found.runs)
  }

  found.candidates = found.runs.sum(run => Int(run.count))
  found
}

// Returns the record that starts at this offset of the piece, if there's one that passes every
// test.
pub inline fn record_in(piece: Piece, at: u16) -> Record? {
  record = try record_at(piece.held(), at)
  Record { ..record, start: piece.base + at }
}
