// The first pass over the memory, which finds all the valid records, as runs, and all the blanks.
import cores
import ./checking { Columns, add_valid_runs }
import ./dump { Dump, Fingerprint }
import ./piece { Piece, piece_decides }
import ./ranges { Range, split }
import ./record { Record, is_record_at, is_stored, record_at }
import ./runs { Run, lists_records }
import ./scan {
  Markers, Span, add_blank, are_apart, find_landmarks, is_blank_at, is_in_span, is_ready_for,
  lists_blanks,
}

// Each list is in the order of the memory, and there's a fingerprint for each piece.
pub data Survey {
  runs: List<Run> = [],
  blanks: List<Span> = [],
  fingerprints: List<Fingerprint> = [],
}

// Whether this is what a plain scan finds in a range of the memory.
pub spec fn Survey.is_of(self, memory: [u8], from: Int, to: Int) -> Bool {
  lists_records(memory, @runs, from, to) and lists_blanks(memory, @blanks, from, to)
}

// The survey of a range of the memory.
type Part { from: Size, to: Size, found: Survey = Survey {} }
  claim @from <= @to and is_ready_for(@found.blanks, @to)
  claim every at: Int {
    if is_in_span(@found.blanks, at) { at >= @from }
  }

spec fn Part.is_of(self, memory: [u8]) -> Bool {
  opaque

  @found.is_of(memory, @from, @to)
}

const pieces_per_job = 16

pub fn survey(dump: Dump) -> Survey {
  claim if succeeds { are_apart(result.blanks) }
  claim every memory: List<u8> {
    if succeeds and dump.holds(memory) { result.is_of(memory, 0, memory.size) }
  }

  whole = survey_jobs(dump)
  dump.confirm_first_reading()
  if whole.from != 0 or whole.to != dump.size { panic("the jobs cover the dump") }
  whole.found
}

fn survey_jobs(dump: Dump) -> Part {
  claim every memory: List<u8> {
    if succeeds and dump.holds(memory) { result.is_of(memory) }
  }

  jobs = split(dump.piece_count(), pieces_per_job)
  cores.fold(jobs, :in_order, Part.new(0), pieces => survey_of(dump, pieces), Part.append)
}

fn Part.new(from: Size) -> Part {
  claim every memory: List<u8> { result.is_of(memory) }

  Part { from, to: from }
}

fn Part.append(edit self, take later: Part) {
  require later.from == @to
  claim every memory: List<u8> {
    if (old self).is_of(memory) and (old later).is_of(memory) { @is_of(memory) }
  }

  @found.runs.extend(later.found.runs)
  add_blanks(edit @found.blanks, later.found.blanks, later.from)
  @found.fingerprints.extend(later.found.fingerprints)
  @to = later.to
}

inline fn add_blanks(edit blanks: List<Span>, later: [Span], from: Size) {
  proved require is_ready_for(blanks, from) and are_apart(later)
  proved require every at: Int {
    if is_in_span(later, at) { at >= from }
  }

  claim is_ready_for(blanks, later.last()?.start else from)
  claim every at: Int {
    is_in_span(blanks, at) == (is_in_span(old blanks, at) or is_in_span(later, at))
  }

  for blank in later {
    prove is_in_span(later, blank.start)
    add_blank(edit blanks, blank)
  }
}

fn survey_of(dump: Dump, pieces: Range) -> Part {
  claim every memory: List<u8> {
    if succeeds and dump.holds(memory) { result.is_of(memory) }
  }

  var part = Part.new(pieces.first * dump.piece_size)
  var piece = Piece.new(), markers = Markers.new(), columns = Columns.new()
  for index in pieces.first..pieces.end {
    fingerprint = dump.load(index, edit piece)
    part.add(piece, fingerprint, edit markers, edit columns)
  }

  part
}

fn Part.add(
  edit self,
  piece: Piece,
  fingerprint: Fingerprint,
  edit markers: Markers,
  edit columns: Columns,
) {
  require piece.base == @to
  claim every memory: List<u8> {
    if (old self).is_of(memory) and piece.is_of(memory) { @is_of(memory) }
  }

  find_landmarks(piece, edit markers, edit @found.blanks)
  add_valid_runs(piece, markers, edit columns, edit @found.runs)
  @found.fingerprints.push(fingerprint)
  @to += piece.size
  prove every memory: List<u8> {
    if (old self).is_of(memory) and piece.is_of(memory) { @is_of(memory) }
  } by {
    prove every start in piece.base..piece.base + piece.size {
      if is_blank_at(memory, start) { is_blank_at(piece.bytes, start - piece.base) }
    }
  }
}

// Finds the whole records that start in a piece, one at a time.
pub fn records_in(piece: Piece) -> List<Record> {
  claim every memory: List<u8> {
    if piece.is_of(memory) {
      are_records_in(memory, result, piece.base, piece.base + piece.size)
    }
  }

  var markers = Markers.new(), blanks = List<Span>()
  find_landmarks(piece, edit markers, edit blanks)
  offsets = markers.offsets()
  records = offsets.filter_map(at => record_in(piece, at))
  prove every memory: List<u8> {
    every start in piece.base..piece.base + piece.size {
      if piece.is_of(memory) and is_record_at(memory, start) {
        any i in 0..offsets.size { offsets[i] == start - piece.base }
      }
    }
  }

  records
}

// Whether the records are stored in the memory, and include each one that starts in this range.
pub spec fn are_records_in(memory: [u8], records: [Record], from: Int, to: Int) -> Bool {
  (every record in records { is_stored(memory, record) }) and every start in from..to {
    if is_record_at(memory, start) {
      any record in records { record.start == start }
    }
  }
}

inline fn record_in(piece: Piece, at: u16) -> Record? {
  claim every memory: List<u8> {
    if piece.is_of(memory) and at < piece.size {
      if result is some(found) {
        found.start == piece.base + at and is_stored(memory, found)
      } else {
        not is_record_at(memory, piece.base + at)
      }
    }
  } by {
    piece_decides(piece, memory, at)
  }

  record = try record_at(piece.held(), at)
  Record { ..record, start: piece.base + at }
}
