// The first pass over the memory, which finds all the valid records, as runs, and all the blanks.
import ./piece { Piece, PieceSize }
import ./record { Record, record_at }
import ./runs { Run, add_run }
import ./scan { Markers, Span, find_landmarks }

// Both lists are in the order of the memory.
pub data Survey { runs: List<Run> = [], blanks: List<Span> = [] }

pub fn survey(memory: [u8], piece_size: PieceSize) -> Survey {
  var found = Survey {}, piece = Piece.new(), markers = Markers.new()
  for base in 0..memory.size by piece_size {
    piece.load(base, piece_size, memory.size, (edit into) => {
      into.copy_from(memory[base..base + into.size])
    })

    find_landmarks(piece, edit markers, edit found.blanks)
    for at in markers.offsets() {
      if record_in(piece, at) is some(record) { add_run(edit found.runs, Run.of(record), base) }
    }
  }

  found
}

// Returns the record that starts at this offset of the piece, if there's one that passes every
// test.
pub inline fn record_in(piece: Piece, at: u16) -> Record? {
  record = try record_at(piece.held(), at)
  Record { ..record, start: piece.base + at }
}
