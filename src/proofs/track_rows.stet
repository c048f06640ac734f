part of track_rows

// Whether these offsets of the piece are these of the memory, and each has a record's worth of
// bytes.
spec fn are_offsets(piece: Piece, offsets: [u16], starts: [Int]) -> Bool {
  offsets.size == starts.size and every i in 0..offsets.size {
    piece.base + offsets[i] == starts[i] and offsets[i] + 23 <= piece.filled
  }
}

proof fn piece_has_the_fixes(memory: [u8], piece: Piece, offsets: [u16], starts: [Int]) {
  require piece.is_of(memory), are_offsets(piece, offsets, starts)
  claim fixes_at(piece.bytes, offsets, piece.base) == fixes_in(memory, starts)
}

// A row as far as its date.
spec fn start_text(offset: Int, sequence: Int, time: Int) -> [u8] {
  number_text(offset) + [','] + number_text(sequence) + [','] + date_text(time / 86_400)
}

// Whether the columns are those of these numbers' last four digits, if both have more than that.
spec fn Prefix.has_columns_for(self, offset: Int, sequence: Int) -> Bool {
  offset < 10_000
    or sequence < 10_000
    or (@offset_column + 4 == number_text(offset).size
      and @sequence_column == @offset_column + 1 + number_text(sequence).size)
}
