part of checking

proof fn length_is_in_first_word(bytes: [u8], at: Int, word: u32) {
  require word == number_at(bytes, at)
  claim (word >> 16) & 0xff == length_at(bytes, at)
}

proof fn field_is_a_number(words: [Row; lanes], k: Int, bytes: [u8], at: Int, index: Int) {
  require is_in_lane(words, k, bytes, at), 0 <= index < 4
  claim (words[index][k] >> 24) | (words[index + 1][k] <<% 8)
    == number_at(bytes, at + 3 + 4 * index)
}

// What a buffer has after the bytes that it holds makes no difference to a record that ends in
// them.
proof fn held_bytes_decide(buffer: [u8], held: [u8], at: Int) {
  require held.size <= buffer.size, held == buffer[..held.size], at >= 0

  spec length = length_at(buffer, at)
  claim if is_marker_at(held, at) {
    is_record_at(held, at)
      == (23 <= length <= held.size - at
        and has_matching_checksum(buffer, at, length)
        and latitude_at(buffer, at).abs() <= 900_000_000
        and longitude_at(buffer, at).abs() <= 1_800_000_000)
  }

  claim if is_record_at(held, at) {
    length_at(held, at) == length
      and sequence_at(held, at) == sequence_at(buffer, at)
      and time_at(held, at) == time_at(buffer, at)
  }
}

spec fn has_room(markers: Markers, columns: Columns) -> Bool {
  markers.count <= markers.slots.size
    and markers.count + 2 <= min(columns.ends.size, min(columns.sequences.size, columns.times.size))
}

// Where a marker is in the memory. The end of the piece stands in for one after the last.
spec fn position(piece: Piece, markers: Markers, i: Int) -> Int {
  piece.base
    + if 0 <= i < min(markers.count, markers.slots.size) { markers.slots[i] } else { piece.size }
}

// Whether the markers and their columns tell of every record that starts in the piece.
spec fn are_tested(memory: [u8], piece: Piece, markers: Markers, columns: Columns) -> Bool {
  opaque

  has_room(markers, columns)
    and piece.base <= position(piece, markers, 0)
    and record_starts(memory, piece.base, position(piece, markers, 0)).is_empty()
    and every i in 0..markers.count { is_tested(memory, piece, markers, columns, i) }
}

spec fn is_tested(memory: [u8], piece: Piece, markers: Markers, columns: Columns, i: Int) -> Bool {
  require has_room(markers, columns), 0 <= i < markers.count

  (at, next) = (position(piece, markers, i), position(piece, markers, i + 1))
  if columns.ends[i + 1] == 0 {
    return at < next and record_starts(memory, at, next).is_empty()
  }

  at < next
    and record_starts(memory, at, next) == [at]
    and is_record_at(memory, at)
    and piece.base + columns.ends[i + 1] == at + length_at(memory, at)
    and columns.sequences[i + 1] == sequence_at(memory, at)
    and columns.times[i + 1] == time_at(memory, at)
}

// No record starts between one marker and the next. Marker -1 stands for the start of the piece.
proof fn nothing_between_markers(memory: [u8], piece: Piece, markers: Markers, i: Int) {
  require piece.is_of(memory), -1 <= i < markers.count <= markers.slots.size
  require lists_markers(piece.held(), markers.slots[..markers.count], piece.size)

  spec from = if i < 0 { piece.base } else { position(piece, markers, i) + 1 }
  spec to = position(piece, markers, i + 1)
  claim from <= to and record_starts(memory, from, to).is_empty()

  no_record_starts(memory, from, to)
}

proof fn columns_describe_memory(memory: [u8], piece: Piece, markers: Markers, columns: Columns) {
  require piece.is_of(memory), has_room(markers, columns)
  require lists_markers(piece.held(), markers.slots[..markers.count], piece.size)
  require every i in 0..markers.count { columns.describes(i + 1, piece.held(), markers.slots[i]) }
  claim are_tested(memory, piece, markers, columns)

  nothing_between_markers(memory, piece, markers, -1)
  prove every i in 0..markers.count { is_tested(memory, piece, markers, columns, i) } by {
    at = position(piece, markers, i)
    record_starts_split(memory, at, at + 1, position(piece, markers, i + 1))
    piece_decides(piece, memory, markers.slots[i])
  }
}

// Whether this marker continues a run from the one before it.
spec fn is_link(markers: Markers, columns: Columns, i: Int) -> Bool {
  has_room(markers, columns)
    and 0 <= i <= markers.count
    and i < markers.slots.size
    and columns.ends[i] != 0
    and columns.ends[i + 1] != 0
    and columns.ends[i] == markers.slots[i]
    and columns.sequences[i] + 1 == columns.sequences[i + 1]
    and columns.times[i] < columns.times[i + 1]
}

// Whether `after` is `before` with the records that start in this range.
spec fn adds_records(memory: [u8], before: [Run], after: [Run], start: Int, end: Int) -> Bool {
  start <= end
    and (not are_stored(memory, before)
      or (are_stored(memory, after)
        and starts_of(memory, after)
          == starts_of(memory, before) + record_starts(memory, start, end)))
}

spec fn run_lists(memory: [u8], run: Run, start: Int, end: Int) -> Bool {
  start <= end and run.is_stored(memory) and run.starts(memory) == record_starts(memory, start, end)
}

proof fn links_lead_on(
  memory: [u8],
  piece: Piece,
  markers: Markers,
  columns: Columns,
  first: Int,
  run: Run,
  i: Int,
) {
  require are_tested(memory, piece, markers, columns), has_room(markers, columns)
  require 0 <= first, first + run.count <= markers.count, columns.ends[first + run.count] != 0
  require every link in first + 1..first + run.count { is_link(markers, columns, link) }
  require run.start == position(piece, markers, first), 0 <= i < run.count
  decreases i

  spec at = position(piece, markers, first + i)
  spec next = position(piece, markers, first + i + 1)
  claim run.start_of(memory, i) == at and is_record_at(memory, at)
  claim run.start_of(memory, i + 1) == piece.base + columns.ends[first + i + 1]
  claim sequence_at(memory, at) == columns.sequences[first + 1] + i
  claim columns.sequences[first + i + 1] == columns.sequences[first + 1] + i
  claim time_at(memory, at) == columns.times[first + i + 1]
  claim run.start <= next and record_starts(memory, run.start, next) == run.starts(memory)[..i + 1]

  prove is_tested(memory, piece, markers, columns, first + i)
  if i > 0 {
    links_lead_on(memory, piece, markers, columns, first, run, i - 1)
  }
}

proof fn links_make_a_run(
  memory: [u8],
  piece: Piece,
  markers: Markers,
  columns: Columns,
  first: Int,
  run: Run,
) {
  spec next = first + run.count

  require are_tested(memory, piece, markers, columns), has_room(markers, columns)
  require 0 <= first, next <= markers.count, columns.ends[next] != 0
  require every link in first + 1..next { is_link(markers, columns, link) }
  require run.start == position(piece, markers, first), run.end() == piece.base + columns.ends[next]
  require run.sequence == columns.sequences[first + 1]
  require run.first_time == columns.times[first + 1], run.last_time == columns.times[next]

  claim run_lists(memory, run, run.start, position(piece, markers, next))

  prove every i in 0..run.count {
    at = run.start_of(memory, i)
    is_record_at(memory, at)
      and sequence_at(memory, at) == run.sequence + i
      and time_at(memory, at) == columns.times[first + i + 1]
  } by {
    links_lead_on(memory, piece, markers, columns, first, run, i)
  }

  links_lead_on(memory, piece, markers, columns, first, run, run.count - 1)
}
