// Writes the track's rows straight from the records' bytes. There are millions of them, so this
// looks its digits up in tables, and copies what a row has in common with the one before.
import hint
import ./cells {
  clock_text, four_digits, row_room, seconds_per_day, word_of, write_date, write_degrees,
  write_number,
}
import ./piece { Piece, buffer_size }
import ./runs { Run }

// The most that a row takes besides its offset, its number and its count of missing records.
const fixed_size = ",,2026-03-01T00:00:00Z,-90.0000000,-180.0000000,0\n".size
const max_count_size = "4294967295".size

// Rows of the track, in the first `size` bytes of a buffer.
pub type TrackRows { buffer: List<u8>, size: Size = 0, prefix: Prefix = Prefix {} }

// Makes room for the rows of these runs of the track.
pub fn TrackRows.new(runs: [Run]) -> TrackRows {
  last = runs.last() else return TrackRows { buffer: [] }
  row_size = fixed_size + "{last.end()}{last.last_sequence()}".size
  room = runs.sum(run => run.count * row_size + max_count_size) + row_room
  TrackRows { buffer: List.filled(room, u8(0)) }
}

pub fn TrackRows.into_text(take self) -> List<u8> {
  @buffer.truncate(@size)
  @buffer
}

// Adds the rows of a run that starts in this piece. `missing` is none for the first of the track.
pub simd fn TrackRows.add(edit self, run: Run, missing: Int?, piece: Piece) {
  bytes = piece.bytes[..buffer_size]
  edit buffer = @buffer[..]
  var at = u16(run.start - piece.base), size = @size
  for i in 0..Int(run.count) {
    record = bytes[at..Int(at) + 19]
    (offset, sequence, time) = (piece.base + at, record.load_le32(3), record.load_le32(7))
    edit row = buffer[size..size + row_room]
    var end: Int = @prefix.write(edit row, offset, sequence, time)
    end = write_degrees(edit row, end, i32.wrap(record.load_le32(11)))
    end = write_degrees(edit row, end, i32.wrap(record.load_le32(15)))
    row.store_le32(end, none_missing)
    size += end + 3
    if i == 0 { size = rewrite_missing(edit buffer, size - 2, missing) }
    at += record[2]
  }

  @size = size
}

const none_missing = u32(word_of(",0\n"))

// Ends a row with its count of missing records, and returns the offset after it.
inline fn rewrite_missing(edit buffer: [u8], at: Size, missing: Int?) -> Size {
  end = if missing is some(count) { write_number(edit buffer, at, count) } else { at }
  buffer[end] = '\n'
  end + 1
}

// The start of a row, such as `1230000,50000,2026-03-01T`. It serves all the rows of that day whose
// offsets and numbers differ only in their last four digits.
type Prefix {
  text: [u8; prefix_room] = [0; prefix_room],
  size: Column = 0,
  first_offset: Size = 0,
  offset_column: Column = 0,
  first_sequence: u32 = 0,
  sequence_column: Column = 0,
  // None of a day's times can be before this, so a new Prefix serves no row.
  midnight: Midnight = 1 << 32,
}

const prefix_room = 48
type Column = u8 where it <= prefix_room
type Midnight = Int where 0 <= it <= 1 << 32

// Writes a row as far as the end of its time, and returns the size of that.
inline fn Prefix.write(edit self, edit row: [u8], offset: Int, sequence: u32, time: u32) -> Int {
  (offset_digits, sequence_digits) = (offset - @first_offset, Int(sequence) - @first_sequence)
  second = time - @midnight
  if 0 <= offset_digits < 10_000
      and 0 <= sequence_digits < 10_000
      and 0 <= second < seconds_per_day {
    row[..prefix_room].copy_from(@text)
    row.store_le32(@offset_column, four_digits[offset_digits])
    row.store_le32(@sequence_column, four_digits[sequence_digits])
    row.store_le64(@size, clock_text(u32(second)))
  } else {
    @renew(offset, sequence, time)
    row[..prefix_room].copy_from(@text)
    row.store_le64(@size, clock_text(time % seconds_per_day))
  }

  row[Int(@size) + 8] = 'Z'
  Int(@size) + 9
}

fn Prefix.renew(edit self, offset: Size, sequence: u32, time: u32) {
  hint.no_inline()
  offset_end = write_number(edit @text, 0, offset)
  @text[offset_end] = ','
  sequence_end = write_number(edit @text, offset_end + 1, sequence)
  @text[sequence_end] = ','
  @size = u8(write_date(edit @text, sequence_end + 1, time))

  // A shorter number has no four digits to replace, so it serves no other row.
  @midnight = 1 << 32
  if offset < 1000 or sequence < 1000 { return }
  (@first_offset, @offset_column) = (offset - offset % 10_000, u8(offset_end - 4))
  (@first_sequence, @sequence_column) = (sequence - sequence % 10_000, u8(sequence_end - 4))
  @midnight = time - time % seconds_per_day
}
