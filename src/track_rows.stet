// Writes the track's rows straight from the records' bytes. There are millions of them, so this
// looks its digits up in tables, and copies what a row has in common with the one before.
import ./cells { clock_text, row_room, seconds_per_day, write_date, write_degrees, write_number }
import ./like_rows { Layout, Pattern, group_room, lanes }
import ./piece { Piece, buffer_size }
import ./record { Record }
import ./runs { Run, reread }
import ./text_words { four_digits, word_of }

// The most that a row takes besides its offset, its number and its count of missing records.
const fixed_size = ",,2026-03-01T00:00:00Z,-90.0000000,-180.0000000,0\n".size
const max_count_size = "4294967295".size

// Rows are written to a small buffer first, since the room for all of them would have to be zeroed.
const scratch_size = 8192

pub type TrackRows {
  text: List<u8>,
  // The number of the last record, if this isn't the start of the track.
  sequence: u32?,
  prefix: Prefix = Prefix {},
  offsets: List<u16> = [],
}

// Makes room for the rows of these runs, which come after the record with this number, if any.
pub fn TrackRows.new(runs: [Run], sequence: u32?) -> TrackRows {
  var text = List<u8>()
  if runs.last() is some(last) {
    row_size = fixed_size + "{last.end()}{last.last_sequence()}".size
    text.reserve_exact(runs.sum(run => run.count * row_size + max_count_size))
  }

  TrackRows { text, sequence }
}

pub fn TrackRows.into_text(take self) -> List<u8> { @text }

// A pattern has to serve this many rows to be worth making. If it doesn't, the next isn't tried for
// a while, so that a track which jumps about is no slower for them.
const min_like_rows = 4
const pause = 64

// Adds the rows of the track's next runs, which all start in this piece.
pub simd fn TrackRows.add(edit self, runs: [Run], piece: Piece) {
  bytes = piece.bytes[..buffer_size]
  count = list_offsets(runs, piece, edit @offsets)
  var scratch = [u8(0); scratch_size], size: Size = 0, next: Size = 0, was_short = false
  var next_try = 0
  while next < count {
    if size > scratch_size - row_room {
      @text.extend(scratch[..size])
      size = 0
    }

    at = @offsets[next]
    record = reread(bytes, at, piece.base + at)
    edit row = scratch[size..size + row_room]
    layout = @prefix.write_record(edit row, record)
    size += write_missing(edit row, layout.longitude, @sequence, record.sequence)
    @sequence = record.sequence
    next += 1
    if next < next_try or next == count or record.start < 1000 or record.sequence < 1000 {
      continue
    }

    pattern = Pattern.of(row, layout, record, piece.base)
    var sequence = record.sequence, written = lanes
    first = next
    while written == lanes and next < count {
      if size > scratch_size - group_room {
        @text.extend(scratch[..size])
        size = 0
      }

      fitting = pattern.write_rows(
        bytes,
        @offsets[next..next + lanes],
        sequence,
        edit scratch[size..size + group_room],
      )
      written = min(fitting, count - next)
      size += written * pattern.row_size
      next += written
      sequence = bytes.load_le32(Int(@offsets[next - 1]) + 3)
    }

    @sequence = sequence
    is_short = next - first < min_like_rows
    if is_short and was_short { next_try = next + pause }
    was_short = is_short
  }

  @text.extend(scratch[..size])
}

// Lists where the runs' records are in the piece, and returns their count. There are `lanes` more
// offsets after those, which mean nothing.
inline fn list_offsets(runs: [Run], piece: Piece, edit offsets: List<u16>) -> Size {
  bytes = piece.bytes[..buffer_size]
  offsets.grow_to(runs.sum(run => Int(run.count)) + lanes, 0)
  var count: Size = 0
  for run in runs {
    var at = u16(run.start - piece.base)
    for edit offset in offsets[count..count + run.count] {
      bytes.prefetch(Int(at) + 512)
      offset = at
      at += bytes[Int(at) + 2]
    }

    count += run.count
  }

  count
}

const none_missing = u32(word_of(",0\n"))

// Ends a row with a comma and its count of missing records, and returns its size.
inline fn write_missing(edit row: [u8], at: Int, before: u32?, sequence: u32) -> Int {
  row.store_le32(at, none_missing)
  if before == sequence -% 1 { return at + 3 }

  end = if before is some(last) {
    write_number(edit row, at + 1, sequence - last - 1)
  } else {
    at + 1
  }

  row[end] = '\n'
  end + 1
}

// The start of a row, such as `1230000,50000,2026-03-01T`. It serves all the rows of that day whose
// offsets and numbers differ only in their last four digits.
type Prefix {
  text: [u8; prefix_room] = [0; prefix_room],
  size: Column = 0,
  first_offset: Size = 0,
  offset_column: Column = 0,
  first_sequence: u32 = 0,
  sequence_column: Column = 0,
  // None of a day's times can be before this, so a new Prefix serves no row.
  midnight: Midnight = 1 << 32,
}

const prefix_room = 48
type Column = u8 where it <= prefix_room
type Midnight = Int where 0 <= it <= 1 << 32

// Writes a row as far as the end of its longitude.
inline fn Prefix.write_record(edit self, edit row: [u8], record: Record) -> Layout {
  (offset, sequence, time) = (record.start, record.sequence, record.time)
  (offset_digits, sequence_digits) = (offset - @first_offset, Int(sequence) - @first_sequence)
  second = time - @midnight
  if 0 <= offset_digits < 10_000
      and 0 <= sequence_digits < 10_000
      and 0 <= second < seconds_per_day {
    row[..prefix_room].copy_from(@text)
    row.store_le32(@offset_column, four_digits(offset_digits))
    row.store_le32(@sequence_column, four_digits(sequence_digits))
    row.store_le64(@size, clock_text(u32(second)))
  } else {
    @renew(offset, sequence, time)
    row[..prefix_room].copy_from(@text)
    row.store_le64(@size, clock_text(time % seconds_per_day))
  }

  row[Int(@size) + 8] = 'Z'
  latitude = write_degrees(edit row, Int(@size) + 9, record.latitude)
  Layout {
    offset: Int(@offset_column) + 4,
    sequence: Int(@sequence_column) + 4,
    time: Int(@size) + 9,
    latitude,
    longitude: write_degrees(edit row, latitude, record.longitude),
  }
}

fn Prefix.renew(edit self, offset: Size, sequence: u32, time: u32) {
  offset_end = write_number(edit @text, 0, offset)
  @text[offset_end] = ','
  sequence_end = write_number(edit @text, offset_end + 1, sequence)
  @text[sequence_end] = ','
  @size = u8(write_date(edit @text, sequence_end + 1, time))

  // A shorter number has no four digits to replace, so it serves no other row.
  @midnight = 1 << 32
  if offset < 1000 or sequence < 1000 { return }
  (@first_offset, @offset_column) = (offset - offset % 10_000, u8(offset_end - 4))
  (@first_sequence, @sequence_column) = (sequence - sequence % 10_000, u8(sequence_end - 4))
  @midnight = time - time % seconds_per_day
}
