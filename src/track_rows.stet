// Writes the track's rows straight from the records' bytes. There are millions of them, so this
// looks its digits up in tables, and copies what a row has in common with the one before.
part proofs/track_rows

import ./cells {
  clock_text, is_written, row_room, seconds_per_day, write_date, write_degrees, write_number,
}
import ./like_rows { Layout, Pattern, can_be_model, fixes_at, group_room, lanes }
import ./piece { Piece, buffer_size }
import ./record { Record }
import ./runs { Run, are_stored, member_fits, record_count, reread, starts_of }
import ./text_words { four_digits, word_of }
import ./wording {
  Fix, date_text, fixes_in, last_number, missing_text, number_ends_in_four, number_text,
  second_text, track_row, track_text, track_texts_join,
}

// The most that a row takes besides its offset, its number and its count of missing records.
const fixed_size = ",,2026-03-01T00:00:00Z,-90.0000000,-180.0000000,0\n".size
const max_count_size = "4294967295".size

// Rows are written to a small buffer first, since the room for all of them would have to be zeroed.
const scratch_size = 8192

pub type TrackRows {
  pub readonly text: List<u8>,
  // The number of the last record, if this isn't the start of the track.
  pub readonly sequence: u32?,
  prefix: Prefix = Prefix {},
  offsets: List<u16> = [],
}

// Makes room for the rows of these runs, which come after the record with this number, if any.
pub fn TrackRows.new(runs: [Run], sequence: u32?) -> TrackRows {
  claim result.text.is_empty() and result.sequence == sequence

  var text = List<u8>()
  if runs.last() is some(last) {
    row_size = fixed_size + "{last.end()}{last.last_sequence()}".size
    text.reserve_exact(runs.sum(run => run.count * row_size + max_count_size))
  }

  TrackRows { text, sequence }
}

pub fn TrackRows.into_text(take self) -> List<u8> { @text }

// A pattern has to serve this many rows to be worth making. If it doesn't, the next isn't tried for
// a while, so that a track which jumps about is no slower for them.
const min_like_rows = 4
const pause = 64

// Adds the rows of the track's next runs, which all start in this piece.
pub simd fn TrackRows.add(edit self, runs: [Run], piece: Piece) {
  claim every memory: List<u8> {
    if piece.is_of(memory) and are_stored(memory, runs) {
      fixes = fixes_in(memory, starts_of(memory, runs))
      @text == old @text + track_text(fixes, old @sequence)
        and @sequence == last_number(fixes, old @sequence)
    }
  }

  count = list_offsets(runs, piece, edit @offsets)
  prove every memory: List<u8> {
    if piece.is_of(memory) and are_stored(memory, runs) {
      fixes_at(piece.bytes, @offsets[..count], piece.base)
        == fixes_in(memory, starts_of(memory, runs))
    }
  } by {
    piece_has_the_fixes(memory, piece, @offsets[..count], starts_of(memory, runs))
  }

  @sequence = add_rows(edit @text, edit @prefix, piece, @offsets, count, @sequence)
}

// Adds the rows for the first `count` offsets, and returns the last one's number.
inline fn add_rows(
  edit text: List<u8>,
  edit prefix: Prefix,
  piece: Piece,
  offsets: [u16],
  count: Size,
  before: u32?,
) -> u32? {
  proved require count <= offsets.size
  spec fixes = fixes_at(piece.bytes, offsets[..count], piece.base)
  claim text == old text + track_text(fixes, before) and result == last_number(fixes, before)

  bytes = piece.bytes[..buffer_size]
  var scratch = [u8(0); scratch_size], size: Size = 0, next: Size = 0, was_short = false
  var next_try = 0, last = before
  while next < count {
    invariant next <= count and size <= scratch_size and last == last_number(fixes[..next], before)
    invariant text + scratch[..size] == old text + track_text(fixes[..next], before)

    make_room(edit text, scratch, edit size, row_room)
    at = offsets[next]
    record = reread(bytes, at, piece.base + at)
    edit row = scratch[size..size + row_room]
    (layout, row_size) = prefix.write_row(edit row, record, last)
    size += row_size
    last = record.sequence
    next += 1
    if next < next_try or next == count or not can_be_model(record) { continue }

    pattern = Pattern.of(row, layout, record, piece.base)
    var sequence = record.sequence, fitting = lanes
    first = next
    while fitting == lanes and next < count {
      invariant 0 < next <= count and size <= scratch_size and sequence == fixes[next - 1].sequence

      // The text and the scratch buffer together have the rows so far.
      invariant text + scratch[..size] == old text + track_text(fixes[..next], before)

      make_room(edit text, scratch, edit size, group_room)
      group = offsets[next..next + lanes]
      fitting = pattern.write_rows(
        bytes,
        group,
        count - next,
        sequence,
        edit scratch[size..size + group_room],
      )
      size += fitting * pattern.row_size
      proof {
        like = fixes[next..next + fitting]
        prove fixes_at(bytes, group, piece.base)[..fitting] == like
        track_texts_join(fixes[..next], like, before)
      }

      next += fitting
      sequence = bytes.load_le32(Int(offsets[next - 1]) + 3)
    }

    last = sequence
    is_short = next - first < min_like_rows
    if is_short and was_short { next_try = next + pause }
    was_short = is_short
  }

  text.extend(scratch[..size])
  last
}

// Moves the scratch buffer's rows to the text, unless it has this much room after them.
inline fn make_room(edit text: List<u8>, scratch: [u8; scratch_size], edit size: Size, room: Size) {
  proved require size <= scratch_size
  claim size <= scratch_size and text + scratch[..size] == old text + scratch[..old size]

  if size > scratch_size - room {
    text.extend(scratch[..size])
    size = 0
  }
}

// Lists where the runs' records are in the piece, and returns their count. There are `lanes` more
// offsets after those, which mean nothing.
inline fn list_offsets(runs: [Run], piece: Piece, edit offsets: List<u16>) -> Size {
  claim result <= offsets.size
  claim every memory: List<u8> {
    if piece.is_of(memory) and are_stored(memory, runs) {
      are_offsets(piece, offsets[..result], starts_of(memory, runs))
    }
  }

  offsets.grow_to(record_count(runs) + lanes, 0)
  var count: Size = 0
  for run in runs {
    list_run(run, piece, edit offsets[count..count + run.count])

    count += run.count
  }

  count
}

inline fn list_run(run: Run, piece: Piece, edit offsets: [u16]) {
  require run.end() <= piece.base + piece.filled
  proved require offsets.size == run.count
  claim every memory: List<u8> {
    if piece.is_of(memory) and run.is_stored(memory) {
      are_offsets(piece, offsets, run.starts(memory))
    }
  }

  bytes = piece.bytes[..buffer_size]
  var at = u16(run.start - piece.base)
  for i in 0..offsets.size {
    invariant every memory: List<u8> {
      if piece.is_of(memory) and run.is_stored(memory) {
        piece.base + at == run.start_of(memory, i)
          and are_offsets(piece, offsets[..i], run.starts(memory)[..i])
      }
    }

    prove every memory: List<u8> {
      if piece.is_of(memory) and run.is_stored(memory) {
        at + 23 <= piece.filled and run.start_of(memory, i + 1) == piece.base + at + bytes[at + 2]
      }
    } by {
      member_fits(memory, run, i)
    }

    bytes.prefetch(Int(at) + 512)
    offsets[i] = at
    at += bytes[Int(at) + 2]
  }
}

const none_missing = u32(word_of(",0\n"))

// Ends a row with a comma and its count of missing records, and returns its size.
inline fn write_missing(edit row: [u8], at: Int, before: u32?, sequence: u32) -> Int {
  claim is_written(old row, row, at, result, [','] + missing_text(sequence, before) + ['\n'])

  row.store_le32(at, none_missing)
  if before == sequence -% 1 { return at + 3 }

  end = if before is some(last) {
    write_number(edit row, at + 1, sequence - last - 1)
  } else {
    at + 1
  }

  row[end] = '\n'
  end + 1
}

// The start of a row, such as `1230000,50000,2026-03-01T`. It serves all the rows of that day whose
// offsets and numbers differ only in their last four digits.
type Prefix {
  text: [u8; prefix_room] = [0; prefix_room],
  size: Column = 0,
  first_offset: Size = 0,
  offset_column: Column = 0,
  first_sequence: u32 = 0,
  sequence_column: Column = 0,
  // None of a day's times can be before this, so a new Prefix serves no row.
  midnight: Midnight = 1 << 32,
}
  claim if @midnight < 1 << 32 {
    (offset, sequence) =
      (number_text(@first_offset / 10_000), number_text(@first_sequence / 10_000))
    @first_offset >= 10_000
      and @first_offset % 10_000 == 0
      and @first_sequence >= 10_000
      and @first_sequence % 10_000 == 0
      and @midnight % seconds_per_day == 0
      and @offset_column == offset.size
      and @sequence_column == @offset_column + 5 + sequence.size
      and @size == @sequence_column + 16
      and @text[..@offset_column] == offset
      and @text[@offset_column + 4..@sequence_column] == [','] + sequence
      and @text[@sequence_column + 4..@size] == [','] + date_text(@midnight / seconds_per_day)
  }

const prefix_room = 48
type Column = u8 where it <= prefix_room
type Midnight = Int where 0 <= it <= 1 << 32

// Writes a record's row, and returns its layout and its size.
inline fn Prefix.write_row(
  edit self,
  edit row: [u8],
  record: Record,
  before: u32?,
) -> (Layout, Int) {
  spec fix = Fix.of(record)
  spec layout = result.0
  claim 0 <= result.1 <= row.size and row[..result.1] == track_row(fix, before)
  claim 0 <= layout.longitude < row.size and row[..layout.longitude + 1] == fix.text() + [',']
  claim if can_be_model(record) { layout.is_of(fix) }

  cells = @write_record(edit row, record)
  (cells, write_missing(edit row, cells.longitude, before, record.sequence))
}

// Writes a row as far as the end of its longitude.
inline fn Prefix.write_record(edit self, edit row: [u8], record: Record) -> Layout {
  claim 0 <= result.longitude <= row.size and row[..result.longitude] == Fix.of(record).text()
  claim if can_be_model(record) { result.is_of(Fix.of(record)) }

  second = @write_start(edit row, record.start, record.sequence, record.time)
  spec start = row[..@size]
  row.store_le64(@size, clock_text(second))
  row[Int(@size) + 8] = 'Z'
  prove row[..@size + 9] == start + second_text(second) + ['Z']
  latitude = write_degrees(edit row, Int(@size) + 9, record.latitude)
  proof unfold Fix.of(record).text()
  Layout {
    offset: Int(@offset_column) + 4,
    sequence: Int(@sequence_column) + 4,
    time: Int(@size) + 9,
    latitude,
    longitude: write_degrees(edit row, latitude, record.longitude),
  }
}

// Writes a row as far as its date, and returns its second of that day.
inline fn Prefix.write_start(
  edit self,
  edit row: [u8],
  offset: Size,
  sequence: u32,
  time: u32,
) -> u32 {
  claim result == time % seconds_per_day
  claim @size <= row.size and row[..@size] == start_text(offset, sequence, time)
  claim @has_columns_for(offset, sequence)

  (offset_digits, sequence_digits) = (offset - @first_offset, Int(sequence) - @first_sequence)
  second = time - @midnight
  if 0 <= offset_digits < 10_000
      and 0 <= sequence_digits < 10_000
      and 0 <= second < seconds_per_day {
    row[..prefix_room].copy_from(@text)
    row.store_le32(@offset_column, four_digits(offset_digits))
    row.store_le32(@sequence_column, four_digits(sequence_digits))
    proof {
      prove offset / 10_000 == @first_offset / 10_000 and offset % 10_000 == offset_digits
      prove sequence / 10_000 == @first_sequence / 10_000 and sequence % 10_000 == sequence_digits
      prove time / seconds_per_day == @midnight / seconds_per_day
      number_ends_in_four(offset)
      number_ends_in_four(sequence)
      prove row[..@offset_column + 4] == number_text(offset)
      prove row[@offset_column + 4..@sequence_column + 4] == [','] + number_text(sequence)
      prove row[@sequence_column + 4..@size] == [','] + date_text(time / seconds_per_day)
    }

    return u32(second)
  }

  @renew(offset, sequence, time)
  row[..prefix_room].copy_from(@text)
  time % seconds_per_day
}

fn Prefix.renew(edit self, offset: Size, sequence: u32, time: u32) {
  claim @text[..@size] == start_text(offset, sequence, time) and @has_columns_for(offset, sequence)

  offset_end = write_number(edit @text, 0, offset)
  @text[offset_end] = ','
  sequence_end = write_number(edit @text, offset_end + 1, sequence)
  @text[sequence_end] = ','
  @size = u8(write_date(edit @text, sequence_end + 1, time))

  // A shorter number may have no four digits to replace, so it serves no other row.
  @midnight = 1 << 32
  if offset < 10_000 or sequence < 10_000 { return }

  // Each number's text is that of its ten thousands, and then the four digits that rows replace.
  proof {
    number_ends_in_four(offset)
    number_ends_in_four(sequence)
  }

  (@first_offset, @offset_column) = (offset - offset % 10_000, u8(offset_end - 4))
  (@first_sequence, @sequence_column) = (sequence - sequence % 10_000, u8(sequence_end - 4))
  @midnight = time - time % seconds_per_day
}
