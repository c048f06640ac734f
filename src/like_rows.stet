// Writes the track's rows sixteen at a time, for as long as they're like an earlier row. One
// shuffle of bytes puts all of a row's digits in their places.
//
// Rows are alike if they differ only in the places marked here, which is so of most neighbors:
//
//   1237890,56789,2026-03-01T09:30:00Z,61.5036905,-149.2500079,0
//      ^^^^  ^^^^            ^^ ^^ ^^     ^^^^^^^      ^^^^^^^ ^
part proofs/like_rows

import masks
import ./cells { seconds_per_day }
import ./record { Record, number_at, signed, units_per_degree }
import ./wording {
  Fix, date_text, digit, fraction_text, last_four, number_ends_in_four, number_ends_in_one,
  number_text, second_text, track_row, track_text, whole_text,
}

pub const lanes = 16
type Row = [u32; lanes]

// A row's tail runs from the first marked place to its end, and its head is what's before that.
const head_room = 16
const tail_room = 64
type HeadSize = u8 where it <= head_room
type RowSize = u8 where it <= head_room + tail_room

// The most that sixteen rows can take.
pub const group_room = lanes * (head_room + tail_room)

// Where the cells of a row end, counting from its start.
pub data Layout { offset: Int, sequence: Int, time: Int, latitude: Int, longitude: Int }

pub spec fn Layout.is_of(self, fix: Fix) -> Bool {
  @offset == number_text(fix.start).size
    and @sequence == @offset + 1 + number_text(fix.sequence).size
    and @time == @sequence + 21
    and @latitude == @time + 9 + whole_part(fix.latitude).size
    and @longitude == @latitude + 9 + whole_part(fix.longitude).size
}

// Whether a record's row can be the model for others. Its offset and its number need more digits
// than the marked ones, and the marked places mustn't reach past the largest number or time.
pub inline fn can_be_model(record: Record) -> Bool {
  record.start >= 10_000
    and 10_000 <= record.sequence <= u32.max_value() - 10_000
    and record.time <= u32.max_value() - seconds_per_day
}

// What like rows have in common.
pub type Pattern {
  head: [u8; head_room],
  // This has a '0' in each marked place, and `picks` says which of a record's digits to add to it.
  tail: [u8; tail_room],
  picks: [u8; tail_room],
  head_size: HeadSize,
  pub readonly row_size: RowSize,
  // The values for which all the marked places are '0'. The offset is in the piece, and may wrap.
  offset: u32,
  sequence: u32,
  midnight: u32,
  latitude: Degree,
  longitude: Degree,
  // The row that it was made from, and where that one's piece starts in the memory.
  model: ProofOnly<Record>,
  layout: ProofOnly<Layout>,
  pub readonly base: ProofOnly<Size>,
}
  claim can_be_model(@model)
    and @layout.is_of(Fix.of(@model))
    and 0 <= @model.start - @base < 1 << 16
  claim @head_size == @layout.offset - 4 and @row_size == @layout.longitude + 3
  claim @head_size < @row_size <= @head_size + tail_room
  claim are_marked(@head, @tail, @picks, @layout, Fix.of(@model))
  claim @offset == u32.wrap(@model.start - @model.start % 10_000 - @base)
  claim @sequence == @model.sequence - @model.sequence % 10_000
  claim @midnight == @model.time - @model.time % seconds_per_day
  claim @latitude.is_of(@model.latitude) and @longitude.is_of(@model.longitude)

// A whole number of degrees, as its distance from zero and a sign that has all bits set for minus.
type Degree { distance: u32, sign: u32 }

spec fn Degree.is_of(self, units: Int) -> Bool {
  @distance == units.abs() / units_per_degree * units_per_degree
    and @sign == if units < 0 { 0xffff_ffff } else { 0 }
}

inline fn Degree.of(units: i32) -> Degree {
  claim result.is_of(units)

  distance = u32(Int(units).abs())
  Degree { distance: distance - distance % units_per_degree, sign: u32.wrap(units >> 31) }
}

// A record's digits are worked out for eight numbers of four digits each, which are in this order.
type Number =
  | offset
  | sequence
  | hour_and_minute
  | second_and_missing
  | latitude_high
  | latitude_low
  | longitude_high
  | longitude_low

// Where the four digits of a number come out among a record's 32, as the bytes of a word.
inline fn picks_of(number: Number) -> u32 {
  0x0504_0100 + 0x0101_0101 * u32(8 * (Int(number) / 2) + 2 * (Int(number) % 2))
}

// A digit that's always zero, since a count of missing records only has one of its two.
const no_digit = u8.wrap(picks_of(:second_and_missing) >> 16)

// Takes the text that starts with a record's row.
pub inline fn Pattern.of(text: [u8], layout: Layout, record: Record, base: Size) -> Pattern {
  proved require can_be_model(record)
    and layout.is_of(Fix.of(record))
    and 0 <= record.start - base < 1 << 16
  proved require layout.longitude < text.size
    and text[..layout.longitude + 1] == Fix.of(record).text() + [',']
  claim result.base == base

  from = layout.offset - 4
  picks = picks_for(layout)
  var tail = [u8(0); tail_room], head = [u8(0); head_room]
  head.copy_from(text[..head_room])
  marked = text[from..from + tail_room]
  for k in 0..tail_room {
    tail[k] = if picks[k] == no_digit { marked[k] } else { '0' }
  }

  tail[layout.longitude + 2 - from] = '\n'
  prove every p in 0..layout.longitude + 1 { text[p] == row_byte(Fix.of(record), layout, p) } by {
    row_has_its_bytes(Fix.of(record), layout, p)
  }

  Pattern {
    head,
    tail,
    picks,
    head_size: u8(from),
    row_size: u8(layout.longitude + 3),
    offset: u32.wrap(record.start - record.start % 10_000 - base),
    sequence: record.sequence - record.sequence % 10_000,
    midnight: record.time - record.time % seconds_per_day,
    latitude: Degree.of(record.latitude),
    longitude: Degree.of(record.longitude),
    model: proof_only(record),
    layout: proof_only(layout),
    base: proof_only(base),
  }
}

inline fn picks_for(layout: Layout) -> [u8; tail_room] {
  proved require is_spaced(layout)
  claim every k in 0..tail_room { result[k] == pick_at(layout, layout.offset - 4 + k) }

  from = layout.offset - 4
  var picks = [no_digit; tail_room]
  picks.store_le32(0, picks_of(:offset))
  picks.store_le32(layout.sequence - 4 - from, picks_of(:sequence))
  picks.store_le16(layout.time - 9 - from, u16.wrap(picks_of(:hour_and_minute)))
  picks.store_le16(layout.time - 6 - from, u16(picks_of(:hour_and_minute) >> 16))
  picks.store_le16(layout.time - 3 - from, u16.wrap(picks_of(:second_and_missing)))
  picks.store_le32(layout.latitude - 7 - from, picks_of(:latitude_high) >> 8)
  picks.store_le32(layout.latitude - 4 - from, picks_of(:latitude_low))
  picks.store_le32(layout.longitude - 7 - from, picks_of(:longitude_high) >> 8)
  picks.store_le32(layout.longitude - 4 - from, picks_of(:longitude_low))
  picks[layout.longitude + 1 - from] = u8(picks_of(:second_and_missing) >> 24)
  picks
}

// What's stored at these offsets of a piece that starts at `base`.
pub spec fn fixes_at(bytes: [u8], offsets: [u16], base: Int) -> [Fix] {
  opaque

  claim result.size == offsets.size
  claim every k in 0..offsets.size { result[k] == Fix.at(bytes, offsets[k], base) }

  offsets.map(at => Fix.at(bytes, at, base))
}

// Writes the rows of the records at sixteen offsets of a piece, and returns how many of them, from
// the first, fit the pattern, up to `limit`. The others' rows are nonsense. `before` is the last
// number written.
pub inline fn Pattern.write_rows(
  self,
  bytes: [u8],
  offsets: [u16],
  limit: Size,
  before: u32,
  edit out: [u8],
) -> Size {
  proved require offsets.size == lanes
  spec fixes = fixes_at(bytes, offsets, @base)
  claim result <= min(lanes, limit) and result * @row_size <= out.size
  claim out[..result * @row_size] == track_text(fixes[..result], Int(before))

  (pairs, misfits) = @numbers_at(bytes, offsets, before)
  spread = digits_of(pairs)
  digits = by_record(spread)
  count = min(masks.first_set_bit(misfits | (u64(1) << lanes)), limit)
  prove every k in 0..count { not has_bit(misfits, k) }
  for i in 0..lanes {
    invariant min(i, count) * @row_size <= out.size
    invariant out[..min(i, count) * @row_size] == track_text(fixes[..min(i, count)], Int(before))

    @place_row(digits[i / 2], i % 2, i * Int(@row_size), edit out)
    proof if i < count {
      lane_makes_its_row(self, digits, spread, pairs, i, fixes[i], number_before(fixes, before, i))
    }
  }

  count
}

// The numbers for the marked places of each record, two to a word, and a mask of those that don't
// fit the pattern.
inline fn Pattern.numbers_at(self, bytes: [u8], offsets: [u16], before: u32) -> ([Row; 4], u64) {
  proved require offsets.size == lanes
  spec fixes = fixes_at(bytes, offsets, @base)
  claim every k in 0..lanes {
    has_bit(result.1, k)
      or has_numbers(column(result.0, k), Fix.of(@model), fixes[k], number_before(fixes, before, k))
  }

  [sequences, times, latitudes, longitudes] = fields_at(bytes, offsets)
  var pairs = [[u32(0); lanes]; 4], misfits = [u32(0); lanes], previous = [u32(0); lanes]
  for k in 0..lanes {
    previous[k] = if k == 0 { before } else { sequences[k - 1] }
  }

  for k in 0..lanes {
    invariant every j in 0..k {
      misfits[j] != 0 or has_numbers(column(pairs, j), Fix.of(@model), fixes[j], previous[j])
    }

    (fits, numbers) =
      @numbers_of(offsets[k], sequences[k], times[k], latitudes[k], longitudes[k], previous[k])
    misfits[k] = if fits { 0 } else { 1 }
    (pairs[0][k], pairs[1][k], pairs[2][k], pairs[3][k]) = numbers
  }

  (pairs, u64(masks.bitmask_x16(k => misfits[k] != 0)))
}

type Pairs = (u32, u32, u32, u32)

// Whether one record fits the pattern, and its numbers.
inline fn Pattern.numbers_of(
  self,
  at: u16,
  number: u32,
  time: u32,
  north: u32,
  east: u32,
  before: u32,
) -> (Bool, Pairs) {
  spec fix = Fix {
    start: @base + at,
    sequence: number,
    time,
    latitude: signed(north),
    longitude: signed(east),
  }

  claim if result.0 { has_numbers(result.1, Fix.of(@model), fix, before) }

  (offset, sequence) = (u32(at) -% @offset, number -% @sequence)
  (second, missing) = (time -% @midnight, number -% before -% 1)
  (latitude, longitude) = (@latitude.fraction(north), @longitude.fraction(east))
  fits = (max(offset, sequence) < 10_000)
    & (second < seconds_per_day)
    & (missing < 10)
    & (max(latitude, longitude) < units_per_degree)
  numbers = (
    pair(offset, sequence),
    clock_pair(second, missing),
    pair(latitude / 10_000, latitude % 10_000),
    pair(longitude / 10_000, longitude % 10_000),
  )
  proof if fits {
    prove fix.start / 10_000 == @model.start / 10_000 and fix.start % 10_000 == offset
    fraction_is_of_the_degree(@latitude, @model.latitude, north, latitude)
    fraction_is_of_the_degree(@longitude, @model.longitude, east, longitude)
  }

  (fits, numbers)
}

inline fn clock_pair(second: u32, missing: u32) -> u32 {
  claim if second < seconds_per_day and missing < 10 {
    result == pair_of(second / 3600 * 100 + second / 60 % 60, second % 60 * 100 + missing)
  }

  // These divide by 60, and are exact for the seconds of a day.
  minute = ((second >> 2) *% 34_953) >> 19
  hour = (minute *% 1093) >> 16

  // The first division gives the right minute.
  prove if second < seconds_per_day { minute == second / 60 }

  // With that, the hour is right too.
  prove if second < seconds_per_day { hour == minute / 60 }
  pair(minute +% hour *% 40, second *% 100 -% minute *% 6000 +% missing)
}

// Writes a row with the digits in one half of this vector.
inline fn Pattern.place_row(self, digits: Row, half: Size, at: Size, edit out: [u8]) {
  proved require half < 2
  claim at + @row_size <= out.size and out[..at] == (old out)[..at]
  claim out[at..at + @row_size] == @filled(digits, half)

  var source = [u8(0); 64]
  for k in 0..lanes { source.store_le32(4 * k, digits[k]) }
  prove every b in 0..64 { source[b] == byte_of(digits, b) }
  out[at..at + head_room].copy_from(@head)
  tail = at + @head_size
  for k in 0..tail_room {
    invariant k == 0 or tail + k <= out.size

    out[tail + k] = @tail[k] +% source[(@picks[k] +% u8(32 * half)) & 63]
  }
}

// How far an angle is past the degree. It's a whole degree or more if the angle has the other sign.
inline fn Degree.fraction(self, bits: u32) -> u32 {
  ((bits ^ @sign) -% @sign -% @distance) | ((bits ^ @sign) & 0x8000_0000)
}

inline fn pair(first: u32, second: u32) -> u32 {
  claim if max(first, second) < 10_000 { result == pair_of(first, second) }

  first | (second <<% 16)
}

// A row for each of the records' four fields.
inline fn fields_at(bytes: [u8], offsets: [u16]) -> [Row; 4] {
  proved require offsets.size == lanes
  claim every field in 0..4 {
    every k in 0..lanes {
      result[field][k] == number_at(bytes, offsets[k] + 3 + 4 * field)
    }
  }

  var rows = [[u32(0); lanes]; 4]
  for i in 0..4 {
    invariant every j in 0..i { has_four_records(rows[j], bytes, offsets, 4 * j, lanes) }

    for k in 0..lanes {
      invariant has_four_records(rows[i], bytes, offsets, 4 * i, k)

      rows[i][k] = bytes.load_le32(Int(offsets[4 * i + k / 4]) + 3 + 4 * (k % 4))
    }
  }

  by_field(rows)
}

// Turns a row for each four records into a row for each field.
inline fn by_field(take rows: [Row; 4]) -> [Row; 4] {
  claim every field in 0..4 {
    every k in 0..lanes { result[field][k] == (old rows)[k / 4][4 * (k % 4) + field] }
  }

  for _ in 0..2 {
    var next = [[u32(0); lanes]; 4]
    for i in 0..4 {
      (left, right) = (rows[2 * (i % 2)], rows[2 * (i % 2) + 1])
      for k in 0..lanes {
        next[i][k] = if k < 8 { left[2 * k + i / 2] } else { right[2 * k - 16 + i / 2] }
      }
    }

    rows = next
  }

  rows
}

// Makes two rows of each: one with the first two digits of both numbers, and one with the last two.
inline fn digits_of(pairs: [Row; 4]) -> [Row; 8] {
  claim every i in 0..4 { are_digits(result[2 * i], result[2 * i + 1], pairs[i]) }

  var digits = [[u32(0); lanes]; 8]
  for i in 0..4 { (digits[2 * i], digits[2 * i + 1]) = digits_of_row(pairs[i]) }

  digits
}

inline fn digits_of_row(pairs: Row) -> (Row, Row) {
  claim are_digits(result.0, result.1, pairs)

  var numbers = [u8(0); 64], first = [u8(0); 64], last = [u8(0); 64]
  for k in 0..lanes { numbers.store_le32(4 * k, pairs[k]) }
  prove every b in 0..64 { numbers[b] == byte_of(pairs, b) }
  for k in 0..2 * lanes {
    invariant every j in 0..k {
      is_spread(half_of(pairs, j), first[2 * j], first[2 * j + 1], last[2 * j], last[2 * j + 1])
    }

    number = numbers.load_le16(2 * k)
    prove number == half_of(pairs, k)
    (high, low) = four_digits(number)
    first.store_le16(2 * k, high)
    last.store_le16(2 * k, low)
  }

  (words_of(first), words_of(last))
}

inline fn words_of(bytes: [u8; 64]) -> Row {
  claim every b in 0..64 { byte_of(result, b) == bytes[b] }

  var row = [u32(0); lanes]
  for k in 0..lanes { row[k] = bytes.load_le32(4 * k) }
  row
}

inline fn four_digits(number: u16) -> (u16, u16) {
  claim is_spread(
    number,
    u8.wrap(result.0),
    u8(result.0 >> 8),
    u8.wrap(result.1),
    u8(result.1 >> 8),
  )

  hundreds = high_product(number, 5243) >> 3

  // That divides by 100, and is exact for four digits.
  prove if number < 10_000 { hundreds == number / 100 }

  (two_digits(hundreds), two_digits(number -% hundreds *% 100))
}

inline fn high_product(a: u16, b: u16) -> u16 { u16((u32(a) * b) >> 16) }

// The tens of a number below 100 in the low byte, and its ones in the high byte.
inline fn two_digits(number: u16) -> u16 {
  claim if number < 100 {
    u8.wrap(result) == number / 10 and result >> 8 == number % 10
  }

  (number <<% 8) -% high_product(number, 6554) *% 2559
}

// Turns a row for each word into a row for each two records.
inline fn by_record(take rows: [Row; 8]) -> [Row; 8] {
  claim every i in 0..lanes {
    every word in 0..8 { result[i / 2][8 * (i % 2) + word] == (old rows)[word][i] }
  }

  for _ in 0..3 {
    var next = [[u32(0); lanes]; 8]
    for i in 0..8 {
      (upper, lower, from) = (rows[i / 2], rows[i / 2 + 4], 8 * (i % 2))
      for k in 0..lanes {
        next[i][k] = if k % 2 == 0 { upper[from + k / 2] } else { lower[from + k / 2] }
      }
    }

    rows = next
  }

  rows
}
