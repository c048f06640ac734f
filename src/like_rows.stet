// Writes the track's rows sixteen at a time, for as long as they're like an earlier row. One
// shuffle of bytes puts all of a row's digits in their places.
//
// Rows are alike if they differ only in the places marked here, which is so of most neighbors:
//
//   1237890,56789,2026-03-01T09:30:00Z,61.5036905,-149.2500079,0
//      ^^^^  ^^^^            ^^ ^^ ^^     ^^^^^^^      ^^^^^^^ ^
import masks
import ./cells { seconds_per_day }
import ./record { Record, units_per_degree }

pub const lanes = 16
type Row = [u32; lanes]

// A row's tail runs from the first marked place to its end, and its head is what's before that.
const head_room = 16
const tail_room = 64
type HeadSize = u8 where it <= head_room
type RowSize = u8 where it <= head_room + tail_room

// The most that sixteen rows can take.
pub const group_room = lanes * (head_room + tail_room)

// Where the cells of a row end, counting from its start.
pub data Layout { offset: Int, sequence: Int, time: Int, latitude: Int, longitude: Int }

// What like rows have in common.
pub type Pattern {
  head: [u8; head_room],
  // This has a '0' in each marked place, and `picks` says which of a record's digits to add to it.
  tail: [u8; tail_room],
  picks: [u8; tail_room],
  head_size: HeadSize,
  pub readonly row_size: RowSize,
  // The values for which all the marked places are '0'. The offset is in the piece, and may wrap.
  offset: u32,
  sequence: u32,
  midnight: u32,
  latitude: Degree,
  longitude: Degree,
}

// A whole number of degrees, as its distance from zero and a sign that has all bits set for minus.
type Degree { distance: u32, sign: u32 }

inline fn Degree.of(units: i32) -> Degree {
  distance = u32(Int(units).abs())
  Degree { distance: distance - distance % units_per_degree, sign: u32.wrap(units >> 31) }
}

// A record's digits are worked out for eight numbers of four digits each, which are in this order.
type Number =
  | offset
  | sequence
  | hour_and_minute
  | second_and_missing
  | latitude_high
  | latitude_low
  | longitude_high
  | longitude_low

// Where the four digits of a number come out among a record's 32, as the bytes of a word.
inline fn picks_of(number: Number) -> u32 {
  0x0504_0100 + 0x0101_0101 * u32(8 * (Int(number) / 2) + 2 * (Int(number) % 2))
}

// A digit that's always zero, since a count of missing records only has one of its two.
const no_digit = u8.wrap(picks_of(:second_and_missing) >> 16)

// Takes the text that starts with a record's row. Its offset and number have four digits or more.
pub inline fn Pattern.of(text: [u8], layout: Layout, record: Record, base: Size) -> Pattern {
  from = layout.offset - 4
  var picks = [no_digit; tail_room], tail = [u8(0); tail_room], head = [u8(0); head_room]
  picks.store_le32(0, picks_of(:offset))
  picks.store_le32(layout.sequence - 4 - from, picks_of(:sequence))
  picks.store_le16(layout.time - 9 - from, u16.wrap(picks_of(:hour_and_minute)))
  picks.store_le16(layout.time - 6 - from, u16(picks_of(:hour_and_minute) >> 16))
  picks.store_le16(layout.time - 3 - from, u16.wrap(picks_of(:second_and_missing)))
  picks.store_le32(layout.latitude - 7 - from, picks_of(:latitude_high) >> 8)
  picks.store_le32(layout.latitude - 4 - from, picks_of(:latitude_low))
  picks.store_le32(layout.longitude - 7 - from, picks_of(:longitude_high) >> 8)
  picks.store_le32(layout.longitude - 4 - from, picks_of(:longitude_low))
  picks[layout.longitude + 1 - from] = u8(picks_of(:second_and_missing) >> 24)

  head.copy_from(text[..head_room])
  marked = text[from..from + tail_room]
  for k in 0..tail_room {
    tail[k] = if picks[k] == no_digit { marked[k] } else { '0' }
  }

  tail[layout.longitude + 2 - from] = '\n'
  Pattern {
    head,
    tail,
    picks,
    head_size: u8(from),
    row_size: u8(layout.longitude + 3),
    offset: u32.wrap(record.start - record.start % 10_000 - base),
    sequence: record.sequence - record.sequence % 10_000,
    midnight: record.time - record.time % seconds_per_day,
    latitude: Degree.of(record.latitude),
    longitude: Degree.of(record.longitude),
  }
}

// Writes the rows of the records at sixteen offsets of a piece, and returns how many of them, from
// the first, fit the pattern. The others' rows are nonsense. `before` is the last number written.
pub inline fn Pattern.write_rows(
  self,
  bytes: [u8],
  offsets: [u16],
  before: u32,
  edit out: [u8],
) -> Size {
  [sequences, times, latitudes, longitudes] = fields_at(bytes, offsets)
  var pairs = [[u32(0); lanes]; 4], misfits = [u32(0); lanes], previous = [u32(0); lanes]
  for k in 0..lanes {
    previous[k] = if k == 0 { before } else { sequences[k - 1] }
  }

  for k in 0..lanes {
    (offset, sequence) = (u32(offsets[k]) -% @offset, sequences[k] -% @sequence)
    (second, missing) = (times[k] -% @midnight, sequences[k] -% previous[k] -% 1)
    (latitude, longitude) = (@latitude.fraction(latitudes[k]), @longitude.fraction(longitudes[k]))
    fits = (max(offset, sequence) < 10_000)
      & (second < seconds_per_day)
      & (missing < 10)
      & (max(latitude, longitude) < units_per_degree)
    misfits[k] = if fits { 0 } else { 1 }

    // These divide by 60, and are exact for the seconds of a day.
    minute = ((second >> 2) *% 34_953) >> 19
    hour = (minute *% 1093) >> 16
    pairs[0][k] = pair(offset, sequence)
    pairs[1][k] = pair(minute +% hour *% 40, second *% 100 -% minute *% 6000 +% missing)
    pairs[2][k] = pair(latitude / 10_000, latitude % 10_000)
    pairs[3][k] = pair(longitude / 10_000, longitude % 10_000)
  }

  digits = by_record(digits_of(pairs))
  for i in 0..lanes {
    var source = [u8(0); 64]
    for k in 0..lanes { source.store_le32(4 * k, digits[i / 2][k]) }
    (head, tail) = (i * Int(@row_size), i * Int(@row_size) + @head_size)
    out[head..head + head_room].copy_from(@head)
    for k in 0..tail_room {
      out[tail + k] = @tail[k] +% source[(@picks[k] +% u8(32 * (i % 2))) & 63]
    }
  }

  masks.first_set_bit(u64(masks.bitmask_x16(k => misfits[k] != 0)) | (u64(1) << lanes))
}

// How far an angle is past the degree. It's a whole degree or more if the angle has the other sign.
inline fn Degree.fraction(self, bits: u32) -> u32 {
  ((bits ^ @sign) -% @sign -% @distance) | ((bits ^ @sign) & 0x8000_0000)
}

inline fn pair(first: u32, second: u32) -> u32 { first | (second <<% 16) }

// A row for each of the records' four fields.
inline fn fields_at(bytes: [u8], offsets: [u16]) -> [Row; 4] {
  var rows = [[u32(0); lanes]; 4]
  for i in 0..4 {
    for k in 0..lanes {
      rows[i][k] = bytes.load_le32(Int(offsets[4 * i + k / 4]) + 3 + 4 * (k % 4))
    }
  }

  for _ in 0..2 {
    var next = [[u32(0); lanes]; 4]
    for i in 0..4 {
      (left, right) = (rows[2 * (i % 2)], rows[2 * (i % 2) + 1])
      for k in 0..lanes {
        next[i][k] = if k < 8 { left[2 * k + i / 2] } else { right[2 * k - 16 + i / 2] }
      }
    }

    rows = next
  }

  rows
}

// Makes two rows of each: one with the first two digits of both numbers, and one with the last two.
inline fn digits_of(pairs: [Row; 4]) -> [Row; 8] {
  var digits = [[u32(0); lanes]; 8]
  for i in 0..4 {
    var numbers = [u8(0); 64], first = [u8(0); 64], last = [u8(0); 64]
    for k in 0..lanes { numbers.store_le32(4 * k, pairs[i][k]) }
    for k in 0..2 * lanes {
      number = numbers.load_le16(2 * k)
      hundreds = high_product(number, 5243) >> 3
      first.store_le16(2 * k, two_digits(hundreds))
      last.store_le16(2 * k, two_digits(number -% hundreds *% 100))
    }

    for k in 0..lanes {
      (digits[2 * i][k], digits[2 * i + 1][k]) = (first.load_le32(4 * k), last.load_le32(4 * k))
    }
  }

  digits
}

inline fn high_product(a: u16, b: u16) -> u16 { u16((u32(a) * b) >> 16) }

// The tens of a number below 100 in the low byte, and its ones in the high byte.
inline fn two_digits(number: u16) -> u16 { (number <<% 8) -% high_product(number, 6554) *% 2559 }

// Turns a row for each word into a row for each two records.
inline fn by_record(take rows: [Row; 8]) -> [Row; 8] {
  for _ in 0..3 {
    var next = [[u32(0); lanes]; 8]
    for i in 0..8 {
      (upper, lower, from) = (rows[i / 2], rows[i / 2 + 4], 8 * (i % 2))
      for k in 0..lanes {
        next[i][k] = if k % 2 == 0 { upper[from + k / 2] } else { lower[from + k / 2] }
      }
    }

    rows = next
  }

  rows
}
