// Writes numbers, times and angles as text, a word at a time. Printing is much of the work on a
// large memory. Each `write_` function returns where its text ends, and may scribble on the seven
// bytes after that.
import time
import ./record { units_per_degree }

// Up to eight bytes of text, as `store_le64` takes them.
pub fn word_of(text: [u8]) -> u64 { text.load_le64_padded() }

pub const four_digits: List<u32> = List.filled_by(10_000, n => u32(word_of(n.zero_pad(4))))

// Writes a number that isn't negative.
pub inline fn write_number(edit out: [u8], at: Int, number: Size) -> Int {
  if number < 100_000_000 { return write_short_number(edit out, at, u32(number)) }

  high = number / 100_000_000
  end = if high < 100_000_000 {
    write_short_number(edit out, at, u32(high))
  } else {
    out[at] = '0' + u8(high / 100_000_000)
    out.store_le64(at + 1, eight_digits(u32(high % 100_000_000)))
    at + 9
  }

  out.store_le64(end, eight_digits(u32(number % 100_000_000)))
  end + 8
}

type Short = u32 where it < 100_000_000

inline fn eight_digits(number: Short) -> u64 {
  u64(four_digits[number / 10_000]) | (u64(four_digits[number % 10_000]) << 32)
}

const eight_zeros = word_of("00000000")

inline fn write_short_number(edit out: [u8], at: Int, number: Short) -> Int {
  digits = eight_digits(number)

  // The last digit is written even if it's a zero.
  leading_zeros = ((digits ^ eight_zeros) | (u64(1) << 56)).trailing_zeros() / 8
  out.store_le64(at, digits >> (8 * leading_zeros))
  at + 8 - leading_zeros
}

pub const seconds_per_day = 86_400

// Writes a time such as 2026-03-01T09:30:00Z.
pub inline fn write_time(edit out: [u8], at: Int, seconds: u32) -> Int {
  end = write_date(edit out, at, seconds)
  out.store_le64(end, clock_text(seconds % seconds_per_day))
  out[end + 8] = 'Z'
  end + 9
}

// Writes the part of a time that's the same all day, such as 2026-03-01T.
pub inline fn write_date(edit out: [u8], at: Int, seconds: u32) -> Int {
  date = time.Date.from_day_number(seconds / seconds_per_day)
  out.store_le32(at, four_digits[date.year])
  out.store_le64(
    at + 4,
    month_and_day | (two_digits(date.month) << 8) | (two_digits(date.day) << 32),
  )
  at + 11
}

const month_and_day = word_of("-00-00T")

inline fn two_digits(number: Int) -> u64 { four_digits[number] >> 16 }

const minute_texts: List<u64> =
  List.filled_by(24 * 60, n => word_of("{(n / 60).zero_pad(2)}:{(n % 60).zero_pad(2)}:"))

// The text of a second of the day, such as 09:30:00.
pub inline fn clock_text(second: u32) -> u64 {
  require second < seconds_per_day

  minute_texts[second / 60] | (two_digits(second % 60) << 48)
}

// The same as write_time, for a message.
pub fn utc(seconds: u32) -> Text {
  var text = [u8(0); 32]
  end = write_time(edit text, 0, seconds)
  text[..end].utf8_lossy()
}

// A comma and a whole number of degrees, for each that an i32 can hold, without and with a sign.
type Degrees { text: u64, size: TextSize }
type TextSize = u8 where it <= 5

const degree_texts: List<Degrees> = List.filled_by(2 * 215, n => {
  text = if n % 2 == 0 { ",{n / 2}" } else { ",-{n / 2}" }
  Degrees { text: word_of(text), size: u8(text.size) }
})

const thousandths: List<u32> = List.filled_by(1000, n => u32(word_of(".{n.zero_pad(3)}")))

// Writes a comma, and an angle with all seven of its decimal places, so nothing is rounded.
pub inline fn write_degrees(edit out: [u8], at: Int, units: i32) -> Int {
  distance = u32(Int(units).abs())
  whole = degree_texts[2 * (distance / units_per_degree) + u32(units < 0)]
  out.store_le64(at, whole.text)
  out.store_le32(at + whole.size, thousandths[distance / 10_000 % 1000])
  out.store_le32(at + whole.size + 4, four_digits[distance % 10_000])
  at + whole.size + 8
}

pub inline fn write_number_cell(edit row: [u8], at: Int, number: Size) -> Int {
  end = write_number(edit row, at, number)
  write_text(edit row, end, ",")
}

pub inline fn write_text(edit row: [u8], at: Int, text: [u8]) -> Int {
  row[at..at + text.size].copy_from(text)
  at + text.size
}

// The most that a row of any table can take, with what's scribbled after it.
pub const row_room = 128

// Appends a row. `write` returns its size.
pub inline fn add_row(edit rows: List<u8>, write: fn(edit [u8]) -> Int) {
  start = rows.size
  rows.extend([u8(0); row_room])
  size = write(edit rows[start..start + row_room])
  rows.truncate(start + size)
}
