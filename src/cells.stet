// Writes numbers, times and angles as text, a word at a time. Printing is much of the work on a
// large memory. Each `write_` function returns where its text ends, and may scribble on the seven
// bytes after that.
part proofs/cells

import time
import ./record { Record, units_per_degree }
import ./text_words {
  four_digits, hour_and_minute, point_and_three_digits, spells, whole_degrees, word_of,
}
import ./wording {
  Fix, angle_text, date_text, last_four, last_two, number_ends_in_four, number_ends_in_one,
  number_text, second_text, short_number_text, time_text,
}

// Whether `out` has this text from `at` up to `end`, and is still the same before that.
pub spec fn is_written(before: [u8], out: [u8], at: Int, end: Int, text: [u8]) -> Bool {
  0 <= at
    and end == at + text.size
    and end <= out.size
    and out.size == before.size
    and out[..end] == before[..at] + text
}

// Writes a number that isn't negative.
pub inline fn write_number(edit out: [u8], at: Int, number: Size) -> Int {
  claim is_written(old out, out, at, result, number_text(number))

  if number < 100_000_000 { return write_short_number(edit out, at, u32(number)) }

  high = number / 100_000_000
  proof number_ends_in_eight(number)
  end = if high < 100_000_000 {
    write_short_number(edit out, at, u32(high))
  } else {
    proof number_ends_in_eight(high)
    proof number_ends_in_one(high / 100_000_000)
    out[at] = '0' + u8(high / 100_000_000)
    out.store_le64(at + 1, eight_digits(u32(high % 100_000_000)))
    at + 9
  }

  out.store_le64(end, eight_digits(u32(number % 100_000_000)))
  end + 8
}

type Short = u32 where it < 100_000_000

inline fn eight_digits(number: Short) -> u64 {
  claim spells(result, last_four(number / 10_000) + last_four(number % 10_000))

  u64(four_digits(number / 10_000)) | (u64(four_digits(number % 10_000)) << 32)
}

const eight_zeros = word_of("00000000")

inline fn write_short_number(edit out: [u8], at: Int, number: Short) -> Int {
  claim is_written(old out, out, at, result, number_text(number))

  digits = eight_digits(number)

  // The last digit is written even if it's a zero.
  leading_zeros = ((digits ^ eight_zeros) | (u64(1) << 56)).trailing_zeros() / 8
  proof leading_zeros_are_dropped(number, digits, leading_zeros)
  out.store_le64(at, digits >> (8 * leading_zeros))
  at + 8 - leading_zeros
}

pub const seconds_per_day = 86_400

// Seconds since 1970. A record's time fits 32 bits, but the tick that's nearest to it may not.
pub type Seconds = Int where 0 <= it < 1 << 33

// Writes a time such as 2026-03-01T09:30:00Z.
pub inline fn write_time(edit out: [u8], at: Int, seconds: Seconds) -> Int {
  claim is_written(old out, out, at, result, time_text(seconds))

  end = write_date(edit out, at, seconds)
  out.store_le64(end, clock_text(u32(seconds % seconds_per_day)))
  out[end + 8] = 'Z'
  end + 9
}

// Writes the part of a time that's the same all day, such as 2026-03-01T.
pub inline fn write_date(edit out: [u8], at: Int, seconds: Seconds) -> Int {
  claim is_written(old out, out, at, result, date_text(seconds / 86_400))

  date = time.Date.from_day_number(seconds / seconds_per_day)
  out.store_le32(at, four_digits(date.year))
  out.store_le64(at + 4, month_and_day(date.month, date.day))
  at + 11
}

inline fn month_and_day(month: Int, day: Int) -> u64 {
  claim spells(result, ['-'] + last_two(month) + ['-'] + last_two(day) + ['T'])

  date_marks | (two_digits(month) << 8) | (two_digits(day) << 32)
}

const date_marks = word_of("-00-00T")

inline fn two_digits(number: Int) -> u64 {
  claim spells(result, last_two(number))

  four_digits(number) >> 16
}

// The text of a second of the day, such as 09:30:00.
pub inline fn clock_text(second: u32) -> u64 {
  require second < seconds_per_day
  claim spells(result, second_text(second))

  hour_and_minute(second / 60) | (two_digits(second % 60) << 48)
}

// The same as write_time, for a message.
pub fn utc(seconds: Seconds) -> Text {
  var text = [u8(0); 32]
  end = write_time(edit text, 0, seconds)
  text[..end].utf8_lossy()
}

// Writes a comma, and an angle with all seven of its decimal places, so nothing is rounded.
pub inline fn write_degrees(edit out: [u8], at: Int, units: i32) -> Int {
  claim is_written(old out, out, at, result, [','] + angle_text(units))

  distance = u32(Int(units).abs())
  whole = whole_degrees(units < 0, distance / units_per_degree)
  out.store_le64(at, whole.text)
  out.store_le32(at + whole.size, point_and_three_digits(distance / 10_000 % 1000))
  out.store_le32(at + whole.size + 4, four_digits(distance % 10_000))
  at + whole.size + 8
}

pub inline fn write_number_cell(edit row: [u8], at: Int, number: Size) -> Int {
  claim is_written(old row, row, at, result, number_text(number) + [','])

  end = write_number(edit row, at, number)
  write_text(edit row, end, ",")
}

pub inline fn write_text(edit row: [u8], at: Int, text: [u8]) -> Int {
  claim is_written(old row, row, at, result, text)

  row[at..at + text.size].copy_from(text)
  at + text.size
}

// Writes the record's five cells, with a comma after each.
pub fn write_record(edit row: [u8], record: Record) -> Int {
  claim 0 <= result <= row.size and row[..result] == Fix.of(record).text() + [',']

  var end = write_number_cell(edit row, 0, record.start)
  end = write_number_cell(edit row, end, record.sequence)
  end = write_time(edit row, end, record.time)
  end = write_degrees(edit row, end, record.latitude)
  end = write_degrees(edit row, end, record.longitude)
  write_text(edit row, end, ",")
}

// The most that a row of any table can take, with what's scribbled after it.
pub const row_room = 128

// Appends a row. `write` returns its size.
pub inline fn add_row(edit rows: List<u8>, write: fn(edit [u8]) -> Int) {
  start = rows.size
  rows.extend([u8(0); row_room])
  size = write(edit rows[start..start + row_room])
  rows.truncate(start + size)
}
