// Appends times and angles to a line as text. Printing is much of the work on a large memory, so
// these make no temporary text.
import time
import ./record { units_per_degree }

// Appends a time such as 2026-03-01T09:30:00Z.
pub fn put_time(edit line: List<u8>, seconds: u32) {
  date = time.Date.from_day_number(seconds / 86_400)
  var text = [u8(0); 20]
  text.copy_from("0000-00-00T00:00:00Z")
  fill_digits(edit text[0..4], u32(date.year))
  fill_digits(edit text[5..7], u32(date.month))
  fill_digits(edit text[8..10], u32(date.day))
  fill_digits(edit text[11..13], seconds / 3600 % 24)
  fill_digits(edit text[14..16], seconds / 60 % 60)
  fill_digits(edit text[17..19], seconds % 60)
  line.extend(text)
}

// The same, for a message.
pub fn utc(seconds: u32) -> Text {
  var line = List<u8>()
  put_time(edit line, seconds)
  line.utf8_lossy()
}

// Appends an angle with all seven of its decimal places, so nothing is rounded.
pub fn put_degrees(edit line: List<u8>, units: i32) {
  distance = u32(Int(units).abs())
  if units < 0 { line.push('-') }
  line.extend_number(distance / units_per_degree, 10)

  var fraction = [u8('.'); 8]
  fill_digits(edit fraction[1..], distance % units_per_degree)
  line.extend(fraction)
}

// Writes a number that fits these digits, with leading zeros.
inline fn fill_digits(edit digits: [u8], number: u32) {
  var left = number
  for at in reverse 0..digits.size {
    digits[at] = '0' + u8(left % 10)
    left /= 10
  }
}
