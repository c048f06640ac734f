// The text of the tables, for claims. None of this runs.
part proofs/wording

import time
import ./record { Record, latitude_at, longitude_at, sequence_at, time_at }

// The digit that's worth this much in a number, such as its hundreds.
pub spec fn digit(number: Int, worth: Int) -> u8 {
  opaque

  require worth > 0
  claim '0' <= result <= '9'

  u8('0' + (number / worth).floor_mod(10))
}

// A number's last digits, with any leading zeros.
pub spec fn last_two(number: Int) -> [u8] { [digit(number, 10), digit(number, 1)] }

pub spec fn last_three(number: Int) -> [u8] {
  [digit(number, 100), digit(number, 10), digit(number, 1)]
}

pub spec fn last_four(number: Int) -> [u8] {
  [digit(number, 1000), digit(number, 100), digit(number, 10), digit(number, 1)]
}

// A number as the standard library prints it.
pub spec fn number_text(number: Int) -> [u8] {
  opaque

  claim result.size >= 1

  signed_decimal(number)
}

// Such as 2026-03-01T09:30:00Z.
pub spec fn time_text(seconds: Int) -> [u8] {
  date_text(seconds / 86_400) + second_text(seconds % 86_400) + ['Z']
}

pub spec fn date_text(day: Int) -> [u8] {
  opaque

  claim result.size == 11

  date = time.date_of_epoch_day(day)
  last_four(date.year) + ['-'] + last_two(date.month) + ['-'] + last_two(date.day) + ['T']
}

pub spec fn second_text(second: Int) -> [u8] {
  opaque

  claim result.size == 8

  last_two(second / 3600) + [':'] + last_two(second / 60 % 60) + [':'] + last_two(second % 60)
}

// An angle that's in ten-millionths of a degree, such as -149.2500079.
pub spec fn angle_text(units: Int) -> [u8] {
  whole_text(units < 0, units.abs() / 10_000_000) + ['.'] + fraction_text(units.abs() % 10_000_000)
}

pub spec fn whole_text(is_negative: Bool, degrees: Int) -> [u8] {
  opaque

  if is_negative { ['-'] + number_text(degrees) } else { number_text(degrees) }
}

pub spec fn fraction_text(fraction: Int) -> [u8] {
  opaque

  claim result.size == 7

  last_three(fraction / 10_000) + last_four(fraction % 10_000)
}

// What a row says of a record.
pub spec data Fix { start: Int, sequence: Int, time: Int, latitude: Int, longitude: Int }

pub spec fn Fix.of(record: Record) -> Fix {
  Fix {
    start: record.start,
    sequence: record.sequence,
    time: record.time,
    latitude: record.latitude,
    longitude: record.longitude,
  }
}

// What's stored at offset `at` of bytes that begin at offset `base` of the memory.
pub spec fn Fix.at(bytes: [u8], at: Int, base: Int) -> Fix {
  Fix {
    start: base + at,
    sequence: sequence_at(bytes, at),
    time: time_at(bytes, at),
    latitude: latitude_at(bytes, at),
    longitude: longitude_at(bytes, at),
  }
}

// What's stored at these offsets of the memory.
pub spec fn fixes_in(memory: [u8], starts: [Int]) -> [Fix] {
  starts.map(start => Fix.at(memory, start, 0))
}

pub spec fn Fix.text(self) -> [u8] {
  opaque

  number_text(@start)
    + [',']
    + number_text(@sequence)
    + [',']
    + time_text(@time)
    + [',']
    + angle_text(@latitude)
    + [',']
    + angle_text(@longitude)
}

// A row of the track, after the record with the number `before`, if there is one. A track's numbers
// rise, so its counts of missing records never wrap.
pub spec fn track_row(fix: Fix, before: Int?) -> [u8] {
  fix.text() + [','] + missing_text(fix.sequence, before) + ['\n']
}

pub spec fn missing_text(sequence: Int, before: Int?) -> [u8] {
  last = before else return []
  number_text((sequence - last - 1).floor_mod(1 << 32))
}

pub spec fn track_text(fixes: [Fix], before: Int?) -> [u8] {
  decreases fixes.size

  last = fixes.last() else return []
  rest = fixes[..fixes.size - 1]
  track_text(rest, before) + track_row(last, last_number(rest, before))
}

pub spec fn last_number(fixes: [Fix], before: Int?) -> Int? {
  if fixes.last() is some(last) { last.sequence } else { before }
}
