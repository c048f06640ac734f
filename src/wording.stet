// The text of the tables' cells, for claims. None of this runs.
import time

// The digit that's worth this much in a number, such as its hundreds.
pub spec fn digit(number: Int, worth: Int) -> u8 {
  opaque

  require worth > 0
  claim '0' <= result <= '9'

  u8('0' + (number / worth).floor_mod(10))
}

// A number's last digits, with any leading zeros.
pub spec fn last_two(number: Int) -> [u8] { [digit(number, 10), digit(number, 1)] }

pub spec fn last_three(number: Int) -> [u8] {
  [digit(number, 100), digit(number, 10), digit(number, 1)]
}

pub spec fn last_four(number: Int) -> [u8] {
  [digit(number, 1000), digit(number, 100), digit(number, 10), digit(number, 1)]
}

// A number as the standard library prints it.
pub spec fn number_text(number: Int) -> [u8] {
  opaque

  claim result.size >= 1

  signed_decimal(number)
}

// Such as 2026-03-01T09:30:00Z.
pub spec fn time_text(seconds: Int) -> [u8] {
  date_text(seconds / 86_400) + second_text(seconds % 86_400) + ['Z']
}

pub spec fn date_text(day: Int) -> [u8] {
  opaque

  claim result.size == 11

  date = time.date_of_epoch_day(day)
  last_four(date.year) + ['-'] + last_two(date.month) + ['-'] + last_two(date.day) + ['T']
}

pub spec fn second_text(second: Int) -> [u8] {
  opaque

  claim result.size == 8

  last_two(second / 3600) + [':'] + last_two(second / 60 % 60) + [':'] + last_two(second % 60)
}

// An angle that's in ten-millionths of a degree, such as -149.2500079.
pub spec fn angle_text(units: Int) -> [u8] {
  whole_text(units < 0, units.abs() / 10_000_000) + ['.'] + fraction_text(units.abs() % 10_000_000)
}

pub spec fn whole_text(is_negative: Bool, degrees: Int) -> [u8] {
  opaque

  if is_negative { ['-'] + number_text(degrees) } else { number_text(degrees) }
}

pub spec fn fraction_text(fraction: Int) -> [u8] {
  opaque

  claim result.size == 7

  last_three(fraction / 10_000) + last_four(fraction % 10_000)
}

pub proof fn number_ends_in_four(number: Int) {
  require number >= 10_000
  claim number_text(number) == number_text(number / 10_000) + last_four(number % 10_000)

  number_ends_in_one(number)
  number_ends_in_one(number / 10)
  number_ends_in_one(number / 100)
  number_ends_in_one(number / 1000)
  prove digit(number, 1) == digit(number % 10_000, 1)
  prove digit(number / 10, 1) == digit(number % 10_000, 10)
  prove digit(number / 100, 1) == digit(number % 10_000, 100)
  prove digit(number / 1000, 1) == digit(number % 10_000, 1000)
}

pub proof fn number_ends_in_one(number: Int) {
  require number >= 0
  claim number_text(number)
    == if number < 10 { [digit(number, 1)] } else { number_text(number / 10) + [digit(number, 1)] }
}

// A number below 10,000 is its four digits without the leading zeros.
pub proof fn short_number_text(number: Int) {
  require 0 <= number < 10_000

  spec four = last_four(number)
  claim number_text(number)
    == four[
      if number < 10 { 3 } else if number < 100 { 2 } else if number < 1000 { 1 } else { 0 }..
    ]
  claim (four[0] == '0') == (number < 1000)
  claim if number < 1000 { (four[1] == '0') == (number < 100) }
  claim if number < 100 { (four[2] == '0') == (number < 10) }
  claim if number < 10 { (four[3] == '0') == (number == 0) }

  number_ends_in_one(number)
  number_ends_in_one(number / 10)
  number_ends_in_one(number / 100)
  number_ends_in_one(number / 1000)
  prove digit(number / 10, 1) == digit(number, 10)
  prove digit(number / 100, 1) == digit(number, 100)
  prove digit(number / 1000, 1) == digit(number, 1000)
}
