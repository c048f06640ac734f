// Looks up short texts as words, which can be stored in one step.
import ./wording { digit, last_four, last_three, last_two, whole_text }

// Whether the word's lowest bytes are this text, and the rest are zero.
pub spec fn spells(word: u64, text: [u8]) -> Bool {
  text.size <= 8 and every k in 0..8 { u8.wrap(word >> (8 * k)) == (text.get(k) else 0) }
}

// Up to eight bytes of text, as `store_le64` takes them.
pub fn word_of(text: [u8]) -> u64 {
  claim if text.size <= 8 { spells(result, text) }

  text.load_le64_padded()
}

// A comma and a whole number of degrees.
pub data Degrees { text: u64, size: TextSize }
pub type TextSize = u8 where it <= 5

// How many whole degrees an i32 can hold.
const degree_count = 215

type Tables { fours: List<u32>, thousandths: List<u32>, minutes: List<u64>, degrees: List<Degrees> }
  claim every n, word in @fours { spells(word, last_four(n)) }
  claim every n, word in @thousandths { spells(word, ['.'] + last_three(n)) }
  claim every n, word in @minutes { spells(word, minute_text(n)) }
  claim every n, entry in @degrees { is_degrees(entry, n % 2 == 1, n / 2) }

pub spec fn minute_text(minute: Int) -> [u8] {
  last_two(minute / 60) + [':'] + last_two(minute % 60) + [':']
}

pub spec fn is_degrees(entry: Degrees, is_negative: Bool, degrees: Int) -> Bool {
  text = [','] + whole_text(is_negative, degrees)
  spells(entry.text, text) and entry.size == text.size
}

const tables = Tables.new()

fn Tables.new() -> Tables {
  Tables {
    fours: List.filled_by(10_000, n => four_digit_word(n)),
    thousandths: List.filled_by(1000, n => thousandths_word(n)),
    minutes: List.filled_by(24 * 60, n => minute_word(n)),
    degrees: List.filled_by(2 * degree_count, n => degrees_entry(n % 2 == 1, n / 2)),
  }
}

fn digit_of(number: Size, worth: Size) -> u8 {
  require worth > 0
  claim result == digit(number, worth)

  '0' + u8(number / worth % 10)
}

fn four_digit_word(n: Size) -> u32 {
  claim spells(result, last_four(n))

  u32(word_of([digit_of(n, 1000), digit_of(n, 100), digit_of(n, 10), digit_of(n, 1)]))
}

fn thousandths_word(n: Size) -> u32 {
  claim spells(result, ['.'] + last_three(n))

  u32(word_of(['.', digit_of(n, 100), digit_of(n, 10), digit_of(n, 1)]))
}

fn minute_word(n: Size) -> u64 {
  claim spells(result, minute_text(n))

  (hour, minute) = (n / 60, n % 60)
  word_of([
    digit_of(hour, 10),
    digit_of(hour, 1),
    ':',
    digit_of(minute, 10),
    digit_of(minute, 1),
    ':',
  ])
}

fn degrees_entry(is_negative: Bool, degrees: Size) -> Degrees {
  claim is_degrees(result, is_negative, degrees)

  text = if is_negative { ",-{degrees}" } else { ",{degrees}" }
  Degrees { text: word_of(text), size: u8(text.size) }
}

pub inline fn four_digits(number: Int) -> u32 {
  claim spells(result, last_four(number))

  tables.fours[number]
}

pub inline fn point_and_three_digits(number: Int) -> u32 {
  claim spells(result, ['.'] + last_three(number))

  tables.thousandths[number]
}

// A minute of the day, such as 09:30: with both colons.
pub inline fn hour_and_minute(minute: Int) -> u64 {
  claim spells(result, minute_text(minute))

  tables.minutes[minute]
}

pub inline fn whole_degrees(is_negative: Bool, degrees: u32) -> Degrees {
  claim is_degrees(result, is_negative, degrees)

  tables.degrees[2 * degrees + u32(is_negative)]
}
