// Reads a memory that's written as text, with two hex digits for each byte.

// The first place where the text isn't hex. Both count from 1.
pub data NotHex { line: Int, column: Int }

spec fn is_spacing(char: u8) -> Bool { char is ' ' | '\t' | '\n' | '\r' }

spec fn digits_in(text: [u8]) -> [u8] { text.filter(char => not is_spacing(char)) }

// Whether the text has only hex digits, in pairs, and spacing between the pairs.
pub spec fn is_hex(text: [u8]) -> Bool {
  digits_in(text).size % 2 == 0 and every at in 0..text.size {
    if is_spacing(text[at]) { digits_in(text[..at]).size % 2 == 0 } else { digit_of(text[at]) < 16 }
  }
}

// Whether the text's digits are those of this memory.
pub spec fn is_hex_of(text: [u8], memory: [u8]) -> Bool {
  digits = digits_in(text)
  digits.size == 2 * memory.size and every at in 0..memory.size {
    memory[at] == 16 * digit_of(digits[2 * at]) + digit_of(digits[2 * at + 1])
  }
}

pub fn from_hex(text: [u8]) -> List<u8> {
  claim succeeds == is_hex(text)
  claim if succeeds { is_hex_of(text, result) }

  var memory = List<u8>(), at: Size = 0
  memory.reserve_exact(text.size / 2)
  while at < text.size {
    invariant at <= text.size and is_hex(text[..at]) and is_hex_of(text[..at], memory)

    if text[at] is ' ' | '\t' | '\n' | '\r' {
      at += 1
      continue
    }

    high = digit_values[text[at]]
    if high >= 16 { fail not_hex_at(text, at) }
    if at + 1 == text.size { fail not_hex_at(text, at + 1) }
    low = digit_values[text[at + 1]]
    if low >= 16 { fail not_hex_at(text, at + 1) }
    prove high == digit_of(text[at]) and low == digit_of(text[at + 1])
    memory.push(16 * high + low)
    at += 2
  }

  memory
}

// A table, since a branch can't guess whether the next digit is a letter.
const digit_values: List<u8> = List.filled_by(256, char => u8(u8(char).to_digit(16) else 16))

// LF, CR LF and a lone CR each end one line.
fn not_hex_at(text: [u8], at: Size) -> NotHex {
  var line = 1, line_start: Size = 0
  for i, char in text[..at] {
    if char == '\n' or (char == '\r' and text.get(i + 1) != '\n') {
      line += 1
      line_start = i + 1
    }
  }

  NotHex { line, column: at - line_start + 1 }
}
