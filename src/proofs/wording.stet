part of wording

pub proof fn number_ends_in_four(number: Int) {
  require number >= 10_000
  claim number_text(number) == number_text(number / 10_000) + last_four(number % 10_000)

  number_ends_in_one(number / 10)
  number_ends_in_one(number / 100)
  number_ends_in_one(number / 1000)
}

pub proof fn number_ends_in_one(number: Int) {
  require number >= 0
  claim number_text(number)
    == if number < 10 { [digit(number, 1)] } else { number_text(number / 10) + [digit(number, 1)] }
}

// A number below 10,000 is its four digits without the leading zeros.
pub proof fn short_number_text(number: Int) {
  require 0 <= number < 10_000

  spec four = last_four(number)
  claim number_text(number)
    == four[
      if number < 10 { 3 } else if number < 100 { 2 } else if number < 1000 { 1 } else { 0 }..
    ]
  claim (four[0] == '0') == (number < 1000)
  claim if number < 1000 { (four[1] == '0') == (number < 100) }
  claim if number < 100 { (four[2] == '0') == (number < 10) }
  claim if number < 10 { (four[3] == '0') == (number == 0) }
}

pub proof fn track_texts_join(earlier: [Fix], later: [Fix], before: Int?) {
  decreases later.size
  claim track_text(earlier + later, before)
    == track_text(earlier, before) + track_text(later, last_number(earlier, before))

  if later.size > 0 {
    rest = later[..later.size - 1]
    track_texts_join(earlier, rest, before)
  }
}
