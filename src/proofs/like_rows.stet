// Why a pattern with another record's digits in its marked places is that record's row.
part of like_rows

spec fn whole_part(units: Int) -> [u8] {
  claim result.size >= 1

  whole_text(units < 0, units.abs() / 10_000_000)
}

spec fn fraction_part(units: Int) -> Int { units.abs() % 10_000_000 }

spec fn is_spaced(layout: Layout) -> Bool {
  layout.offset >= 5
    and layout.sequence >= layout.offset + 6
    and layout.time == layout.sequence + 21
    and layout.latitude >= layout.time + 10
    and layout.longitude >= layout.latitude + 10
}

// One byte of a row, as far as the comma after its longitude.
spec fn row_byte(fix: Fix, layout: Layout, p: Int) -> u8 {
  opaque

  if p < layout.offset - 4 { return at_or_zero(number_text(fix.start / 10_000), p) }
  if p < layout.offset {
    return at_or_zero(last_four(fix.start % 10_000), p - layout.offset + 4)
  }

  if p == layout.offset { return ',' }
  if p < layout.sequence - 4 {
    return at_or_zero(number_text(fix.sequence / 10_000), p - layout.offset - 1)
  }

  if p < layout.sequence {
    return at_or_zero(last_four(fix.sequence % 10_000), p - layout.sequence + 4)
  }

  if p == layout.sequence { return ',' }
  if p < layout.time - 9 {
    return at_or_zero(date_text(fix.time / 86_400), p - layout.sequence - 1)
  }

  if p < layout.time - 1 {
    return at_or_zero(second_text(fix.time % 86_400), p - layout.time + 9)
  }

  if p == layout.time - 1 { return 'Z' }
  if p < layout.latitude {
    return angle_byte(fix.latitude, layout.time, layout.latitude, p)
  }

  if p < layout.longitude {
    return angle_byte(fix.longitude, layout.latitude, layout.longitude, p)
  }

  ','
}

spec fn angle_byte(units: Int, start: Int, end: Int, p: Int) -> u8 {
  if p == start { return ',' }
  if p < end - 8 { return at_or_zero(whole_part(units), p - start - 1) }
  if p == end - 8 { '.' } else { at_or_zero(fraction_text(fraction_part(units)), p - end + 7) }
}

spec fn at_or_zero(text: [u8], at: Int) -> u8 {
  if 0 <= at < text.size { text[at] } else { 0 }
}

proof fn layout_is_spaced(fix: Fix, layout: Layout) {
  require fix.start >= 10_000, fix.sequence >= 10_000, layout.is_of(fix)

  about is_spaced(layout), layout.is_of(fix)
  claim is_spaced(layout) and fix.text().size == layout.longitude

  number_ends_in_four(fix.start)
  number_ends_in_four(fix.sequence)
}

proof fn row_has_its_bytes(fix: Fix, layout: Layout, p: Int) {
  require fix.start >= 10_000, fix.sequence >= 10_000, layout.is_of(fix), 0 <= p <= layout.longitude
  claim fix.text().size == layout.longitude and (fix.text() + [','])[p] == row_byte(fix, layout, p)

  number_ends_in_four(fix.start)
}

// Where one of a number's four digits comes out among a record's 32.
spec fn pick_of(number: Number, digit_index: Int) -> Int {
  8 * (Int(number) / 2) + 2 * (Int(number) % 2) + 4 * (digit_index / 2) + digit_index % 2
}

// Which of a record's digits goes in this place of its row.
spec fn pick_at(layout: Layout, p: Int) -> Int {
  if layout.offset - 4 <= p < layout.offset { return pick_of(:offset, p - layout.offset + 4) }
  if layout.sequence - 4 <= p < layout.sequence {
    return pick_of(:sequence, p - layout.sequence + 4)
  }

  if layout.time - 9 <= p < layout.time - 7 {
    return pick_of(:hour_and_minute, p - layout.time + 9)
  }

  if layout.time - 6 <= p < layout.time - 4 {
    return pick_of(:hour_and_minute, p - layout.time + 8)
  }

  if layout.time - 3 <= p < layout.time - 1 {
    return pick_of(:second_and_missing, p - layout.time + 3)
  }

  if layout.latitude - 7 <= p < layout.latitude - 4 {
    return pick_of(:latitude_high, p - layout.latitude + 8)
  }

  if layout.latitude - 4 <= p < layout.latitude {
    return pick_of(:latitude_low, p - layout.latitude + 4)
  }

  if layout.longitude - 7 <= p < layout.longitude - 4 {
    return pick_of(:longitude_high, p - layout.longitude + 8)
  }

  if layout.longitude - 4 <= p < layout.longitude {
    return pick_of(:longitude_low, p - layout.longitude + 4)
  }

  if p == layout.longitude + 1 { pick_of(:second_and_missing, 3) } else { no_digit }
}

// Whether a pattern's arrays have the model's row, with its marked places set to '0'.
spec fn are_marked(
  head: [u8; head_room],
  tail: [u8; tail_room],
  picks: [u8; tail_room],
  layout: Layout,
  model: Fix,
) -> Bool {
  from = layout.offset - 4
  (every p in 0..min(from, head_room) { head[p] == row_byte(model, layout, p) })
    and every k in 0..min(layout.longitude + 3 - from, tail_room) {
      picks[k] == pick_at(layout, from + k) and tail[k] == blank_byte(model, layout, from + k)
    }
}

spec fn blank_byte(model: Fix, layout: Layout, p: Int) -> u8 {
  if p == layout.longitude + 2 { return '\n' }
  if pick_at(layout, p) == no_digit { row_byte(model, layout, p) } else { '0' }
}

spec fn number_before(fixes: [Fix], before: Int, k: Int) -> Int {
  if 0 < k <= fixes.size { fixes[k - 1].sequence } else { before }
}

spec fn pair_of(first: Int, second: Int) -> Int { first + 0x1_0000 * second }

spec fn column(pairs: [Row; 4], k: Int) -> Pairs {
  require 0 <= k < lanes

  (pairs[0][k], pairs[1][k], pairs[2][k], pairs[3][k])
}

spec fn has_same_degree(units: Int, other: Int) -> Bool {
  (units < 0) == (other < 0) and units.abs() / 10_000_000 == other.abs() / 10_000_000
}

// Whether a record's row is like the model's, and these are the numbers for its marked places.
spec fn has_numbers(pairs: Pairs, model: Fix, fix: Fix, before: Int) -> Bool {
  opaque

  (second, missing) = (fix.time % 86_400, (fix.sequence - before - 1).floor_mod(1 << 32))
  (north, east) = (fraction_part(fix.latitude), fraction_part(fix.longitude))
  fix.start / 10_000 == model.start / 10_000
    and fix.sequence / 10_000 == model.sequence / 10_000
    and fix.time >= 0
    and fix.time / 86_400 == model.time / 86_400
    and has_same_degree(fix.latitude, model.latitude)
    and has_same_degree(fix.longitude, model.longitude)
    and missing < 10
    and pairs.0 == pair_of(fix.start % 10_000, fix.sequence % 10_000)
    and pairs.1 == pair_of(second / 3600 * 100 + second / 60 % 60, second % 60 * 100 + missing)
    and pairs.2 == pair_of(north / 10_000, north % 10_000)
    and pairs.3 == pair_of(east / 10_000, east % 10_000)
}

proof fn fraction_is_of_the_degree(degree: Degree, model: i32, bits: u32, fraction: u32) {
  require degree.is_of(model), Int(model).abs() <= 1_800_000_000
  require fraction == degree.fraction(bits), fraction < units_per_degree
  claim has_same_degree(signed(bits), model) and fraction_part(signed(bits)) == fraction

  prove (bits >= 1 << 31) == (model < 0)
  prove fraction == (bits ^ degree.sign) -% degree.sign -% degree.distance
  prove signed(bits).abs() == degree.distance + fraction
}

spec fn has_four_records(row: Row, bytes: [u8], offsets: [u16], first: Int, count: Int) -> Bool {
  require 0 <= first <= offsets.size - 4, count <= lanes

  every k in 0..count {
    row[k] == number_at(bytes, offsets[first + k / 4] + 3 + 4 * (k % 4))
  }
}

// A row's byte, or its 16-bit number, with this index.
spec fn byte_of(row: Row, index: Int) -> u8 {
  require 0 <= index < 64

  u8.wrap(row[index / 4] >> (8 * (index % 4)))
}

spec fn half_of(row: Row, index: Int) -> Int {
  require 0 <= index < 32

  if index % 2 == 0 { row[index / 2] % 0x1_0000 } else { row[index / 2] / 0x1_0000 }
}

// Whether these are the number's digits, if it has no more than four.
spec fn is_spread(number: Int, thousands: u8, hundreds: u8, tens: u8, ones: u8) -> Bool {
  number >= 10_000
    or (digit(number, 1000) == '0' + thousands
      and digit(number, 100) == '0' + hundreds
      and digit(number, 10) == '0' + tens
      and digit(number, 1) == '0' + ones)
}

spec fn are_digits(first: Row, last: Row, pairs: Row) -> Bool {
  every j in 0..32 {
    is_spread(
      half_of(pairs, j),
      byte_of(first, 2 * j),
      byte_of(first, 2 * j + 1),
      byte_of(last, 2 * j),
      byte_of(last, 2 * j + 1),
    )
  }
}

// The pattern's row, with the digits in one half of this vector.
spec fn Pattern.filled(self, digits: Row, half: Int) -> [u8] {
  opaque

  require 0 <= half < 2
  claim result.size == @row_size
  claim every p in 0..result.size { result[p] == @filled_byte(digits, half, p) }

  range_list(0, @row_size).map(p => @filled_byte(digits, half, p))
}

spec fn Pattern.filled_byte(self, digits: Row, half: Int, p: Int) -> u8 {
  require 0 <= half < 2

  k = p - @head_size
  if k < 0 { return at_or_zero(@head, p) }
  if k >= tail_room { return 0 }
  @tail[k] +% byte_of(digits, (@picks[k] +% u8(32 * half)) & 63)
}

// Whether one half of this vector has the digits of this number.
spec fn has_number(digits: Row, half: Int, number: Number, value: Int) -> Bool {
  require 0 <= half < 2

  at = 32 * half + pick_of(number, 0)
  0 <= value < 10_000
    and is_spread(
      value,
      byte_of(digits, at),
      byte_of(digits, at + 1),
      byte_of(digits, at + 4),
      byte_of(digits, at + 5),
    )
}

spec fn has_digits(digits: Row, half: Int, fix: Fix, missing: Int) -> Bool {
  require 0 <= half < 2

  second = fix.time % 86_400
  (north, east) = (fraction_part(fix.latitude), fraction_part(fix.longitude))
  has_number(digits, half, :offset, fix.start % 10_000)
    and has_number(digits, half, :sequence, fix.sequence % 10_000)
    and has_number(digits, half, :hour_and_minute, second / 3600 * 100 + second / 60 % 60)
    and has_number(digits, half, :second_and_missing, second % 60 * 100 + missing)
    and has_number(digits, half, :latitude_high, north / 10_000)
    and has_number(digits, half, :latitude_low, north % 10_000)
    and has_number(digits, half, :longitude_high, east / 10_000)
    and has_number(digits, half, :longitude_low, east % 10_000)
}

// Whether the vectors have the digits of these pairs, with two records in each vector.
spec fn are_by_record(digits: [Row; 8], spread: [Row; 8], pairs: [Row; 4]) -> Bool {
  (every n in 0..4 { are_digits(spread[2 * n], spread[2 * n + 1], pairs[n]) })
    and every i in 0..lanes {
      every word in 0..8 { digits[i / 2][8 * (i % 2) + word] == spread[word][i] }
    }
}

proof fn number_has_its_digits(
  digits: [Row; 8],
  spread: [Row; 8],
  pairs: [Row; 4],
  i: Int,
  number: Number,
) {
  require are_by_record(digits, spread, pairs), 0 <= i < lanes

  spec n = Int(number) / 2
  spec j = 2 * i + Int(number) % 2
  claim half_of(pairs[n], j) >= 10_000
    or has_number(digits[i / 2], i % 2, number, half_of(pairs[n], j))
}

proof fn two_numbers_share_digits(high: Int, low: Int) {
  require 0 <= high < 100, 0 <= low < 100

  spec both = high * 100 + low
  claim digit(both, 1000) == digit(high, 10) and digit(both, 100) == digit(high, 1)
  claim digit(both, 10) == digit(low, 10) and digit(both, 1) == digit(low, 1)
  claim if low < 10 { digit(low, 10) == '0' }
}

// The byte that a like row has in this place.
spec fn like_byte(fix: Fix, layout: Layout, missing: Int, p: Int) -> u8 {
  if p == layout.longitude + 2 { return '\n' }
  if p == layout.longitude + 1 { digit(missing, 1) } else { row_byte(fix, layout, p) }
}

// A marked place gets the record's own digit.
proof fn marked_place_is_filled(
  digits: Row,
  half: Int,
  fix: Fix,
  layout: Layout,
  missing: Int,
  p: Int,
) {
  require 0 <= half < 2,
    0 <= missing < 10,
    fix.time >= 0,
    is_spaced(layout),
    has_digits(digits, half, fix, missing)

  spec pick = pick_at(layout, p)
  claim 0 <= pick < 32
  claim if pick == no_digit {
    byte_of(digits, 32 * half + pick) == 0
  } else {
    '0' + byte_of(digits, 32 * half + pick) == like_byte(fix, layout, missing, p)
  }

  second = fix.time % 86_400
  two_numbers_share_digits(second / 3600, second / 60 % 60)
  two_numbers_share_digits(second % 60, missing)
  unfold row_byte(fix, layout, p)
  unfold second_text(second)
  unfold fraction_text(fraction_part(fix.latitude))
  unfold fraction_text(fraction_part(fix.longitude))
}

proof fn unmarked_place_is_the_same(
  pairs: Pairs,
  model: Fix,
  fix: Fix,
  before: Int,
  layout: Layout,
  p: Int,
) {
  require has_numbers(pairs, model, fix, before), is_spaced(layout), pick_at(layout, p) == no_digit
  claim row_byte(fix, layout, p) == row_byte(model, layout, p)
}

proof fn like_row_has_the_layout(pairs: Pairs, model: Fix, fix: Fix, before: Int, layout: Layout) {
  require has_numbers(pairs, model, fix, before),
    layout.is_of(model),
    model.start >= 10_000,
    model.sequence >= 10_000
  claim fix.start >= 10_000 and fix.sequence >= 10_000 and fix.time >= 0 and layout.is_of(fix)
  claim (fix.sequence - before - 1).floor_mod(1 << 32) < 10
}

proof fn lane_has_its_digits(
  digits: [Row; 8],
  spread: [Row; 8],
  pairs: [Row; 4],
  i: Int,
  model: Fix,
  fix: Fix,
  before: Int,
) {
  require are_by_record(digits, spread, pairs), 0 <= i < lanes, fix.start >= 0, fix.sequence >= 0
  require has_numbers(column(pairs, i), model, fix, before)
  claim has_digits(digits[i / 2], i % 2, fix, (fix.sequence - before - 1).floor_mod(1 << 32))

  number_has_its_digits(digits, spread, pairs, i, :offset)
  number_has_its_digits(digits, spread, pairs, i, :sequence)
  number_has_its_digits(digits, spread, pairs, i, :hour_and_minute)
  number_has_its_digits(digits, spread, pairs, i, :second_and_missing)
  number_has_its_digits(digits, spread, pairs, i, :latitude_high)
  number_has_its_digits(digits, spread, pairs, i, :latitude_low)
  number_has_its_digits(digits, spread, pairs, i, :longitude_high)
  number_has_its_digits(digits, spread, pairs, i, :longitude_low)
}

proof fn lane_makes_its_row(
  pattern: Pattern,
  digits: [Row; 8],
  spread: [Row; 8],
  pairs: [Row; 4],
  i: Int,
  fix: Fix,
  before: Int,
) {
  spec model = Fix.of(pattern.model)

  require are_by_record(digits, spread, pairs),
    0 <= i < lanes,
    has_numbers(column(pairs, i), model, fix, before)

  claim pattern.filled(digits[i / 2], i % 2) == track_row(fix, before)

  layout: Layout = pattern.layout
  missing = (fix.sequence - before - 1).floor_mod(1 << 32)
  like_row_has_the_layout(column(pairs, i), model, fix, before, layout)
  layout_is_spaced(fix, layout)
  lane_has_its_digits(digits, spread, pairs, i, model, fix, before)
  prove every p in 0..layout.longitude + 3 {
    pattern.filled_byte(digits[i / 2], i % 2, p) == like_byte(fix, layout, missing, p)
  } by {
    marked_place_is_filled(digits[i / 2], i % 2, fix, layout, missing, p)
    if pick_at(layout, p) == no_digit {
      unmarked_place_is_the_same(column(pairs, i), model, fix, before, layout, p)
    }
  }

  number_ends_in_one(missing)
  prove every p in 0..layout.longitude + 3 {
    track_row(fix, before)[p] == like_byte(fix, layout, missing, p)
  } by {
    if p <= layout.longitude { row_has_its_bytes(fix, layout, p) }
  }
}
