part of cells

proof fn number_ends_in_eight(number: Int) {
  require number >= 100_000_000

  spec low = number % 100_000_000
  claim number_text(number)
    == number_text(number / 100_000_000) + last_four(low / 10_000) + last_four(low % 10_000)

  number_ends_in_four(number)
}

proof fn leading_zeros_are_dropped(number: Short, digits: u64, zeros: Int) {
  spec eight = last_four(number / 10_000) + last_four(number % 10_000)

  require spells(digits, eight)
  require zeros == ((digits ^ eight_zeros) | (u64(1) << 56)).trailing_zeros() / 8

  claim 0 <= zeros < 8 and spells(digits >> (8 * zeros), number_text(number))
  claim number_text(number).size == 8 - zeros

  prove 0 <= zeros < 8 by bits
  prove every k in 0..7 {
    if k < zeros { u8.wrap(digits >> (8 * k)) == '0' }
  } by bits

  prove zeros == 7 or u8.wrap(digits >> (8 * zeros)) != '0' by bits
  short_number_text(number / 10_000)
  short_number_text(number % 10_000)
  if number >= 10_000 { number_ends_in_four(number) }
  prove number_text(number) == eight[zeros..] by { cases zeros }
  prove spells(digits >> (8 * zeros), eight[zeros..]) by { cases zeros }
}
