part of scan

// The positions of a mask's set bits, from the lowest.
spec fn set_bits(mask: u64) -> [Int] {
  decreases mask
  claim result.size == mask.count_ones() by { clearing_a_bit_counts_down(mask) }

  if mask == 0 { return [] }
  [masks.first_set_bit(mask)] + set_bits(masks.clear_first_set_bit(mask))
}

proof fn clearing_a_bit_counts_down(mask: u64) {
  claim mask.count_ones()
    == if mask == 0 { 0 } else { masks.clear_first_set_bit(mask).count_ones() + 1 } by bits
}

proof fn set_bits_are_in_order(mask: u64) {
  decreases mask

  spec bits = set_bits(mask)
  claim every i in 0..bits.size { has_bit(mask, bits[i]) }
  claim every j in 0..bits.size {
    every i in 0..j { bits[i] < bits[j] }
  }

  claim every k in 0..64 {
    if has_bit(mask, k) {
      any i in 0..bits.size { bits[i] == k }
    }
  }

  if mask != 0 {
    rest = set_bits(masks.clear_first_set_bit(mask))
    set_bits_are_in_order(masks.clear_first_set_bit(mask))
    prove bits[0] == masks.first_set_bit(mask)
    prove every i in 0..rest.size { bits[i + 1] == rest[i] }
  }
}

proof fn block_extends_markers(bytes: [u8], before: [u16], after: [u16], at: Int, mask: u64) {
  spec bits = set_bits(mask)

  require at >= 0, lists_markers(bytes, before, at)
  require every k in 0..64 { has_bit(mask, k) == is_marker_at(bytes, at + k) }
  require after.size == before.size + bits.size
  require every i in 0..before.size { after[i] == before[i] }
  require every i in 0..bits.size { after[before.size + i] == at + bits[i] }

  claim lists_markers(bytes, after, at + 64)

  set_bits_are_in_order(mask)
  prove every i in before.size..after.size { after[i] == at + bits[i - before.size] }
  prove every p in at..at + 64 { has_bit(mask, p - at) == is_marker_at(bytes, p) }
}

proof fn blank_has_a_word(bytes: [u8], start: Int, word: Int) {
  require 0 <= start <= word <= start + 4, word + 4 <= bytes.size
  claim if is_blank_at(bytes, start) { bytes[word..word + 4].load_le32(0) == 0xffff_ffff }
}

// Whether `firsts` and `lasts` have the two ends of each run of set bits from bit `from` on, and no
// run spans that point.
spec fn has_edges_from(mask: u64, firsts: u64, lasts: u64, from: Int) -> Bool {
  0 <= from <= 64
    and not (has_bit(mask, from - 1) and has_bit(mask, from))
    and (every k in 0..64 {
      has_bit(firsts, k) == (k >= from and has_bit(mask, k) and not has_bit(mask, k - 1))
    })
    and (every k in 0..64 {
      has_bit(lasts, k) == (k >= from and has_bit(mask, k) and not has_bit(mask, k + 1))
    })
}

proof fn next_edges_pair_up(mask: u64, firsts: u64, lasts: u64, from: Int) {
  require has_edges_from(mask, firsts, lasts, from)

  spec first = masks.first_set_bit(firsts)
  spec last = masks.first_set_bit(lasts)
  claim every k in from..first { not has_bit(mask, k) }
  claim if firsts != 0 {
    from <= first <= last < 64
      and (every k in first..last + 1 { has_bit(mask, k) })
      and has_edges_from(
        mask,
        masks.clear_first_set_bit(firsts),
        masks.clear_first_set_bit(lasts),
        last + 1,
      )
  }

  prove every k in from..first { not has_bit(mask, k) }
  if firsts != 0 {
    prove first <= last
    prove every k in first..last + 1 { has_bit(mask, k) }
  }
}
