part of scan

// The positions of a mask's set bits, from the lowest.
spec fn set_bits(mask: u64) -> [Int] {
  decreases mask
  claim result.size == mask.count_ones() by { clearing_a_bit_counts_down(mask) }

  if mask == 0 { return [] }
  [masks.first_set_bit(mask)] + set_bits(masks.clear_first_set_bit(mask))
}

proof fn clearing_a_bit_counts_down(mask: u64) {
  claim mask.count_ones()
    == if mask == 0 { 0 } else { masks.clear_first_set_bit(mask).count_ones() + 1 } by bits
}

proof fn set_bits_are_in_order(mask: u64) {
  decreases mask

  spec bits = set_bits(mask)
  claim every i in 0..bits.size { has_bit(mask, bits[i]) }
  claim every j in 0..bits.size {
    every i in 0..j { bits[i] < bits[j] }
  }

  claim every k in 0..64 {
    if has_bit(mask, k) {
      any i in 0..bits.size { bits[i] == k }
    }
  }

  if mask != 0 {
    rest = set_bits(masks.clear_first_set_bit(mask))
    set_bits_are_in_order(masks.clear_first_set_bit(mask))
    prove bits[0] == masks.first_set_bit(mask)
    prove every i in 0..rest.size { bits[i + 1] == rest[i] }
  }
}

proof fn block_extends_markers(bytes: [u8], before: [u16], after: [u16], at: Int, mask: u64) {
  spec bits = set_bits(mask)

  require at >= 0, lists_markers(bytes, before, at)
  require every k in 0..64 { has_bit(mask, k) == is_marker_at(bytes, at + k) }
  require after.size == before.size + bits.size
  require every i in 0..before.size { after[i] == before[i] }
  require every i in 0..bits.size { after[before.size + i] == at + bits[i] }

  claim lists_markers(bytes, after, at + 64)

  set_bits_are_in_order(mask)
  prove every i in before.size..after.size { after[i] == at + bits[i - before.size] }
  prove every p in at..at + 64 { has_bit(mask, p - at) == is_marker_at(bytes, p) }
}
