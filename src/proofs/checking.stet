part of checking

proof fn length_is_in_first_word(bytes: [u8], at: Int, word: u32) {
  require word == number_at(bytes, at)
  claim (word >> 16) & 0xff == length_at(bytes, at) by { unfold number_at(bytes, at) }
}

proof fn field_is_a_number(words: [Row; lanes], k: Int, bytes: [u8], at: Int, index: Int) {
  require is_in_lane(words, k, bytes, at), 0 <= index < 4
  claim (words[index][k] >> 24) | (words[index + 1][k] <<% 8)
      == number_at(bytes, at + 3 + 4 * index) by {
    unfold number_at(bytes, at + 4 * index)
    unfold number_at(bytes, at + 4 * (index + 1))
    unfold number_at(bytes, at + 3 + 4 * index)
  }
}

// What a buffer has after the bytes that it holds makes no difference to a record that ends in
// them.
proof fn held_bytes_decide(buffer: [u8], held: [u8], at: Int) {
  require held.size <= buffer.size, held == buffer[..held.size], at >= 0

  spec length = length_at(buffer, at)
  claim if is_marker_at(held, at) {
    is_record_at(held, at)
      == (23 <= length <= held.size - at
        and has_matching_checksum(buffer, at, length)
        and latitude_at(buffer, at).abs() <= 900_000_000
        and longitude_at(buffer, at).abs() <= 1_800_000_000)
  }

  claim if is_record_at(held, at) {
    length_at(held, at) == length
      and sequence_at(held, at) == sequence_at(buffer, at)
      and time_at(held, at) == time_at(buffer, at)
  }

  unfold is_record_at(held, at)
  prove every i in 0..held.size - 3 { number_at(held, i) == number_at(buffer, i) }
  prove if 4 <= length <= held.size - at {
    held[at..at + length - 4] == buffer[at..at + length - 4]
  }
}
