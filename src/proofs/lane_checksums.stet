// Why a CRC that's worked out a word at a time, and compared with a residue, is std's CRC-32.
part of lane_checksums

spec fn shifted(register: u32, bits: Int) -> u32 { Crc.shift_bits(register, polynomial, bits) }

// The register after this many bytes of a record.
spec fn register_after(record: [u8], count: Int) -> u32 {
  require count <= record.size

  Crc.register_after(~u32(0), polynomial, record, count)
}

// A lane's register before its word `i`.
spec fn register_before(words: [Row; lanes], k: Int, i: Int) -> u32 {
  require 0 <= k < lanes, i <= lanes
  decreases i

  if i <= 0 {
    ~u32(0)
  } else {
    shifted(register_before(words, k, i - 1) ^ words[i - 1][k], 32)
  }
}

spec fn mixed(words: [Row; lanes], k: Int, i: Int, kept: u32) -> u32 {
  require 0 <= k < lanes, 0 <= i < lanes

  register_before(words, k, i) ^ (words[i][k] & kept)
}

// What the tables give for the register's lowest parts.
spec fn from_tables(register: u32, parts: Int) -> u32 {
  require parts <= 8
  decreases parts

  if parts <= 0 { return 0 }
  from_tables(register, parts - 1) ^ word_tables[parts - 1][(register >> (4 * (parts - 1))) & 15]
}

spec fn low_bits(word: u32, count: Int) -> u32 {
  require 0 <= count <= 32

  if count == 0 { 0 } else { word & (~u32(0) >> (32 - count)) }
}

proof fn table_entry_is_shifted(part: Int, bits: u32) {
  require 0 <= part < 8, bits < 16
  claim word_tables[part][bits] == shifted(bits <<% (4 * part), 32)
}

proof fn tables_shift_a_word(register: u32, parts: Int) {
  require 0 <= parts <= 8
  decreases parts
  claim from_tables(register, parts) == shifted(low_bits(register, 4 * parts), 32)

  if parts == 0 {} else {
    part = parts - 1
    bits = (register >> (4 * part)) & 15
    tables_shift_a_word(register, part)
    table_entry_is_shifted(part, bits)
    prove low_bits(register, 4 * parts) == low_bits(register, 4 * part) ^ (bits <<% (4 * part))

    crc.shift_bits_xor(low_bits(register, 4 * part), bits <<% (4 * part), polynomial, 32)
  }
}

proof fn shifting_loses_nothing(a: u32, b: u32, bits: Int) {
  require shifted(a, bits) == shifted(b, bits)
  decreases bits
  claim a == b

  if bits > 0 {
    one_shift_loses_nothing(shifted(a, bits - 1), shifted(b, bits - 1))
    shifting_loses_nothing(a, b, bits - 1)
  }
}

proof fn one_shift_loses_nothing(a: u32, b: u32) {
  claim if Crc.shift_one_bit(a, polynomial) == Crc.shift_one_bit(b, polynomial) { a == b } by bits
}

// A byte can be mixed in early, above those before it, since it only moves down while they're
// shifted out.
proof fn early_byte_moves_down(register: u32, byte: u8, bytes_before: Int) {
  require 0 <= bytes_before <= 3
  decreases bytes_before
  claim shifted(register ^ (u32(byte) <<% (8 * bytes_before)), 8 * bytes_before)
    == shifted(register, 8 * bytes_before) ^ u32(byte)

  if bytes_before > 0 {
    (high, lower) = (u32(byte) <<% (8 * bytes_before), u32(byte) <<% (8 * (bytes_before - 1)))
    prove high & 0xffff_ff00 == high and high >> 8 == lower
    crc.shift_byte_splits(high, polynomial)
    crc.shift_bits_xor(register, high, polynomial, 8)
    early_byte_moves_down(shifted(register, 8), byte, bytes_before - 1)
    crc.shift_bits_add(register ^ high, polynomial, 8, 8 * (bytes_before - 1))
    crc.shift_bits_add(register, polynomial, 8, 8 * (bytes_before - 1))
  }
}

proof fn word_has_its_bytes(word: u32, bytes: [u8], at: Int, i: Int) {
  require 0 <= at <= bytes.size - 4, word == number_at(bytes, at), 0 <= i < 4
  claim low_bits(word, 8 * (i + 1)) == low_bits(word, 8 * i) ^ (u32(bytes[at + i]) <<% (8 * i))
}

// Feeding up to four bytes one at a time is the same as mixing them in together.
proof fn bytes_feed_as_a_word(record: [u8], at: Int, word: u32, count: Int) {
  require 0 <= at <= record.size - 4, word == number_at(record, at), 0 <= count <= 4
  decreases count
  claim register_after(record, at + count)
    == shifted(register_after(record, at) ^ low_bits(word, 8 * count), 8 * count)

  if count > 0 {
    i = count - 1
    (register, byte) = (register_after(record, at), record[at + i])
    before = register ^ low_bits(word, 8 * i)
    after = register ^ low_bits(word, 8 * count)
    bytes_feed_as_a_word(record, at, word, i)
    word_has_its_bytes(word, record, at, i)
    prove after == before ^ (u32(byte) <<% (8 * i))
    early_byte_moves_down(before, byte, i)
    crc.shift_bits_add(after, polynomial, 8 * i, 8)
  }
}

proof fn lane_follows_its_record(words: [Row; lanes], k: Int, record: [u8], i: Int) {
  require is_in_lane(words, k, record, 0), 0 <= i < lanes
  decreases i
  claim register_before(words, k, i) == register_after(record, 4 * i)

  if i > 0 {
    lane_follows_its_record(words, k, record, i - 1)
    bytes_feed_as_a_word(record, 4 * (i - 1), words[i - 1][k], 4)
  }
}

proof fn residue_shows_a_match(record: [u8], length: Int) {
  require 4 <= length <= record.size
  claim (register_after(record, length) == residue) == has_matching_checksum(record, 0, length)

  (register, stored) = (register_after(record, length - 4), u32(number_at(record, length - 4)))
  bytes_feed_as_a_word(record, length - 4, stored, 4)
  crc.register_after_prefix(~u32(0), polynomial, record, length - 4, length - 4)

  // A CRC is its register with every bit flipped.
  prove crc.crc32_of(0, record[..length - 4]) == ~register

  // A matching checksum sets every bit of the register, and the residue is what that becomes.
  prove shifted(~u32(0), 32) == residue
  prove (stored == ~register) == (register ^ stored == ~u32(0))
  if register_after(record, length) == residue {
    shifting_loses_nothing(register ^ stored, ~u32(0), 32)
  }
}

proof fn last_tables_are_right(length: u32) {
  require 1 <= length <= max_short

  spec count = (length - 1) % 4 + 1
  claim last_bytes[length & 15] == low_bits(~u32(0), 8 * count)
  claim shifted(last_registers[length & 15], 8 * count) == residue
}

proof fn last_word_decides(words: [Row; lanes], k: Int, length: u32, bytes: [u8], at: Int) {
  require is_in_lane(words, k, bytes, at), 4 <= length <= max_short

  spec last = mixed(words, k, (length - 1) / 4, last_bytes[length & 15])
  claim (last ^ last_registers[length & 15] == 0) == has_matching_checksum(bytes, at, length)

  (record, i, count) = (bytes[at..], (length - 1) / 4, (length - 1) % 4 + 1)
  prove every j in 0..record.size - 3 { number_at(record, j) == number_at(bytes, at + j) }
  lane_follows_its_record(words, k, record, i)
  bytes_feed_as_a_word(record, 4 * i, words[i][k], count)
  last_tables_are_right(length)
  prove words[i][k] & last_bytes[length & 15] == low_bits(words[i][k], 8 * count)
  prove register_after(record, length) == shifted(last, 8 * count)
  residue_shows_a_match(record, length)
  if shifted(last, 8 * count) == residue {
    shifting_loses_nothing(last, last_registers[length & 15], 8 * count)
  }
}
