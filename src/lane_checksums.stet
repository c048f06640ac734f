// Tests the checksums of sixteen records at once, one in each lane of a vector.
part proofs/lane_checksums

import crc { Crc }
import masks
import ./record { has_matching_checksum, min_length, number_at }

pub const lanes = 16
pub type Row = [u32; lanes]

// The longest record that the lanes test. A longer one is tested by itself.
pub const max_short = 4 * lanes

pub inline fn row_of(lane: fn(Int) -> u32) -> Row {
  var row = [u32(0); lanes]
  for k in 0..lanes { row[k] = lane(k) }
  row
}

// A CRC's register always ends at this value after a record and its matching checksum.
const residue: u32 = 0xdebb_20e3
const polynomial: u32 = 0xedb8_8320

fn after_word(register: u32) -> u32 {
  claim result == shifted(register, 32)

  var bits = register
  for i in 0..32 {
    invariant bits == shifted(register, i)

    bits = (bits >> 1) ^ ((bits & 1) * polynomial)
  }

  bits
}

// The one register that becomes the residue after this many bytes of zeros.
fn before_residue(bytes: Int) -> u32 {
  var bits = residue
  for _ in 0..8 * bytes {
    bits = (bits <<% 1) ^ ((bits >> 31) * ((polynomial <<% 1) | 1))
  }

  bits
}

// A word's effect on the register, four bits at a time, since a row holds 16 entries.
const word_tables = make_word_tables()

fn make_word_tables() -> [Row; 8] {
  var tables = [[u32(0); lanes]; 8]
  for part in 0..8 {
    tables[part] = row_of(bits => after_word(u32(bits) << (4 * part)))
  }

  tables
}

// By a record's length modulo 4: its bytes in its last word, and the register with those mixed in.
const last_bytes: Row = row_of(length => ~u32(0) >> (8 * ((16 - length) % 4)))
const last_registers: Row = row_of(length => before_residue((length + 3) % 4 + 1))

// Whether lane `k` has the sixteen words from this offset on.
pub spec fn is_in_lane(words: [Row; lanes], k: Int, bytes: [u8], at: Int) -> Bool {
  0 <= k < lanes
    and 0 <= at <= bytes.size - max_short
    and every i in 0..lanes { words[i][k] == number_at(bytes, at + 4 * i) }
}

// A lane is 0 just if its checksum matches, for lengths from `min_length` to `max_short`. The words
// are those at these offsets of these bytes.
pub inline fn checksum_mismatches(
  words: [Row; lanes],
  lengths: Row,
  bytes: ProofOnly<List<u8>>,
  offsets: ProofOnly<List<u16>>,
) -> Row {
  proved require offsets.size == lanes
  proved require every k in 0..lanes { is_in_lane(words, k, bytes, offsets[k]) }
  claim every k in 0..lanes {
    if min_length <= lengths[k] <= max_short {
      (result[k] == 0) == has_matching_checksum(bytes, offsets[k], lengths[k])
    }
  }

  var last = last_words(words, lengths)
  prove every k in 0..lanes {
    if min_length <= lengths[k] <= max_short {
      ((last[k] ^ last_registers[lengths[k] & 15]) == 0)
        == has_matching_checksum(bytes, offsets[k], lengths[k])
    }
  } by {
    last_word_decides(words, k, lengths[k], bytes, offsets[k])
  }

  for k in 0..lanes { last[k] ^= last_registers[lengths[k] & 15] }
  last
}

// Each lane's register just before its record's last word, with that word's bytes mixed in.
inline fn last_words(words: [Row; lanes], lengths: Row) -> Row {
  claim every k in 0..lanes {
    if min_length <= lengths[k] <= max_short {
      result[k] == mixed(words, k, (lengths[k] - 1) / 4, last_bytes[lengths[k] & 15])
    }
  }

  var register = [~u32(0); lanes], last = [u32(0); lanes], kept = [u32(0); lanes]
  for k in 0..lanes { kept[k] = last_bytes[lengths[k] & 15] }
  for i in 0..lanes {
    invariant every k in 0..lanes {
      register[k]
        == if i == 0 { ~u32(0) } else { register_before(words, k, i - 1) ^ words[i - 1][k] }
    }

    invariant every k in 0..lanes {
      if i > 5 and min_length <= lengths[k] {
        last[k] == mixed(words, k, min((lengths[k] - 1) / 4, i - 1), kept[k])
      }
    }

    if i == 14 and masks.bitmask_x16(k => lengths[k] > 56) == 0 { break }
    if i > 0 { register = after_words(register) }
    if 4 * i + 4 >= min_length {
      for k in 0..lanes {
        last[k] = if lengths[k] > u32(4 * i) {
          register[k] ^ (words[i][k] & kept[k])
        } else {
          last[k]
        }
      }
    }

    for k in 0..lanes { register[k] ^= words[i][k] }
  }

  last
}

inline fn after_words(registers: Row) -> Row {
  claim every k in 0..lanes { result[k] == shifted(registers[k], 32) }

  var next = [u32(0); lanes]
  for part in 0..8 {
    invariant every k in 0..lanes { next[k] == from_tables(registers[k], part) }

    table = word_tables[part]
    for k in 0..lanes { next[k] ^= table[(registers[k] >> (4 * part)) & 15] }
  }

  prove every k in 0..lanes { next[k] == shifted(registers[k], 32) } by {
    tables_shift_a_word(registers[k], 8)
  }

  next
}
