// Tests the markers of a piece sixteen at a time, one in each lane of a vector, and groups the
// records that pass into runs.
import masks
import ./piece { Piece, buffer_size }
import ./record { min_length, record_at, units_per_degree }
import ./runs { Run, add_run, is_suspect }
import ./scan { Markers }

const lanes = 16
type Row = [u32; lanes]

// The longest record that the lanes test. A longer one is tested by itself.
const max_short = 4 * lanes

// What's known of each marker, in the slot after the marker's own, so that slot 0 stands for "no
// record before this one". An end is 0 unless the marker starts a valid record.
pub type Columns { ends: List<u32> = [], sequences: List<u32> = [], times: List<u32> = [] }

pub fn Columns.new() -> Columns { Columns {} }

// Adds the runs of the valid records that start at these markers.
pub simd fn add_valid_runs(
  piece: Piece,
  markers: Markers,
  edit columns: Columns,
  edit runs: List<Run>,
) {
  count = markers.count
  columns.ends.grow_to(count + 2 * block, 0)
  columns.sequences.grow_to(count + 2 * block, 0)
  columns.times.grow_to(count + 2 * block, 0)
  for first in 0..count by lanes {
    test_markers(piece, markers.slots[first..first + lanes], edit columns, first + 1)
  }

  columns.ends[count + 1..count + 1 + block].fill(0)
  group(piece.base, markers, columns, edit runs)
}

// Fills in the columns for sixteen markers, from this slot on.
inline fn test_markers(piece: Piece, offsets: [u16], edit columns: Columns, slot: Size) {
  bytes = piece.bytes[..buffer_size]
  var words = [[u32(0); lanes]; lanes]
  for i in 0..lanes {
    at = Int(offsets[i])
    for k in 0..lanes { words[i][k] = bytes.load_le32(at + 4 * k) }
  }

  transpose(edit words)
  lengths = row_of(k => (words[0][k] >> 16) & 0xff)
  mismatches = checksum_mismatches(words, lengths)
  latitudes = field(words, 2)
  longitudes = field(words, 3)
  var ends = [u32(0); lanes]
  for k in 0..lanes {
    end = offsets[k] + lengths[k]
    is_valid = (mismatches[k] == 0)
      & (lengths[k] >= min_length)
      & (end <= piece.filled)
      & is_within(latitudes[k], 90)
      & is_within(longitudes[k], 180)
    ends[k] = if is_valid { end } else { 0 }
  }

  columns.ends[slot..slot + lanes].copy_from(ends)
  columns.sequences[slot..slot + lanes].copy_from(field(words, 0))
  columns.times[slot..slot + lanes].copy_from(field(words, 1))

  var long = u64(masks.bitmask_x16(k => lengths[k] > max_short))
  while long != 0 {
    k = masks.first_set_bit(long)
    long = masks.clear_first_set_bit(long)
    columns.ends[slot + k] =
      record_at(piece.held(), offsets[k]).map(record => u32(record.end())) else 0
  }
}

// Turns a row for each record into a row for each of their words.
inline fn transpose(edit rows: [Row; lanes]) {
  for _ in 0..4 {
    var next = [[u32(0); lanes]; lanes]
    for i in 0..lanes {
      (upper, lower, from) = (rows[i / 2], rows[i / 2 + 8], 8 * (i % 2))
      for k in 0..lanes {
        next[i][k] = if k % 2 == 0 { upper[from + k / 2] } else { lower[from + k / 2] }
      }
    }

    rows = next
  }
}

// The number that starts in the last byte of this word.
inline fn field(words: [Row; lanes], index: Int) -> Row {
  var row = [u32(0); lanes]
  for k in 0..lanes {
    row[k] = (words[index][k] >> 24) | (words[index + 1][k] <<% 8)
  }

  row
}

// Whether the bits, as a signed angle, are no more than this many degrees from zero.
inline fn is_within(bits: u32, degrees: u32) -> Bool {
  bits +% degrees * units_per_degree <= 2 * degrees * units_per_degree
}

// A CRC's register always ends at this value after a record and its matching checksum.
const residue: u32 = 0xdebb_20e3
const polynomial: u32 = 0xedb8_8320

fn after_word(register: u32) -> u32 {
  var bits = register
  for _ in 0..32 { bits = (bits >> 1) ^ ((bits & 1) * polynomial) }
  bits
}

// The one register that becomes the residue after this many bytes of zeros.
fn before_residue(bytes: Int) -> u32 {
  var bits = residue
  for _ in 0..8 * bytes {
    bits = (bits <<% 1) ^ ((bits >> 31) * ((polynomial <<% 1) | 1))
  }

  bits
}

// A word's effect on the register, four bits at a time, since a row holds 16 entries.
const word_tables = make_word_tables()

fn make_word_tables() -> [Row; 8] {
  var tables = [[u32(0); lanes]; 8]
  for part in 0..8 {
    tables[part] = row_of(bits => after_word(u32(bits) << (4 * part)))
  }

  tables
}

inline fn row_of(lane: fn(Int) -> u32) -> Row {
  var row = [u32(0); lanes]
  for k in 0..lanes { row[k] = lane(k) }
  row
}

// By a record's length modulo 4: its bytes in its last word, and the register with those mixed in.
const last_bytes: Row = row_of(length => ~u32(0) >> (8 * ((16 - length) % 4)))
const last_registers: Row = row_of(length => before_residue((length + 3) % 4 + 1))

// A lane is 0 just if its checksum matches, for lengths from `min_length` to `max_short`.
inline fn checksum_mismatches(words: [Row; lanes], lengths: Row) -> Row {
  var register = [~u32(0); lanes], last = [u32(0); lanes], kept = [u32(0); lanes]
  for k in 0..lanes { kept[k] = last_bytes[lengths[k] & 15] }
  for i in 0..lanes {
    if i == 14 and masks.bitmask_x16(k => lengths[k] > 56) == 0 { break }
    if i > 0 { register = after_words(register) }
    if 4 * i + 4 >= min_length {
      for k in 0..lanes {
        last[k] = if lengths[k] > u32(4 * i) {
          register[k] ^ (words[i][k] & kept[k])
        } else {
          last[k]
        }
      }
    }

    for k in 0..lanes { register[k] ^= words[i][k] }
  }

  for k in 0..lanes { last[k] ^= last_registers[lengths[k] & 15] }
  last
}

inline fn after_words(registers: Row) -> Row {
  var next = [u32(0); lanes]
  for part in 0..8 {
    table = word_tables[part]
    for k in 0..lanes { next[k] ^= table[(registers[k] >> (4 * part)) & 15] }
  }

  next
}

const block = 64

// Only the ends of a run cost anything, however many records it has.
inline fn group(base: Size, markers: Markers, columns: Columns, edit runs: List<Run>) {
  var first: Size = 0
  for at in 0..markers.count + 1 by block {
    offsets = markers.slots[at..at + block]
    ends = columns.ends[at..at + block + 1]
    sequences = columns.sequences[at..at + block + 1]
    times = columns.times[at..at + block + 1]

    // Bit k is set if marker k doesn't continue a run from the marker before it.
    var breaks = ~masks.bitmask_x64(
      k => (ends[k + 1] != 0)
        & (ends[k] != 0)
        & (ends[k] == offsets[k])
        & (sequences[k] +% 1 == sequences[k + 1])
        & (sequences[k + 1] != 0)
        & (times[k] < times[k + 1])
    )
    breaks &= ~u64(0) >> max(at + block - 1 - markers.count, 0)
    while breaks != 0 {
      next = at + masks.first_set_bit(breaks)
      breaks = masks.clear_first_set_bit(breaks)
      if columns.ends[next] != 0 {
        var run = run_of(base, markers, columns, first, next)
        if run.count > 1 and is_suspect(runs, run) {
          runs.push(run_of(base, markers, columns, first, first + 1))
          run = run_of(base, markers, columns, first + 1, next)
        }

        add_run(edit runs, run, base)
      }

      first = next
    }
  }
}

// The run of the markers from `first` up to `next`.
inline fn run_of(base: Size, markers: Markers, columns: Columns, first: Size, next: Size) -> Run {
  start = markers.slots[first]
  Run {
    start: base + start,
    size: u16(columns.ends[next] - start),
    count: u16(next - first),
    sequence: columns.sequences[first + 1],
    first_time: columns.times[first + 1],
    last_time: columns.times[next],
  }
}
