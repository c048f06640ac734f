// Tests the markers of a piece sixteen at a time, one in each lane of a vector, and groups the
// records that pass into runs.
part proofs/checking

import masks
import ./lane_checksums { Row, checksum_mismatches, is_in_lane, lanes, max_short, row_of }
import ./piece { Piece, buffer_size, piece_decides }
import ./record {
  has_matching_checksum, is_marker_at, is_record_at, latitude_at, length_at, longitude_at,
  min_length, no_record_starts, number_at, record_at, record_starts, record_starts_split,
  sequence_at, signed, time_at, units_per_degree,
}
import ./runs { Run, add_run, are_stored, is_suspect, lists_records, starts_of }
import ./scan { Markers, lists_markers }

// What's known of each marker, in the slot after the marker's own, so that slot 0 stands for "no
// record before this one". An end is 0 unless the marker starts a valid record.
pub type Columns { ends: List<u32> = [], sequences: List<u32> = [], times: List<u32> = [] }

pub fn Columns.new() -> Columns { Columns {} }

// Adds the runs of the valid records that start at these markers.
pub simd fn add_valid_runs(
  piece: Piece,
  markers: Markers,
  edit columns: Columns,
  edit runs: List<Run>,
) {
  proved require markers.count <= markers.slots.size
  proved require lists_markers(piece.held(), markers.slots[..markers.count], piece.size)
  claim every memory: List<u8> {
    every from: Size {
      if piece.is_of(memory) and lists_records(memory, old runs, from, piece.base) {
        lists_records(memory, runs, from, piece.base + piece.size)
      }
    }
  }

  count = markers.count
  columns.ends.grow_to(count + 2 * block, 0)
  columns.sequences.grow_to(count + 2 * block, 0)
  columns.times.grow_to(count + 2 * block, 0)
  for first in 0..count by lanes {
    test_markers(piece, markers.slots[first..first + lanes], edit columns, first + 1)
  }

  columns.ends[0] = 0
  columns.ends[count + 1..count + 1 + block].fill(0)
  prove every memory: List<u8> {
    if piece.is_of(memory) { are_tested(memory, piece, markers, columns) }
  } by {
    columns_describe_memory(memory, piece, markers, columns)
  }

  group(piece, markers, columns, edit runs)
}

// Whether this slot is right about the marker at this offset, if there's one there.
spec fn Columns.describes(self, slot: Int, bytes: [u8], at: Int) -> Bool {
  0 <= slot < min(@ends.size, min(@sequences.size, @times.size))
    and (not is_marker_at(bytes, at) or @ends[slot] == end_at(bytes, at))
    and (not is_record_at(bytes, at)
      or (@sequences[slot] == sequence_at(bytes, at) and @times[slot] == time_at(bytes, at)))
}

// Where the record at this offset ends, or 0 if there isn't a whole one.
spec fn end_at(bytes: [u8], at: Int) -> Int {
  if is_record_at(bytes, at) { at + length_at(bytes, at) } else { 0 }
}

// Fills in the columns for sixteen markers, from this slot on.
inline fn test_markers(piece: Piece, offsets: [u16], edit columns: Columns, slot: Size) {
  proved require offsets.size == lanes
  claim every k in 0..lanes { columns.describes(slot + k, piece.held(), offsets[k]) }
  claim every i in 0..slot {
    columns.ends.get(i) == (old columns).ends.get(i)
      and columns.sequences.get(i) == (old columns).sequences.get(i)
      and columns.times.get(i) == (old columns).times.get(i)
  }

  words = words_at(piece, offsets)
  lengths = row_of(k => (words[0][k] >> 16) & 0xff)
  prove every k in 0..lanes { lengths[k] == length_at(piece.bytes, offsets[k]) } by {
    length_is_in_first_word(piece.bytes, offsets[k], words[0][k])
  }

  columns.ends[slot..slot + lanes].copy_from(short_ends(piece, offsets, words, lengths))
  columns.sequences[slot..slot + lanes].copy_from(field(words, 0))
  columns.times[slot..slot + lanes].copy_from(field(words, 1))
  test_long_records(piece, offsets, lengths, edit columns.ends[slot..slot + lanes])
  prove every k in 0..lanes { columns.describes(slot + k, piece.held(), offsets[k]) } by {
    field_is_a_number(words, k, piece.bytes, offsets[k], 0)
    field_is_a_number(words, k, piece.bytes, offsets[k], 1)
    held_bytes_decide(piece.bytes, piece.held(), offsets[k])
  }
}

// A row for each of the first sixteen words at these offsets.
inline fn words_at(piece: Piece, offsets: [u16]) -> [Row; lanes] {
  proved require offsets.size == lanes
  claim every k in 0..lanes { is_in_lane(result, k, piece.bytes, offsets[k]) }

  bytes = piece.bytes[..buffer_size]
  var words = [[u32(0); lanes]; lanes]
  for i in 0..lanes {
    invariant every j in 0..i {
      every k in 0..lanes { words[j][k] == number_at(bytes, offsets[j] + 4 * k) }
    }

    at = Int(offsets[i])
    for k in 0..lanes { words[i][k] = bytes.load_le32(at + 4 * k) }
  }

  transpose(edit words)
  words
}

// Gives each marker's end, unless its length is over `max_short`.
inline fn short_ends(piece: Piece, offsets: [u16], words: [Row; lanes], lengths: Row) -> Row {
  proved require offsets.size == lanes
  proved require every k in 0..lanes { is_in_lane(words, k, piece.bytes, offsets[k]) }
  proved require every k in 0..lanes { lengths[k] == length_at(piece.bytes, offsets[k]) }
  claim every k in 0..lanes {
    if is_marker_at(piece.held(), offsets[k]) and lengths[k] <= max_short {
      result[k] == end_at(piece.held(), offsets[k])
    }
  }

  mismatches = checksum_mismatches(words, lengths, proof_only(piece.bytes), proof_only(offsets))
  latitudes = field(words, 2)
  longitudes = field(words, 3)
  var ends = [u32(0); lanes]
  for k in 0..lanes {
    end = offsets[k] + lengths[k]
    is_valid = (mismatches[k] == 0)
      & (lengths[k] >= min_length)
      & (end <= piece.filled)
      & is_within(latitudes[k], 90)
      & is_within(longitudes[k], 180)
    ends[k] = if is_valid { end } else { 0 }
    proof {
      field_is_a_number(words, k, piece.bytes, offsets[k], 2)
      field_is_a_number(words, k, piece.bytes, offsets[k], 3)
      held_bytes_decide(piece.bytes, piece.held(), offsets[k])
    }
  }

  ends
}

// Gives the other markers their ends.
inline fn test_long_records(piece: Piece, offsets: [u16], lengths: Row, edit ends: [u32]) {
  proved require offsets.size == lanes and ends.size == lanes
  claim every k in 0..lanes {
    ends[k] == if lengths[k] > max_short { end_at(piece.held(), offsets[k]) } else { (old ends)[k] }
  }

  var long = u64(masks.bitmask_x16(k => lengths[k] > max_short))
  while long != 0 {
    invariant every k in 0..64 {
      if has_bit(long, k) { k < lanes and lengths[k] > max_short }
    }

    invariant every k in 0..lanes {
      is_tested = lengths[k] > max_short and not has_bit(long, k)
      ends[k] == if is_tested { end_at(piece.held(), offsets[k]) } else { (old ends)[k] }
    }

    k = masks.first_set_bit(long)
    long = masks.clear_first_set_bit(long)
    ends[k] = record_at(piece.held(), offsets[k]).map(record => u32(record.end())) else 0
  }
}

// Turns a row for each record into a row for each of their words.
inline fn transpose(edit rows: [Row; lanes]) {
  claim every i in 0..lanes {
    every k in 0..lanes { rows[i][k] == (old rows)[k][i] }
  }

  for _ in 0..4 {
    var next = [[u32(0); lanes]; lanes]
    for i in 0..lanes {
      (upper, lower, from) = (rows[i / 2], rows[i / 2 + 8], 8 * (i % 2))
      for k in 0..lanes {
        next[i][k] = if k % 2 == 0 { upper[from + k / 2] } else { lower[from + k / 2] }
      }
    }

    rows = next
  }
}

// The number that starts in the last byte of this word.
inline fn field(words: [Row; lanes], index: Int) -> Row {
  claim every k in 0..lanes {
    result[k] == (words[index][k] >> 24) | (words[index + 1][k] <<% 8)
  }

  var row = [u32(0); lanes]
  for k in 0..lanes {
    row[k] = (words[index][k] >> 24) | (words[index + 1][k] <<% 8)
  }

  row
}

// Whether the bits, as a signed angle, are no more than this many degrees from zero.
inline fn is_within(bits: u32, degrees: u32) -> Bool {
  claim result == (signed(bits).abs() <= degrees * units_per_degree)

  bits +% degrees * units_per_degree <= 2 * degrees * units_per_degree
}

const block = 64

// Only the ends of a run cost anything, however many records it has.
inline fn group(piece: Piece, markers: Markers, columns: Columns, edit runs: List<Run>) {
  proved require has_room(markers, columns)
  proved require columns.ends[0] == 0 and columns.ends[markers.count + 1] == 0
  claim every memory: List<u8> {
    if are_tested(memory, piece, markers, columns) {
      adds_records(memory, old runs, runs, piece.base, piece.base + piece.size)
    }
  }

  var first: Size = 0
  spec var done = 0
  for at in 0..markers.count + 1 by block {
    invariant done == min(at, markers.count + 1) and first <= max(done - 1, 0)

    // The markers since `first` are all in the run that's still open.
    invariant every i in first + 1..done { is_link(markers, columns, i) }
    invariant every memory: List<u8> {
      if are_tested(memory, piece, markers, columns) {
        adds_records(memory, old runs, runs, piece.base, position(piece, markers, first))
      }
    }

    var breaks = breaks_at(markers, columns, at)
    while breaks != 0 {
      invariant at <= done <= min(at + block, markers.count + 1) and first <= max(done - 1, 0)
      invariant every k in 0..block {
        has_bit(breaks, k)
          == (done <= at + k <= markers.count and not is_link(markers, columns, at + k))
      }

      invariant every i in first + 1..done { is_link(markers, columns, i) }

      next = at + masks.first_set_bit(breaks)

      breaks = masks.clear_first_set_bit(breaks)
      add_linked(piece, markers, columns, first, next, edit runs)
      first = next
      spec done = next + 1
    }

    spec done = min(at + block, markers.count + 1)
  }

  // The place after the last marker is a break too, so no run is left open.
  prove not is_link(markers, columns, markers.count)
}

// Bit k is set if marker `at + k` doesn't continue a run from the marker before it.
inline fn breaks_at(markers: Markers, columns: Columns, at: Size) -> u64 {
  proved require has_room(markers, columns) and at <= markers.count
  claim every k in 0..block {
    has_bit(result, k) == (at + k <= markers.count and not is_link(markers, columns, at + k))
  }

  offsets = markers.slots[at..at + block]
  ends = columns.ends[at..at + block + 1]
  sequences = columns.sequences[at..at + block + 1]
  times = columns.times[at..at + block + 1]
  links = masks.bitmask_x64(
    k => (ends[k + 1] != 0)
      & (ends[k] != 0)
      & (ends[k] == offsets[k])
      & (sequences[k] +% 1 == sequences[k + 1])
      & (sequences[k + 1] != 0)
      & (times[k] < times[k + 1])
  )
  ~links & (~u64(0) >> max(at + block - 1 - markers.count, 0))
}

// Adds the markers from `first` up to `next`, which are a run or else a single one that failed.
inline fn add_linked(
  piece: Piece,
  markers: Markers,
  columns: Columns,
  first: Size,
  next: Size,
  edit runs: List<Run>,
) {
  proved require has_room(markers, columns) and columns.ends[0] == 0
  proved require (first < next or first == next == 0) and next <= markers.count
  proved require every i in first + 1..next { is_link(markers, columns, i) }
  claim every memory: List<u8> {
    if are_tested(memory, piece, markers, columns) {
      adds_records(
        memory,
        old runs,
        runs,
        position(piece, markers, first),
        position(piece, markers, next),
      )
    }
  }

  if columns.ends[next] == 0 { return }

  var run = run_of(piece, markers, columns, first, next)
  if run.count > 1 and is_suspect(runs, run) {
    suspect = run_of(piece, markers, columns, first, first + 1)
    runs.push(suspect)
    run = run_of(piece, markers, columns, first + 1, next)
  }

  add_run(edit runs, run, piece.base)
}

// The run of the markers from `first` up to `next`.
inline fn run_of(piece: Piece, markers: Markers, columns: Columns, first: Size, next: Size) -> Run {
  proved require has_room(markers, columns)
    and first < next <= markers.count
    and columns.ends[next] != 0
  proved require every i in first + 1..next { is_link(markers, columns, i) }
  claim result.count == next - first
  claim every memory: List<u8> {
    if are_tested(memory, piece, markers, columns) {
      run_lists(memory, result, position(piece, markers, first), position(piece, markers, next))
    }
  }

  start = markers.slots[first]
  run = Run {
    start: piece.base + start,
    size: u16(columns.ends[next] - start),
    count: u16(next - first),
    sequence: columns.sequences[first + 1],
    first_time: columns.times[first + 1],
    last_time: columns.times[next],
  }

  prove every memory: List<u8> {
    if are_tested(memory, piece, markers, columns) {
      run_lists(memory, run, position(piece, markers, first), position(piece, markers, next))
    }
  } by {
    links_make_a_run(memory, piece, markers, columns, first, run)
  }

  run
}
