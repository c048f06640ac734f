// Finds every marker and every erased stretch, in one pass of vector comparisons.
part proofs/scan

import masks
import ./piece { Piece, buffer_size, erased_byte, max_piece_size }
import ./record { is_marker_at, marker }

// Data has shorter runs of 0xFF by chance, as in a small negative number.
pub const min_erased = 8

const block_size = 64

// The bytes from `start` up to, but not including, `end`.
pub data Span { start: Size, end: Size }

pub spec fn is_in_span(spans: [Span], at: Int) -> Bool {
  any i in 0..spans.size { spans[i].start <= at < spans[i].end }
}

// Whether the spans are in order, with bytes in each and between each two.
pub spec fn are_apart(spans: [Span]) -> Bool {
  every j in 0..spans.size {
    spans[j].start < spans[j].end and every i in 0..j { spans[i].end < spans[j].start }
  }
}

// Whether a blank that starts at this offset, or after it, can be added to the list.
pub spec fn is_ready_for(blanks: [Span], start: Int) -> Bool {
  are_apart(blanks) and every i in 0..blanks.size { blanks[i].start <= start }
}

// Adds a run of 0xFF to a list, as a part of the last one if they meet.
pub inline fn add_blank(edit blanks: List<Span>, blank: Span) {
  proved require blank.start < blank.end and is_ready_for(blanks, blank.start)
  claim is_ready_for(blanks, blank.start)
  claim every at: Int {
    is_in_span(blanks, at) == (is_in_span(old blanks, at) or blank.start <= at < blank.end)
  }

  if edit blanks.last() is some(last) and blank.start <= last.end {
    last.end = max(last.end, blank.end)
  } else {
    blanks.push(blank)
  }
}

// Whether the `min_erased` bytes from this offset on are all 0xFF, as far as there are any.
pub spec fn is_blank_at(bytes: [u8], start: Int) -> Bool {
  start >= 0 and every at in start..min(start + 8, bytes.size) { bytes[at] == 0xff }
}

// Whether the spans have only bytes of 0xFF, and have all those of the blanks that start in this
// range of the memory.
pub spec fn lists_blanks(memory: [u8], spans: [Span], from: Int, to: Int) -> Bool {
  (every at: Int {
    if is_in_span(spans, at) { 0 <= at < memory.size and memory[at] == 0xff }
  })
    and (every start in from..to {
      if is_blank_at(memory, start) {
        every at in start..min(start + 8, memory.size) { is_in_span(spans, at) }
      }
    })
}

// Whether `after` is `before` with more of the piece's 0xFF bytes, which include all those of the
// blanks that start before its offset `done`.
pub spec fn adds_blanks(piece: Piece, before: [Span], after: [Span], done: Int) -> Bool {
  is_ready_for(after, piece.base + min(done, piece.size))
    and (every at: Int {
      if is_in_span(before, at) { is_in_span(after, at) }
    })
    and (every at: Int {
      if is_in_span(after, at) and not is_in_span(before, at) {
        0 <= at - piece.base < piece.filled and piece.bytes[at - piece.base] == 0xff
      }
    })
    and (every start in 0..min(done, piece.size) {
      if is_blank_at(piece.bytes, start) {
        every at in piece.base + start..piece.base + min(start + 8, piece.filled) {
          is_in_span(after, at)
        }
      }
    })
}

// The offsets of a piece's markers, in the first `count` slots. Markers can't overlap, so there are
// slots for all that a piece can have, and for a block's worth of scribbling after those.
pub data Markers { slots: List<u16>, count: Size }

pub fn Markers.new() -> Markers {
  Markers { slots: List.filled(max_piece_size / 2 + block_size, u16(0)), count: 0 }
}

pub fn Markers.offsets(self) -> [u16] { @slots[..@count] }

// Whether these are the offsets of all the markers that start before `end`, in order.
pub spec fn lists_markers(bytes: [u8], offsets: [u16], end: Int) -> Bool {
  (every i in 0..offsets.size { offsets[i] < end and is_marker_at(bytes, offsets[i]) })
    and (every j in 0..offsets.size {
      every i in 0..j { offsets[i] < offsets[j] }
    })
    and (every at in 0..end {
      if is_marker_at(bytes, at) {
        any i in 0..offsets.size { offsets[i] == at }
      }
    })
}

spec fn Markers.are_all_before(self, end: Int, bytes: [u8]) -> Bool {
  @count <= @slots.size and lists_markers(bytes, @slots[..@count], end)
}

// Finds the markers that start in a piece, and adds its blanks to those of the pieces before it. A
// blank is a whole run of 0xFF that has `min_erased` bytes or more, or that ends the memory.
pub fn find_landmarks(piece: Piece, edit markers: Markers, edit blanks: List<Span>) {
  proved require is_ready_for(blanks, piece.base)
  claim markers.count <= markers.slots.size
  claim lists_markers(piece.held(), markers.slots[..markers.count], piece.size)
  claim adds_blanks(piece, old blanks, blanks, piece.size)

  spec before = blanks
  markers.count = 0
  var at: Size = 0
  loop {
    invariant markers.are_all_before(at, piece.bytes) and adds_blanks(piece, before, blanks, at)

    block = add_markers(piece, at, edit markers) else break
    at = pass_blanks(piece, block, edit blanks, proof_only(before))
  }

  drop_markers_after(piece, edit markers)
}

// The last block may go past the end of the piece.
inline fn drop_markers_after(piece: Piece, edit markers: Markers) {
  proved require any end in piece.size..2 * buffer_size { markers.are_all_before(end, piece.bytes) }
  claim markers.are_all_before(piece.size, piece.held())

  while markers.offsets().last() is some(last) and last >= piece.size { markers.count -= 1 }
}

// Adds the markers from this offset on, up to and including the first block in which a blank may
// start. Returns that block's offset, or none at the end of the piece.
simd fn add_markers(piece: Piece, from: Size, edit markers: Markers) -> Size? {
  proved require from <= piece.size + block_size and markers.are_all_before(from, piece.bytes)
  claim if result is some(block) {
    from <= block < piece.size and markers.are_all_before(block + block_size, piece.bytes)
  } else {
    any end in piece.size..2 * buffer_size { markers.are_all_before(end, piece.bytes) }
  }

  claim every start in from..(result else piece.size) { not is_blank_at(piece.bytes, start) }

  bytes = piece.bytes[..buffer_size]
  edit slots = markers.slots[..]
  var count = markers.count, stop: Size? = none
  spec var done = Int(from)
  for at in from..Int(piece.size) by block_size {
    invariant every start in from..done { not is_blank_at(bytes, start) }

    spec before = slots[..count]
    bytes.prefetch(at + 1024)
    found = masks.bitmask_x64(k => (bytes[at + k] == marker[0]) & (bytes[at + k + 1] == marker[1]))
    list_bits(found, u16(at), edit slots[count..count + block_size / 2])
    count += found.count_ones()
    spec done = at + block_size
    proof block_extends_markers(bytes, before, slots[..count], at, found)

    // Any eight bytes that start in the block include one of these words.
    if masks.bitmask_x16(k => bytes.load_le32(at + 4 + 4 * k) == 0xffff_ffff) != 0 {
      stop = at
      break
    }

    prove every start in at..at + block_size { not is_blank_at(bytes, start) } by {
      blank_has_a_word(bytes, start, at + 4 + 4 * ((start - at) / 4))
    }
  }

  markers.count = count
  stop
}

// Writes `at` plus the position of each set bit. No more than three records can start in a block,
// so it always writes three, which saves a branch that would be hard to predict.
inline fn list_bits(mask: u64, at: u16, edit slots: [u16]) {
  proved require at <= max_piece_size
  spec bits = set_bits(mask)
  claim bits.size <= slots.size and every i in 0..bits.size { slots[i] == at + bits[i] }

  var left = mask
  for i in 0..3 {
    invariant set_bits(left) == bits[min(i, bits.size)..] and i <= slots.size
    invariant every j in 0..min(i, bits.size) { slots[j] == at + bits[j] }

    slots[i] = u16.wrap(at + masks.first_set_bit(left))
    left = masks.clear_first_set_bit(left)
  }

  var i = 3
  while left != 0 {
    invariant set_bits(left) == bits[min(i, bits.size)..] and i <= slots.size
    invariant every j in 0..min(i, bits.size) { slots[j] == at + bits[j] }

    slots[i] = u16(at + masks.first_set_bit(left))
    left = masks.clear_first_set_bit(left)
    i += 1
  }
}

// Adds the blanks that start in this block, and returns where the scan should resume.
simd fn pass_blanks(
  piece: Piece,
  at: Size,
  edit blanks: List<Span>,
  before: ProofOnly<List<Span>>,
) -> Size {
  proved require adds_blanks(piece, before, blanks, at)
  claim adds_blanks(piece, before, blanks, result)
  claim at + block_size <= result <= piece.size + block_size
  claim every p in at + block_size..result { piece.bytes[p] == erased_byte }

  add_blanks(piece, at, edit blanks, before)
  skip_erased(piece, at + block_size, edit blanks, before)
}

// Passes over the erased blocks from this offset on, and returns where the scan should resume.
inline fn skip_erased(
  piece: Piece,
  from: Size,
  edit blanks: List<Span>,
  before: ProofOnly<List<Span>>,
) -> Size {
  proved require adds_blanks(piece, before, blanks, from)
  claim adds_blanks(piece, before, blanks, result)
  claim from <= result <= max(from, piece.size)
  claim every p in from..result { piece.bytes[p] == erased_byte }

  bytes = piece.bytes[..buffer_size]
  var end = from
  while end + block_size <= piece.size
      and masks.bitmask_x64(k => bytes[end + k] != erased_byte) == 0 {
    invariant end == from or from + block_size <= end <= piece.size
    invariant every p in from..end { bytes[p] == erased_byte }

    end += block_size
  }

  if end == from { return from }

  // The last of them is scanned as usual, since the blank may end a few bytes after it.
  add_blank(edit blanks, Span { start: piece.base + from, end: piece.base + end })
  end - block_size
}

// Adds each window of eight 0xFF bytes that starts in the block at this offset of the piece.
inline fn add_blanks(
  piece: Piece,
  at: Size,
  edit blanks: List<Span>,
  before: ProofOnly<List<Span>>,
) {
  require at < piece.size
  proved require adds_blanks(piece, before, blanks, at)
  claim adds_blanks(piece, before, blanks, at + block_size)

  windows = windows_at(piece, at)
  var firsts = windows & ~(windows <<% 1), lasts = windows & ~(windows >> 1)
  spec var done = 0
  while firsts != 0 {
    invariant adds_blanks(piece, before, blanks, at + done)

    (first, last) = (masks.first_set_bit(firsts), masks.first_set_bit(lasts))
    proof next_edges_pair_up(windows, firsts, lasts, done)
    end = min(at + last + min_erased, piece.filled)
    prove every p in at + first..end { piece.bytes[p] == erased_byte } by {
      prove has_bit(windows, min(p - at, last))
    }

    add_blank(edit blanks, Span { start: piece.base + at + first, end: piece.base + end })
    firsts = masks.clear_first_set_bit(firsts)
    lasts = masks.clear_first_set_bit(lasts)
    spec done = last + 1
  }

  proof next_edges_pair_up(windows, firsts, lasts, done)
}

// Has a bit for each of those windows.
inline fn windows_at(piece: Piece, at: Size) -> u64 {
  require at < piece.size
  claim every k in 0..64 {
    has_bit(result, k) == (at + k < piece.size and is_blank_at(piece.bytes, at + k))
  }

  bytes = piece.bytes[..buffer_size]
  var windows = ~u64(0) >> max(at + block_size - piece.size, 0)
  for i in 0..min_erased {
    invariant every k in 0..64 {
      has_bit(windows, k)
        == (at + k < piece.size and every p in at + k..at + k + i { bytes[p] == erased_byte })
    }

    windows &= masks.bitmask_x64(k => bytes[at + i + k] == erased_byte)
  }

  windows
}
