// Finds every marker and every erased stretch, in one pass of vector comparisons.
part proofs/scan

import masks
import ./piece { Piece, buffer_size, erased_byte, max_piece_size }
import ./record { is_marker_at, marker }

// Data has shorter runs of 0xFF by chance, as in a small negative number.
pub const min_erased = 8

const block_size = 64

// The bytes from `start` up to, but not including, `end`.
pub data Span { start: Size, end: Size }

// Adds a run of 0xFF to a list, as a part of the last one if they meet.
pub inline fn add_blank(edit blanks: List<Span>, blank: Span) {
  if edit blanks.last() is some(last) and blank.start <= last.end {
    last.end = blank.end
  } else {
    blanks.push(blank)
  }
}

// The offsets of a piece's markers, in the first `count` slots. Markers can't overlap, so there are
// slots for all that a piece can have, and for a block's worth of scribbling after those.
pub data Markers { slots: List<u16>, count: Size }

pub fn Markers.new() -> Markers {
  Markers { slots: List.filled(max_piece_size / 2 + block_size, u16(0)), count: 0 }
}

pub fn Markers.offsets(self) -> [u16] { @slots[..@count] }

// Whether these are the offsets of all the markers that start before `end`, in order.
pub spec fn lists_markers(bytes: [u8], offsets: [u16], end: Int) -> Bool {
  (every i in 0..offsets.size { offsets[i] < end and is_marker_at(bytes, offsets[i]) })
    and (every j in 0..offsets.size {
      every i in 0..j { offsets[i] < offsets[j] }
    })
    and (every at in 0..end {
      if is_marker_at(bytes, at) {
        any i in 0..offsets.size { offsets[i] == at }
      }
    })
}

spec fn Markers.are_all_before(self, end: Int, bytes: [u8]) -> Bool {
  @count <= @slots.size and lists_markers(bytes, @slots[..@count], end)
}

// Finds the markers that start in a piece, and adds its blanks to those of the pieces before it. A
// blank is a whole run of 0xFF that has `min_erased` bytes or more, or that ends the memory.
pub fn find_landmarks(piece: Piece, edit markers: Markers, edit blanks: List<Span>) {
  claim markers.count <= markers.slots.size
  claim lists_markers(piece.held(), markers.slots[..markers.count], piece.size)

  markers.count = 0
  var at: Size = 0
  loop {
    invariant markers.are_all_before(at, piece.bytes)

    block = add_markers(piece, at, edit markers) else break
    at = pass_blanks(piece, block, edit blanks)
  }

  drop_markers_after(piece, edit markers)
}

// The last block may go past the end of the piece.
inline fn drop_markers_after(piece: Piece, edit markers: Markers) {
  proved require any end in piece.size..2 * buffer_size { markers.are_all_before(end, piece.bytes) }
  claim markers.are_all_before(piece.size, piece.held())

  while markers.offsets().last() is some(last) and last >= piece.size {
    invariant markers.count <= old markers.count and markers.slots == old markers.slots
    invariant every i in markers.count..old markers.count { markers.slots[i] >= piece.size }

    markers.count -= 1
  }

  prove every at in 0..piece.size {
    is_marker_at(piece.held(), at) == is_marker_at(piece.bytes, at)
  }
}

// Adds the markers from this offset on, up to and including the first block in which a blank may
// start. Returns that block's offset, or none at the end of the piece.
simd fn add_markers(piece: Piece, from: Size, edit markers: Markers) -> Size? {
  proved require from <= piece.size + block_size and markers.are_all_before(from, piece.bytes)
  claim if result is some(block) {
    from <= block < piece.size and markers.are_all_before(block + block_size, piece.bytes)
  } else {
    any end in piece.size..2 * buffer_size { markers.are_all_before(end, piece.bytes) }
  }

  bytes = piece.bytes[..buffer_size]
  edit slots = markers.slots[..]
  var count = markers.count, stop: Size? = none
  spec var done = Int(from)
  for at in from..Int(piece.size) by block_size {
    invariant done == at and count <= slots.size and lists_markers(bytes, slots[..count], done)

    spec before = slots[..count]
    bytes.prefetch(at + 1024)
    found = masks.bitmask_x64(k => (bytes[at + k] == marker[0]) & (bytes[at + k + 1] == marker[1]))
    list_bits(found, u16(at), edit slots[count..count + block_size / 2])
    count += found.count_ones()
    spec done = at + block_size
    proof block_extends_markers(bytes, before, slots[..count], at, found)

    // Any eight bytes that start in the block include one of these words.
    if masks.bitmask_x16(k => bytes.load_le32(at + 4 + 4 * k) == 0xffff_ffff) != 0 {
      stop = at
      break
    }
  }

  markers.count = count
  stop
}

// Writes `at` plus the position of each set bit. No more than three records can start in a block,
// so it always writes three, which saves a branch that would be hard to predict.
inline fn list_bits(mask: u64, at: u16, edit slots: [u16]) {
  proved require at <= max_piece_size
  spec bits = set_bits(mask)
  claim bits.size <= slots.size and every i in 0..bits.size { slots[i] == at + bits[i] }

  var left = mask
  for i in 0..3 {
    invariant set_bits(left) == bits[min(i, bits.size)..] and i <= slots.size
    invariant every j in 0..min(i, bits.size) { slots[j] == at + bits[j] }

    slots[i] = u16.wrap(at + masks.first_set_bit(left))
    left = masks.clear_first_set_bit(left)
  }

  var i = 3
  while left != 0 {
    invariant set_bits(left) == bits[min(i, bits.size)..] and i <= slots.size
    invariant every j in 0..min(i, bits.size) { slots[j] == at + bits[j] }

    slots[i] = u16(at + masks.first_set_bit(left))
    left = masks.clear_first_set_bit(left)
    i += 1
  }
}

// Adds the blanks that start in this block, and returns where the scan should resume.
simd fn pass_blanks(piece: Piece, at: Size, edit blanks: List<Span>) -> Size {
  claim at + block_size <= result <= piece.size + block_size
  claim every p in at + block_size..result { piece.bytes[p] == erased_byte }

  add_blanks(piece, at, edit blanks)
  skip_erased(piece, at + block_size, edit blanks)
}

// Passes over the erased blocks from this offset on, and returns where the scan should resume.
inline fn skip_erased(piece: Piece, from: Size, edit blanks: List<Span>) -> Size {
  claim from <= result <= max(from, piece.size)
  claim every p in from..result { piece.bytes[p] == erased_byte }

  bytes = piece.bytes[..buffer_size]
  var end = from
  while end + block_size <= piece.size
      and masks.bitmask_x64(k => bytes[end + k] != erased_byte) == 0 {
    invariant end == from or from + block_size <= end <= piece.size
    invariant every p in from..end { bytes[p] == erased_byte }

    end += block_size
  }

  if end == from { return from }

  // The last of them is scanned as usual, since the blank may end a few bytes after it.
  add_blank(edit blanks, Span { start: piece.base + from, end: piece.base + end })
  end - block_size
}

// Adds each window of eight 0xFF bytes that starts in the block at this offset of the piece.
inline fn add_blanks(piece: Piece, at: Size, edit blanks: List<Span>) {
  require at < piece.size

  bytes = piece.bytes[..buffer_size]
  var windows = ~u64(0) >> max(at + block_size - piece.size, 0)
  for i in 0..min_erased {
    windows &= masks.bitmask_x64(k => bytes[at + i + k] == erased_byte)
  }

  var firsts = windows & ~(windows <<% 1), lasts = windows & ~(windows >> 1)
  while firsts != 0 {
    start = at + masks.first_set_bit(firsts)
    end = min(at + masks.first_set_bit(lasts) + min_erased, piece.filled)
    add_blank(edit blanks, Span { start: piece.base + start, end: piece.base + end })
    firsts = masks.clear_first_set_bit(firsts)
    lasts = masks.clear_first_set_bit(lasts)
  }
}
