// The memory is handled in pieces that fit a core's cache.
import ./record { is_record_at, latitude_at, length_at, longitude_at, sequence_at, time_at }

pub const erased_byte: u8 = 0xff

pub const max_piece_size = 60 * 1024
pub type PieceSize = Int where 1 <= it <= max_piece_size

// A record that starts in a piece ends within this many bytes after it.
pub const overhang = 255

// A vector can be loaded at any offset that fits a u16, so such loads need no test.
pub const buffer_size = (1 << 16) + 128
pub type Buffer = List<u8> where it.size == buffer_size

// The `size` bytes of the memory from offset `base`, for whatever starts in them. The buffer holds
// `filled` bytes of the memory, which include the overhang, as far as there is one.
pub type Piece {
  pub readonly base: Size,
  pub readonly size: u16,
  pub readonly filled: u16,
  pub readonly bytes: Buffer,
}
  claim @size <= max_piece_size and @size <= @filled <= @size + overhang
  // The memory is scanned as if erased bytes followed it. They can't complete a marker, and they
  // make a short run at the very end long enough to count.
  claim every at in @filled..@filled + 8 { @bytes[at] == erased_byte }

pub fn Piece.new() -> Piece {
  Piece { base: 0, size: 0, filled: 0, bytes: List.filled(buffer_size, erased_byte) }
}

// The bytes that are really in the memory.
pub fn Piece.held(self) -> [u8] { @bytes[..@filled] }

// Whether the piece has this memory's bytes, with all the overhang that there is.
pub spec fn Piece.is_of(self, memory: [u8]) -> Bool {
  @filled == min(@size + overhang, memory.size - @base)
    and every at in 0..@filled { @bytes[at] == memory[@base + at] }
}

// A piece has all that it takes to judge a record that starts in it.
pub proof fn piece_decides(piece: Piece, memory: [u8], at: Int) {
  require piece.is_of(memory), 0 <= at < piece.size

  spec held = piece.held()
  spec start = piece.base + at
  claim is_record_at(held, at) == is_record_at(memory, start)
  claim if is_record_at(memory, start) {
    length_at(held, at) == length_at(memory, start)
      and sequence_at(held, at) == sequence_at(memory, start)
      and time_at(held, at) == time_at(memory, start)
      and latitude_at(held, at) == latitude_at(memory, start)
      and longitude_at(held, at) == longitude_at(memory, start)
  }
}

// Moves to another piece, and has `fill` copy the memory from `base` on into the slice it's given.
pub inline fn Piece.load<E>(
  edit self,
  base: Size,
  size: PieceSize,
  memory_size: Size,
  fill: fn(edit [u8]) fails E,
) {
  require base < memory_size

  @base = base
  @size = u16(min(size, memory_size - base))
  @filled = u16(min(size + overhang, memory_size - base))
  @bytes[@filled..Int(@filled) + 8].fill(erased_byte)
  fill(edit @bytes[..@filled])
}
