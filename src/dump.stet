// The copy of a memory. A large file is read a piece at a time, and read again for its records,
// which is quicker than finding room for them all.
part read_twice

import cores
import crc
import io
import ./hex { from_hex, is_hex, is_hex_of }
import ./piece { Piece, PieceSize, max_piece_size }
import ./ranges { split }
import ./record { Record, times_rise }
import ./runs { Run, are_records_of, are_stored, chain_times_rise, goes_forward, record_count }
import ./scan { Span }

type Source = file(io.File, when_opened: io.Stat) | held(List<u8>)

pub type Dump { source: Source, pub readonly size: Size, pub readonly piece_size: PieceSize }

// Whether this is the memory in the dump. A proof can't know that a file stays as it is, so for one
// it means that every read so far has agreed with this memory.
pub spec fn Dump.holds(self, memory: [u8]) -> Bool {
  memory.size == @size and match @source {
    :held(bytes) => bytes == memory
    :file(file, _) => io.holds(file.name, memory)
  }
}

pub fn Dump.of(take memory: List<u8>, piece_size: PieceSize = max_piece_size) -> Dump {
  claim result.holds(old memory)

  size = memory.size
  Dump { source: :held(memory), size, piece_size }
}

const max_small_file_size = 256 * 1024

// A file that a driver makes up may not have the size that it reports, and those are small.
fn has_known_size(stat: io.Stat) -> Bool { stat.kind == :file and stat.size > max_small_file_size }

// Whether this is the memory in the named file, or else on standard input.
spec fn is_input(path: Path?, memory: [u8]) -> Bool {
  if path is some(name) {
    io.holds(name.display(), memory)
  } else {
    (any io.open_stdin() returned opened { opened is some(file) and io.holds(file.name, memory) })
      or any io.read_stdin(_) returned bytes { bytes == memory }
  }
}

// How the input spells the memory.
pub type Format = binary | hex

// Opens a file, or standard input if there's no path. Only a large binary file is read in pieces.
pub fn Dump.open(path: Path?, format: Format = :binary) -> Dump {
  claim never uses files except [files.read]

  // The dump has all of the input, and nothing else.
  claim every input: List<u8> {
    if succeeds and is_input(path, input) {
      match format {
        :binary => result.holds(input)
        :hex => is_hex(input)
          and result.source is :held(memory)
          and is_hex_of(input, memory)
          and result.holds(memory)
      }
    }
  }

  opened: io.File? = if path is some(name) { io.open(name) } else { io.open_stdin() }
  file = take opened else return Dump.spelled(read_stdin_twice(), format)
  if format == :binary {
    stat = file.stat()
    if has_known_size(stat) {
      size = file.size()
      return Dump { source: :file(file, stat), size, piece_size: max_piece_size }
    }
  }

  Dump.spelled(read_file_twice(file), format)
}

fn Dump.spelled(take input: List<u8>, format: Format) -> Dump {
  match format {
    :binary => Dump.of(input)
    :hex => Dump.of(from_hex(input))
  }
}

pub fn Dump.piece_count(self) -> Size { @size.ceil_div(@piece_size) }

// A few parts for each core are in memory at once, so larger ones cost more than they save.
const pieces_per_part = 4

// Splits the memory into parts, whose rows are written side by side.
pub fn Dump.parts(self) -> List<Span> {
  claim (result.last()?.end else 0) == @size

  split(@size, pieces_per_part * @piece_size).map(part => Span { start: part.first, end: part.end })
}

pub fn Dump.load(self, index: Size, edit piece: Piece) -> Fingerprint {
  claim if succeeds {
    piece.base == index * @piece_size and piece.size == min(@piece_size, @size - piece.base)
  }

  claim every memory: List<u8> {
    if succeeds and @holds(memory) { piece.is_of(memory) }
  }

  base = index * @piece_size
  piece.load(base, @piece_size, @size, (edit into) => match @source {
    :held(memory) => into.copy_from(memory[base..base + into.size])
    :file(file, _) => if file.read_at(base, edit into) < into.size { fail file.error(:changed) }
  })

  crc.crc64(0, piece.held())
}
