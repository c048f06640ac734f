// The copy of a memory. A large file is read a piece at a time, and read again for its records,
// which is quicker than finding room for them all.
import cores
import crc
import io
import ./hex { from_hex, is_hex, is_hex_of }
import ./piece { Piece, PieceSize, max_piece_size }
import ./record { Record }
import ./runs { Run }
import ./scan { Span }

type Source = file(io.File, when_opened: io.Stat) | held(List<u8>)

pub type Dump { source: Source, pub readonly size: Size, pub readonly piece_size: PieceSize }

// Whether this is the memory in the dump. A proof can't know that a file stays as it is, so for one
// it means that every read so far has agreed with this memory.
pub spec fn Dump.holds(self, memory: [u8]) -> Bool {
  memory.size == @size and match @source {
    :held(bytes) => bytes == memory
    :file(file, _) => io.holds(file.name, memory)
  }
}

pub fn Dump.of(take memory: List<u8>, piece_size: PieceSize = max_piece_size) -> Dump {
  claim result.holds(old memory)

  size = memory.size
  Dump { source: :held(memory), size, piece_size }
}

const max_small_file_size = 256 * 1024

// A file that a driver makes up may not have the size that it reports, and those are small.
fn has_known_size(stat: io.Stat) -> Bool { stat.kind == :file and stat.size > max_small_file_size }

// Whether this is the memory in the named file, or else on standard input.
spec fn is_input(path: Path?, memory: [u8]) -> Bool {
  if path is some(name) {
    io.holds(name.display(), memory)
  } else {
    (any io.open_stdin() returned opened { opened is some(file) and io.holds(file.name, memory) })
      or any io.read_stdin(_) returned bytes { bytes == memory }
  }
}

// How the input spells the memory.
pub type Format = binary | hex

// Opens a file, or standard input if there's no path. Only a large binary file is read in pieces.
pub fn Dump.open(path: Path?, format: Format = :binary) -> Dump {
  claim never uses files except [files.read]

  // The dump has all of the input, and nothing else.
  claim every input: List<u8> {
    if succeeds and is_input(path, input) {
      match format {
        :binary => result.holds(input)
        :hex => is_hex(input)
          and result.source is :held(memory)
          and is_hex_of(input, memory)
          and result.holds(memory)
      }
    }
  }

  opened: io.File? = if path is some(name) { io.open(name) } else { io.open_stdin() }
  file = take opened else return Dump.spelled(read_stdin(), format)
  if format == :binary {
    stat = file.stat()
    if has_known_size(stat) {
      size = file.size()
      return Dump { source: :file(file, stat), size, piece_size: max_piece_size }
    }
  }

  Dump.spelled(read_whole(file), format)
}

fn Dump.spelled(take input: List<u8>, format: Format) -> Dump {
  match format {
    :binary => Dump.of(input)
    :hex => Dump.of(from_hex(input))
  }
}

fn read_whole(file: io.File) -> List<u8> {
  before = file.stat()
  bytes = file.read_all()
  if before.kind == :file { confirm(bytes, file, before) }
  bytes
}

// Standard input has to be read in order if it's partly read or open for writing, even from a file.
fn read_stdin() -> List<u8> {
  stat: io.Stat? = io.stat("/dev/stdin") catch _ { none }
  bytes = io.read_stdin()
  if stat is some(before) and before.kind == :file {
    // Being handed a file doesn't always give the right to open it.
    file = io.open("/dev/stdin") catch io.Error { reason: :denied, .. } { return bytes }
    confirm(bytes, file, before)
  }

  bytes
}

// Fails unless the file is as it was before these bytes were read, and still ends with them. A
// write sets the time only as it begins, so one that was already under way shows only in the bytes.
// If each is the same twice, the file held them all at the moment between the two readings.
fn confirm(bytes: [u8], file: io.File, before: io.Stat) {
  if not ends_with(file, before, bytes) or file.stat() != before { fail file.error(:changed) }
}

fn ends_with(file: io.File, stat: io.Stat, bytes: [u8]) -> Bool {
  // Without the size, only reading to the end shows where the bytes should start.
  if not has_known_size(stat) { return file.read_all().ends_with(bytes) }

  // A large file is compared a chunk at a time, so that it isn't held twice.
  start = Size.of(stat.size - bytes.size) else return false
  var compared: Size = 0, is_same = true
  file.read_with(at: start, chunk => {
    is_same = is_same and bytes[compared..].starts_with(chunk)
    compared += chunk.size
  })

  is_same and compared == bytes.size
}

// Goes by the file's size and its time of modification, so it covers every piece without a read.
pub fn Dump.fail_if_changed(self) {
  if @source is :file(file, when_opened) and file.stat() != when_opened {
    fail file.error(:changed)
  }
}

pub fn Dump.piece_count(self) -> Size { @size.ceil_div(@piece_size) }

// A few parts for each core are in memory at once, so larger ones cost more than they save.
const pieces_per_part = 4

// Splits the memory into parts, whose rows are written side by side.
pub fn Dump.parts(self) -> List<Span> {
  claim (result.last()?.end else 0) == @size

  size = pieces_per_part * @piece_size
  List.filled_by(@size.ceil_div(size), i => Span {
    start: i * size,
    end: min((i + 1) * size, @size),
  })
}

// Tells whether a piece reads the same as it did before. It can't be a CRC-32, which is the same
// for any two valid records of one length.
pub type Fingerprint = u64

pub fn Dump.load(self, index: Size, edit piece: Piece) -> Fingerprint {
  claim if succeeds {
    piece.base == index * @piece_size and piece.size == min(@piece_size, @size - piece.base)
  }

  claim every memory: List<u8> {
    if succeeds and @holds(memory) { piece.is_of(memory) }
  }

  base = index * @piece_size
  piece.load(base, @piece_size, @size, (edit into) => match @source {
    :held(memory) => into.copy_from(memory[base..base + into.size])
    :file(file, _) => if file.read_at(base, edit into) < into.size { fail file.error(:changed) }
  })

  crc.crc64(0, piece.held())
}

// Reads pieces again, and fails unless they're the ones whose records were tested.
pub type Rereader {
  pub readonly dump: read Dump,
  fingerprints: [Fingerprint],
  pub readonly piece: Piece = Piece.new(),
  loaded: Size? = none,
}

// Whether any piece that it has is of this memory.
pub spec fn Rereader.is_of(self, memory: [u8]) -> Bool { @loaded is none or @piece.is_of(memory) }

pub fn Rereader.new(dump: Dump, fingerprints: [Fingerprint]) -> Rereader {
  claim identical(result.dump, dump) and every memory: List<u8> { result.is_of(memory) }

  Rereader { dump, fingerprints }
}

// Moves to the piece that has this offset of the memory.
pub inline fn Rereader.seek(edit self, offset: Size) {
  claim identical(@dump, old @dump)
  claim if succeeds { @piece.base <= offset }
  claim every memory: List<u8> {
    if succeeds and @dump.holds(memory) and (old self).is_of(memory) { @piece.is_of(memory) }
  }

  if @loaded is none or not (@piece.base <= offset < @piece.base + @piece.size) {
    @load(offset / @dump.piece_size)
  }
}

fn Rereader.load(edit self, index: Size) {
  claim identical(@dump, old @dump)
  claim if succeeds { @piece.base == index * @dump.piece_size }
  claim every memory: List<u8> {
    if succeeds and @dump.holds(memory) { @piece.is_of(memory) }
  }

  @loaded = none
  if @dump.load(index, edit @piece) != @fingerprints[index] {
    :file(file, _) = @dump.source else panic("only a file can change")
    fail file.error(:changed)
  }

  @loaded = index
}

pub fn Rereader.records(edit self, run: Run) -> List<Record> {
  claim identical(@dump, old @dump)
  claim every memory: List<u8> {
    if succeeds and @dump.holds(memory) and (old self).is_of(memory) and run.is_stored(memory) {
      @is_of(memory) and run.is_made_of(memory, result)
    }
  }

  @seek(run.start)
  run.records(@piece.held(), @piece.base)
}

const pieces_per_job = 16

// A write that was under way before the dump was opened shows only in the bytes, so a run has to
// read every piece twice. This reads them again, except those where one of these runs starts, whose
// records are read again anyway. The runs are in the order of the memory.
pub fn Dump.confirm_except(self, runs: [Run], fingerprints: [Fingerprint]) {
  claim never uses files except [files.read]

  if @source is :held(_) { return }

  indexes = List.filled_by(@piece_count(), i => i).filter(index => {
    next = runs.get(runs.partition_point(run => run.start < index * @piece_size))
    next is not some(run) or run.start >= (index + 1) * @piece_size
  })

  jobs = List.filled_by(indexes.size.ceil_div(pieces_per_job), i => i * pieces_per_job)
  _ = cores.map(jobs, first => {
    var reader = Rereader.new(self, fingerprints)
    for index in indexes[first..].first_items(pieces_per_job) { reader.load(index) }
  })
}
