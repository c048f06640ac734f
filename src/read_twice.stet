// The output has to tell of the dump as it was at one moment. A write sets a file's time only as it
// begins, so one that was already under way shows only in the bytes. So every byte of a file is
// read twice. If each is the same both times, the file held them all at the moment in between.
//
// A dump that's held in memory gets both readings as it's opened. One that stays in its file gets
// the first from the survey, which keeps a fingerprint of each piece. A Rereader makes the second,
// wherever records are needed again, and `confirm_except` has one read all the other pieces.
part of dump

// What can be read only once, such as a pipe, gets no second reading.
fn read_file_twice(file: io.File) -> List<u8> {
  before = file.stat()
  bytes = file.read_all()
  if before.kind == :file { confirm_bytes(file, before, bytes) }
  bytes
}

// Standard input has to be read in order if it's partly read or open for writing, even from a file.
fn read_stdin_twice() -> List<u8> {
  stat: io.Stat? = io.stat("/dev/stdin") catch _ { none }
  bytes = io.read_stdin()
  if stat is some(before) and before.kind == :file {
    // Being handed a file doesn't always give the right to open it.
    file = io.open("/dev/stdin") catch io.Error { reason: :denied, .. } { return bytes }
    confirm_bytes(file, before, bytes)
  }

  bytes
}

// Fails unless the file still ends with these bytes, and is as it was before they were read.
fn confirm_bytes(file: io.File, before: io.Stat, bytes: [u8]) {
  if not ends_with(file, before, bytes) { fail file.error(:changed) }
  confirm_stat(file, before)
}

fn ends_with(file: io.File, stat: io.Stat, bytes: [u8]) -> Bool {
  // Without the size, only reading to the end shows where the bytes should start.
  if not has_known_size(stat) { return file.read_all().ends_with(bytes) }

  // A large file is compared a chunk at a time, so that it isn't held twice.
  start = Size.of(stat.size - bytes.size) else return false
  var compared: Size = 0, is_same = true
  file.read_with(at: start, chunk => {
    is_same = is_same and bytes[compared..].starts_with(chunk)
    compared += chunk.size
  })

  is_same and compared == bytes.size
}

// Goes by the file's size and its time of modification, so it covers every byte without a read.
fn confirm_stat(file: io.File, before: io.Stat) {
  if file.stat() != before { fail file.error(:changed) }
}

// Most changes show here, before any time is spent on a memory that never was.
pub fn Dump.confirm_first_reading(self) {
  if @source is :file(file, when_opened) { confirm_stat(file, when_opened) }
}

// Tells whether a piece reads the same as it did before. It can't be a CRC-32, which is the same
// for any two valid records of one length.
pub type Fingerprint = u64

// Reads pieces again, and fails unless they're the ones whose records were tested.
pub type Rereader {
  pub readonly dump: read Dump,
  fingerprints: [Fingerprint],
  pub readonly piece: Piece = Piece.new(),
  loaded: Size? = none,
}

// Whether any piece that it has is of this memory.
pub spec fn Rereader.is_of(self, memory: [u8]) -> Bool { @loaded is none or @piece.is_of(memory) }

pub fn Rereader.new(dump: Dump, fingerprints: [Fingerprint]) -> Rereader {
  claim identical(result.dump, dump) and every memory: List<u8> { result.is_of(memory) }

  Rereader { dump, fingerprints }
}

// Moves to the piece that has this offset of the memory.
pub inline fn Rereader.seek(edit self, offset: Size) {
  claim identical(@dump, old @dump)
  claim if succeeds { @piece.base <= offset }
  claim every memory: List<u8> {
    if succeeds and @dump.holds(memory) and (old self).is_of(memory) { @piece.is_of(memory) }
  }

  if @loaded is none or not (@piece.base <= offset < @piece.base + @piece.size) {
    @load(offset / @dump.piece_size)
  }
}

fn Rereader.load(edit self, index: Size) {
  claim identical(@dump, old @dump)
  claim if succeeds { @piece.base == index * @dump.piece_size }
  claim every memory: List<u8> {
    if succeeds and @dump.holds(memory) { @piece.is_of(memory) }
  }

  @loaded = none
  if @dump.load(index, edit @piece) != @fingerprints[index] {
    :file(file, _) = @dump.source else panic("only a file can change")
    fail file.error(:changed)
  }

  @loaded = index
}

pub fn Rereader.records(edit self, run: Run) -> List<Record> {
  claim identical(@dump, old @dump)
  claim every memory: List<u8> {
    if succeeds and @dump.holds(memory) and (old self).is_of(memory) and run.is_stored(memory) {
      @is_of(memory) and run.is_made_of(memory, result)
    }
  }

  @seek(run.start)
  run.records(@piece.held(), @piece.base)
}

// Reads the records of all these runs again.
pub fn Dump.records(self, runs: [Run], fingerprints: [Fingerprint]) -> List<Record> {
  claim every memory: List<u8> {
    if succeeds and @holds(memory) and are_stored(memory, runs) {
      are_records_of(memory, result, runs)
    }
  }

  claim every memory: List<u8> {
    if succeeds and @holds(memory) and are_stored(memory, runs) and goes_forward(runs) {
      times_rise(result)
    }
  } by {
    chain_times_rise(memory, result, runs)
  }

  var records = List<Record>(), reader = Rereader.new(self, fingerprints)
  records.reserve_exact(record_count(runs))
  for i, run in runs {
    invariant every memory: List<u8> {
      if @holds(memory) and are_stored(memory, runs) {
        reader.is_of(memory) and are_records_of(memory, records, runs[..i])
      }
    }

    records.extend(reader.records(run))
  }

  records
}

const pieces_per_job = 16

// Reads the pieces again, except those where one of these runs starts, whose records are read again
// anyway. The runs are in the order of the memory.
pub fn Dump.confirm_except(self, runs: [Run], fingerprints: [Fingerprint]) {
  claim never uses files except [files.read]

  if @source is :held(_) { return }

  indexes = List.filled_by(@piece_count(), i => i).filter(index => {
    next = runs.get(runs.partition_point(run => run.start < index * @piece_size))
    next is not some(run) or run.start >= (index + 1) * @piece_size
  })

  _ = cores.map(split(indexes.size, pieces_per_job), job => {
    var reader = Rereader.new(self, fingerprints)
    for index in indexes[job.first..job.end] { reader.load(index) }
  })
}
