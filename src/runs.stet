// Most records directly follow the one before, so they're handled a run at a time. A run keeps only
// its ends, and its records are read from the memory again when they're needed.
import ./record { Record }

// Valid records that lie end to end, each with the next number and a later time. They all start in
// one piece of the memory, which bounds the size.
pub data Run { start: Size, size: u16, count: u16, sequence: u32, first_time: u32, last_time: u32 }
  where count >= 1 and count - 1 <= Int(last_time) - first_time

pub fn Run.of(record: Record) -> Run {
  Run {
    start: record.start,
    size: record.length,
    count: 1,
    sequence: record.sequence,
    first_time: record.time,
    last_time: record.time,
  }
}

// The offset of the first byte after the run.
pub fn Run.end(self) -> Int { @start + @size }

pub fn Run.last_sequence(self) -> Int { Int(@sequence) + @count - 1 }

// Slack is a record's time minus its number. It never falls along a chain.
pub fn Run.first_slack(self) -> Int { Int(@first_time) - @sequence }
pub fn Run.last_slack(self) -> Int { @last_time - @last_sequence() }

// A collar writes forward through its memory, counts up, and takes at least a second for each
// record, including those that were lost.
pub inline fn can_follow(earlier: Run, later: Run) -> Bool {
  steps = later.sequence - earlier.last_sequence()
  earlier.end() <= later.start and 1 <= steps <= Int(later.first_time) - earlier.last_time
}

// The part of the run that ends with one of its records.
pub fn Run.up_to(self, last: Record) -> Run {
  count = u16(last.sequence - @sequence + 1)
  Run { ..self, size: u16(last.end() - @start), count, last_time: last.time }
}

// The part of the run that begins with one of its records.
pub fn Run.from(self, first: Record) -> Run {
  count = u16(@last_sequence() - first.sequence + 1)
  Run { ..Run.of(first), size: u16(@end() - first.start), count, last_time: @last_time }
}

// Reads the run's records from bytes that begin at offset `base` of the memory.
pub fn Run.records(self, bytes: [u8], base: Size) -> List<Record> {
  var start = @start
  List.filled_by(@count, _ => {
    record = reread(bytes[start - base..], start)
    start += record.length
    record
  })
}

// Reads the record at the front of the bytes, which has already passed its tests.
pub inline fn reread(bytes: [u8], start: Size) -> Record {
  Record {
    start,
    length: bytes[2],
    sequence: bytes.load_le32(3),
    time: bytes.load_le32(7),
    latitude: i32.wrap(bytes.load_le32(11)),
    longitude: i32.wrap(bytes.load_le32(15)),
  }
}

// Adds a run to the end of a list, as a part of the last one if it continues that in the same
// piece, which begins at `base`.
pub inline fn add_run(edit runs: List<Run>, run: Run, base: Size) {
  if runs.last() is some(last)
      and last.start >= base
      and continues(last, run)
      and not ends_in_suspect(runs) {
    (size, count) = (last.size + run.size, last.count + run.count)
    runs[runs.size - 1] = Run { ..last, size, count, last_time: run.last_time }
  } else {
    runs.push(run)
  }
}

inline fn continues(earlier: Run, later: Run) -> Bool {
  earlier.end() == later.start
    and earlier.last_sequence() + 1 == later.sequence
    and earlier.last_time < later.first_time
}

// A record that can't follow the one before it stays a run of its own. It may be a stale one whose
// number happens to lead into the next, and the search could then only weigh them together.
pub inline fn is_suspect(before: [Run], run: Run) -> Bool {
  before.last() is some(last) and not can_follow(last, run)
}

inline fn ends_in_suspect(runs: [Run]) -> Bool {
  runs.last() is some(last) and last.count == 1 and is_suspect(runs[..runs.size - 1], last)
}
