// Most records directly follow the one before, so they're handled a run at a time. A run keeps only
// its ends, and its records are read from the memory again when they're needed.
part proofs/runs

import ./record {
  Record, follows, is_chain, is_copy, is_record_at, is_stored, latitude_at, length_at, longitude_at,
  record_starts, sequence_at, slack_of, time_at, times_rise,
}

// Valid records that lie end to end, each with the next number and a later time. They all start in
// one piece of the memory, which bounds the size.
pub data Run { start: Size, size: u16, count: u16, sequence: u32, first_time: u32, last_time: u32 }
  where count >= 1 and count - 1 <= Int(last_time) - first_time

// Where the run's record with this index starts, going by the lengths in the memory.
pub spec fn Run.start_of(self, memory: [u8], index: Int) -> Int {
  offset_after(memory, @start, index)
}

spec fn offset_after(memory: [u8], start: Int, records: Int) -> Int {
  decreases records

  if records <= 0 { return start }
  last = offset_after(memory, start, records - 1)
  last + length_at(memory, last)
}

// Whether the memory has such a run, with a whole record for each of its numbers.
pub spec fn Run.is_stored(self, memory: [u8]) -> Bool {
  opaque

  (every i in 0..@count {
    is_record_at(memory, @start_of(memory, i))
      and sequence_at(memory, @start_of(memory, i)) == @sequence + i
  })
    and (every i in 1..@count {
      time_at(memory, @start_of(memory, i - 1)) < time_at(memory, @start_of(memory, i))
    })
    and time_at(memory, @start) == @first_time
    and time_at(memory, @start_of(memory, @count - 1)) == @last_time
    and @start_of(memory, @count) == @start + @size
}

pub spec fn are_stored(memory: [u8], runs: [Run]) -> Bool {
  every i in 0..runs.size { runs[i].is_stored(memory) }
}

pub spec fn are_among(runs: [Run], others: [Run]) -> Bool {
  every run in runs { others.has(run) }
}

// Where each of the run's records starts.
pub spec fn Run.starts(self, memory: [u8]) -> [Int] {
  opaque

  claim result.size == @count and every i in 0..@count { result[i] == @start_of(memory, i) }

  range_list(0, @count).map(i => @start_of(memory, i))
}

pub spec fn starts_of(memory: [u8], runs: [Run]) -> [Int] {
  runs.flat_map(run => run.starts(memory))
}

// Whether the runs have just the records that a plain scan finds in this range, in the same order.
pub spec fn lists_records(memory: [u8], runs: [Run], from: Int, to: Int) -> Bool {
  opaque

  from <= to
    and are_stored(memory, runs)
    and starts_of(memory, runs) == record_starts(memory, from, to)
}

pub fn Run.of(record: Record) -> Run {
  claim every memory: List<u8> {
    if is_stored(memory, record) { result.is_stored(memory) }
  }

  Run {
    start: record.start,
    size: record.length,
    count: 1,
    sequence: record.sequence,
    first_time: record.time,
    last_time: record.time,
  }
}

// The offset of the first byte after the run.
pub fn Run.end(self) -> Int { @start + @size }

pub fn Run.last_sequence(self) -> Int { Int(@sequence) + @count - 1 }

pub fn record_count(runs: [Run]) -> Int {
  claim result == runs.sum(run => run.count)
  claim every memory: List<u8> { result == starts_of(memory, runs).size }

  runs.sum(run => Int(run.count))
}

pub fn Run.first_slack(self) -> Int { slack_of(@sequence, @first_time) }
pub fn Run.last_slack(self) -> Int { slack_of(@last_sequence(), @last_time) }

// A collar writes forward through its memory, counts up, and takes at least a second for each
// record, including those that were lost.
pub inline fn can_follow(earlier: Run, later: Run) -> Bool {
  steps = later.sequence - earlier.last_sequence()
  earlier.end() <= later.start and 1 <= steps <= Int(later.first_time) - earlier.last_time
}

// Each run is wholly before each later one in the memory.
pub spec fn lie_in_order(track: [Run]) -> Bool {
  every j in 0..track.size {
    every i in 0..j { track[i].start + track[i].size <= track[j].start }
  }
}

// Each run is wholly before each later one, and has lower numbers, and each step in number
// takes at least a second.
pub spec fn goes_forward(track: [Run]) -> Bool {
  every j in 0..track.size {
    every i in 0..j {
      track[i].start + track[i].size <= track[j].start
        and track[i].sequence + track[i].count <= track[j].sequence
        and track[j].sequence - (track[i].sequence + track[i].count - 1)
          <= track[j].first_time - track[i].last_time
    }
  }
}

// How many runs of a track start before this offset.
pub spec fn runs_before(track: [Run], offset: Int) -> Int {
  opaque

  claim 0 <= result <= track.size
  claim if lie_in_order(track) {
    every i in 0..track.size { (i < result) == (track[i].start < offset) }
  }

  track.find_where(run => run.start >= offset) else track.size
}

// Whether this is one of the run's records, and not just one that lies among its bytes.
pub spec fn Run.has(self, memory: [u8], record: Record) -> Bool {
  index = record.sequence - @sequence
  @is_stored(memory)
    and is_stored(memory, record)
    and 0 <= index < @count
    and @start_of(memory, index) == record.start
}

// The part of the run that ends with one of its records.
pub fn Run.up_to(self, last: Record) -> Run {
  claim result.start == @start and result.sequence == @sequence
  claim result.last_sequence() == last.sequence
  claim every memory: List<u8> {
    if @has(memory, last) { result.is_stored(memory) }
  }

  count = u16(last.sequence - @sequence + 1)
  Run { ..self, size: u16(last.end() - @start), count, last_time: last.time }
}

// The part of the run that begins with one of its records.
pub fn Run.from(self, first: Record) -> Run {
  claim first.sequence <= @last_sequence()
  claim every memory: List<u8> {
    if @has(memory, first) { result.is_stored(memory) }
  }

  count = u16(@last_sequence() - first.sequence + 1)
  rest = Run { ..Run.of(first), size: u16(@end() - first.start), count, last_time: @last_time }
  prove every memory: List<u8> {
    if @has(memory, first) { rest.is_stored(memory) }
  } by {
    rest_is_stored(memory, self, rest)
  }

  rest
}

// Whether these are the run's records.
pub spec fn Run.is_made_of(self, memory: [u8], records: [Record]) -> Bool {
  records.size == @count and every i in 0..records.size {
    @has(memory, records[i]) and records[i].start == @start_of(memory, i)
  }
}

// Whether these are just the runs' records, in the same order.
pub spec fn are_records_of(memory: [u8], records: [Record], runs: [Run]) -> Bool {
  (every record in records { is_stored(memory, record) })
    and records.map(record => Int(record.start)) == starts_of(memory, runs)
}

// Reads the run's records from bytes that begin at offset `base` of the memory.
pub fn Run.records(self, bytes: [u8], base: Size) -> List<Record> {
  claim every memory: List<u8> {
    if @is_stored(memory) and is_copy(bytes, memory, base) { @is_made_of(memory, result) }
  }

  var records = List<Record>(), start = @start
  records.reserve_exact(@count)
  for i in 0..Int(@count) {
    invariant records.size == i
    invariant every memory: List<u8> {
      if @is_stored(memory) and is_copy(bytes, memory, base) {
        start == @start_of(memory, i) and every j in 0..i {
          @has(memory, records[j]) and records[j].start == @start_of(memory, j)
        }
      }
    }

    record = reread(bytes, start - base, start)

    records.push(record)
    start += record.length
  }

  records
}

// Reads a record that has already passed its tests. It's at offset `at` of the bytes, and `start`
// of the memory.
pub inline fn reread(bytes: [u8], at: Int, start: Size) -> Record {
  claim result.start == start
    and result.sequence == sequence_at(bytes, at)
    and result.time == time_at(bytes, at)
  claim result.latitude == latitude_at(bytes, at) and result.longitude == longitude_at(bytes, at)
  claim every memory: List<u8> {
    if is_record_at(memory, start) and is_copy(bytes, memory, start - at) {
      is_stored(memory, result)
    }
  }

  header = bytes[at..at + 19]
  Record {
    start,
    length: header[2],
    sequence: header.load_le32(3),
    time: header.load_le32(7),
    latitude: i32.wrap(header.load_le32(11)),
    longitude: i32.wrap(header.load_le32(15)),
  }
}

// Adds a run to the end of a list, as a part of the last one if it continues that in the same
// piece, which begins at `base`.
pub inline fn add_run(edit runs: List<Run>, run: Run, base: Size) {
  claim every memory: List<u8> {
    if are_stored(memory, old runs) and run.is_stored(memory) {
      are_stored(memory, runs)
        and starts_of(memory, runs) == starts_of(memory, old runs) + run.starts(memory)
    }
  }

  if runs.last() is some(last)
      and last.start >= base
      and continues(last, run)
      and not ends_in_suspect(runs) {
    (size, count) = (last.size + run.size, last.count + run.count)
    joined = Run { ..last, size, count, last_time: run.last_time }
    prove every memory: List<u8> {
      if last.is_stored(memory) and run.is_stored(memory) {
        joined.is_stored(memory)
          and joined.starts(memory) == last.starts(memory) + run.starts(memory)
      }
    } by {
      runs_join(memory, last, run, joined)
    }

    runs[runs.size - 1] = joined
  } else {
    runs.push(run)
  }
}

inline fn continues(earlier: Run, later: Run) -> Bool {
  earlier.end() == later.start
    and earlier.last_sequence() + 1 == later.sequence
    and earlier.last_time < later.first_time
}

// A record that can't follow the one before it stays a run of its own. It may be a stale one whose
// number happens to lead into the next, and the search could then only weigh them together.
pub inline fn is_suspect(before: [Run], run: Run) -> Bool {
  before.last() is some(last) and not can_follow(last, run)
}

inline fn ends_in_suspect(runs: [Run]) -> Bool {
  runs.last() is some(last) and last.count == 1 and is_suspect(runs[..runs.size - 1], last)
}
