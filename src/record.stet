// One position record, as the collar stores it. Numbers are little-endian.
//
//   offset  bytes
//   0       2      the marker, C0 1A
//   2       1      the length of the whole record, from 23 to 255
//   3       4      the sequence number
//   7       4      the time, in seconds since 1970 (UTC)
//   11      4      the latitude, signed, in ten-millionths of a degree
//   15      4      the longitude, likewise
//   19      0-232  sensor readings, which may be any bytes at all
//   last    4      the CRC-32 of all of the above
must not panic

import crc

pub const marker: [u8; 2] = [0xc0, 0x1a]
pub const units_per_degree = 10_000_000

const header_size = 19
const checksum_size = 4
pub const min_length = header_size + checksum_size

pub type Length = u8 where it >= min_length
pub type Latitude = i32 where -90 * units_per_degree <= it <= 90 * units_per_degree
pub type Longitude = i32 where -180 * units_per_degree <= it <= 180 * units_per_degree

pub data Record {
  start: Size,
  length: Length,
  sequence: u32,
  time: u32,
  latitude: Latitude,
  longitude: Longitude,
}

// The offset of the first byte after the record.
pub fn Record.end(self) -> Int { @start + @length }

// Slack is a record's time minus its number. A collar takes a second or more for each record, so
// this never falls along a chain.
pub fn slack_of(sequence: Size, time: u32) -> Int { time - sequence }

pub fn Record.slack(self) -> Int { slack_of(@sequence, @time) }

// Whether a whole record starts at this offset, with its marker, a checksum that matches and a
// position that's on the globe.
pub spec fn is_record_at(memory: [u8], at: Int) -> Bool {
  opaque

  claim if result { 0 <= at and 23 <= length_at(memory, at) <= memory.size - at }
  claim if result { is_marker_at(memory, at) }

  length = length_at(memory, at)
  is_marker_at(memory, at)
    and 23 <= length <= memory.size - at
    and has_matching_checksum(memory, at, length)
    and -900_000_000 <= latitude_at(memory, at) <= 900_000_000
    and -1_800_000_000 <= longitude_at(memory, at) <= 1_800_000_000
}

pub spec fn is_marker_at(memory: [u8], at: Int) -> Bool {
  byte_at(memory, at) == 0xc0 and byte_at(memory, at + 1) == 0x1a
}

pub spec fn has_matching_checksum(memory: [u8], at: Int, length: Int) -> Bool {
  0 <= at
    and 4 <= length <= memory.size - at
    and number_at(memory, at + length - 4) == crc.crc32_of(0, memory[at..at + length - 4])
}

// The fields of the record that starts at this offset.
pub spec fn length_at(memory: [u8], at: Int) -> Int { byte_at(memory, at + 2) }
pub spec fn sequence_at(memory: [u8], at: Int) -> Int { number_at(memory, at + 3) }
pub spec fn time_at(memory: [u8], at: Int) -> Int { number_at(memory, at + 7) }
pub spec fn latitude_at(memory: [u8], at: Int) -> Int { signed(number_at(memory, at + 11)) }
pub spec fn longitude_at(memory: [u8], at: Int) -> Int { signed(number_at(memory, at + 15)) }

// Where a plain scan finds whole records, by trying each offset in this range.
pub spec fn record_starts(memory: [u8], from: Int, to: Int) -> [Int] {
  decreases to - from
  claim every at: Int {
    result.has(at) == (from <= at < to and is_record_at(memory, at))
  }

  if to <= from { return [] }
  before = record_starts(memory, from, to - 1)
  if is_record_at(memory, to - 1) { before + [to - 1] } else { before }
}

pub proof fn record_starts_split(memory: [u8], from: Int, middle: Int, to: Int) {
  require from <= middle <= to
  decreases to - middle

  about record_starts(memory, from, middle), record_starts(memory, middle, to)
  claim record_starts(memory, from, to)
    == record_starts(memory, from, middle) + record_starts(memory, middle, to)

  if middle < to { record_starts_split(memory, from, middle, to - 1) }
}

pub proof fn no_record_starts(memory: [u8], from: Int, to: Int) {
  require every at in from..to { not is_record_at(memory, at) }
  decreases to - from
  claim record_starts(memory, from, to).is_empty()

  if from < to { no_record_starts(memory, from, to - 1) }
}

// Whether the records at these offsets form a chain. Each ends before any later one starts, has a
// lower number, and is earlier by at least a second for each step in number.
pub spec fn is_chain(memory: [u8], starts: [Int]) -> Bool {
  every j in 0..starts.size {
    every i in 0..j { follows(memory, starts[i], starts[j]) }
  }
}

pub spec fn follows(memory: [u8], earlier: Int, later: Int) -> Bool {
  steps = sequence_at(memory, later) - sequence_at(memory, earlier)
  earlier + length_at(memory, earlier) <= later
    and 1 <= steps <= time_at(memory, later) - time_at(memory, earlier)
}

pub spec fn times_rise(records: [Record]) -> Bool {
  every j in 0..records.size {
    every i in 0..j { records[i].time < records[j].time }
  }
}

// Whether the memory has exactly this record.
pub spec fn is_stored(memory: [u8], record: Record) -> Bool {
  at = record.start
  is_record_at(memory, at)
    and length_at(memory, at) == record.length
    and sequence_at(memory, at) == record.sequence
    and time_at(memory, at) == record.time
    and latitude_at(memory, at) == record.latitude
    and longitude_at(memory, at) == record.longitude
}

// Whether the bytes are those of the memory from offset `base` on.
pub spec fn is_copy(bytes: [u8], memory: [u8], base: Int) -> Bool {
  0 <= base <= memory.size - bytes.size
    and every at in 0..bytes.size { bytes[at] == memory[base + at] }
}

pub spec fn byte_at(memory: [u8], at: Int) -> u8 {
  if 0 <= at < memory.size { memory[at] } else { 0 }
}

pub spec fn number_at(memory: [u8], at: Int) -> Int {
  opaque

  claim 0 <= result < 1 << 32

  byte_at(memory, at)
    + 0x100 * byte_at(memory, at + 1)
    + 0x1_0000 * byte_at(memory, at + 2)
    + 0x100_0000 * byte_at(memory, at + 3)
}

pub spec fn signed(number: Int) -> Int {
  if number < 1 << 31 { number } else { number - (1 << 32) }
}

// Returns the record that starts at this offset, if there's a whole one that passes every test.
pub fn record_at(memory: [u8], start: Size) -> Record? {
  claim if result is some(found) { found.start == start and is_stored(memory, found) }
  claim every record: Record {
    if record.start == start and is_stored(memory, record) { result == record }
  }

  claim (result is not none) == is_record_at(memory, start)

  if start > memory.size - min_length { return none }
  if memory[start] != marker[0] or memory[start + 1] != marker[1] { return none }

  length = try Length.of(memory[start + 2])
  if start > memory.size - length { return none }

  checksum_at = start + length - checksum_size
  if crc.crc32(0, memory[start..checksum_at]) != memory.load_le32(checksum_at) { return none }

  Record {
    start,
    length,
    sequence: memory.load_le32(start + 3),
    time: memory.load_le32(start + 7),
    latitude: try Latitude.of(i32.wrap(memory.load_le32(start + 11))),
    longitude: try Longitude.of(i32.wrap(memory.load_le32(start + 15))),
  }
}
