// Slow and obvious versions of the rules, written from README.md.
import ./memory_map { State, Stretch }
import ./record { Record }

// Tries to read a record at every offset.
pub fn plain_candidates(memory: [u8]) -> List<Record> {
  var candidates = List<Record>()
  for start in 0..memory.size {
    [0xc0, 0x1a, length] = memory.slice(start, start + 3) else continue
    bytes = memory.slice(start, start + length) else continue
    if length < 23 or plain_crc32(bytes[..length - 4]) != number(bytes, length - 4) { continue }

    latitude = i32.wrap(number(bytes, 11))
    longitude = i32.wrap(number(bytes, 15))
    if Int(latitude).abs() > 900_000_000 or Int(longitude).abs() > 1_800_000_000 { continue }
    (sequence, time) = (number(bytes, 3), number(bytes, 7))
    candidates.push(Record { start, length, sequence, time, latitude, longitude })
  }

  candidates
}

fn number(bytes: [u8], at: Int) -> u32 {
  var total: u32 = 0
  for byte in reverse bytes[at..at + 4] { total = total * 256 + byte }
  total
}

fn plain_crc32(bytes: [u8]) -> u32 {
  var register = ~u32(0)
  for byte in bytes {
    register ^= byte
    for _ in 0..8 { register = (register >> 1) ^ ((register & 1) * 0xedb8_8320) }
  }

  ~register
}

// Works out the state of each byte, and then groups them.
pub fn plain_map(memory: [u8], track: [Record]) -> List<Stretch> {
  var states = List.filled(memory.size, State.damaged)
  for record in track {
    states[record.start..record.start + record.length].fill(:recovered)
  }

  var run = 0
  for at, byte in memory {
    run = if byte == 0xff and states[at] != :recovered { run + 1 } else { 0 }
    if run >= 8 or at == memory.size - 1 { states[at + 1 - run..at + 1].fill(:erased) }
  }

  var stretches = List<Stretch>(), start = 0
  for at, state in states {
    if states.get(at + 1) == state { continue }
    stretches.push(Stretch { start, end: at + 1, state })
    start = at + 1
  }

  stretches
}

pub fn is_chain_step(a: Record, b: Record) -> Bool {
  a.start + a.length <= b.start
    and a.sequence < b.sequence
    and Int(a.time) + b.sequence <= Int(b.time) + a.sequence
}

// The more consistent chain has the greater rank. Of two that tie on records and unbroken steps,
// it's the one that lies earlier in the memory, comparing from their last records back.
fn rank(chain: [Record]) -> (Int, Int, List<Int>) {
  var unbroken = 0
  for i in 1..chain.size {
    if chain[i].sequence == Int(chain[i - 1].sequence) + 1 { unbroken += 1 }
  }

  (chain.size, unbroken, chain.reversed().map(record => -record.start))
}

// Tries every chain. The candidates are in the order of the memory.
pub fn track_by_brute_force(candidates: [Record]) -> List<Record> {
  var chains: List<List<Record>> = [[]]
  for record in candidates {
    open = chains.filter(chain => chain.last() is not some(last) or is_chain_step(last, record))
    for chain in open { chains.push(chain + [record]) }
  }

  chains.max_by(chain => rank(chain)) else panic("the empty chain is always there")
}

// Tries every pair, and so can take more candidates.
pub fn plain_track(candidates: [Record]) -> List<Record> {
  var chains: List<List<Record>> = [[]]
  for record in candidates {
    open = chains.filter(chain => chain.last() is not some(last) or is_chain_step(last, record))
    longer = open.map(chain => chain + [record])
    chains.push(longer.max_by(chain => rank(chain)) else panic("a record is a chain by itself"))
  }

  chains.max_by(chain => rank(chain)) else panic("the empty chain is always there")
}

pub fn share_bytes(a: Record, b: Record) -> Bool {
  max(a.start, b.start) < min(a.start + a.length, b.start + b.length)
}

// The records that legs are chosen from.
pub fn plain_kept(candidates: [Record]) -> List<Record> {
  var kept = plain_track(candidates)
  for record in candidates {
    if not kept.any(other => share_bytes(record, other)) { kept.push(record) }
  }

  kept.sorted_by(record => record.start)
}

// Splits rows into legs.
pub fn plain_legs(rows: [Record]) -> List<List<Record>> {
  var legs = List<List<Record>>()
  for i, row in rows {
    if i == 0 or not is_chain_step(rows[i - 1], row) { legs.push([]) }
    legs[legs.size - 1].push(row)
  }

  legs
}

// The better rows have the greater rank: by score, fewer legs, unbroken steps and lower offsets.
fn legs_rank(rows: [Record], leg_cost: Int) -> (Int, Int, Int, List<Int>) {
  legs = plain_legs(rows)
  score = rows.size - leg_cost * max(legs.size - 1, 0)
  (score, -legs.size, legs.sum(leg => rank(leg).1), rows.reversed().map(row => -row.start))
}

fn is_later(rows: [Record], record: Record) -> Bool {
  rows.last() is not some(last) or last.time < record.time
}

// Tries every choice of rows whose times rise.
pub fn rows_by_brute_force(kept: [Record], leg_cost: Int) -> List<Record> {
  var choices: List<List<Record>> = [[]]
  for record in kept.sorted_by(record => record.time) {
    for rows in choices.filter(rows => is_later(rows, record)) { choices.push(rows + [record]) }
  }

  choices.max_by(rows => legs_rank(rows, leg_cost)) else panic("the empty choice is always there")
}

// Tries every pair, and so can take more records.
pub fn plain_rows(kept: [Record], leg_cost: Int) -> List<Record> {
  var choices: List<List<Record>> = [[]]
  for record in kept.sorted_by(record => record.time) {
    longer = choices.filter(rows => is_later(rows, record)).map(rows => rows + [record])
    choices.push(longer.max_by(rows => legs_rank(rows, leg_cost)) else panic("one row is a choice"))
  }

  choices.max_by(rows => legs_rank(rows, leg_cost)) else panic("the empty choice is always there")
}

fn tick_nearest(time: Int, step: Int) -> Int {
  below = time - time % step
  if time - below <= below + step - time { below } else { below + step }
}

// Each tick, with the index of its record unless it's in a gap. It tries every record for each.
pub fn plain_ticks(track: [Record], step: Int) -> List<(Int, Int?)> {
  var rows = List<(Int, Int?)>()
  times = track.map(record => Int(record.time))
  (some(earliest), some(latest)) = (times.min(), times.max()) else return rows

  var tick = tick_nearest(earliest, step)
  while tick <= tick_nearest(latest, step) {
    var has_record = times.any(time => 2 * (time - tick).abs() <= step)
    for i in 1..track.size {
      has_record |= times[i - 1] < tick < times[i]
        and Int(track[i - 1].sequence) + 1 == track[i].sequence
        and times[i] - times[i - 1] <= step + step / 2
    }

    nearest = times.find_min_by(time => ((time - tick).abs(), time))
    rows.push((tick, if has_record { nearest } else { none }))
    tick += step
  }

  rows
}

pub fn plain_row(record: Record, missing: Int?) -> Text {
  "{plain_cells(record)},{missing.map(count => "{count}") else ""}\n"
}

pub fn plain_cells(record: Record) -> Text {
  position = "{plain_degrees(record.latitude)},{plain_degrees(record.longitude)}"
  "{record.start},{record.sequence},{plain_time(record.time)},{position}"
}

pub fn plain_time(seconds: Int) -> Text { "{Moment.from_seconds(seconds)}".replace(".000Z", "Z") }

pub fn plain_degrees(units: Int) -> Text {
  sign = if units < 0 { "-" } else { "" }
  "{sign}{units.abs() / 10_000_000}.{(units.abs() % 10_000_000).zero_pad(7)}"
}
