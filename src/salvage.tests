import random
import ./collar { blank, encode, hourly, spring }
import ./draft { Draft, find_contests }
import ./map_sections { map_of_section, map_sections }
import ./memory_map { Stretch }
import ./mishaps { Events, interlocked, memory_after }
import ./plain
import ./record { Record }
import ./track { contests_per_job }

fn whole_map(found: Salvage, step: Size = 2) -> List<Stretch> {
  map_sections(found, step).flat_map(section => map_of_section(found, section))
}

fn map_of(memory: [u8]) -> Text {
  whole_map(salvage(Dump.of(memory)))
    .map(stretch => "{stretch.size()} {stretch.state.name}")
    .join(", ")
}

pub fn track_of(memory: [u8]) -> List<Record> {
  salvage(Dump.of(memory)).track.flat_map(run => run.records(memory, 0))
}

fn numbers_in(memory: [u8]) -> List<u32> { track_of(memory).map(record => record.sequence) }

test "memory with no records" {
  expect map_of([]) == ""
  expect map_of(blank(1000)) == "1000 erased"
  expect map_of(List.filled(1000, u8(0))) == "1000 damaged"
}

test "a half-written record doesn't hide the one that starts within its length" {
  memory = concat([hourly(1), hourly(2, blank(40))[..11], hourly(3), hourly(4), blank(9)])
  expect numbers_in(memory) == [1, 3, 4]
  expect map_of(memory) == "23 recovered, 11 damaged, 46 recovered, 9 erased"
}

test "an erased stretch takes eight bytes, or the end of the memory" {
  expect map_of(concat([hourly(1), blank(7), hourly(2), blank(8), hourly(3), blank(1)]))
    == "23 recovered, 7 damaged, 23 recovered, 8 erased, 23 recovered, 1 erased"
}

test "a record's own 0xFF bytes are recovered, and don't lengthen a run beside it" {
  expect map_of(hourly(1, blank(100))) == "123 recovered"

  var sequence = 0
  while hourly(sequence).last() != 0xff { sequence += 1 }
  expect map_of(hourly(sequence)) == "23 recovered"
  expect map_of(hourly(sequence) + blank(7) + [0]) == "23 recovered, 8 damaged"
  expect map_of(hourly(sequence) + blank(8) + [0]) == "23 recovered, 8 erased, 1 damaged"
}

test "a record that lies in another's sensor readings isn't taken for part of the track" {
  lookalike = encode(2, spring + 7200, latitude: 0)
  memory = concat([hourly(1), hourly(2, lookalike), hourly(3)])
  expect track_of(memory).map(record => record.start) == [0, 23, 69]
}

test "of two records that interlock, the neighbors' numbers pick one" {
  expect numbers_in(concat([hourly(1), interlocked(2, 9), hourly(3)])) == [1, 2, 3]
  expect numbers_in(concat([hourly(1), interlocked(9, 2), hourly(3)])) == [1, 2, 3]
  expect map_of(concat([hourly(1), interlocked(9, 2), hourly(3)]))
    == "23 recovered, 19 damaged, 50 recovered"
}

test "the track and the map are those of a plain scan" (events: Events, piece_size: u8) {
  memory = memory_after(events)
  found = salvage(Dump.of(memory, Int(piece_size) + 1))
  track = found.track.flat_map(run => run.records(memory, 0))
  expect track == track_of(memory)
  expect track == plain.plain_track(plain.plain_candidates(memory))
  for step in [1, 3, 1000] {
    expect whole_map(found, step) == plain.plain_map(memory, track)
  }
}

// Each group has a stray just before a record. Either fits the chain, so the draft keeps the stray,
// but only the record has an unbroken step. Also returns the numbers of the right track.
fn with_misleading_strays(groups: Size, edit rng: random.Rng) -> (List<u8>, List<u32>) {
  var memory = List<u8>(), numbers = List<u32>(), number: u32 = 0
  for _ in 0..groups {
    last = 4 + rng.below(4)
    for i in 0..=last {
      if i == last { memory.append(hourly(number + 1)) }
      memory.append(hourly(number, blank(rng.below(8))))
      numbers.push(number)
      number += 1
    }

    number += 2
  }

  (memory, numbers)
}

test "every contest is settled, whichever job and pieces it falls in" (seed: u64, piece_size: u16) {
  var rng = random.new(seed)
  groups = rng.below(4 * contests_per_job)
  (memory, numbers) = with_misleading_strays(groups, edit rng)
  dump = Dump.of(memory, Int(piece_size) % 2000 + 100)
  Draft { chain, strays } = Draft.of(survey(dump).runs)
  expect find_contests(chain, strays).size == groups

  track = salvage(dump).track.flat_map(run => run.records(memory, 0))
  expect track.map(record => record.sequence) == numbers
}

test "any bytes at all can be mapped" (memory: List<u8>) {
  found = salvage(Dump.of(memory))
  expect whole_map(found) == plain.plain_map(memory, track_of(memory))
}

fn rows_of(found: Salvage) -> List<Record> { found.legs?.rows else panic("legs were asked for") }

test "the legs and their map are those of a plain version" (events: Events, piece_size: u8) {
  memory = memory_after(events)
  kept = plain.plain_kept(plain.plain_candidates(memory))
  for leg_cost in 0..3 {
    found = salvage_legs(Dump.of(memory, Int(piece_size) + 1), leg_cost)
    rows = rows_of(found)
    expect rows == plain.plain_rows(kept, leg_cost)
    expect found.track.flat_map(run => run.records(memory, 0)) == rows.sorted_by(row => row.start)
    expect whole_map(found) == plain.plain_map(memory, rows)
  }
}

test "legs never recover fewer records, and at the highest cost are the single chain" (
  events: Events,
  leg_cost: u8,
) {
  memory = memory_after(events)
  expect rows_of(salvage_legs(Dump.of(memory), leg_cost % 12)).size >= track_of(memory).size
  expect rows_of(salvage_legs(Dump.of(memory), 1_000_000_000)) == track_of(memory)
}
