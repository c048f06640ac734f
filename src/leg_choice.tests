import ./collar { hourly }
import ./mishaps { Events, interlocked, memory_after }
import ./plain

fn kept_numbers(memory: [u8]) -> List<u32> {
  without_overlaps(plain.plain_candidates(memory)).map(record => record.sequence)
}

test "shared bytes go to the single chain's record, or else to the one that starts first" {
  expect kept_numbers(concat([hourly(1), interlocked(9, 2), hourly(3)])) == [1, 2, 3]
  expect kept_numbers(concat([hourly(7), hourly(8), hourly(9), interlocked(5, 2)])) == [7, 8, 9, 5]
}

test "a record that overlaps only one that's dropped is kept" {
  expect kept_numbers(concat([hourly(1), hourly(9, hourly(2) + hourly(0)), hourly(3)]))
    == [1, 2, 0, 3]
}

test "the records that are kept are a plain version's" (events: Events) {
  candidates = plain.plain_candidates(memory_after(events))
  expect without_overlaps(candidates) == plain.plain_kept(candidates)
}
