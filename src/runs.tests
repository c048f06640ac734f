import ./collar { encode, hourly }
import ./made_up { runs_of }
import ./plain { plain_candidates }

fn counts_in(memory: [u8]) -> List<u16> { runs_of(plain_candidates(memory)).map(run => run.count) }

test "a run ends at a gap in the memory or the numbers, or where the time doesn't rise" {
  expect counts_in(concat([hourly(1), hourly(2), hourly(3)])) == [3]
  expect counts_in(concat([hourly(1), hourly(2), [0], hourly(3)])) == [2, 1]
  expect counts_in(concat([hourly(1), hourly(3), hourly(4)])) == [1, 2]
  expect counts_in(concat([encode(1, 5), encode(2, 6), encode(3, 6)])) == [2, 1]
  expect counts_in(concat([encode(0xffff_ffff, 5), encode(0, 6)])) == [1, 1]
}

test "a record that doesn't follow the one before isn't joined to the next" {
  expect counts_in(concat([hourly(1), hourly(2), hourly(2), hourly(3), hourly(4)])) == [2, 1, 2]
}

test "a run's records read back" {
  memory = concat([[0, 0, 0], hourly(1), hourly(2, [9]), hourly(3)])
  records = plain_candidates(memory)
  expect runs_of(records)[0].records(memory[2..], 2) == records
}
