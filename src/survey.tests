import random
import ./collar { blank, encode, hourly, with_checksum }
import ./piece { PieceSize, max_piece_size }
import ./plain { plain_candidates }
import ./runs { add_run }

// Checks that the runs are a plain scan's records, grouped one at a time, and returns their count.
fn compare_with_plain(memory: [u8], piece_size: PieceSize = max_piece_size) -> Int {
  found = survey(Dump.of(memory, piece_size))
  records = plain_candidates(memory)
  expect found.runs.flat_map(run => run.records(memory, 0)) == records

  var expected = List<Run>()
  for job in records.chunks_by(record => record.start / (piece_size * pieces_per_job)) {
    var runs = List<Run>()
    for record in job {
      add_run(edit runs, Run.of(record), record.start.round_down(piece_size))
    }

    expected.append(runs)
  }

  expect found.runs == expected
  records.size
}

test "a record of any length is accepted, unless any one of its bytes is changed" {
  var rng = random.new(1)
  for length in 23..=255 {
    whole = hourly(length, List.filled_by(length - 23, _ => u8(rng.below(0xc0))))
    var memory = whole + whole[..length - 1]
    memory.push(~whole[length - 1])
    for at in 0..if length <= 68 { length } else { 0 } {
      memory.extend(whole)
      memory[memory.size - length + at] ^= u8(1) << rng.below(8)
    }

    expect compare_with_plain(memory) == 1
  }
}

test "a good checksum doesn't excuse a length that's too short, or a position off the globe" {
  for length in 7..23 {
    expect compare_with_plain(
      with_checksum([0xc0, 0x1a, u8(length)] + List.filled(length - 7, u8(0)))
    ) == 0
  }

  for sign in [-1, 1] {
    expect compare_with_plain(encode(1, 1, [], sign * 900_000_000, sign * 1_800_000_000)) == 1
    expect compare_with_plain(encode(1, 1, [], sign * 900_000_001, 0)) == 0
    expect compare_with_plain(encode(1, 1, [], 0, sign * 1_800_000_001)) == 0
  }
}

test "the padding after the memory can't complete a record" {
  var sequence = 0
  while hourly(sequence).last() != 0xff { sequence += 1 }
  expect compare_with_plain(hourly(sequence)[..22]) == 0
}

test "a run may end in any lane, and ends where the numbers wrap or the time stands still" {
  for count in 1..=130 {
    expect compare_with_plain(List.filled_by(count, i => hourly(i)).flatten()) == count
  }

  expect compare_with_plain(concat([encode(0xffff_ffff, 5), encode(0, 6), encode(1, 6)])) == 3
}

test "it agrees with a plain scan on a damaged memory" (seed: u64, piece_size: PieceSize) {
  var rng = random.new(seed), memory = List<u8>(), sequence = 0
  longest = 1 << rng.below(8)
  for _ in 0..rng.below(150) {
    sequence += if rng.below(10) == 0 { rng.below(3) } else { 1 }
    record = match rng.below(20) {
      0 => hourly(sequence, [0xc0, 0x1a, u8(rng.below(256))])
      1 => hourly(sequence, hourly(sequence + 1))
      else => hourly(sequence, blank(rng.below(longest)))
    }

    memory.extend(if rng.below(20) == 0 { record[..rng.below(record.size)] } else { record[..] })
  }

  _ = compare_with_plain(memory, max(piece_size, 40))
}
