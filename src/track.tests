import random
import ./plain

// Takes each candidate's start, number and time. They're all 30 bytes long.
fn chosen_starts(candidates: [(Int, Int, Int)]) -> List<Int> {
  records = candidates.map(((start, sequence, time)) => candidate(start, 30, sequence, time))
  choose_track(records).map(record => Int(record.start))
}

fn candidate(start: Int, length: Int, sequence: Int, time: Int) -> Record {
  Record {
    start,
    length: u8(length),
    sequence: u32(sequence),
    time: u32(time),
    latitude: 0,
    longitude: 0,
  }
}

test "records may touch, but not overlap" {
  expect chosen_starts([]) == []
  expect chosen_starts([(0, 1, 10), (30, 2, 20)]) == [0, 30]
  expect chosen_starts([(0, 1, 10), (29, 2, 20)]) == [0]
}

test "of two that overlap, the one whose number and time fit is chosen" {
  expect chosen_starts([(0, 1, 10), (30, 9, 20), (40, 2, 20), (70, 3, 30)]) == [0, 40, 70]
  expect chosen_starts([(0, 1, 10), (30, 2, 99), (40, 2, 20), (70, 3, 30)]) == [0, 40, 70]
}

test "when both fit, unbroken numbering decides" {
  expect chosen_starts([(0, 10, 100), (30, 15, 150), (40, 11, 150), (70, 20, 200)]) == [0, 40, 70]
  expect chosen_starts([(0, 10, 100), (30, 15, 150), (40, 19, 150), (70, 20, 200)]) == [0, 40, 70]
}

test "more records beat unbroken numbering" {
  expect chosen_starts([(0, 8, 80), (30, 9, 90), (60, 1, 10), (90, 3, 30), (120, 5, 50)])
    == [60, 90, 120]
}

test "a record that was written twice is recovered once, from its first copy" {
  expect chosen_starts([(0, 1, 10), (30, 2, 20), (60, 2, 20), (90, 3, 30)]) == [0, 30, 90]
}

test "a record from the far future doesn't shut out those after it" {
  expect chosen_starts([(0, 1, 10), (30, 2, 0xffff_ffff), (60, 3, 30), (90, 4, 40)]) == [0, 60, 90]
}

test "numbers can't rise faster than the seconds" {
  expect chosen_starts([(0, 1, 10), (30, 2, 10)]) == [0]
  expect chosen_starts([(0, 1, 10), (30, 6, 14)]) == [0]
  expect chosen_starts([(0, 1, 10), (30, 6, 15)]) == [0, 30]
  expect chosen_starts([(0, 0, 0), (30, 0xffff_ffff, 0xffff_ffff)]) == [0, 30]
}

test "the check on each step refuses what the search must never propose" {
  earlier = candidate(0, 30, 5, 50)
  expect can_follow(earlier, candidate(30, 30, 7, 52))
  expect not can_follow(earlier, candidate(29, 30, 7, 52))
  expect not can_follow(earlier, candidate(30, 30, 5, 52))
  expect not can_follow(earlier, candidate(30, 30, 7, 51))
}

// With so few values, candidates often overlap, repeat and tie.
type Few = Int where 0 <= it < 6
data Draw { distance: Few, extra_length: Few, sequence: Few, delay: Few }
type Draws = List<Draw> where it.size <= 12

test "it chooses the best of all chains" (draws: Draws) {
  var candidates = List<Record>(), start = 0
  for draw in draws {
    start += 12 * (draw.distance + 1)
    length = 24 + 12 * draw.extra_length
    candidates.push(candidate(start, length, draw.sequence, draw.sequence + draw.delay))
  }

  best = plain.track_by_brute_force(candidates)
  expect choose_track(candidates) == best
  expect plain.plain_track(candidates) == best
}

test "it agrees with the plain version on longer tracks, from tidy to shuffled" (seed: u64) {
  var rng = random.new(seed), candidates = List<Record>(), start = 0
  spread = 1 << rng.below(9)
  for i in 0..rng.below(100) {
    start += 12 * (1 + rng.below(4))
    sequence = i + rng.below(spread)
    time = sequence + i + rng.below(spread)
    candidates.push(candidate(start, 24 + 12 * rng.below(3), sequence, time))
  }

  expect choose_track(candidates) == plain.plain_track(candidates)
}
