import random
import ./made_up { candidate, runs_of }
import ./piece { max_piece_size }
import ./plain

fn chosen_from(candidates: [Record]) -> List<Record> {
  track_from(Draft.of(runs_of(candidates)), candidates)
}

fn track_from(draft: Draft, candidates: [Record]) -> List<Record> {
  corrections = find_contests(draft.chain, draft.strays).filter_map(contest => {
    var entrants = Entrants {}, passed = Progress {}
    while contest.next_run(draft.chain, edit passed) is some(run) {
      entrants.add(draft.chain, contest, run, members(candidates, run))
    }

    settle(contest, entrants, max_piece_size)
  })

  track = finish_track(draft.chain, corrections)
  expect track.all(run => runs_of(members(candidates, run)) == [run])
  track.flat_map(run => members(candidates, run))
}

fn members(candidates: [Record], run: Run) -> List<Record> {
  var start = run.start
  List.filled_by(run.count, _ => {
    record = candidates[candidates.partition_point(each => each.start < start)]
    start = record.end()
    record
  })
}

// Takes each candidate's start, number and time. They're all 30 bytes long.
fn chosen_starts(candidates: [(Int, Int, Int)]) -> List<Int> {
  records = candidates.map(((start, sequence, time)) => candidate(start, 30, sequence, time))
  chosen_from(records).map(record => Int(record.start))
}

test "records may touch, but not overlap" {
  expect chosen_starts([]) == []
  expect chosen_starts([(0, 1, 10), (30, 2, 20)]) == [0, 30]
  expect chosen_starts([(0, 1, 10), (29, 2, 20)]) == [0]
}

test "of two that overlap, the one whose number and time fit is chosen" {
  expect chosen_starts([(0, 1, 10), (30, 9, 20), (40, 2, 20), (70, 3, 30)]) == [0, 40, 70]
  expect chosen_starts([(0, 1, 10), (30, 2, 99), (40, 2, 20), (70, 3, 30)]) == [0, 40, 70]
}

test "when both fit, unbroken numbering decides" {
  expect chosen_starts([(0, 10, 100), (30, 15, 150), (40, 11, 150), (70, 20, 200)]) == [0, 40, 70]
  expect chosen_starts([(0, 10, 100), (30, 15, 150), (40, 19, 150), (70, 20, 200)]) == [0, 40, 70]
}

test "more records beat unbroken numbering" {
  expect chosen_starts([(0, 8, 80), (30, 9, 90), (60, 1, 10), (90, 3, 30), (120, 5, 50)])
    == [60, 90, 120]
}

test "a record that was written twice is recovered once, from its first copy" {
  expect chosen_starts([(0, 1, 10), (30, 2, 20), (60, 2, 20), (90, 3, 30)]) == [0, 30, 90]
}

test "a record from the far future doesn't shut out those after it" {
  expect chosen_starts([(0, 1, 10), (30, 2, 0xffff_ffff), (60, 3, 30), (90, 4, 40)]) == [0, 60, 90]
}

test "numbers can't rise faster than the seconds" {
  expect chosen_starts([(0, 1, 10), (30, 2, 10)]) == [0]
  expect chosen_starts([(0, 1, 10), (30, 6, 14)]) == [0]
  expect chosen_starts([(0, 1, 10), (30, 6, 15)]) == [0, 30]
  expect chosen_starts([(0, 0, 0), (30, 0xffff_ffff, 0xffff_ffff)]) == [0, 30]
}

test "the check on each step refuses what the search must never propose" {
  earlier = Run.of(candidate(0, 30, 5, 50))
  expect can_follow(earlier, Run.of(candidate(30, 30, 7, 52)))
  expect not can_follow(earlier, Run.of(candidate(29, 30, 7, 52)))
  expect not can_follow(earlier, Run.of(candidate(30, 30, 5, 52)))
  expect not can_follow(earlier, Run.of(candidate(30, 30, 7, 51)))
}

// With so few values, candidates often overlap, repeat and tie.
type Few = Int where 0 <= it < 6
data Draw { distance: Few, extra_length: Few, sequence: Few, delay: Few }
type Draws = List<Draw> where it.size <= 12

test "it chooses the best of all chains" (draws: Draws) {
  var candidates = List<Record>(), start = 0
  for draw in draws {
    start += 12 * (draw.distance + 1)
    length = 24 + 12 * draw.extra_length
    candidates.push(candidate(start, length, draw.sequence, draw.sequence + draw.delay))
  }

  best = plain.track_by_brute_force(candidates)
  expect chosen_from(candidates) == best
  expect plain.plain_track(candidates) == best
}

test "it agrees with the plain version on longer tracks, from tidy to shuffled" (seed: u64) {
  var rng = random.new(seed), candidates = List<Record>(), start = 0
  spread = 1 << rng.below(9)
  for i in 0..rng.below(100) {
    start += 12 * (1 + rng.below(4))
    sequence = i + rng.below(spread)
    time = sequence + i + rng.below(spread)
    candidates.push(candidate(start, 24 + 12 * rng.below(3), sequence, time))
  }

  expect chosen_from(candidates) == plain.plain_track(candidates)
}

// Mostly long runs, with gaps, and with strays that are near misses and may overlap them.
fn nearly_tidy(edit rng: random.Rng, count: Int) -> List<Record> {
  var candidates = List<Record>(), start = 0, sequence = 20, time = 100
  (rarity, spread) = (2 << rng.below(5), 1 << rng.below(5))
  while candidates.size < count {
    if rng.below(rarity) == 0 { sequence += rng.below(4) }
    time = max(time, sequence + 80) + 1 + rng.below(3)
    sequence += 1
    candidates.push(candidate(start, 24, sequence, time))
    start += 24
    if rng.below(rarity) > 0 { continue }

    start -= 12 * rng.below(2)
    stray_sequence = sequence + rng.below(2 * spread + 1) - spread
    stray_time = time + rng.below(4 * spread + 1) - 2 * spread
    for k in 0..1 + rng.below(1 + rng.below(spread)) {
      candidates.push(candidate(start, 24, stray_sequence + k, stray_time + k))
      start += 24
    }

    start -= 12 * rng.below(2)
  }

  candidates
}

test "it agrees with the plain version where strays contest parts of long runs" (seed: u64) {
  var rng = random.new(seed)
  candidates = nearly_tidy(edit rng, rng.below(80))
  expect chosen_from(candidates) == plain.plain_track(candidates)
}

test "the contests give what one search of all the candidates does, from any draft" (seed: u64) {
  var rng = random.new(seed), draft = Draft { chain: [], strays: [] }
  candidates = nearly_tidy(edit rng, 400)
  best = chain_by_halves(candidates).map(index => candidates[index])
  expect chosen_from(candidates) == best

  for run in runs_of(candidates) {
    if draft.chain.last() is not some(last) or (can_follow(last, run) and rng.below(8) > 0) {
      draft.chain.push(run)
    } else {
      draft.strays.push(run)
    }
  }

  expect track_from(draft, candidates) == best
}

test "a stray from the past or the future leaves nothing to search" {
  for (sequence, time) in [(2, 20), (90, 900), (11, 5), (12, 5), (12, 900)] {
    var candidates = List.filled_by(21, i => candidate(30 * i, 30, i, 10 * i + 10))
    candidates[11] = candidate(330, 30, sequence, time)
    draft = Draft.of(runs_of(candidates))
    expect draft.strays == [Run.of(candidates[11])]
    expect find_contests(draft.chain, draft.strays) == []
  }
}

test "a long stretch from the past doesn't widen the search for a stray near it" {
  // One record is repeated, fifty before a hundred old ones.
  candidates = List.filled_by(500, i => {
    sequence = if 200 <= i < 300 { 2 * i } else { 1000 + 2 * (i - Int(i >= 150)) }
    candidate(30 * i, 30, sequence, sequence)
  })

  draft = Draft.of(runs_of(candidates))
  [contest] = find_contests(draft.chain, draft.strays) else panic("only the repeat is contested")
  expect contest.runs_in(draft.chain).size == 4
  expect chosen_from(candidates).size == 399
}
