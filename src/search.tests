import random
import ./made_up { candidate, laid_out }
import ./plain
import ./search/strand_tree { max_batch_size }

const unlimited = Int.max_value()

// The best rows, which each of the searches has to give.
fn agreed_rows(candidates: [Record], leg_cost: Int) -> List<Size> {
  rows = best_rows(candidates, leg_cost)
  expect legs_by_tree(candidates, worth_of_new_leg(leg_cost), unlimited) == rows
  expect legs_by_halves(candidates, worth_of_new_leg(leg_cost)) == rows
  rows
}

fn chosen(candidates: [Record], leg_cost: Int) -> List<Record> {
  agreed_rows(candidates, leg_cost).map(index => candidates[index])
}

test "a leg has to earn more than it costs" {
  wrapped = laid_out([(4, 40), (5, 50), (1, 10), (2, 20), (3, 30)])
  expect agreed_rows(wrapped, 1) == [2, 3, 4, 0, 1]
  expect agreed_rows(wrapped, 2) == [2, 3, 4]
  expect agreed_rows([], 0) == []
}

test "no two rows have the same time, even when legs are free" {
  expect agreed_rows(laid_out([(1, 10), (2, 20), (1, 20), (2, 30)]), 0) == [0, 1, 3]
  expect agreed_rows(laid_out([(1, 0), (1, 0), (2, 0)]), 0) == [0]
}

test "a step to the next number counts only within a leg" {
  expect agreed_rows(laid_out([(9, 20), (2, 20), (1, 10)]), 0) == [2, 0]
}

test "the greatest numbers and times fit" {
  last = 0xffff_ffff
  extremes = laid_out([(last, 0), (0, last), (0, 1), (last - 2, last - 1)])
  expect agreed_rows(extremes, 0) == [0, 2, 3, 1]
  expect agreed_rows(extremes, 1_000_000_000) == [2, 3] and best_chain(extremes) == [2, 3]
}

// With so few values, records often repeat and tie.
type Few = Int where 0 <= it < 8
type Draws = List<(Few, Few)> where it.size <= 10

test "it chooses the best of all rows whose times rise" (draws: Draws) {
  kept = laid_out(draws.map(((sequence, delay)) => (sequence, sequence + delay)))
  for leg_cost in 0..4 {
    best = plain.rows_by_brute_force(kept, leg_cost)
    expect chosen(kept, leg_cost) == best
    expect plain.plain_rows(kept, leg_cost) == best
  }
}

// A collar that loses records, writes strays, restarts, sets its clock back and wraps around. The
// records may overlap if `step` is less than their length.
fn eventful_life(edit rng: random.Rng, count: Int, step: Int, rarities: Int = 5) -> List<Record> {
  var records = List<(Int, Int)>(), sequence = rng.below(40), time = 100_000
  (rarity, pace) = (8 << rng.below(rarities), 1 + rng.below(4))
  while records.size < count {
    match rng.below(rarity) {
      0 => sequence = rng.below(3)
      1 => time -= rng.below(20 * pace)
      2 => records.push((rng.below(sequence + 10), time + rng.below(100) - 70))
      3 => (sequence, time) = (sequence + 300, time + 300)
      4 | 5 => (sequence, time) = (sequence + 1, time + rng.below(3))
      else => {}
    }

    (sequence, time) = (sequence + 1, time + 1 + rng.below(pace))
    records.push((sequence, time))
  }

  if rng.below(2) == 0 { records.rotate_left(rng.below(records.size + 1)) }
  var start = 0
  records.map(((number, seconds)) => {
    start += if rng.below(rarity) == 0 { step } else { 24 }
    candidate(start, 24, number, seconds)
  })
}

test "it agrees with the plain version on a longer life" (seed: u64) {
  var rng = random.new(seed)
  kept = eventful_life(edit rng, rng.below(70), 24)
  leg_cost = [0, 1, 2, 5, 10, 1_000_000_000][rng.below(6)]
  expect chosen(kept, leg_cost) == plain.plain_rows(kept, leg_cost)
}

test "the best single leg is the best chain, even among overlaps" (seed: u64) {
  var rng = random.new(seed)
  candidates = eventful_life(edit rng, rng.below(1000), 12)
  best = chain_by_halves(candidates)
  expect best_chain(candidates) == best and chain_by_tree(candidates, unlimited) == best
}

// Like plain_rows, but it keeps only each path's rank and last step, so it can take long lives.
fn rows_by_pairs(kept: [Record], leg_cost: Int) -> List<Record> {
  by_time = kept.sorted_by(record => record.time)
  var ranks = List<(Int, Int, Int)>(), befores = List<Int>()
  for record in by_time {
    var best = ((1, -1, 0), 0), before = -1
    for i, (score, legs, steps) in ranks {
      last = by_time[i]
      if last.time == record.time { break }
      rank = if plain.is_chain_step(last, record) {
        (score + 1, legs, steps + Int(last.sequence + 1 == record.sequence))
      } else {
        (score + 1 - leg_cost, legs - 1, steps)
      }

      if (rank, -Int(last.start)) > best { (best, before) = ((rank, -Int(last.start)), i) }
    }

    ranks.push(best.0)
    befores.push(before)
  }

  var rows = List<Record>()
  var at = List.filled_by(kept.size, i => i).max_by(i => (ranks[i], -by_time[i].start)) else -1
  while at >= 0 {
    rows.push(by_time[at])
    at = befores[at]
  }

  rows.reversed()
}

test "batches and long strands don't change the answer" (seed: u64) {
  set_time_limit(120s)
  var rng = random.new(seed)
  kept = eventful_life(edit rng, rng.below(5 * max_batch_size), 24, rarities: 7)
  leg_cost = [0, 1, 10, 70, 1_000_000_000][rng.below(5)]
  expect chosen(kept, leg_cost) == rows_by_pairs(kept, leg_cost)

  long = eventful_life(edit rng, 3000, 24, rarities: 11)
  best = chain_by_halves(long)
  expect agreed_rows(long, 1_000_000_000) == best and best_chain(long) == best
  expect chain_by_tree(long, unlimited) == best
}

test "the tree does little work for a collar that often reboots" {
  period = each(8, 100, 1440)
  candidates = laid_out(List.filled_by(300 * period, i => (1 + i % period, 60 * i)))
  max_work = 8 * candidates.size
  expect chain_by_tree(candidates, max_work) == List.filled_by(period, i => i)
  expect legs_by_tree(candidates, worth_of_new_leg(10), max_work) is not none
}

test "where the tree gives up, the rows are still the best" {
  set_time_limit(120s)
  var rng = random.new(1)
  late = laid_out(List.filled_by(100_000, i => (i, i + rng.below(10))))
  expect chain_by_tree(late, max_work_for_chain * late.size) is none
  expect legs_by_tree(late, worth_of_new_leg(1_000_000), max_work_for_legs * late.size) is none
  expect best_rows(late, 1_000_000) == best_chain(late)
}
