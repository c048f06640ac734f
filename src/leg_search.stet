// Searches for the rows with the highest score, in any number of legs.
//
// A tree of strands is much the quickest way on most memories, but on some it tries nearly every
// pair of records. So its work is limited, and then a search that always takes n log² n steps at
// most starts afresh. The two give the same rows.
import ./choice { Choice, worth_of_new_leg }
import ./record { Record }
import ./search { best_chain }
import ./strands { StrandTree }
import ./time_search { rows_by_halves }

// For each candidate, these are about what the other search would cost.
const max_work_for_legs = 128
const max_work_for_one_leg = 32

// Returns the indexes of the best rows, in order of time. The candidates are in the order of the
// memory, and none overlap.
pub fn best_rows(candidates: [Record], leg_cost: Int) -> List<Size> {
  new_leg_worth = worth_of_new_leg(leg_cost)
  rows_by_tree(candidates, new_leg_worth, max_work_for_legs * candidates.size)
    else rows_by_halves(candidates, new_leg_worth)
}

// Likewise for rows that are all in one leg. These candidates may overlap.
pub fn best_single_leg(candidates: [Record]) -> List<Size> {
  single_leg_by_tree(candidates, max_work_for_one_leg * candidates.size) else best_chain(candidates)
}

const max_batch_size = 64

// A strand's next candidate.
type Turn { time: u32, strand: Size, index: Size }

fn is_sooner(a: Turn, b: Turn) -> Bool { a.time < b.time }

// Takes the candidates in order of time. The best choice that ends at each one starts there, or
// continues a leg, or pays for a new leg after the best of all the choices that end earlier.
fn rows_by_tree(candidates: [Record], new_leg_worth: i128, max_work: Int) -> List<Size>? {
  var tree = StrandTree.new(candidates, [:slack, :sequence, :offset]), turns = Heap<Turn>()
  for i, strand in tree.strands {
    turn = Turn { time: candidates[strand.first].time, strand: i, index: strand.first }
    turns.push(turn, is_sooner)
  }

  // The best choice so far, and the best of those that end before the time `now`.
  var leader = Choice {}, earlier_leader = leader, now = -1
  while turns.pop(is_sooner) is some(turn) {
    Turn { time, strand, index } = turn
    end = tree.strands[strand].end

    // In a batch that has its span of time to itself, only the first could gain from a new leg.
    var last = index
    if time > now {
      earlier_leader = leader
      next_turn = turns.peek().map(next => Int(next.time)) else (1 << 32)
      while last + 1 < min(end, index + max_batch_size) and candidates[last + 1].time < next_turn {
        last += 1
      }
    }

    tree.offer(index, earlier_leader.plus(new_leg_worth))
    tree.extend(strand, index, last)
    if tree.work > max_work { return none }

    leader.improve(tree.ending_at(last))
    now = candidates[last].time
    if last + 1 < end {
      turns.push(Turn { time: candidates[last + 1].time, strand, index: last + 1 }, is_sooner)
    }
  }

  tree.rows_of(leader)
}

// Takes the candidates in the order of the memory, which makes for fuller batches, and a tree that
// needn't split on offsets.
fn single_leg_by_tree(candidates: [Record], max_work: Int) -> List<Size>? {
  var tree = StrandTree.new(candidates, [:slack, :sequence]), leader = Choice {}
  var order = List.filled_by(tree.strands.size, i => i)
  order.sort_by_int(i => tree.strands[i].first)
  for i in order {
    strand = tree.strands[i]
    for first in strand.first..strand.end by max_batch_size {
      tree.extend(i, first, min(first + max_batch_size, strand.end) - 1)
      if tree.work > max_work { return none }
    }

    leader.improve(tree.ending_at(strand.end - 1))
  }

  tree.rows_of(leader)
}
