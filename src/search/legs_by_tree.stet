// Searches for the rows with the highest score with a tree of strands, unless that takes too much
// work.
import ../record { Record }
import ./choice { Choice }
import ./strand_tree { StrandTree, max_batch_size }

// A strand's next candidate.
type Turn { time: u32, strand: Size, index: Size }

fn is_sooner(a: Turn, b: Turn) -> Bool { a.time < b.time }

// Takes the candidates in order of time. The best choice that ends at each one starts there, or
// continues a leg, or pays for a new leg after the best of all the choices that end earlier.
pub fn legs_by_tree(candidates: [Record], new_leg_worth: i128, max_work: Int) -> List<Size>? {
  var tree = StrandTree.new(candidates, [:slack, :sequence, :offset]), turns = Heap<Turn>()
  for i, strand in tree.strands {
    turn = Turn { time: candidates[strand.first].time, strand: i, index: strand.first }
    turns.push(turn, is_sooner)
  }

  // The best choice so far, and the best of those that end before the time `now`.
  var leader = Choice {}, earlier_leader = leader, now = -1
  while turns.pop(is_sooner) is some(turn) {
    Turn { time, strand, index } = turn
    end = tree.strands[strand].end

    // In a batch that has its span of time to itself, only the first could gain from a new leg.
    var last = index
    if time > now {
      earlier_leader = leader
      next_turn = turns.peek().map(next => Int(next.time)) else (1 << 32)
      while last + 1 < min(end, index + max_batch_size) and candidates[last + 1].time < next_turn {
        last += 1
      }
    }

    tree.offer(index, earlier_leader.plus(new_leg_worth))
    tree.extend(strand, index, last)
    if tree.work > max_work { return none }

    leader.improve(tree.ending_at(last))
    now = candidates[last].time
    if last + 1 < end {
      turns.push(Turn { time: candidates[last + 1].time, strand, index: last + 1 }, is_sooner)
    }
  }

  tree.rows_of(leader)
}
