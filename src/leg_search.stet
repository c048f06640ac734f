// Searches for the rows with the highest score, in any number of legs.
//
// It takes the candidates in order of time. The best path to each one starts there, or continues a
// leg, or pays for a new leg after the best of all the paths that end earlier.
import ./record { Record }
import ./strands { Path, Paths, extra_leg_worth, point_worth }

// No track has more rows than this, so a second leg could never pay for itself.
pub const prohibitive_cost = 1 << 32

// A strand's next candidate.
type Turn { time: u32, strand: Size, index: Size }

fn is_sooner(a: Turn, b: Turn) -> Bool { a.time < b.time }

// Returns the indexes of the best rows, in order of time. The candidates are in the order of the
// memory. If any overlap, only a prohibitive cost keeps them out of the same track.
pub fn best_rows(candidates: [Record], leg_cost: Int) -> List<Size> {
  var paths = Paths.new(candidates), turns = Heap<Turn>()
  for i, strand in paths.strands {
    turns.push(
      Turn { time: candidates[strand.first].time, strand: i, index: strand.first },
      is_sooner,
    )
  }

  // The row before each candidate on its best path. A path's first row has its own index.
  var before = List.filled(candidates.size, Size(0))
  var leader = Path { worth: 0, last: 0 }, earlier_leader = leader, now: u32 = 0
  new_leg_worth = extra_leg_worth - point_worth * leg_cost
  while turns.peek() is some(turn) {
    Turn { time, strand, index } = turn
    if time > now { (now, earlier_leader) = (time, leader) }

    var rival = Path { worth: 0, last: index }
    rival.improve(Path { ..earlier_leader, worth: earlier_leader.worth + new_leg_worth })
    extended = paths.extend(strand, index, rival)
    before[index] = extended.last
    leader.improve(Path { worth: extended.worth + point_worth, last: index })

    if index + 1 < paths.strands[strand].end {
      turns.replace_first(
        Turn { time: candidates[index + 1].time, strand, index: index + 1 },
        is_sooner,
      )
    } else {
      turns.pop(is_sooner)
    }
  }

  if candidates.is_empty() { [] } else { path_to(leader.last, before) }
}

fn path_to(last: Size, before: [Size]) -> List<Size> {
  var indexes: List<Size> = [last], index = last
  while before[index] != index {
    index = before[index]
    indexes.push(index)
  }

  indexes.reverse()
  indexes
}
