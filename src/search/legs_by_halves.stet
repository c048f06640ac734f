// Searches for the rows with the highest score, in n log² n steps whatever the memory holds.
//
// It splits the candidates in two at some time, solves the earlier half, offers its choices to the
// later half, and then solves that. Each record implies a range of numbers that the collar could
// have reached at the split, and a leg can step across it just between records whose ranges meet.
import ../record { Record }
import ./choice { Choice, point_worth, unbroken_step_worth }

type Node {
  index: Size,
  sequence: u32,
  time: u32,
  // The best choice so far that this record can follow.
  before: Choice = Choice {},
}

fn Node.choice(self) -> Choice { Choice { worth: @before.worth + point_worth, last: @index } }

fn leader_of(nodes: [Node]) -> Choice {
  var leader = Choice {}
  for node in nodes { leader.improve(node.choice()) }
  leader
}

// Returns the indexes of the best rows, in order of time. The candidates are in the order of the
// memory, and none overlap.
pub fn legs_by_halves(candidates: [Record], new_leg_worth: i128) -> List<Size> {
  var nodes = List.filled_by(candidates.size, index => {
    Node { index, sequence: candidates[index].sequence, time: candidates[index].time }
  })

  nodes.sort_by_int(node => node.time)
  solve(edit nodes, new_leg_worth)

  // A choice's times rise, so one pass backward meets all of its rows.
  var indexes = List<Size>(), rest = leader_of(nodes)
  for node in reverse nodes {
    if rest.worth > 0 and node.index == rest.last {
      indexes.push(node.index)
      rest = node.before
    }
  }

  indexes.reverse()
  indexes
}

// The nodes are sorted by time, and have been offered every choice that ends before them.
fn solve(edit nodes: [Node], new_leg_worth: i128) {
  if nodes.is_empty() or nodes[0].time == nodes[nodes.size - 1].time { return }

  // Equal times stay on the same side, since they can't be in the same choice.
  pivot = max(nodes[nodes.size / 2].time, nodes[0].time + 1)
  split = nodes.partition_point(node => node.time < pivot)
  solve(edit nodes[..split], new_leg_worth)

  new_leg = leader_of(nodes[..split]).plus(new_leg_worth)
  for edit node in nodes[split..] { node.before.improve(new_leg) }

  useful = nodes[..split].filter(node => node.choice().plus(unbroken_step_worth).beats(new_leg))
  offer_steps(useful, edit nodes[split..], pivot)
  solve(edit nodes[split..], new_leg_worth)
}

// The numbers that the collar could be about to use at some time, going by one record.
type Numbers { least: Int, most: Int }

fn Node.numbers_at(self, time: Int) -> Numbers {
  at_full_speed = @sequence + (time - @time)
  if @time < time {
    Numbers { least: Int(@sequence) + 1, most: at_full_speed }
  } else {
    Numbers { least: at_full_speed, most: @sequence }
  }
}

// Sweeps through the memory. Each earlier choice goes into a tree as the sweep passes its last row,
// and each later node asks the tree for the best one whose numbers meet its own.
fn offer_steps(take earlier: List<Node>, edit later: [Node], pivot: Int) {
  var leasts = earlier.map(node => node.numbers_at(pivot).least)
  for node in later { leasts.push(node.numbers_at(pivot).least) }
  var order = List.filled_by(later.size, i => i)
  order.sort_by_int(i => later[i].index)
  earlier.sort_by_int(node => node.index)

  var tree = Ranges.new(leasts), passed: Size = 0
  for i in order {
    edit node = later[i]
    while passed < earlier.size and earlier[passed].index < node.index {
      tree.add(earlier[passed].numbers_at(pivot), earlier[passed].choice())
      passed += 1
    }

    if passed > 0 { node.before.improve(tree.best_step(node.numbers_at(pivot))) }
  }
}

// A segment tree of choices by their numbers. Two ranges meet just if one has the other's least
// number, so there's a leaf for each of those. Slot i's halves are 2i and 2i + 1.
type Ranges {
  leasts: List<Int>,
  // For each slot, the best choice whose range starts in it, and the best that covers it.
  starting: List<Choice>,
  covering: List<Choice>,
}

fn Ranges.new(take leasts: List<Int>) -> Ranges {
  leasts.sort_by_int(least => least)
  leasts.dedup()
  starting = List.filled(2 * leasts.size, Choice<i128> {})
  Ranges { leasts, starting, covering: starting }
}

// The first leaf for this number or a higher one.
fn Ranges.leaf(self, number: Int) -> Size {
  @leasts.size + @leasts.partition_point(least => least < number)
}

fn Ranges.add(edit self, numbers: Numbers, choice: Choice) {
  (first, end) = (@leaf(numbers.least), @leaf(numbers.most + 1))
  each_slot_above(first, slot => @starting[slot].improve(choice))
  each_slot_within(first, end, slot => @covering[slot].improve(choice))
}

// The best choice that a later record with these numbers can follow within a leg.
fn Ranges.best_step(self, numbers: Numbers) -> Choice {
  (first, end) = (@leaf(numbers.least), @leaf(numbers.most + 1))
  var best = Choice {}
  each_slot_above(first, slot => best.improve(@covering[slot]))
  each_slot_within(first, end, slot => best.improve(@starting[slot]))

  // A range that starts at the record's own number is that of the number just before.
  if @leasts[end - 1 - @leasts.size] == numbers.most and @starting[end - 1].worth > 0 {
    best.improve(@starting[end - 1].plus(unbroken_step_worth))
  }

  best
}

inline fn each_slot_above(leaf: Size, visit: fn(Size)) {
  var slot = leaf
  while slot > 0 {
    visit(slot)
    slot /= 2
  }
}

// Visits the fewest slots that together have the leaves from `first` up to `end`.
inline fn each_slot_within(first: Size, end: Size, visit: fn(Size)) {
  var from = first, to = end
  while from < to {
    if from % 2 == 1 { visit(from) }
    if to % 2 == 1 { visit(to - 1) }
    (from, to) = ((from + 1) / 2, to / 2)
  }
}
