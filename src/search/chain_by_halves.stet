// Searches for the most consistent chain among the candidate records.
//
// One record can follow another only if it's later in three ways at once: in the memory, in number
// and in time. So this is a heaviest chain in three dimensions. The search splits the candidates in
// two by number, solves the lower half, offers its chains to the upper half, and then solves that.
// It takes n log n steps when most of the candidates agree, and n log² n at worst.
import ../record { Record }
import ./choice { Choice, unbroken_step_worth }

// Sequence numbers have 32 bits, so a chain has fewer than 2^32 steps. One more record is then
// worth more than all of its unbroken steps, and those only settle ties.
const record_worth = 1 << 32

type Node {
  index: Size,
  start: Int,
  end: Int,
  sequence: Int,
  slack: Int,
  // The best chain so far that this record can follow.
  before: Choice<Int> = Choice {},
}

fn Node.chain(self) -> Choice<Int> { Choice { worth: @before.worth + record_worth, last: @index } }

// Returns the indexes of the best chain's records, in order.
pub fn chain_by_halves(candidates: [Record]) -> List<Size> {
  var nodes = List.filled_by(candidates.size, index => {
    record = candidates[index]
    Node {
      index,
      start: record.start,
      end: record.end(),
      sequence: record.sequence,
      slack: record.slack(),
    }
  })

  nodes.sort_by_int(node => node.sequence)
  solve(edit nodes)

  // A chain's numbers rise, so one pass backward meets all of its records.
  var indexes = List<Size>(), rest = Choice<Int> {}
  for node in nodes { rest.improve(node.chain()) }
  for node in reverse nodes {
    if rest.worth > 0 and node.index == rest.last {
      indexes.push(node.index)
      rest = node.before
    }
  }

  indexes.reverse()
  indexes
}

// The nodes are sorted by number, and have been offered every chain that ends below them.
fn solve(edit nodes: [Node]) {
  if nodes.is_empty() or nodes[0].sequence == nodes[nodes.size - 1].sequence { return }

  // Equal numbers stay on the same side, since they can't be in the same chain.
  pivot = max(nodes[nodes.size / 2].sequence, nodes[0].sequence + 1)
  split = nodes.partition_point(node => node.sequence < pivot)
  solve(edit nodes[..split])
  offer(nodes[..split], edit nodes[split..], 0)

  // Any two consecutive numbers meet at just one split, which is where that step earns its worth.
  lowest = nodes[split].sequence
  from = nodes.partition_point(node => node.sequence < lowest - 1)
  to = nodes.partition_point(node => node.sequence <= lowest)
  offer(nodes[from..split], edit nodes[split..to], unbroken_step_worth)
  solve(edit nodes[split..])
}

// Offers each upper node the best chain that it can follow, of those that end at a lower node.
fn offer(lower: [Node], edit upper: [Node], bonus: Int) {
  var leader = lower.first() else return
  for node in lower {
    if node.chain().beats(leader.chain()) { leader = node }
  }

  // Nearly always, a node can follow the best chain of all, and needs no search.
  var strays = List<Size>()
  for i, edit node in upper {
    if leader.end <= node.start and leader.slack <= node.slack {
      node.before.improve(leader.chain().plus(bonus))
    } else {
      strays.push(i)
    }
  }

  if not strays.is_empty() { offer_to_strays(lower, edit upper, strays, bonus) }
}

// Sweeps through the memory. Each lower chain goes into a tree as the sweep passes its end, and
// each stray asks the tree for the best chain whose slack is no more than its own.
fn offer_to_strays(lower: [Node], edit upper: [Node], take strays: List<Size>, bonus: Int) {
  strays.sort_by_int(i => upper[i].start)
  var slacks = strays.map(i => upper[i].slack)
  slacks.sort_by_int(slack => slack)

  last_start = upper[strays[strays.size - 1]].start
  var useful =
    lower.filter(node => node.end <= last_start and node.slack <= slacks[slacks.size - 1])
  useful.sort_by_int(node => node.end)

  var tree = BestUpTo.new(slacks.size), passed: Size = 0
  for i in strays {
    edit stray = upper[i]
    while passed < useful.size and useful[passed].end <= stray.start {
      node = useful[passed]
      tree.add(slacks.partition_point(slack => slack < node.slack), node.chain().plus(bonus))
      passed += 1
    }

    stray.before.improve(tree.best(slacks.partition_point(slack => slack < stray.slack)))
  }
}

// A Fenwick tree, which gives the best chain that was added at a given rank or below.
type BestUpTo { chains: List<Choice<Int>> }

fn BestUpTo.new(ranks: Size) -> BestUpTo { BestUpTo { chains: List.filled(ranks, Choice<Int> {}) } }

fn BestUpTo.add(edit self, rank: Int, chain: Choice<Int>) {
  var at = rank
  while at < @chains.size {
    @chains[at].improve(chain)
    at |= at + 1
  }
}

fn BestUpTo.best(self, rank: Int) -> Choice<Int> {
  var best = Choice<Int> {}, at = rank
  while at >= 0 {
    best.improve(@chains[at])
    at = (at & (at + 1)) - 1
  }

  best
}
