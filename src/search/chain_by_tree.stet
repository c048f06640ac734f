// Searches for the most consistent chain with a tree of strands, unless that takes too much work.
import ../record { Record }
import ./choice { Choice }
import ./strand_tree { StrandTree, max_batch_size }

// Takes the candidates in the order of the memory, which makes for fuller batches, and a tree that
// needn't split on offsets.
pub fn chain_by_tree(candidates: [Record], max_work: Int) -> List<Size>? {
  var tree = StrandTree.new(candidates, [:slack, :sequence]), leader = Choice {}
  var order = List.filled_by(tree.strands.size, i => i)
  order.sort_by_int(i => tree.strands[i].first)
  for i in order {
    strand = tree.strands[i]
    for first in strand.first..strand.end by max_batch_size {
      tree.extend(i, first, min(first + max_batch_size, strand.end) - 1)
      if tree.work > max_work { return none }
    }

    leader.improve(tree.ending_at(strand.end - 1))
  }

  tree.rows_of(leader)
}
