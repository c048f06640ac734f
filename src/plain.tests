// Slow and obvious versions of the rules, written from README.md.
import ./record { Record }

fn is_chain_step(a: Record, b: Record) -> Bool {
  a.start + a.length <= b.start
    and a.sequence < b.sequence
    and Int(a.time) + b.sequence <= Int(b.time) + a.sequence
}

// The more consistent chain has the greater rank. Of two that tie on records and unbroken steps,
// it's the one that lies earlier in the memory, comparing from their last records back.
fn rank(chain: [Record]) -> (Int, Int, List<Int>) {
  var unbroken = 0
  for i in 1..chain.size {
    if chain[i].sequence == Int(chain[i - 1].sequence) + 1 { unbroken += 1 }
  }

  (chain.size, unbroken, chain.reversed().map(record => -record.start))
}

// Tries every chain. The candidates are in the order of the memory.
pub fn track_by_brute_force(candidates: [Record]) -> List<Record> {
  var chains: List<List<Record>> = [[]]
  for record in candidates {
    open = chains.filter(chain => chain.last() is not some(last) or is_chain_step(last, record))
    for chain in open { chains.push(chain + [record]) }
  }

  chains.max_by(chain => rank(chain)) else panic("the empty chain is always there")
}

// Tries every pair, and so can take more candidates.
pub fn plain_track(candidates: [Record]) -> List<Record> {
  var chains: List<List<Record>> = [[]]
  for record in candidates {
    open = chains.filter(chain => chain.last() is not some(last) or is_chain_step(last, record))
    longer = open.map(chain => chain + [record])
    chains.push(longer.max_by(chain => rank(chain)) else panic("a record is a chain by itself"))
  }

  chains.max_by(chain => rank(chain)) else panic("the empty chain is always there")
}
