// Finds the best path that a record can follow, without trying each earlier record.
//
// A strand is a stretch of the candidates in which each can follow the one before. Any other record
// can follow just some first part of a strand, and the last of those has the best path. The strands
// are the leaves of a k-d tree, whose bounds rule out nearly all of them for any one record.
import sorted
import ./record { Record }
import ./runs { Run, can_follow }

// A choice of rows is ranked by its score, then by fewer legs, and then by its unbroken steps.
// Times have 32 bits, so there are fewer than 2^32 of each, and one number can hold all three.
pub const point_worth = i128(1 << 34) * (1 << 34)
pub const extra_leg_worth = -i128(1 << 34)
const unbroken_step_worth = i128(1)

// A choice of rows, which is known by its last one, as an index into the candidates.
pub data Path { worth: i128, last: Size }

pub fn Path.beats(self, other: Path) -> Bool {
  @worth > other.worth or (@worth == other.worth and @last < other.last)
}

pub fn Path.improve(edit self, other: Path) {
  if other.beats(self) { self = other }
}

// The candidates from index `first` up to `end`.
pub data Strand { first: Size, end: Size }

// A stale record can often be followed by good ones, but would make their strand's bounds useless.
const max_step_in_strand = 256

fn strands_of(candidates: [Record]) -> List<Strand> {
  var strands = List<Strand>(), first: Size = 0
  for i, record in candidates {
    is_last = candidates.get(i + 1) is not some(next)
      or not can_follow(Run.of(record), Run.of(next))
      or next.sequence - record.sequence > max_step_in_strand
    if is_last {
      strands.push(Strand { first, end: i + 1 })
      first = i + 1
    }
  }

  strands
}

fn slack_of(record: Record) -> Int { Int(record.time) - record.sequence }

// Puts strands that are near one another side by side, by halving them on each axis in turn.
fn arrange(edit strands: [Strand], candidates: [Record], axis: Int) {
  if strands.size <= 2 { return }

  middle = strands.size / 2
  sorted.select_nth(edit strands, middle, (a, b) => match axis {
    0 => a.first < b.first
    1 => candidates[a.first].sequence < candidates[b.first].sequence
    else => slack_of(candidates[a.first]) < slack_of(candidates[b.first])
  })

  arrange(edit strands[..middle], candidates, (axis + 1) % 3)
  arrange(edit strands[middle..], candidates, (axis + 1) % 3)
}

// What a path would gain from a row for each number up to this one.
fn par(sequence: Int) -> i128 { (point_worth + unbroken_step_worth) * sequence }

// The extremes of the paths that end in a branch of the tree. It starts with none.
type Bounds {
  // The least of these, for their last records.
  index: Size = 1 << 56,
  sequence: Int = 1 << 32,
  slack: Int = 1 << 32,
  // The most that one is worth, and the most by which one is above par for its last number.
  worth: i128 = 0,
  lead: i128 = i128.min_value(),
}

fn Bounds.widen(edit self, other: Bounds) {
  @index = min(@index, other.index)
  @sequence = min(@sequence, other.sequence)
  @slack = min(@slack, other.slack)
  @worth = max(@worth, other.worth)
  @lead = max(@lead, other.lead)
}

// No path in these bounds is better than this, for the candidate that has this index to follow.
inline fn Bounds.limit(self, index: Size, record: Record) -> Path {
  if @index >= index or @sequence >= record.sequence or @slack > slack_of(record) {
    return Path { worth: -1, last: 0 }
  }

  worth = min(@worth, @lead + par(Int(record.sequence) - 1))
  Path { worth: worth + unbroken_step_worth, last: @index }
}

// The branch of the tree that has the strands from `from` up to `to`.
type Branch { from: Size, to: Size }

fn Branch.is_leaf(self) -> Bool { @to - @from == 1 }
fn Branch.middle(self) -> Size { @from + (@to - @from) / 2 }
fn Branch.lower(self) -> Branch { Branch { ..self, to: @middle() } }
fn Branch.upper(self) -> Branch { Branch { ..self, from: @middle() } }

// Each fork's bounds lie between those of the leaves on either side of its middle.
fn Branch.slot(self) -> Size {
  if @is_leaf() { 2 * @from } else { 2 * @middle() - 1 }
}

// The best path that ends at each candidate, for those that have been given one.
pub type Paths {
  candidates: [Record],
  pub readonly strands: List<Strand>,
  worths: List<i128>,
  tree: List<Bounds>,
  // The paths that end in this strand go into the tree together, when another strand is extended.
  open_strand: Size = 0,
  open_bounds: Bounds = Bounds {},
}

// The candidates are in the order of the memory.
pub fn Paths.new(candidates: [Record]) -> Paths {
  var strands = strands_of(candidates)
  arrange(edit strands, candidates, 0)
  tree = List.filled(2 * strands.size, Bounds {})
  Paths { candidates, strands, worths: List.filled(candidates.size, i128(0)), tree }
}

fn Paths.root(self) -> Branch { Branch { from: 0, to: @strands.size } }

// Gives a strand's next candidate its path, by adding it to `rival` or to a better path that it can
// follow, and returns that. The candidates have to come in order of time.
pub fn Paths.extend(edit self, strand: Size, index: Size, rival: Path) -> Path {
  if strand != @open_strand { @open(strand) }

  record = @candidates[index]
  var best = rival
  if index > @strands[strand].first { best.improve(@step_from(index - 1, record)) }
  if @tree[@root().slot()].limit(index, record).beats(best) { @search(@root(), index, edit best) }

  worth = best.worth + point_worth
  @worths[index] = worth
  (sequence, slack) = (Int(record.sequence), slack_of(record))
  @open_bounds.widen(Bounds { index, sequence, slack, worth, lead: worth - par(sequence) })
  best
}

fn Paths.open(edit self, strand: Size) {
  var branch = @root()
  loop {
    @tree[branch.slot()].widen(@open_bounds)
    if branch.is_leaf() { break }
    branch = if @open_strand < branch.middle() { branch.lower() } else { branch.upper() }
  }

  (@open_strand, @open_bounds) = (strand, Bounds {})
}

// The path that ends at this index, with what it earns for its step to this record.
fn Paths.step_from(self, last: Size, record: Record) -> Path {
  is_unbroken = Int(@candidates[last].sequence) + 1 == record.sequence
  Path { worth: @worths[last] + if is_unbroken { unbroken_step_worth } else { 0 }, last }
}

fn Paths.search(self, branch: Branch, index: Size, edit best: Path) {
  record = @candidates[index]
  if branch.is_leaf() {
    strand = @strands[branch.from]
    count = @candidates[strand.first..strand.end].partition_point(
      earlier => can_follow(Run.of(earlier), Run.of(record))
    )
    if count > 0 { best.improve(@step_from(strand.first + count - 1, record)) }
    return
  }

  // The likelier half goes first, since what it finds usually rules out the other.
  (lower, upper) = (branch.lower(), branch.upper())
  lower_limit = @tree[lower.slot()].limit(index, record)
  upper_limit = @tree[upper.slot()].limit(index, record)
  if lower_limit.beats(upper_limit) {
    if lower_limit.beats(best) { @search(lower, index, edit best) }
    if upper_limit.beats(best) { @search(upper, index, edit best) }
  } else {
    if upper_limit.beats(best) { @search(upper, index, edit best) }
    if lower_limit.beats(best) { @search(lower, index, edit best) }
  }
}
