// Finds the best choice that a record can follow, without trying each earlier record.
//
// A strand is a stretch of the candidates in which each can follow the one before. Any other record
// can follow just some first part of a strand, and the best choice ends at the last of those. The
// strands are the leaves of a k-d tree, whose bounds usually rule out nearly all of them for a
// record.
import sorted
import ../record { Record }
import ../runs { Run, can_follow }
import ./choice { Choice, point_worth, unbroken_step_worth }

// The candidates from index `first` up to `end`.
pub data Strand { first: Size, end: Size }

// These only affect the speed. A long strand has loose bounds, and so has one that leaps, as from a
// stale record to the good ones after it.
const max_strand_size = 1024
const max_leap_in_number = 256
const max_leap_in_time = 86_400

inline fn follows(earlier: Record, later: Record) -> Bool {
  can_follow(Run.of(earlier), Run.of(later))
}

fn strands_of(candidates: [Record]) -> List<Strand> {
  var strands = List<Strand>(), first: Size = 0
  for i, record in candidates {
    is_last = candidates.get(i + 1) is not some(next)
      or not follows(record, next)
      or next.sequence - record.sequence > max_leap_in_number
      or next.time - record.time > max_leap_in_time
      or i + 1 - first == max_strand_size
    if is_last {
      strands.push(Strand { first, end: i + 1 })
      first = i + 1
    }
  }

  strands
}

// The three ways in which a record has to be later than one that it follows.
pub type Axis = offset | sequence | slack

// Puts strands that are near one another side by side, by halving them on each axis in turn.
fn arrange(edit strands: [Strand], candidates: [Record], axes: [Axis], depth: Size) {
  if strands.size <= 2 { return }

  (middle, axis) = (strands.size / 2, axes[depth % axes.size])
  sorted.select_nth(edit strands, middle, (a, b) => match axis {
    :offset => a.first < b.first
    :sequence => candidates[a.first].sequence < candidates[b.first].sequence
    :slack => candidates[a.first].slack() < candidates[b.first].slack()
  })

  arrange(edit strands[..middle], candidates, axes, depth + 1)
  arrange(edit strands[middle..], candidates, axes, depth + 1)
}

// What a choice would gain from a row for each number up to this one.
fn par(sequence: Int) -> i128 { (point_worth + unbroken_step_worth) * sequence }

// The extremes of the choices that end in a branch of the tree. It starts with none.
type Bounds {
  // The least of these, for their last records.
  index: Size = 1 << 56,
  sequence: Int = 1 << 32,
  slack: Int = 1 << 32,
  // The most that one is worth, and the most by which one is above par for its last number.
  worth: i128 = 0,
  lead: i128 = -par(1 << 32),
}

fn Bounds.widen(edit self, other: Bounds) {
  @index = min(@index, other.index)
  @sequence = min(@sequence, other.sequence)
  @slack = min(@slack, other.slack)
  @worth = max(@worth, other.worth)
  @lead = max(@lead, other.lead)
}

pub const max_batch_size = 64

// Candidates of one strand that are searched for together, since most rivals are of no use to any.
type Batch {
  first: Size,
  last: Size,
  // What the last one can follow includes all that the others can.
  sequence: Int,
  slack: Int,
  // The worst of the choices that they follow so far, outright and against par.
  weakest: Choice = Choice {},
  least_lead: Choice = Choice {},
}

// This is false only if no choice in these bounds is better for any of the batch.
inline fn Bounds.may_help(self, batch: Batch) -> Bool {
  @index < batch.first
    and @sequence < batch.sequence
    and @slack <= batch.slack
    and Choice { worth: @worth + unbroken_step_worth, last: @index }.beats(batch.weakest)
    and Choice { worth: @lead + unbroken_step_worth, last: @index }.beats(batch.least_lead)
}

// Roughly, the best that the batch could get from these bounds.
inline fn Bounds.promise(self, batch: Batch) -> Choice {
  Choice { worth: min(@worth, @lead + par(batch.sequence - 1)), last: @index }
}

// The branch of the tree that has the strands from `from` up to `to`.
type Branch { from: Size, to: Size }

fn Branch.is_leaf(self) -> Bool { @to - @from == 1 }
fn Branch.middle(self) -> Size { @from + (@to - @from) / 2 }
fn Branch.lower(self) -> Branch { Branch { ..self, to: @middle() } }
fn Branch.upper(self) -> Branch { Branch { ..self, from: @middle() } }

// Each fork's bounds lie between those of the leaves on either side of its middle.
fn Branch.slot(self) -> Size {
  if @is_leaf() { 2 * @from } else { 2 * @middle() - 1 }
}

// The best choice that ends at each candidate, for those that have been given one.
pub type StrandTree {
  candidates: [Record],
  pub readonly strands: List<Strand>,
  // The choice that each one follows. A first row follows an empty one, with its own index.
  worths: List<i128>,
  lasts: List<Size>,
  bounds: List<Bounds>,
  // The work so far, in forks that were passed and records that were offered a strand.
  pub readonly work: Int = 0,
}

// The candidates are in the order of the memory. The choice of axes only affects the speed.
pub fn StrandTree.new(candidates: [Record], axes: [Axis]) -> StrandTree {
  var strands = strands_of(candidates)
  arrange(edit strands, candidates, axes, 0)
  bounds = List.filled(2 * strands.size, Bounds {})
  worths = List.filled(candidates.size, i128(0))
  StrandTree { candidates, strands, worths, lasts: List.filled_by(candidates.size, i => i), bounds }
}

inline fn StrandTree.followed_by(self, index: Size) -> Choice {
  Choice { worth: @worths[index], last: @lasts[index] }
}

pub inline fn StrandTree.ending_at(self, index: Size) -> Choice {
  Choice { worth: @worths[index] + point_worth, last: index }
}

// The indexes of a choice's rows, in order.
pub fn StrandTree.rows_of(self, choice: Choice) -> List<Size> {
  if choice.worth == 0 { return [] }

  var indexes: List<Size> = [choice.last], index = choice.last
  while @lasts[index] != index {
    index = @lasts[index]
    indexes.push(index)
  }

  indexes.reverse()
  indexes
}

// Has a candidate follow this choice, unless it has a better one.
pub inline fn StrandTree.offer(edit self, index: Size, choice: Choice) {
  if choice.beats(@followed_by(index)) {
    (@worths[index], @lasts[index]) = (choice.worth, choice.last)
  }
}

// Likewise for a step within a leg.
inline fn StrandTree.offer_step(edit self, from: Size, to: Size) {
  var choice = @ending_at(from)
  if Int(@candidates[from].sequence) + 1 == @candidates[to].sequence {
    choice.worth += unbroken_step_worth
  }

  @offer(to, choice)
}

// Gives their best choices to a strand's next candidates, from `first` to `last`. Any candidate of
// another strand that they can follow has to have its own already.
pub fn StrandTree.extend(edit self, strand: Size, first: Size, last: Size) {
  // A strand's first goes by itself. Until it has its choice, nearly any rival would look better
  // for the rest, and if it can follow none, a tie would too.
  if first == @strands[strand].first and last > first {
    @extend(strand, first, first)
    @extend(strand, first + 1, last)
    return
  }

  if first > @strands[strand].first { @offer_step(first - 1, first) }

  record = @candidates[last]
  var batch = Batch { first, last, sequence: record.sequence, slack: record.slack() }
  @link(edit batch)
  var branch = Branch { from: 0, to: @strands.size }
  @search(branch, edit batch)

  start = @candidates[first]
  var bounds = Bounds {
    index: first,
    sequence: start.sequence,
    slack: start.slack(),
    worth: @ending_at(last).worth,
  }

  for i in first..=last {
    bounds.lead = max(bounds.lead, @ending_at(i).worth - par(@candidates[i].sequence))
  }

  loop {
    @bounds[branch.slot()].widen(bounds)
    if branch.is_leaf() { break }
    branch = if strand < branch.middle() { branch.lower() } else { branch.upper() }
  }
}

// Offers each of the batch the step from the one before, and notes what a rival has to beat.
fn StrandTree.link(edit self, edit batch: Batch) {
  batch.weakest = @followed_by(batch.first)
  for i in batch.first..=batch.last {
    if i > batch.first { @offer_step(i - 1, i) }
    lead = Choice { worth: @worths[i] - par(Int(@candidates[i].sequence) - 1), last: @lasts[i] }
    if i == batch.first or batch.least_lead.beats(lead) { batch.least_lead = lead }
  }
}

// Offers the batch each strand in this part of the tree that may help it.
fn StrandTree.search(edit self, from: Branch, edit batch: Batch) {
  var branch = from
  if not @bounds[branch.slot()].may_help(batch) { return }
  while not branch.is_leaf() {
    @work += 1
    (lower, upper) = (@bounds[branch.lower().slot()], @bounds[branch.upper().slot()])
    match (lower.may_help(batch), upper.may_help(batch)) {
      (false, false) => return
      (true, false) => branch = branch.lower()
      (false, true) => branch = branch.upper()
      (true, true) => {
        // The likelier half goes first, since what it finds usually rules out the other.
        is_upper_likelier = upper.promise(batch).beats(lower.promise(batch))
        @search(if is_upper_likelier { branch.upper() } else { branch.lower() }, edit batch)
        branch = if is_upper_likelier { branch.lower() } else { branch.upper() }
        if not @bounds[branch.slot()].may_help(batch) { return }
      }
    }
  }

  @offer_strand(@strands[branch.from], edit batch)
}

// Offers each of the batch the step from the last of this strand that it can follow.
fn StrandTree.offer_strand(edit self, strand: Strand, edit batch: Batch) {
  if strand.first <= batch.first < strand.end { return }

  end = @end_of_followed(strand.first, strand.end, batch.last)
  if end == strand.first or @ending_at(end - 1).worth + unbroken_step_worth < batch.weakest.worth {
    return
  }

  @work += batch.last - batch.first
  var next = @end_of_followed(strand.first, end, batch.first)
  for i in batch.first..=batch.last {
    while next < end and follows(@candidates[next], @candidates[i]) { next += 1 }
    if next > strand.first { @offer_step(next - 1, i) }
  }

  @link(edit batch)
}

// Where the candidates end that this one can follow, within a part of a strand.
fn StrandTree.end_of_followed(self, first: Size, end: Size, index: Size) -> Size {
  first + @candidates[first..end].partition_point(earlier => follows(earlier, @candidates[index]))
}
