// A collar's life as several chains, which are called legs, in order of time.
import ./record { Record }
import ./runs { Run, can_follow }

pub type LegCost = Int where 0 <= it <= 1_000_000_000
pub const default_leg_cost: LegCost = 10

// The rows of the track, the index of each leg's first one, and the cost that they were chosen at.
pub type Legs {
  pub readonly rows: List<Record>,
  pub readonly firsts: List<Size>,
  pub readonly cost: LegCost,
}
  // The animal is never in two places at once.
  claim every j in 0..@rows.size {
    every i in 0..j { @rows[i].time < @rows[j].time }
  }
  claim @firsts == range_list(0, @rows.size).filter(i => begins_leg(@rows, i))

// A row goes on with a leg if it's further on in the memory than the row before, and its number
// could be that row's successor.
pub spec fn begins_leg(rows: [Record], i: Int) -> Bool {
  not (0 < i < rows.size
    and rows[i - 1].start + rows[i - 1].length <= rows[i].start
    and 1 <= rows[i].sequence - rows[i - 1].sequence <= rows[i].time - rows[i - 1].time)
}

// The search only proposes the rows, so their order is checked here.
pub fn Legs.of(take rows: List<Record>, cost: LegCost) -> Legs {
  claim result.rows == old rows

  var firsts = List<Size>()
  for i, row in rows {
    before = rows.get(i - 1)
    if before is some(last) and last.time >= row.time {
      panic("the search proposed rows whose times don't rise")
    }

    if before is not some(last) or not can_follow(Run.of(last), Run.of(row)) { firsts.push(i) }
  }

  Legs { rows, firsts, cost }
}

// The number of a row's leg, counting from 1.
pub spec fn leg_of(rows: [Record], i: Int) -> Int {
  range_list(0, i + 1).count(j => begins_leg(rows, j))
}

pub fn Legs.leg_at(self, index: Size) -> Size {
  require index < @rows.size
  claim result == leg_of(@rows, index)

  proof firsts_count_legs(@rows, @rows.size, index)
  @firsts.partition_point(first => first <= index)
}

proof fn firsts_count_legs(rows: [Record], size: Int, index: Int) {
  require 0 <= size, 0 <= index
  decreases size

  spec firsts = range_list(0, size).filter(i => begins_leg(rows, i))
  spec legs = leg_of(rows, min(index, size - 1))
  claim legs <= firsts.size and (size > index + 1 or legs == firsts.size)
  claim every k in 0..firsts.size { firsts[k] < size and (firsts[k] <= index) == (k < legs) }

  if size > 0 { firsts_count_legs(rows, size - 1, index) }
}

// How many records the collar wrote just before a row. Nothing says how many came before the first
// row, or were lost at a restart.
pub spec fn missing_of(rows: [Record], i: Int) -> Int? {
  if not (0 < i < rows.size) { return none }
  missing = rows[i].sequence - rows[i - 1].sequence - 1
  if 0 <= missing < rows[i].time - rows[i - 1].time { missing } else { none }
}

pub fn Legs.missing_before(self, index: Size) -> Int? {
  require index < @rows.size
  claim result == missing_of(@rows, index)

  before = try @rows.get(index - 1)
  steps = Int(@rows[index].sequence) - before.sequence
  if 1 <= steps <= Int(@rows[index].time) - before.time { steps - 1 } else { none }
}
