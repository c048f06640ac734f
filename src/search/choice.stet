// What each of the searches builds up and compares: a choice of records, and what it's worth.

// A choice is known by its last record, as an index into the candidates. `Choice {}` is the empty
// one. A worth has to be an i128 if it counts legs, and is quicker as an Int if it doesn't.
pub data Choice<W: Number = i128> { worth: W = 0, last: Size = 0 }

// A tie goes to the one that ends earlier in the memory.
pub fn Choice.beats(self, other: Choice<W>) -> Bool {
  @worth > other.worth or (@worth == other.worth and @last < other.last)
}

pub fn Choice.improve(edit self, other: Choice<W>) {
  if other.beats(self) { self = other }
}

pub fn Choice.plus(self, worth: W) -> Choice<W> { Choice { ..self, worth: @worth + worth } }

// A choice is ranked by its score, then by fewer legs, and then by its unbroken steps, which are
// those to the very next number. Times have 32 bits, so there are fewer than 2^32 of each, and one
// number can hold all three.
pub const point_worth = i128(1 << 34) * (1 << 34)
const extra_leg_worth = -i128(1 << 34)
pub const unbroken_step_worth = 1

pub fn worth_of_new_leg(leg_cost: Int) -> i128 { extra_leg_worth - point_worth * leg_cost }
