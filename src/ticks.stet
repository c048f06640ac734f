// Regular times, which are the same for every collar, and the record that stands for each.
import ./record { Record }

// The seconds from one tick to the next.
pub type Step = Int where 1 <= it <= 1_000_000_000

// The times `first * step`, `(first + 1) * step` and so on.
pub data Ticks { step: Step, first: u32, count: Size }

// The ticks that span these records, which are in order of time.
pub fn Ticks.of(records: [Record], step: Step) -> Ticks {
  if records.is_empty() { return Ticks { step, first: 0, count: 0 } }

  first = nearest_tick(records[0].time, step)
  last = nearest_tick(records[records.size - 1].time, step)
  Ticks { step, first, count: Int(last) - first + 1 }
}

pub fn Ticks.time(self, index: Size) -> Int { (@first + index) * @step }

// Counts steps since 1970. A time that's halfway between two ticks goes to the earlier.
fn nearest_tick(time: u32, step: Step) -> u32 { u32((time + (step - 1) / 2) / step) }

// The index of the record that's nearest to a tick, or none if the tick is in a gap. The records
// are in order of time.
pub fn record_for(records: [Record], tick: Int, step: Step) -> Size? {
  next = records.partition_point(record => record.time < tick)
  (before, after) = (records.get(next - 1), records.get(next))
  nearest = match (before, after) {
    (some(early), some(late)) => if tick - early.time <= late.time - tick { next - 1 } else { next }
    (some(_), none) => next - 1
    (none, some(_)) => next
    (none, none) => return none
  }

  is_close = 2 * (records[nearest].time - tick).abs() <= step
  is_bridged = before is some(early) and after is some(late) and are_a_step_apart(early, late, step)
  if is_close or is_bridged { nearest } else { none }
}

// A collar that keeps to the step may take its fixes about halfway between ticks. Two of them can
// then miss a tick by a little over half a step each, though there's no gap.
fn are_a_step_apart(early: Record, late: Record, step: Step) -> Bool {
  Int(late.sequence) - early.sequence == 1 and 2 * (Int(late.time) - early.time) <= 3 * step
}
