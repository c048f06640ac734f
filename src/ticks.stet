// Regular times, which are the same for every collar, and the record that stands for each.
import ./record { Record, times_rise }

// The seconds from one tick to the next.
pub type Step = Int where 1 <= it <= 1_000_000_000

// The times `first * step`, `(first + 1) * step` and so on.
pub data Ticks { step: Step, first: u32, count: Size }

// A time that's halfway between two ticks goes to the earlier.
spec fn is_nearest_tick(tick: Int, time: Int, step: Int) -> Bool {
  -step < 2 * (time - tick) <= step
}

// Whether the ticks go from the one nearest the first record to the one nearest the last.
pub spec fn Ticks.span(self, records: [Record]) -> Bool {
  if records.is_empty() { return @count == 0 }
  @count > 0
    and is_nearest_tick(@first * @step, records[0].time, @step)
    and is_nearest_tick((@first + @count - 1) * @step, records[records.size - 1].time, @step)
}

// The records are in order of time.
pub fn Ticks.of(records: [Record], step: Step) -> Ticks {
  claim result.step == step and (not times_rise(records) or result.span(records))

  if records.is_empty() { return Ticks { step, first: 0, count: 0 } }

  first = nearest_tick(records[0].time, step)
  last = nearest_tick(records[records.size - 1].time, step)
  Ticks { step, first, count: Int(last) - first + 1 }
}

pub fn Ticks.time(self, index: Size) -> Int { (@first + index) * @step }

// The times are ticks, they rise, and none between them is left out.
pub proof fn ticks_are_regular(ticks: Ticks, i: Size, j: Size) {
  claim ticks.time(i) % ticks.step == 0
  claim if i < j { ticks.time(i) < ticks.time(j) }
  claim if j == i + 1 { ticks.time(j) == ticks.time(i) + ticks.step }
}

// Counts steps since 1970.
fn nearest_tick(time: u32, step: Step) -> u32 {
  claim is_nearest_tick(result * step, time, step)

  u32((time + (step - 1) / 2) / step)
}

spec fn distance(record: Record, tick: Int) -> Int { (record.time - tick).abs() }

// No record is nearer to the tick, and no earlier one is as near.
spec fn is_nearest(records: [Record], index: Int, tick: Int) -> Bool {
  0 <= index < records.size and every i in 0..records.size {
    distance(records[index], tick) + Int(i < index) <= distance(records[i], tick)
  }
}

// No record is within half a step, and the tick isn't between consecutive ones that are a step
// apart.
spec fn is_in_gap(records: [Record], tick: Int, step: Int) -> Bool {
  (every i in 0..records.size { 2 * distance(records[i], tick) > step })
    and every i in 1..records.size {
      not (records[i - 1].time < tick < records[i].time
        and records[i - 1].sequence + 1 == records[i].sequence
        and 2 * (records[i].time - records[i - 1].time) <= 3 * step)
    }
}

// The index of the record that a tick's row shows, if it shows one.
pub spec fn shown_at(records: [Record], tick: Int, step: Int) -> Int? {
  opaque

  claim if result is some(index) { 0 <= index < records.size }

  if is_in_gap(records, tick, step) { return none }
  range_list(0, records.size).find_where(index => is_nearest(records, index, tick))
}

// The index of the record that's nearest to a tick, or none if the tick is in a gap. The records
// are in order of time.
pub fn record_for(records: [Record], tick: Int, step: Step) -> Size? {
  claim if times_rise(records) { result == shown_at(records, tick, step) }
  claim if times_rise(records) { (result is none) == is_in_gap(records, tick, step) }

  // A record that's exactly on the tick is the one.
  claim every i in 0..records.size {
    if times_rise(records) and records[i].time == tick { result == i }
  }

  // A gap is never filled. No fix is moved by more than three quarters of a step, and none by more
  // than half a step toward one that's lost.
  claim if result is some(i) {
    off = records[i].time - tick
    4 * off.abs() <= 3 * step
      and (2 * off <= step or (i > 0 and records[i - 1].sequence + 1 == records[i].sequence))
      and (-2 * off <= step or records.get(i + 1)?.sequence == records[i].sequence + 1)
  }

  next = records.partition_point(record => record.time < tick)
  (before, after) = (records.get(next - 1), records.get(next))
  nearest = match (before, after) {
    (some(early), some(late)) => if tick - early.time <= late.time - tick { next - 1 } else { next }
    (some(_), none) => next - 1
    (none, some(_)) => next
    (none, none) => return none
  }

  is_close = 2 * (records[nearest].time - tick).abs() <= step
  is_bridged = before is some(early) and after is some(late) and are_a_step_apart(early, late, step)
  if is_close or is_bridged { nearest } else { none }
}

// A collar that keeps to the step may take its fixes about halfway between ticks. Two of them can
// then miss a tick by a little over half a step each, though there's no gap.
fn are_a_step_apart(early: Record, late: Record, step: Step) -> Bool {
  Int(late.sequence) - early.sequence == 1 and 2 * (Int(late.time) - early.time) <= 3 * step
}
