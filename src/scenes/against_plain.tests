// Compares all that the command prints with a plain version's, on generated memories.
import server/scenarios { CommandResult, run_command }
import ../main { Table, with_dump }
import ../memory_map { State, Stretch }
import ../mishaps { Events, Number, memory_after }
import ../plain
import ../plain_tables {
  expected_legs, expected_legs_track, expected_map, expected_rejected, expected_ticks,
  expected_track, gaps_in,
}
import ../record { Record }

with scenarios

fn expect_totals(
  text: Str,
  track: [Record],
  rejected: [Record],
  map: [Stretch],
  legs_line: Str = "",
) {
  if track.first() is some(first) and track.last() is some(last) {
    (from, to) = (plain.plain_time(first.time), plain.plain_time(last.time))
    known = gaps_in(track).filter_map(gap => gap)
    missing = known.sum().with_noun("record", "records")
    gaps = known.count(gap => gap > 0).with_noun("gap", "gaps")
    recovered = "{track.size.with_noun("record", "records")}, from {from} to {to}"
    expect text.starts_with("Recovered  {recovered}\n{legs_line}Missing    {missing}, in {gaps}\n")
  }

  expect text.contains("Rejected   {rejected.size.with_noun("record", "records")} ")
    == (rejected.size > 0)
  for state in State.all {
    bytes =
      map.filter(stretch => stretch.state == state).sum(stretch => stretch.end - stretch.start)
    expect text.contains(" {bytes.with_commas()} {state.name}\n")
  }
}

test "each table, the totals and the exit code are a plain version's" (events: Events) {
  set_time_limit(120s)
  memory = memory_after(events)
  candidates = plain.plain_candidates(memory)
  track = plain.plain_track(candidates)
  rejected = candidates.filter(record => not track.has(record))
  map = plain.plain_map(memory, track)
  with_dump(memory, () => {
    outcome = run_command("dump")
    expect outcome.exit_code == if track.is_empty() { 1 } else { 0 }
    expect outcome.stdout == expected_track(track)
    expect_totals(outcome.stderr, track, rejected, map)
    expect run_command("dump --show map").stdout == expected_map(map, track)
    expect run_command("dump --show rejected").stdout == expected_rejected(rejected, track)
  })
}

test "with legs, each table, the totals and the exit code are a plain version's" (
  events: Events,
  leg_cost: Number,
) {
  set_time_limit(120s)
  memory = memory_after(events)
  candidates = plain.plain_candidates(memory)
  rows = plain.plain_rows(plain.plain_kept(candidates), leg_cost / 3)
  rejected = candidates.filter(record => not rows.has(record))
  map = plain.plain_map(memory, rows)
  command = "dump --leg-cost {leg_cost / 3}"
  with_dump(memory, () => {
    outcome = run_command(command)
    expect outcome.exit_code == if rows.is_empty() { 1 } else { 0 }
    expect outcome.stdout == expected_legs_track(rows)
    expect_totals(outcome.stderr, rows, rejected, map, "Legs       {plain.plain_legs(rows).size}\n")
    expect outcome.stderr.contains("Legs") == not rows.is_empty()
    expect run_command("{command} --show legs").stdout == expected_legs(rows)
    expect run_command("{command} --show map").stdout
      == expected_map(map, rows.sorted_by(row => row.start))
    expect run_command("{command} --show rejected").stdout == expected_rejected(rejected, rows)
  })
}

// From a sixth of the time between the generated records to three times that.
type NearAnHour = Int where 600 <= it <= 10_800

test "the ticks' rows are a plain version's, and nothing else changes" (
  events: Events,
  step: NearAnHour,
  has_legs: Bool,
  show: Table,
) {
  set_time_limit(120s)
  memory = memory_after(events)
  candidates = plain.plain_candidates(memory)
  (track, options) = if has_legs {
    (plain.plain_rows(plain.plain_kept(candidates), 0), "--leg-cost 0")
  } else {
    (plain.plain_track(candidates), "")
  }

  with_dump(memory, () => {
    stdout = expected_ticks(track, step, has_legs)
    expect run_command("dump {options} --every {step}")
      == CommandResult { ..run_command("dump {options}"), stdout }
    if show != :track {
      other = "dump {options} --show {show.name}"
      expect run_command("{other} --every {step}") == run_command(other)
    }
  })
}
