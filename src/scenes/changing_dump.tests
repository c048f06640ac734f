// Changes the dump just before each of a run's file operations in turn.
import sim
import server/scenarios { main_host, run_command, write_file }
import ../collar { blank, hourly }
import ../main { Table, with_dump }

with scenarios

// More than a run has, on the dumps that are used here.
const file_operations = 20

// A write that's already under way, or is through a mapping, leaves the file's time alone.
type Write = sets_time | keeps_time

// Each table has to be that of the old bytes or the new ones, unless the run fails.
fn expect_no_mix(before: [u8], after: [u8], write: Write) {
  tables = Table.all.map(kind => "--show {kind.name}") + ["--every 3600"]
  command = "dump {each(tables)} {each("", "--leg-cost 0")}"
  with_dump(before, () => {
    of_before = run_command(command)
    operation = each(1..=file_operations)
    (outcome, change) = sim.pause_at_file_operation(
      operation,
      1m,
      () => run_command(command),
      _ => match write {
        :sets_time => write_file("dump", after)
        :keeps_time => main_host().edit_disk(disk => { disk.files["dump"] = after })
      },
    )

    if operation == file_operations { expect change is none }
    if outcome.exit_code == 2 {
      expect change is not none and outcome.stderr.contains("changed")

      // The time stops a first reading that has any new bytes, so no row can come from those.
      if write == :sets_time { expect of_before.stdout.starts_with(outcome.stdout) }
    } else {
      expect outcome == of_before or outcome == run_command(command)
    }
  })
}

test "whenever a dump changes, the output is that of its old or its new bytes, or the run fails" {
  set_time_limit(120s)

  // The smaller one is read whole, and the larger one in pieces.
  middle = blank(each(30_000, 300_000))
  before = concat([blank(23), middle, hourly(2), hourly(0)])
  after = match each("overwritten", "longer", "shorter") {
    "overwritten" => concat([hourly(1), middle, hourly(3), blank(23)])
    "longer" => concat([hourly(1), middle, hourly(2), hourly(0), hourly(3)])
    else => concat([hourly(1), middle])
  }

  expect_no_mix(before, after, :sets_time)
}

test "a change that leaves the size and the time alone gives no mix either" {
  set_time_limit(120s)

  // The dump's start is in the track, is rejected or is lost, and both of its ends change.
  (old_start, new_start) =
    each((hourly(1), hourly(0)), (hourly(9), blank(23)), (blank(23), hourly(1)))
  middle = blank(300_000)
  before = concat([old_start, middle, hourly(2), hourly(3), blank(23)])
  after = concat([new_start, middle, hourly(3), hourly(4), hourly(5)])
  expect_no_mix(before, after, :keeps_time)
}
