// These tests run the real main on a simulated machine. They show the three plain tables and the
// exit codes. Those in scenes/ use the same helpers, and have a file for each other subject.
import server/scenarios { CommandResult, run_command, start_command, write_file }
import ./collar { blank, hourly }

with scenarios

// Runs a test's commands on a machine that has this memory in the file `dump`.
pub fn with_dump(memory: [u8], scene: fn()) {
  scenarios.run(main, autostart: false, () => {
    write_file("dump", memory)
    scene()
  })
}

pub fn table_from(arguments: Str) -> Text {
  outcome = run_command(arguments)
  expect outcome.exit_code == 0
  outcome.stdout
}

// Record 2 is half-written, 4 is erased, and the last one is left from an earlier deployment.
pub fn damaged_memory() -> List<u8> {
  concat([[0], hourly(1), hourly(2)[..10], hourly(3), blank(23), hourly(5), hourly(6), hourly(0)])
}

test "the track has the records that are whole and in order, and leaves its gaps" {
  with_dump(damaged_memory(), () => {
    expected = """
      offset,sequence,time,latitude,longitude,missing_before
      1,1,2026-03-01T01:00:00Z,61.5000000,-149.2500000,
      34,3,2026-03-01T03:00:00Z,61.5000000,-149.2500000,1
      80,5,2026-03-01T05:00:00Z,61.5000000,-149.2500000,1
      103,6,2026-03-01T06:00:00Z,61.5000000,-149.2500000,0

      """
    expect table_from("dump") == expected
  })
}

test "the map places each loss between its neighbors in the track" {
  with_dump(damaged_memory(), () => {
    expected = """
      offset,size,state,sequence_before,time_before,sequence_after,time_after
      0,1,damaged,,,1,2026-03-01T01:00:00Z
      1,23,recovered,,,,
      24,10,damaged,1,2026-03-01T01:00:00Z,3,2026-03-01T03:00:00Z
      34,23,recovered,,,,
      57,23,erased,3,2026-03-01T03:00:00Z,5,2026-03-01T05:00:00Z
      80,46,recovered,,,,
      126,23,damaged,6,2026-03-01T06:00:00Z,,

      """
    expect table_from("dump --show map") == expected
  })
}

test "a whole record that isn't in the track is listed, with the reason" {
  with_dump(concat([hourly(1), hourly(2, hourly(7)), hourly(0), hourly(3)]), () => {
    expected = """
      offset,sequence,time,latitude,longitude,reason
      42,7,2026-03-01T07:00:00Z,61.5000000,-149.2500000,overlap
      69,0,2026-03-01T00:00:00Z,61.5000000,-149.2500000,out_of_order

      """
    expect table_from("dump --show rejected") == expected
  })
}

test "a memory with no records exits with 1" {
  with_dump([], () => {
    stdout = "offset,sequence,time,latitude,longitude,missing_before\n"
    stderr = """
      Recovered  no records
      Memory     0 bytes
                 0 recovered
                 0 erased
                 0 damaged

      """
    expect run_command("dump") == CommandResult { exit_code: 1, stdout, stderr }
  })
}

test "a dump that can't be read, or a wrong command line, exits with 2" {
  with_dump([], () => {
    expect run_command("x")
      == CommandResult { exit_code: 2, stderr: "collar-salvage: \"x\": no such file or folder\n" }
    expect run_command("").exit_code == 2
    expect run_command("--help").stdout.contains("usage")
  })
}

test "a reader that goes away ends the tool with 141" {
  with_dump(hourly(1), () => {
    process = start_command("dump")
    process.close_output()
    expect process.wait_for_exit(1m) == 141
  })
}
