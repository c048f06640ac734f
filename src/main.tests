// These tests run the real main on a simulated machine.
import server/scenarios { CommandResult, run_command, start_command, write_file }
import ./collar { hourly }

// Runs a test's commands on a machine that has this memory in the file `dump`.
fn with_dump(memory: [u8], scene: fn()) {
  scenarios.run(main, autostart: false, () => {
    write_file("dump", memory)
    scene()
  })
}

test "it prints the records that are whole and in order" with scenarios {
  with_dump(concat([hourly(1), hourly(2)[..10], hourly(3), hourly(0)]), () => {
    expected = """
      offset,sequence,time,latitude,longitude
      0,1,2026-03-01T01:00:00Z,61.5000000,-149.2500000
      33,3,2026-03-01T03:00:00Z,61.5000000,-149.2500000

      """
    expect run_command("dump") == CommandResult { stdout: expected }
  })
}

test "a dump that can't be read, or a wrong command line, exits with 2" with scenarios {
  with_dump([], () => {
    expect run_command("x")
      == CommandResult { exit_code: 2, stderr: "collar-salvage: \"x\": no such file or folder\n" }
    expect run_command("").exit_code == 2
    expect run_command("--help").stdout.contains("usage")
  })
}

test "a reader that goes away ends the tool with 141" with scenarios {
  with_dump(hourly(1), () => {
    process = start_command("dump")
    process.close_output()
    expect process.wait_for_exit(1m) == 141
  })
}
