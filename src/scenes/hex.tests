// The command with --hex.
import codec
import server/scenarios { CommandResult, run_command, write_file }
import ../main { Table, table_from, with_dump }
import ../mishaps { Events, memory_after }
import ../pasted

with scenarios

test "a hex dump's offsets count the memory's bytes" {
  with_dump([], () => {
    expected = """
      offset,sequence,time,latitude,longitude,missing_before
      0,1,2026-03-01T01:00:00Z,61.5001000,-149.2501000,
      23,2,2026-03-01T02:00:00Z,61.5002000,-149.2502000,0
      46,3,2026-03-01T03:00:00Z,61.5003000,-149.2503000,0
      124,4,2026-03-01T14:00:00Z,61.5014000,-149.2514000,0
      147,5,2026-03-01T15:00:00Z,61.5015000,-149.2515000,0
      170,6,2026-03-01T16:00:00Z,61.5016000,-149.2516000,0

      """
    outcome = run_command("--hex -", input: pasted.spaced_reboot.replace("\n", "\r\n"))
    expect outcome.exit_code == 0 and outcome.stdout == expected
  })
}

test "a hex dump gives all that its bytes do" (events: Events, show: Table) {
  memory = memory_after(events)
  with_dump(memory, () => {
    write_file("text", codec.hex(memory))
    expect run_command("text --hex --show {show.name}") == run_command("dump --show {show.name}")
  })
}

test "a dump that isn't hex exits with 2, and prints no table" {
  with_dump([], () => {
    input = "c01a1701000000908fa369a82ba824f83d0aa71dc8d53a\nf f\n"
    stderr = "collar-salvage: line 2, column 2: expected a hex digit\n"
    expect run_command("--hex {each("", "--legs")} -", input)
      == CommandResult { exit_code: 2, stderr }
  })
}

test "a hex dump's lines may end in CR" {
  expected = """
    offset,sequence,time,latitude,longitude,missing_before
    0,1,2026-03-01T00:00:00Z,61.5000000,-149.2500000,
    23,2,2026-03-01T01:00:00Z,61.5001100,-149.2500700,0
    69,4,2026-03-01T03:00:00Z,61.5003300,-149.2502100,1

    """
  with_dump(pasted.one_erased.replace("\n", "\r"), () => {
    expect table_from("dump --hex") == expected
    for (input, place) in [
      ("ff\rff\rf", "line 3, column 2"),
      ("c01a\r\nffff\rff\n\rffzz\r", "line 5, column 3"),
    ] {
      stderr = "collar-salvage: {place}: expected a hex digit\n"
      expect run_command("--hex -", input) == CommandResult { exit_code: 2, stderr }
    }
  })
}
