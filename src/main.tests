// These tests run the real main on a simulated machine.
import codec
import server/scenarios { CommandResult, run_command, start_command, write_file }
import ./collar { blank, encode, hourly }
import ./mishaps { Events, memory_after }
import ./pasted
import ./plain_tables { legs_heading, ticks_heading }

// Runs a test's commands on a machine that has this memory in the file `dump`.
pub fn with_dump(memory: [u8], scene: fn()) {
  scenarios.run(main, autostart: false, () => {
    write_file("dump", memory)
    scene()
  })
}

pub fn table_from(arguments: Str) -> Text {
  outcome = run_command(arguments)
  expect outcome.exit_code == 0
  outcome.stdout
}

// Record 2 is half-written, 4 is erased, and the last one is left from an earlier deployment.
fn damaged_memory() -> List<u8> {
  concat([[0], hourly(1), hourly(2)[..10], hourly(3), blank(23), hourly(5), hourly(6), hourly(0)])
}

test "the track has the records that are whole and in order, and leaves its gaps" with scenarios {
  with_dump(damaged_memory(), () => {
    expected = """
      offset,sequence,time,latitude,longitude,missing_before
      1,1,2026-03-01T01:00:00Z,61.5000000,-149.2500000,
      34,3,2026-03-01T03:00:00Z,61.5000000,-149.2500000,1
      80,5,2026-03-01T05:00:00Z,61.5000000,-149.2500000,1
      103,6,2026-03-01T06:00:00Z,61.5000000,-149.2500000,0

      """
    expect table_from("dump") == expected
  })
}

test "the map places each loss between its neighbors in the track" with scenarios {
  with_dump(damaged_memory(), () => {
    expected = """
      offset,size,state,sequence_before,time_before,sequence_after,time_after
      0,1,damaged,,,1,2026-03-01T01:00:00Z
      1,23,recovered,,,,
      24,10,damaged,1,2026-03-01T01:00:00Z,3,2026-03-01T03:00:00Z
      34,23,recovered,,,,
      57,23,erased,3,2026-03-01T03:00:00Z,5,2026-03-01T05:00:00Z
      80,46,recovered,,,,
      126,23,damaged,6,2026-03-01T06:00:00Z,,

      """
    expect table_from("dump --show map") == expected
  })
}

test "a whole record that isn't in the track is listed, with the reason" with scenarios {
  with_dump(concat([hourly(1), hourly(2, hourly(7)), hourly(0), hourly(3)]), () => {
    expected = """
      offset,sequence,time,latitude,longitude,reason
      42,7,2026-03-01T07:00:00Z,61.5000000,-149.2500000,overlap
      69,0,2026-03-01T00:00:00Z,61.5000000,-149.2500000,out_of_order

      """
    expect table_from("dump --show rejected") == expected
  })
}

test "each table comes with the summary" with scenarios {
  with_dump(damaged_memory(), () => {
    expected = """
      Recovered  4 records, from 2026-03-01T01:00:00Z to 2026-03-01T06:00:00Z
      Missing    2 records, in 2 gaps
      Rejected   1 record with a good checksum (--show rejected)
      Try        --legs, if the collar may have wrapped, rebooted or been reused
      Memory     149 bytes
                  92 recovered
                  23 erased
                  34 damaged

              0  X=======================XXXXXXXXXX=======================.......
             64  ................==============================================XX
            128  XXXXXXXXXXXXXXXXXXXXX
                 = recovered  . erased  - both  x some damage  X mostly damaged

      """
    for show in ["track", "map", "rejected"] {
      expect run_command("dump --show {show}").stderr == expected
    }
  })
}

test "a memory with no records exits with 1" with scenarios {
  with_dump([], () => {
    stdout = "offset,sequence,time,latitude,longitude,missing_before\n"
    stderr = """
      Recovered  no records
      Memory     0 bytes
                 0 recovered
                 0 erased
                 0 damaged

      """
    expect run_command("dump") == CommandResult { exit_code: 1, stdout, stderr }
  })
}

test "a dump that can't be read, or a wrong command line, exits with 2" with scenarios {
  with_dump([], () => {
    expect run_command("x")
      == CommandResult { exit_code: 2, stderr: "collar-salvage: \"x\": no such file or folder\n" }
    expect run_command("").exit_code == 2
    expect run_command("--help").stdout.contains("usage")
  })
}

test "a hex dump's offsets count the memory's bytes" with scenarios {
  with_dump([], () => {
    expected = """
      offset,sequence,time,latitude,longitude,missing_before
      0,1,2026-03-01T01:00:00Z,61.5001000,-149.2501000,
      23,2,2026-03-01T02:00:00Z,61.5002000,-149.2502000,0
      46,3,2026-03-01T03:00:00Z,61.5003000,-149.2503000,0
      124,4,2026-03-01T14:00:00Z,61.5014000,-149.2514000,0
      147,5,2026-03-01T15:00:00Z,61.5015000,-149.2515000,0
      170,6,2026-03-01T16:00:00Z,61.5016000,-149.2516000,0

      """
    outcome = run_command("--hex -", input: pasted.spaced_reboot.replace("\n", "\r\n"))
    expect outcome.exit_code == 0 and outcome.stdout == expected
  })
}

test "a hex dump gives all that its bytes do" (events: Events, show: Table) with scenarios {
  memory = memory_after(events)
  with_dump(memory, () => {
    write_file("text", codec.hex(memory))
    expect run_command("text --hex --show {show.name}") == run_command("dump --show {show.name}")
  })
}

test "a dump that isn't hex exits with 2, and prints no table" with scenarios {
  with_dump([], () => {
    input = "c01a1701000000908fa369a82ba824f83d0aa71dc8d53a\nf f\n"
    stderr = "collar-salvage: line 2, column 2: expected a hex digit\n"
    expect run_command("--hex {each("", "--legs")} -", input)
      == CommandResult { exit_code: 2, stderr }
  })
}

test "a hex dump's lines may end in CR" with scenarios {
  expected = """
    offset,sequence,time,latitude,longitude,missing_before
    0,1,2026-03-01T00:00:00Z,61.5000000,-149.2500000,
    23,2,2026-03-01T01:00:00Z,61.5001100,-149.2500700,0
    69,4,2026-03-01T03:00:00Z,61.5003300,-149.2502100,1

    """
  with_dump(pasted.one_erased.replace("\n", "\r"), () => {
    expect table_from("dump --hex") == expected
    for (input, place) in [
      ("ff\rff\rf", "line 3, column 2"),
      ("c01a\r\nffff\rff\n\rffzz\r", "line 5, column 3"),
    ] {
      stderr = "collar-salvage: {place}: expected a hex digit\n"
      expect run_command("--hex -", input) == CommandResult { exit_code: 2, stderr }
    }
  })
}

test "a memory that has wrapped gives both legs, in order of time" with scenarios {
  with_dump(pasted.ring, () => {
    expected = """
      offset,sequence,time,latitude,longitude,missing_before,leg
      261,1,2026-03-01T01:00:00Z,61.5001000,-149.2501000,,1
      284,2,2026-03-01T02:00:00Z,61.5002000,-149.2502000,0,1
      307,3,2026-03-01T03:00:00Z,61.5003000,-149.2503000,0,1
      330,4,2026-03-01T04:00:00Z,61.5004000,-149.2504000,0,1
      353,5,2026-03-01T05:00:00Z,61.5005000,-149.2505000,0,1
      376,6,2026-03-01T06:00:00Z,61.5006000,-149.2506000,0,1
      399,7,2026-03-01T07:00:00Z,61.5007000,-149.2507000,0,1
      422,8,2026-03-01T08:00:00Z,61.5008000,-149.2508000,0,1
      445,9,2026-03-01T09:00:00Z,61.5009000,-149.2509000,0,1
      468,10,2026-03-01T10:00:00Z,61.5010000,-149.2510000,0,1
      491,11,2026-03-01T11:00:00Z,61.5011000,-149.2511000,0,1
      514,12,2026-03-01T12:00:00Z,61.5012000,-149.2512000,0,1
      0,15,2026-03-01T15:00:00Z,61.5015000,-149.2515000,2,2
      23,16,2026-03-01T16:00:00Z,61.5016000,-149.2516000,0,2
      46,17,2026-03-01T17:00:00Z,61.5017000,-149.2517000,0,2
      69,18,2026-03-01T18:00:00Z,61.5018000,-149.2518000,0,2
      92,19,2026-03-01T19:00:00Z,61.5019000,-149.2519000,0,2
      115,20,2026-03-01T20:00:00Z,61.5020000,-149.2520000,0,2
      138,21,2026-03-01T21:00:00Z,61.5021000,-149.2521000,0,2
      161,22,2026-03-01T22:00:00Z,61.5022000,-149.2522000,0,2
      184,23,2026-03-01T23:00:00Z,61.5023000,-149.2523000,0,2
      207,24,2026-03-02T00:00:00Z,61.5024000,-149.2524000,0,2
      230,25,2026-03-02T01:00:00Z,61.5025000,-149.2525000,0,2

      """
    expect table_from("dump --hex --legs") == expected
  })
}

test "nothing is counted as missing at a restart" with scenarios {
  with_dump(pasted.reboot, () => {
    expected = """
      offset,sequence,time,latitude,longitude,missing_before,leg
      0,1,2026-03-01T01:00:00Z,61.5001000,-149.2501000,,1
      23,2,2026-03-01T02:00:00Z,61.5002000,-149.2502000,0,1
      46,3,2026-03-01T03:00:00Z,61.5003000,-149.2503000,0,1
      78,1,2026-03-01T11:00:00Z,61.5011000,-149.2511000,,2
      101,2,2026-03-01T12:00:00Z,61.5012000,-149.2512000,0,2
      124,4,2026-03-01T14:00:00Z,61.5014000,-149.2514000,1,2
      147,5,2026-03-01T15:00:00Z,61.5015000,-149.2515000,0,2
      170,6,2026-03-01T16:00:00Z,61.5016000,-149.2516000,0,2

      """
    expect table_from("dump --hex --leg-cost 1") == expected
  })
}

test "a loss's neighbors are the nearest in the memory, whatever their legs" with scenarios {
  with_dump(pasted.reused, () => {
    expected = """
      offset,size,state,sequence_before,time_before,sequence_after,time_after
      0,46,recovered,,,,
      46,8,erased,10,2027-03-01T10:00:00Z,3,2027-03-01T03:00:00Z
      54,115,recovered,,,,
      169,5,damaged,5,2026-03-01T05:00:00Z,5,2027-03-01T05:00:00Z
      174,46,recovered,,,,
      220,3,erased,7,2027-03-01T07:00:00Z,,

      """
    expect table_from("dump --hex --leg-cost 1 --show map") == expected
  })
}

test "records that are in no leg are rejected, with the reason" with scenarios {
  with_dump(pasted.nested, () => {
    expected = """
      offset,sequence,time,latitude,longitude,reason
      19,20,2026-03-01T20:00:00Z,61.5020000,-149.2520000,overlap
      111,50,2026-03-01T00:00:00Z,61.5000000,-149.2500000,overlap
      138,2,2026-03-01T02:00:00Z,61.5002000,-149.2502000,out_of_order

      """
    expect table_from("dump --hex --leg-cost 0 --show rejected") == expected
  })
}

test "a wrap of just ten records doesn't pay for its leg" with scenarios {
  with_dump(pasted.ring.lines().filter(line => not line.starts_with("c01a1719")).join("\n"), () => {
    expected = """
      leg,begins,records,missing,first_offset,first_sequence,first_time,last_offset,last_sequence,last_time
      1,,12,0,238,1,2026-03-01T01:00:00Z,491,12,2026-03-01T12:00:00Z

      """
    expect table_from("dump --hex --show legs") == expected
  })
}

test "each leg has a row, which says how it begins" with scenarios {
  with_dump(pasted.reused, () => {
    expected = """
      leg,begins,records,missing,first_offset,first_sequence,first_time,last_offset,last_sequence,last_time
      1,,3,1,100,2,2026-03-01T02:00:00Z,146,5,2026-03-01T05:00:00Z
      2,restart,4,1,54,3,2027-03-01T03:00:00Z,197,7,2027-03-01T07:00:00Z
      3,wrap,2,1,0,9,2027-03-01T09:00:00Z,23,10,2027-03-01T10:00:00Z

      """
    expect table_from("dump --hex --leg-cost 1 --show legs") == expected
  })
}

test "each reboot begins a leg, despite a stale record inside a good one" with scenarios {
  expected = """
    leg,begins,records,missing,first_offset,first_sequence,first_time,last_offset,last_sequence,last_time
    1,,12,0,0,1,2026-03-01T00:00:00Z,276,12,2026-03-01T00:11:00Z
    2,restart,12,0,299,1,2026-03-01T00:12:00Z,552,12,2026-03-01T00:23:00Z
    3,restart,12,0,575,1,2026-03-01T00:24:00Z,828,12,2026-03-01T00:35:00Z

    """
  with_dump(pasted.three_lives, () => { expect table_from("dump --hex --show legs") == expected })
}

test "of fixes that are stamped late, those that go forward are kept" with scenarios {
  expected = """
    offset,sequence,time,latitude,longitude,missing_before,leg
    0,1,2026-03-01T00:00:00Z,61.5000000,-149.2500000,,1
    46,3,2026-03-01T00:00:02Z,61.5002200,-149.2501400,1,1
    92,5,2026-03-01T00:00:04Z,61.5004400,-149.2502800,1,1
    138,6,2026-03-01T00:00:05Z,61.5005500,-149.2503500,0,1
    207,9,2026-03-01T00:00:08Z,61.5008800,-149.2505600,2,1
    230,10,2026-03-01T00:00:09Z,61.5009900,-149.2506300,0,1
    253,11,2026-03-01T00:00:10Z,61.5011000,-149.2507000,0,1
    322,14,2026-03-01T00:00:13Z,61.5014300,-149.2509100,2,1
    345,15,2026-03-01T00:00:15Z,61.5015400,-149.2509800,0,1
    368,16,2026-03-01T00:00:16Z,61.5016500,-149.2510500,0,1

    """
  with_dump(pasted.late_stamps, () => { expect table_from("dump --hex --leg-cost 1") == expected })
}

test "thousands of legs are each listed once" with scenarios {
  memory = List.filled_by(2100, i => hourly(2100 - i)).flatten()
  with_dump(memory, () => {
    rows = table_from("dump --show legs --leg-cost 0").lines()[1..]
    expect rows.map(row => row.cut(',').0.to_int()) == List.filled_by(2100, i => some(i + 1))
  })
}

test "with no records there are no legs, and the exit code is 1" with scenarios {
  with_dump(blank(9), () => {
    outcome = run_command("dump --show legs")
    expect outcome.exit_code == 1 and outcome.stdout == legs_heading
    expect outcome.stderr == run_command("dump").stderr
  })
}

test "the summary covers all legs" with scenarios {
  with_dump(pasted.reused, () => {
    expected = """
      Recovered  9 records, from 2026-03-01T02:00:00Z to 2027-03-01T10:00:00Z
      Legs       3
      Missing    3 records, in 3 gaps
      Memory     223 bytes
                 207 recovered
      """
    expect run_command("dump --hex --leg-cost 1").stderr.starts_with(expected)
  })
}

const try_legs = "Try        --legs, if the collar may have wrapped, rebooted or been reused\n"
const try_lower_cost = "Try        a lower --leg-cost, if a short leg may be missing\n"

test "the summary points to legs when a reboot has cost the track some hours" with scenarios {
  expected = """
    offset,sequence,time,latitude,longitude,missing_before
    0,1,2026-03-01T00:00:00Z,61.5000000,-149.2500000,
    23,2,2026-03-01T01:00:00Z,61.5001100,-149.2500700,0
    46,3,2026-03-01T02:00:00Z,61.5002200,-149.2501400,0
    138,4,2026-03-01T06:00:00Z,61.5006600,-149.2504200,0
    161,5,2026-03-01T07:00:00Z,61.5007700,-149.2504900,0

    """
  with_dump(pasted.early_reboot, () => {
    outcome = run_command("dump --hex")
    expect outcome.exit_code == 0 and outcome.stdout == expected
    expect outcome.stderr.contains("(--show rejected)\n{try_legs}Memory")
  })
}

test "the summary points to the cost when a short wrap is dropped" with scenarios {
  expected = """
    offset,sequence,time,latitude,longitude,missing_before,leg
    46,3,2026-03-01T02:00:00Z,61.5002200,-149.2501400,,1
    69,4,2026-03-01T03:00:00Z,61.5003300,-149.2502100,0,1
    92,5,2026-03-01T04:00:00Z,61.5004400,-149.2502800,0,1
    115,6,2026-03-01T05:00:00Z,61.5005500,-149.2503500,0,1

    """
  with_dump(pasted.short_wrap, () => {
    outcome = run_command("dump --hex --legs")
    expect outcome.exit_code == 0 and outcome.stdout == expected
    expect outcome.stderr.contains("(--show rejected)\n{try_lower_cost}Memory")
  })
}

test "a leg costs a whole number from 0 to a billion" with scenarios {
  with_dump(hourly(1), () => {
    for cost in ["0", "1000000000"] {
      expect table_from("dump --leg-cost {cost}").ends_with(",,1\n")
    }

    for cost in [
      "-1", "1000000001", "99999999999999999999", "1.5", "1e3", "0x10", "1_0", "ten", "''", "",
    ] {
      outcome = run_command("dump --leg-cost {cost}")
      expect outcome.exit_code == 2 and outcome.stdout == ""
    }
  })
}

test "each tick has the nearest fix, and how far off that is" with scenarios {
  expected = """
    time,latitude,longitude,offset,sequence,seconds_off
    2026-03-01T01:00:00Z,61.5001000,-149.2501500,0,1,7
    2026-03-01T02:00:00Z,61.5002000,-149.2503000,23,2,0
    2026-03-01T03:00:00Z,61.5003000,-149.2504500,46,3,-12
    2026-03-01T04:00:00Z,61.5004000,-149.2506000,69,4,41

    """
  with_dump(pasted.near_the_hour, () => {
    expect table_from("dump --hex --every 3600") == expected
  })
}

test "a track is thinned to its ticks" with scenarios {
  expected = """
    time,latitude,longitude,offset,sequence,seconds_off
    2026-03-01T01:00:00Z,61.5021000,-149.2531500,23,21,9
    2026-03-01T02:00:00Z,61.5025000,-149.2537500,115,25,-4
    2026-03-01T03:00:00Z,61.5029000,-149.2543500,207,29,14

    """
  with_dump(pasted.quarter_hourly, () => {
    expect table_from("dump --hex --every 3600") == expected
  })
}

test "a fix that's halfway goes to the earlier tick, and a tick to the earlier fix" with scenarios {
  expected = """
    time,latitude,longitude,offset,sequence,seconds_off
    2026-03-01T00:00:00Z,61.5001000,-149.2501500,0,1,900
    2026-03-01T01:00:00Z,61.5002000,-149.2503000,23,2,-900
    2026-03-01T02:00:00Z,61.5004000,-149.2506000,69,4,-900

    """
  with_dump(pasted.halfway, () => { expect table_from("dump --hex --every 3600") == expected })
}

test "the ticks run through all legs, and name them" with scenarios {
  expected = """
    time,latitude,longitude,offset,sequence,seconds_off,leg
    2026-03-01T00:00:00Z,61.5001000,-149.2501500,100,1,1,1
    2026-03-01T00:30:00Z,61.5003000,-149.2504500,146,3,3,1
    2026-03-01T01:00:00Z,61.5005000,-149.2507500,192,5,5,1
    2026-03-01T01:30:00Z,61.5007000,-149.2510500,23,7,7,2
    2026-03-01T02:00:00Z,61.5009000,-149.2513500,69,9,9,2

    """
  with_dump(pasted.quarter_hourly_ring, () => {
    expect table_from("dump --hex --every 1800 --leg-cost 1") == expected
  })
}

test "a rejected record gives no tick its row" with scenarios {
  expected = """
    time,latitude,longitude,offset,sequence,seconds_off
    2026-03-01T01:00:00Z,61.5011000,-149.2516500,0,11,20
    2026-03-01T02:00:00Z,61.5012000,-149.2518000,23,12,45
    2026-03-01T03:00:00Z,61.5013000,-149.2519500,69,13,-10

    """
  with_dump(pasted.stale_on_the_hour, () => {
    expect table_from("dump --hex --every 3600") == expected
  })
}

test "the map is the same with ticks" with scenarios {
  expected = """
    offset,size,state,sequence_before,time_before,sequence_after,time_after
    0,69,recovered,,,,
    69,8,erased,3,2026-03-01T02:59:48Z,,

    """
  with_dump(pasted.three_then_erased, () => {
    expect table_from("dump --hex --every 7200 --show map") == expected
  })
}

test "with no records there are no ticks, and the exit code is 1" with scenarios {
  with_dump("ffffffffffffffffffffffffffffffff\n", () => {
    outcome = run_command("dump --hex --every 60")
    expect outcome.exit_code == 1 and outcome.stdout == "{ticks_heading}\n"
    expect run_command("dump --hex --every 60 --legs").stdout == "{ticks_heading},leg\n"
  })
}

test "a step is a whole number from 1 to a billion" with scenarios {
  with_dump("c01a1701000000908fa369a82ba824043c0aa7350ba7f7\n", () => {
    expect table_from("dump --hex --every 1").ends_with(",0,1,0\n")
    expect table_from("dump --hex --every 1000000000").ends_with(",0,1,-227673200\n")
    for step in ["0", "-1", "1000000001", "99999999999999999999", "1.5", "1e3", "1h", "''", ""] {
      outcome = run_command("dump --hex --show {each("track", "map")} --every {step}")
      expect outcome.exit_code == 2 and outcome.stdout == "" and outcome.stderr.contains("every")
    }
  })
}

test "a tick in a gap has a row with no position" with scenarios {
  with_dump(damaged_memory(), () => {
    expected = """
      time,latitude,longitude,offset,sequence,seconds_off
      2026-03-01T01:00:00Z,61.5000000,-149.2500000,1,1,0
      2026-03-01T02:00:00Z,,,,,
      2026-03-01T03:00:00Z,61.5000000,-149.2500000,34,3,0
      2026-03-01T04:00:00Z,,,,,
      2026-03-01T05:00:00Z,61.5000000,-149.2500000,80,5,0
      2026-03-01T06:00:00Z,61.5000000,-149.2500000,103,6,0

      """
    expect table_from("dump --every 3600") == expected
  })
}

test "the year between two deployments stays empty" with scenarios {
  with_dump(pasted.reused, () => {
    rows = table_from("dump --hex --leg-cost 1 --every 3600").lines()[1..]
    expect rows.size == 365 * 24 + 9 and rows.count(row => not row.ends_with("Z,,,,,,")) == 9
  })
}

test "a tick after the last second that a record can hold is printed right" with scenarios {
  with_dump(encode(1, 0xffff_ffff), () => {
    expect table_from("dump --every 100")
      == "{ticks_heading}\n2106-02-07T06:28:20Z,61.5000000,-149.2500000,0,1,-5\n"
  })
}

test "a reader that goes away ends the tool with 141" with scenarios {
  with_dump(hourly(1), () => {
    process = start_command("dump")
    process.close_output()
    expect process.wait_for_exit(1m) == 141
  })
}

test "advice follows the count of rejected records, unless legs are already free" (
  events: Events,
  show: Table,
) with scenarios {
  set_time_limit(120s)
  (options, advice) = each(
    ("", if show == :legs { try_lower_cost } else { try_legs }),
    ("--legs", try_lower_cost),
    ("--leg-cost 1 --every 3600", try_lower_cost),
    ("--legs --leg-cost 0", ""),
  )
  with_dump(memory_after(events), () => {
    text = run_command("dump --show {show.name} {options}").stderr
    has_rejected = text.contains("Rejected")
    expect text.contains("(--show rejected)\n{advice}Memory") == has_rejected
    expect text.count("Try") == Int(has_rejected and advice != "")
  })
}
