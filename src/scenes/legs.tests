// The command with --legs.
import server/scenarios { run_command }
import ../collar { blank, hourly }
import ../main { table_from, with_dump }
import ../pasted
import ../plain_tables { legs_heading }

with scenarios

test "a memory that has wrapped gives both legs, in order of time" {
  with_dump(pasted.ring, () => {
    expected = """
      offset,sequence,time,latitude,longitude,missing_before,leg
      261,1,2026-03-01T01:00:00Z,61.5001000,-149.2501000,,1
      284,2,2026-03-01T02:00:00Z,61.5002000,-149.2502000,0,1
      307,3,2026-03-01T03:00:00Z,61.5003000,-149.2503000,0,1
      330,4,2026-03-01T04:00:00Z,61.5004000,-149.2504000,0,1
      353,5,2026-03-01T05:00:00Z,61.5005000,-149.2505000,0,1
      376,6,2026-03-01T06:00:00Z,61.5006000,-149.2506000,0,1
      399,7,2026-03-01T07:00:00Z,61.5007000,-149.2507000,0,1
      422,8,2026-03-01T08:00:00Z,61.5008000,-149.2508000,0,1
      445,9,2026-03-01T09:00:00Z,61.5009000,-149.2509000,0,1
      468,10,2026-03-01T10:00:00Z,61.5010000,-149.2510000,0,1
      491,11,2026-03-01T11:00:00Z,61.5011000,-149.2511000,0,1
      514,12,2026-03-01T12:00:00Z,61.5012000,-149.2512000,0,1
      0,15,2026-03-01T15:00:00Z,61.5015000,-149.2515000,2,2
      23,16,2026-03-01T16:00:00Z,61.5016000,-149.2516000,0,2
      46,17,2026-03-01T17:00:00Z,61.5017000,-149.2517000,0,2
      69,18,2026-03-01T18:00:00Z,61.5018000,-149.2518000,0,2
      92,19,2026-03-01T19:00:00Z,61.5019000,-149.2519000,0,2
      115,20,2026-03-01T20:00:00Z,61.5020000,-149.2520000,0,2
      138,21,2026-03-01T21:00:00Z,61.5021000,-149.2521000,0,2
      161,22,2026-03-01T22:00:00Z,61.5022000,-149.2522000,0,2
      184,23,2026-03-01T23:00:00Z,61.5023000,-149.2523000,0,2
      207,24,2026-03-02T00:00:00Z,61.5024000,-149.2524000,0,2
      230,25,2026-03-02T01:00:00Z,61.5025000,-149.2525000,0,2

      """
    expect table_from("dump --hex --legs") == expected
  })
}

test "nothing is counted as missing at a restart" {
  with_dump(pasted.reboot, () => {
    expected = """
      offset,sequence,time,latitude,longitude,missing_before,leg
      0,1,2026-03-01T01:00:00Z,61.5001000,-149.2501000,,1
      23,2,2026-03-01T02:00:00Z,61.5002000,-149.2502000,0,1
      46,3,2026-03-01T03:00:00Z,61.5003000,-149.2503000,0,1
      78,1,2026-03-01T11:00:00Z,61.5011000,-149.2511000,,2
      101,2,2026-03-01T12:00:00Z,61.5012000,-149.2512000,0,2
      124,4,2026-03-01T14:00:00Z,61.5014000,-149.2514000,1,2
      147,5,2026-03-01T15:00:00Z,61.5015000,-149.2515000,0,2
      170,6,2026-03-01T16:00:00Z,61.5016000,-149.2516000,0,2

      """
    expect table_from("dump --hex --leg-cost 1") == expected
  })
}

test "a loss's neighbors are the nearest in the memory, whatever their legs" {
  with_dump(pasted.reused, () => {
    expected = """
      offset,size,state,sequence_before,time_before,sequence_after,time_after
      0,46,recovered,,,,
      46,8,erased,10,2027-03-01T10:00:00Z,3,2027-03-01T03:00:00Z
      54,115,recovered,,,,
      169,5,damaged,5,2026-03-01T05:00:00Z,5,2027-03-01T05:00:00Z
      174,46,recovered,,,,
      220,3,erased,7,2027-03-01T07:00:00Z,,

      """
    expect table_from("dump --hex --leg-cost 1 --show map") == expected
  })
}

test "records that are in no leg are rejected, with the reason" {
  with_dump(pasted.nested, () => {
    expected = """
      offset,sequence,time,latitude,longitude,reason
      19,20,2026-03-01T20:00:00Z,61.5020000,-149.2520000,overlap
      111,50,2026-03-01T00:00:00Z,61.5000000,-149.2500000,overlap
      138,2,2026-03-01T02:00:00Z,61.5002000,-149.2502000,out_of_order

      """
    expect table_from("dump --hex --leg-cost 0 --show rejected") == expected
  })
}

test "a wrap of just ten records doesn't pay for its leg" {
  with_dump(pasted.ring.lines().filter(line => not line.starts_with("c01a1719")).join("\n"), () => {
    expected = """
      leg,begins,records,missing,first_offset,first_sequence,first_time,last_offset,last_sequence,last_time
      1,,12,0,238,1,2026-03-01T01:00:00Z,491,12,2026-03-01T12:00:00Z

      """
    expect table_from("dump --hex --show legs") == expected
  })
}

test "each leg has a row, which says how it begins" {
  with_dump(pasted.reused, () => {
    expected = """
      leg,begins,records,missing,first_offset,first_sequence,first_time,last_offset,last_sequence,last_time
      1,,3,1,100,2,2026-03-01T02:00:00Z,146,5,2026-03-01T05:00:00Z
      2,restart,4,1,54,3,2027-03-01T03:00:00Z,197,7,2027-03-01T07:00:00Z
      3,wrap,2,1,0,9,2027-03-01T09:00:00Z,23,10,2027-03-01T10:00:00Z

      """
    expect table_from("dump --hex --leg-cost 1 --show legs") == expected
  })
}

test "each reboot begins a leg, despite a stale record inside a good one" {
  expected = """
    leg,begins,records,missing,first_offset,first_sequence,first_time,last_offset,last_sequence,last_time
    1,,12,0,0,1,2026-03-01T00:00:00Z,276,12,2026-03-01T00:11:00Z
    2,restart,12,0,299,1,2026-03-01T00:12:00Z,552,12,2026-03-01T00:23:00Z
    3,restart,12,0,575,1,2026-03-01T00:24:00Z,828,12,2026-03-01T00:35:00Z

    """
  with_dump(pasted.three_lives, () => { expect table_from("dump --hex --show legs") == expected })
}

test "of fixes that are stamped late, those that go forward are kept" {
  expected = """
    offset,sequence,time,latitude,longitude,missing_before,leg
    0,1,2026-03-01T00:00:00Z,61.5000000,-149.2500000,,1
    46,3,2026-03-01T00:00:02Z,61.5002200,-149.2501400,1,1
    92,5,2026-03-01T00:00:04Z,61.5004400,-149.2502800,1,1
    138,6,2026-03-01T00:00:05Z,61.5005500,-149.2503500,0,1
    207,9,2026-03-01T00:00:08Z,61.5008800,-149.2505600,2,1
    230,10,2026-03-01T00:00:09Z,61.5009900,-149.2506300,0,1
    253,11,2026-03-01T00:00:10Z,61.5011000,-149.2507000,0,1
    322,14,2026-03-01T00:00:13Z,61.5014300,-149.2509100,2,1
    345,15,2026-03-01T00:00:15Z,61.5015400,-149.2509800,0,1
    368,16,2026-03-01T00:00:16Z,61.5016500,-149.2510500,0,1

    """
  with_dump(pasted.late_stamps, () => { expect table_from("dump --hex --leg-cost 1") == expected })
}

test "thousands of legs are each listed once" {
  memory = List.filled_by(2100, i => hourly(2100 - i)).flatten()
  with_dump(memory, () => {
    rows = table_from("dump --show legs --leg-cost 0").lines()[1..]
    expect rows.map(row => row.cut(',').0.to_int()) == List.filled_by(2100, i => some(i + 1))
  })
}

test "with no records there are no legs, and the exit code is 1" {
  with_dump(blank(9), () => {
    outcome = run_command("dump --show legs")
    expect outcome.exit_code == 1 and outcome.stdout == legs_heading
    expect outcome.stderr == run_command("dump").stderr
  })
}

test "a leg costs a whole number from 0 to a billion" {
  with_dump(hourly(1), () => {
    for cost in ["0", "1000000000"] {
      expect table_from("dump --leg-cost {cost}").ends_with(",,1\n")
    }

    for cost in [
      "-1", "1000000001", "99999999999999999999", "1.5", "1e3", "0x10", "1_0", "ten", "''", "",
    ] {
      outcome = run_command("dump --leg-cost {cost}")
      expect outcome.exit_code == 2 and outcome.stdout == ""
    }
  })
}
