// The command with --every.
import server/scenarios { run_command }
import ../collar { encode }
import ../main { damaged_memory, table_from, with_dump }
import ../pasted
import ../plain_tables { ticks_heading }

with scenarios

test "each tick has the nearest fix, and how far off that is" {
  expected = """
    time,latitude,longitude,offset,sequence,seconds_off
    2026-03-01T01:00:00Z,61.5001000,-149.2501500,0,1,7
    2026-03-01T02:00:00Z,61.5002000,-149.2503000,23,2,0
    2026-03-01T03:00:00Z,61.5003000,-149.2504500,46,3,-12
    2026-03-01T04:00:00Z,61.5004000,-149.2506000,69,4,41

    """
  with_dump(pasted.near_the_hour, () => {
    expect table_from("dump --hex --every 3600") == expected
  })
}

test "a track is thinned to its ticks" {
  expected = """
    time,latitude,longitude,offset,sequence,seconds_off
    2026-03-01T01:00:00Z,61.5021000,-149.2531500,23,21,9
    2026-03-01T02:00:00Z,61.5025000,-149.2537500,115,25,-4
    2026-03-01T03:00:00Z,61.5029000,-149.2543500,207,29,14

    """
  with_dump(pasted.quarter_hourly, () => {
    expect table_from("dump --hex --every 3600") == expected
  })
}

test "a fix that's halfway goes to the earlier tick, and a tick to the earlier fix" {
  expected = """
    time,latitude,longitude,offset,sequence,seconds_off
    2026-03-01T00:00:00Z,61.5001000,-149.2501500,0,1,900
    2026-03-01T01:00:00Z,61.5002000,-149.2503000,23,2,-900
    2026-03-01T02:00:00Z,61.5004000,-149.2506000,69,4,-900

    """
  with_dump(pasted.halfway, () => { expect table_from("dump --hex --every 3600") == expected })
}

test "the ticks run through all legs, and name them" {
  expected = """
    time,latitude,longitude,offset,sequence,seconds_off,leg
    2026-03-01T00:00:00Z,61.5001000,-149.2501500,100,1,1,1
    2026-03-01T00:30:00Z,61.5003000,-149.2504500,146,3,3,1
    2026-03-01T01:00:00Z,61.5005000,-149.2507500,192,5,5,1
    2026-03-01T01:30:00Z,61.5007000,-149.2510500,23,7,7,2
    2026-03-01T02:00:00Z,61.5009000,-149.2513500,69,9,9,2

    """
  with_dump(pasted.quarter_hourly_ring, () => {
    expect table_from("dump --hex --every 1800 --leg-cost 1") == expected
  })
}

test "a rejected record gives no tick its row" {
  expected = """
    time,latitude,longitude,offset,sequence,seconds_off
    2026-03-01T01:00:00Z,61.5011000,-149.2516500,0,11,20
    2026-03-01T02:00:00Z,61.5012000,-149.2518000,23,12,45
    2026-03-01T03:00:00Z,61.5013000,-149.2519500,69,13,-10

    """
  with_dump(pasted.stale_on_the_hour, () => {
    expect table_from("dump --hex --every 3600") == expected
  })
}

test "the map is the same with ticks" {
  expected = """
    offset,size,state,sequence_before,time_before,sequence_after,time_after
    0,69,recovered,,,,
    69,8,erased,3,2026-03-01T02:59:48Z,,

    """
  with_dump(pasted.three_then_erased, () => {
    expect table_from("dump --hex --every 7200 --show map") == expected
  })
}

test "with no records there are no ticks, and the exit code is 1" {
  with_dump("ffffffffffffffffffffffffffffffff\n", () => {
    outcome = run_command("dump --hex --every 60")
    expect outcome.exit_code == 1 and outcome.stdout == "{ticks_heading}\n"
    expect run_command("dump --hex --every 60 --legs").stdout == "{ticks_heading},leg\n"
  })
}

test "a step is a whole number from 1 to a billion" {
  with_dump("c01a1701000000908fa369a82ba824043c0aa7350ba7f7\n", () => {
    expect table_from("dump --hex --every 1").ends_with(",0,1,0\n")
    expect table_from("dump --hex --every 1000000000").ends_with(",0,1,-227673200\n")
    for step in ["0", "-1", "1000000001", "99999999999999999999", "1.5", "1e3", "1h", "''", ""] {
      outcome = run_command("dump --hex --show {each("track", "map")} --every {step}")
      expect outcome.exit_code == 2 and outcome.stdout == "" and outcome.stderr.contains("every")
    }
  })
}

test "a tick in a gap has a row with no position" {
  with_dump(damaged_memory(), () => {
    expected = """
      time,latitude,longitude,offset,sequence,seconds_off
      2026-03-01T01:00:00Z,61.5000000,-149.2500000,1,1,0
      2026-03-01T02:00:00Z,,,,,
      2026-03-01T03:00:00Z,61.5000000,-149.2500000,34,3,0
      2026-03-01T04:00:00Z,,,,,
      2026-03-01T05:00:00Z,61.5000000,-149.2500000,80,5,0
      2026-03-01T06:00:00Z,61.5000000,-149.2500000,103,6,0

      """
    expect table_from("dump --every 3600") == expected
  })
}

test "the year between two deployments stays empty" {
  with_dump(pasted.reused, () => {
    rows = table_from("dump --hex --leg-cost 1 --every 3600").lines()[1..]
    expect rows.size == 365 * 24 + 9 and rows.count(row => not row.ends_with("Z,,,,,,")) == 9
  })
}

test "a tick after the last second that a record can hold is printed right" {
  with_dump(encode(1, 0xffff_ffff), () => {
    expect table_from("dump --every 100")
      == "{ticks_heading}\n2106-02-07T06:28:20Z,61.5000000,-149.2500000,0,1,-5\n"
  })
}
