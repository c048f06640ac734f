// Small memories at the edges of the rules.
import server/scenarios { run_command }
import ../main { table_from, with_dump }
import ../pasted

with scenarios

test "a run of 0xFF is erased only outside records, if it's long enough or ends the memory" {
  expected = """
    offset,size,state,sequence_before,time_before,sequence_after,time_after
    0,23,recovered,,,,
    23,7,damaged,1,2026-03-01T01:00:00Z,2,2026-03-01T02:00:00Z
    30,35,recovered,,,,
    65,8,erased,2,2026-03-01T02:00:00Z,4,2026-03-01T04:00:00Z
    73,10,damaged,2,2026-03-01T02:00:00Z,4,2026-03-01T04:00:00Z
    83,23,recovered,,,,
    106,1,erased,4,2026-03-01T04:00:00Z,,

    """
  with_dump(pasted.blank_lengths, () => { expect table_from("dump --hex --show map") == expected })
}

test "a record that's off the globe isn't listed with the rejected ones" {
  expected = """
    offset,sequence,time,latitude,longitude,reason
    23,9,2026-03-01T09:00:00Z,61.5009000,-149.2509000,overlap
    92,0,2026-03-01T00:00:00Z,61.5000000,-149.2500000,out_of_order

    """
  with_dump(pasted.overlap_and_stale, () => {
    outcome = run_command("dump --hex --show rejected")
    expect outcome.exit_code == 0 and outcome.stdout == expected
    expect outcome.stderr.contains("Rejected   2 records")
  })
}

test "a repeat goes to its first copy, and a tie to unbroken numbering" {
  expected = """
    offset,sequence,time,latitude,longitude,missing_before
    0,1,2026-03-01T01:00:00Z,61.5001000,-149.2501000,
    23,2,2026-03-01T02:00:00Z,61.5002000,-149.2502000,0
    92,3,2026-03-01T03:00:00Z,61.5003000,-149.2503000,0
    115,9,2026-03-01T09:00:00Z,61.5009000,-149.2509000,5

    """
  with_dump(pasted.repeats_and_ties, () => {
    outcome = run_command("dump --hex")
    expect outcome.exit_code == 0 and outcome.stdout == expected
    expect outcome.stderr.contains("5 records, in 1 gap")
  })
}

test "the extremes of each field are printed right" {
  expected = """
    offset,sequence,time,latitude,longitude,missing_before
    0,0,1970-01-01T00:00:00Z,-90.0000000,-180.0000000,
    23,1,2000-02-29T23:59:59Z,-0.0000001,0.0000001,0
    301,2147483648,2106-02-07T06:28:15Z,90.0000000,180.0000000,2147483646

    """
  with_dump(pasted.extremes, () => { expect table_from("dump --hex") == expected })
}

test "one fix can give two ticks' rows, but none in a gap" {
  expected = """
    time,latitude,longitude,offset,sequence,seconds_off
    2026-03-01T01:00:00Z,61.5001000,-149.2501000,0,1,1790
    2026-03-01T02:00:00Z,61.5001000,-149.2501000,0,1,-1810
    2026-03-01T03:00:00Z,61.5002000,-149.2502000,23,2,-1790
    2026-03-01T04:00:00Z,61.5003000,-149.2503000,46,3,-1790
    2026-03-01T05:00:00Z,,,,,
    2026-03-01T06:00:00Z,61.5005000,-149.2505000,92,5,-20

    """
  with_dump(pasted.halfway_with_gap, () => {
    expect table_from("dump --hex --every 3600") == expected
  })
}

test "a tick between two legs has no leg" {
  expected = """
    time,latitude,longitude,offset,sequence,seconds_off,leg
    2026-03-01T01:00:00Z,61.5001000,-149.2501000,0,1,0,1
    2026-03-01T02:00:00Z,61.5002000,-149.2502000,23,2,0,1
    2026-03-01T03:00:00Z,,,,,,
    2026-03-01T04:00:00Z,61.5001000,-149.2501000,46,1,5,2
    2026-03-01T05:00:00Z,61.5002000,-149.2502000,69,2,-5,2

    """
  with_dump(pasted.short_restart, () => {
    expect table_from("dump --hex --every 3600 --leg-cost 0") == expected
  })
}

test "an empty standard input has a map with no rows, and exits with 1" {
  heading = "offset,size,state,sequence_before,time_before,sequence_after,time_after\n"
  with_dump([], () => {
    outcome = run_command("--show map -", input: "")
    expect outcome.exit_code == 1 and outcome.stdout == heading
    expect outcome.stderr.contains("no records")
  })
}
