// These tests run the real main on a simulated machine.
import codec
import server/scenarios { CommandResult, run_command, start_command, write_file }
import ./collar { blank, encode, hourly }
import ./mishaps { Events, memory_after }
import ./pasted
import ./plain_tables { legs_heading, ticks_heading }

// Runs a test's commands on a machine that has this memory in the file `dump`.
pub fn with_dump(memory: [u8], scene: fn()) {
  scenarios.run(main, autostart: false, () => {
    write_file("dump", memory)
    scene()
  })
}

pub fn table_from(arguments: Str) -> Text {
  outcome = run_command(arguments)
  expect outcome.exit_code == 0
  outcome.stdout
}

// Record 2 is half-written, 4 is erased, and the last one is left from an earlier deployment.
fn damaged_memory() -> List<u8> {
  concat([[0], hourly(1), hourly(2)[..10], hourly(3), blank(23), hourly(5), hourly(6), hourly(0)])
}

test "the track has the records that are whole and in order, and leaves its gaps" with scenarios {
  with_dump(damaged_memory(), () => {
    expected = """
      offset,sequence,time,latitude,longitude,missing_before
      1,1,2026-03-01T01:00:00Z,61.5000000,-149.2500000,
      34,3,2026-03-01T03:00:00Z,61.5000000,-149.2500000,1
      80,5,2026-03-01T05:00:00Z,61.5000000,-149.2500000,1
      103,6,2026-03-01T06:00:00Z,61.5000000,-149.2500000,0

      """
    expect table_from("dump") == expected
  })
}

test "the map places each loss between its neighbors in the track" with scenarios {
  with_dump(damaged_memory(), () => {
    expected = """
      offset,size,state,sequence_before,time_before,sequence_after,time_after
      0,1,damaged,,,1,2026-03-01T01:00:00Z
      1,23,recovered,,,,
      24,10,damaged,1,2026-03-01T01:00:00Z,3,2026-03-01T03:00:00Z
      34,23,recovered,,,,
      57,23,erased,3,2026-03-01T03:00:00Z,5,2026-03-01T05:00:00Z
      80,46,recovered,,,,
      126,23,damaged,6,2026-03-01T06:00:00Z,,

      """
    expect table_from("dump --show map") == expected
  })
}

test "a whole record that isn't in the track is listed, with the reason" with scenarios {
  with_dump(concat([hourly(1), hourly(2, hourly(7)), hourly(0), hourly(3)]), () => {
    expected = """
      offset,sequence,time,latitude,longitude,reason
      42,7,2026-03-01T07:00:00Z,61.5000000,-149.2500000,overlap
      69,0,2026-03-01T00:00:00Z,61.5000000,-149.2500000,out_of_order

      """
    expect table_from("dump --show rejected") == expected
  })
}

test "each table comes with the summary" with scenarios {
  with_dump(damaged_memory(), () => {
    expected = """
      Recovered  4 records, from 2026-03-01T01:00:00Z to 2026-03-01T06:00:00Z
      Missing    2 records, in 2 gaps
      Rejected   1 record with a good checksum (--show rejected)
      Try        --legs, if the collar may have wrapped, rebooted or been reused
      Memory     149 bytes
                  92 recovered
                  23 erased
                  34 damaged

              0  X=======================XXXXXXXXXX=======================.......
             64  ................==============================================XX
            128  XXXXXXXXXXXXXXXXXXXXX
                 = recovered  . erased  - both  x some damage  X mostly damaged

      """
    for show in ["track", "map", "rejected"] {
      expect run_command("dump --show {show}").stderr == expected
    }
  })
}

test "a memory with no records exits with 1" with scenarios {
  with_dump([], () => {
    stdout = "offset,sequence,time,latitude,longitude,missing_before\n"
    stderr = """
      Recovered  no records
      Memory     0 bytes
                 0 recovered
                 0 erased
                 0 damaged

      """
    expect run_command("dump") == CommandResult { exit_code: 1, stdout, stderr }
  })
}

test "a dump that can't be read, or a wrong command line, exits with 2" with scenarios {
  with_dump([], () => {
    expect run_command("x")
      == CommandResult { exit_code: 2, stderr: "collar-salvage: \"x\": no such file or folder\n" }
    expect run_command("").exit_code == 2
    expect run_command("--help").stdout.contains("usage")
  })
}

test "a hex dump's offsets count the memory's bytes" with scenarios {
  with_dump([], () => {
    pasted = """
      C0 1A 17 01 00 00 00 90 8F A3 69 A8 2B A8 24 F8 3D 0A A7 1D C8 D5 3A
      C0 1A 17 02 00 00 00 A0 9D A3 69 90 2F A8 24 10 3A 0A A7 68 24 4D 45
      C0 1A 17 03 00 00 00 B0 AB A3 69 78 33 A8 24 28 36 0A A7 1E 38 2C EB
      C0 1A 17 04 00 00 00 C0 B9
      C0 1A 17 01 00 00 00 30 1C A4 69 B8 52 A8 24 E8 16 0A A7 64 AA 40 81
      C0 1A 17 02 00 00 00 40 2A A4 69 A0 56 A8 24 00 13 0A A7 8C BB 0C 02
      C0 1A 17 04 00 00 00 60 46 A4 69 70 5E A8 24 30 0B 0A A7 7D 3F 8E C4
      C0 1A 17 05 00 00 00 70 54 A4 69 58 62 A8 24 48 07 0A A7 C8 F9 A5 72
      C0 1A 17 06 00 00 00 80 62 A4 69 40 66 A8 24 60 03 0A A7 F1 03 A1 E6

      """
    expected = """
      offset,sequence,time,latitude,longitude,missing_before
      0,1,2026-03-01T01:00:00Z,61.5001000,-149.2501000,
      23,2,2026-03-01T02:00:00Z,61.5002000,-149.2502000,0
      46,3,2026-03-01T03:00:00Z,61.5003000,-149.2503000,0
      124,4,2026-03-01T14:00:00Z,61.5014000,-149.2514000,0
      147,5,2026-03-01T15:00:00Z,61.5015000,-149.2515000,0
      170,6,2026-03-01T16:00:00Z,61.5016000,-149.2516000,0

      """
    outcome = run_command("--hex -", input: pasted.replace("\n", "\r\n"))
    expect outcome.exit_code == 0 and outcome.stdout == expected
  })
}

test "a hex dump gives all that its bytes do" (events: Events, show: Table) with scenarios {
  memory = memory_after(events)
  with_dump(memory, () => {
    write_file("text", codec.hex(memory))
    expect run_command("text --hex --show {show.name}") == run_command("dump --show {show.name}")
  })
}

test "a dump that isn't hex exits with 2, and prints no table" with scenarios {
  with_dump([], () => {
    input = "c01a1701000000908fa369a82ba824f83d0aa71dc8d53a\nf f\n"
    stderr = "collar-salvage: line 2, column 2: expected a hex digit\n"
    expect run_command("--hex {each("", "--legs")} -", input)
      == CommandResult { exit_code: 2, stderr }
  })
}

test "a hex dump's lines may end in CR" with scenarios {
  text = """
    c01a17010000008081a369c027a824e0410aa7d9315368
    c01a1702000000908fa3690c2ca824243f0aa75879bb97
    ffffffffffffffffffffffffffffffffffffffffffffff
    c01a1704000000b0aba369a434a824ac390aa7e7fba7eb

    """
  expected = """
    offset,sequence,time,latitude,longitude,missing_before
    0,1,2026-03-01T00:00:00Z,61.5000000,-149.2500000,
    23,2,2026-03-01T01:00:00Z,61.5001100,-149.2500700,0
    69,4,2026-03-01T03:00:00Z,61.5003300,-149.2502100,1

    """
  with_dump(text.replace("\n", "\r"), () => {
    expect table_from("dump --hex") == expected
    for (input, place) in [
      ("ff\rff\rf", "line 3, column 2"),
      ("c01a\r\nffff\rff\n\rffzz\r", "line 5, column 3"),
    ] {
      stderr = "collar-salvage: {place}: expected a hex digit\n"
      expect run_command("--hex -", input) == CommandResult { exit_code: 2, stderr }
    }
  })
}

test "a memory that has wrapped gives both legs, in order of time" with scenarios {
  with_dump(pasted.ring, () => {
    expected = """
      offset,sequence,time,latitude,longitude,missing_before,leg
      261,1,2026-03-01T01:00:00Z,61.5001000,-149.2501000,,1
      284,2,2026-03-01T02:00:00Z,61.5002000,-149.2502000,0,1
      307,3,2026-03-01T03:00:00Z,61.5003000,-149.2503000,0,1
      330,4,2026-03-01T04:00:00Z,61.5004000,-149.2504000,0,1
      353,5,2026-03-01T05:00:00Z,61.5005000,-149.2505000,0,1
      376,6,2026-03-01T06:00:00Z,61.5006000,-149.2506000,0,1
      399,7,2026-03-01T07:00:00Z,61.5007000,-149.2507000,0,1
      422,8,2026-03-01T08:00:00Z,61.5008000,-149.2508000,0,1
      445,9,2026-03-01T09:00:00Z,61.5009000,-149.2509000,0,1
      468,10,2026-03-01T10:00:00Z,61.5010000,-149.2510000,0,1
      491,11,2026-03-01T11:00:00Z,61.5011000,-149.2511000,0,1
      514,12,2026-03-01T12:00:00Z,61.5012000,-149.2512000,0,1
      0,15,2026-03-01T15:00:00Z,61.5015000,-149.2515000,2,2
      23,16,2026-03-01T16:00:00Z,61.5016000,-149.2516000,0,2
      46,17,2026-03-01T17:00:00Z,61.5017000,-149.2517000,0,2
      69,18,2026-03-01T18:00:00Z,61.5018000,-149.2518000,0,2
      92,19,2026-03-01T19:00:00Z,61.5019000,-149.2519000,0,2
      115,20,2026-03-01T20:00:00Z,61.5020000,-149.2520000,0,2
      138,21,2026-03-01T21:00:00Z,61.5021000,-149.2521000,0,2
      161,22,2026-03-01T22:00:00Z,61.5022000,-149.2522000,0,2
      184,23,2026-03-01T23:00:00Z,61.5023000,-149.2523000,0,2
      207,24,2026-03-02T00:00:00Z,61.5024000,-149.2524000,0,2
      230,25,2026-03-02T01:00:00Z,61.5025000,-149.2525000,0,2

      """
    expect table_from("dump --hex --legs") == expected
  })
}

test "nothing is counted as missing at a restart" with scenarios {
  with_dump(pasted.reboot, () => {
    expected = """
      offset,sequence,time,latitude,longitude,missing_before,leg
      0,1,2026-03-01T01:00:00Z,61.5001000,-149.2501000,,1
      23,2,2026-03-01T02:00:00Z,61.5002000,-149.2502000,0,1
      46,3,2026-03-01T03:00:00Z,61.5003000,-149.2503000,0,1
      78,1,2026-03-01T11:00:00Z,61.5011000,-149.2511000,,2
      101,2,2026-03-01T12:00:00Z,61.5012000,-149.2512000,0,2
      124,4,2026-03-01T14:00:00Z,61.5014000,-149.2514000,1,2
      147,5,2026-03-01T15:00:00Z,61.5015000,-149.2515000,0,2
      170,6,2026-03-01T16:00:00Z,61.5016000,-149.2516000,0,2

      """
    expect table_from("dump --hex --leg-cost 1") == expected
  })
}

test "a loss's neighbors are the nearest in the memory, whatever their legs" with scenarios {
  with_dump(pasted.reused, () => {
    expected = """
      offset,size,state,sequence_before,time_before,sequence_after,time_after
      0,46,recovered,,,,
      46,8,erased,10,2027-03-01T10:00:00Z,3,2027-03-01T03:00:00Z
      54,115,recovered,,,,
      169,5,damaged,5,2026-03-01T05:00:00Z,5,2027-03-01T05:00:00Z
      174,46,recovered,,,,
      220,3,erased,7,2027-03-01T07:00:00Z,,

      """
    expect table_from("dump --hex --leg-cost 1 --show map") == expected
  })
}

test "records that are in no leg are rejected, with the reason" with scenarios {
  with_dump(pasted.nested, () => {
    expected = """
      offset,sequence,time,latitude,longitude,reason
      19,20,2026-03-01T20:00:00Z,61.5020000,-149.2520000,overlap
      111,50,2026-03-01T00:00:00Z,61.5000000,-149.2500000,overlap
      138,2,2026-03-01T02:00:00Z,61.5002000,-149.2502000,out_of_order

      """
    expect table_from("dump --hex --leg-cost 0 --show rejected") == expected
  })
}

test "a wrap of just ten records doesn't pay for its leg" with scenarios {
  with_dump(pasted.ring.lines().filter(line => not line.starts_with("c01a1719")).join("\n"), () => {
    expected = """
      leg,begins,records,missing,first_offset,first_sequence,first_time,last_offset,last_sequence,last_time
      1,,12,0,238,1,2026-03-01T01:00:00Z,491,12,2026-03-01T12:00:00Z

      """
    expect table_from("dump --hex --show legs") == expected
  })
}

test "each leg has a row, which says how it begins" with scenarios {
  with_dump(pasted.reused, () => {
    expected = """
      leg,begins,records,missing,first_offset,first_sequence,first_time,last_offset,last_sequence,last_time
      1,,3,1,100,2,2026-03-01T02:00:00Z,146,5,2026-03-01T05:00:00Z
      2,restart,4,1,54,3,2027-03-01T03:00:00Z,197,7,2027-03-01T07:00:00Z
      3,wrap,2,1,0,9,2027-03-01T09:00:00Z,23,10,2027-03-01T10:00:00Z

      """
    expect table_from("dump --hex --leg-cost 1 --show legs") == expected
  })
}

test "each reboot begins a leg, despite a stale record inside a good one" with scenarios {
  text = """
    c01a17010000008081a369c027a824e0410aa7d9315368
    c01a1702000000bc81a3690c2ca824243f0aa727c4f6d8
    c01a1703000000f881a3695830a824683c0aa7638b6de7
    c01a17040000003482a369a434a824ac390aa72a1eb775
    c01a2e050000007082a369f038a824f0360aa7c01a17070000000700000000000000000000004c90958f5de3ed3f
    c01a1706000000ac82a3693c3da82434340aa7247f1581
    c01a1707000000e882a3698841a82478310aa7562565b2
    c01a17080000002483a369d445a824bc2e0aa7bb573cb0
    c01a17090000006083a369204aa824002c0aa7b00578f4
    c01a170a0000009c83a3696c4ea82444290aa7e7ecf704
    c01a170b000000d883a369b852a82488260aa72669148c
    c01a170c0000001484a3690457a824cc230aa78ff0a4cc
    c01a17010000005084a369505ba82410210aa75e7b418f
    c01a17020000008c84a3699c5fa824541e0aa76dac381d
    c01a1703000000c884a369e863a824981b0aa76a72bcfd
    c01a17040000000485a3693468a824dc180aa7d486e0d1
    c01a17050000004085a369806ca82420160aa791e3302c
    c01a17060000007c85a369cc70a82464130aa77f002ad8
    c01a1707000000b885a3691875a824a8100aa727ca52cb
    c01a1708000000f485a3696479a824ec0d0aa78e46064c
    c01a17090000003086a369b07da824300b0aa717743936
    c01a170a0000006c86a369fc81a82474080aa754215ced
    c01a170b000000a886a3694886a824b8050aa79477ceb3
    c01a170c000000e486a369948aa824fc020aa758a575fc
    c01a17010000002087a369e08ea82440000aa79b4566ef
    c01a17020000005c87a3692c93a82484fd09a77b58f0a3
    c01a17030000009887a3697897a824c8fa09a7aa0294af
    c01a1704000000d487a369c49ba8240cf809a70d0456db
    c01a17050000001088a36910a0a82450f509a732285414
    c01a17060000004c88a3695ca4a82494f209a72817f072
    c01a17070000008888a369a8a8a824d8ef09a7b4c287f6
    c01a1708000000c488a369f4aca8241ced09a75a306941
    c01a17090000000089a36940b1a82460ea09a796b13e0d
    c01a170a0000003c89a3698cb5a824a4e709a788e2641d
    c01a170b0000007889a369d8b9a824e8e409a702312145
    c01a170c000000b489a36924bea8242ce209a78e66b77d

    """
  expected = """
    leg,begins,records,missing,first_offset,first_sequence,first_time,last_offset,last_sequence,last_time
    1,,12,0,0,1,2026-03-01T00:00:00Z,276,12,2026-03-01T00:11:00Z
    2,restart,12,0,299,1,2026-03-01T00:12:00Z,552,12,2026-03-01T00:23:00Z
    3,restart,12,0,575,1,2026-03-01T00:24:00Z,828,12,2026-03-01T00:35:00Z

    """
  with_dump(text, () => { expect table_from("dump --hex --show legs") == expected })
}

test "of fixes that are stamped late, those that go forward are kept" with scenarios {
  text = """
    c01a17010000008081a369c027a824e0410aa7d9315368
    c01a17020000008381a3690c2ca824243f0aa7526d4bbe
    c01a17030000008281a3695830a824683c0aa7f6e21029
    c01a17040000008481a369a434a824ac390aa7cf21bb98
    c01a2e050000008481a369f038a824f0360aa7c01a17070000000700000000000000000000004c90958f8eb026fc
    c01a17060000008581a3693c3da82434340aa74cf86f9d
    c01a17070000008881a3698841a82478310aa75f2fd503
    c01a17080000008881a369d445a824bc2e0aa7e317ac95
    c01a17090000008881a369204aa824002c0aa767c98de2
    c01a170a0000008981a3696c4ea82444290aa7cacf20c8
    c01a170b0000008a81a369b852a82488260aa774143804
    c01a170c0000008d81a3690457a824cc230aa740e4854c
    c01a170d0000008e81a369505ba82410210aa726e2b9ec
    c01a170e0000008d81a3699c5fa824541e0aa7889fe850
    c01a170f0000008f81a369e863a824981b0aa79f53326f
    c01a17100000009081a3693468a824dc180aa72c3ef63c

    """
  expected = """
    offset,sequence,time,latitude,longitude,missing_before,leg
    0,1,2026-03-01T00:00:00Z,61.5000000,-149.2500000,,1
    46,3,2026-03-01T00:00:02Z,61.5002200,-149.2501400,1,1
    92,5,2026-03-01T00:00:04Z,61.5004400,-149.2502800,1,1
    138,6,2026-03-01T00:00:05Z,61.5005500,-149.2503500,0,1
    207,9,2026-03-01T00:00:08Z,61.5008800,-149.2505600,2,1
    230,10,2026-03-01T00:00:09Z,61.5009900,-149.2506300,0,1
    253,11,2026-03-01T00:00:10Z,61.5011000,-149.2507000,0,1
    322,14,2026-03-01T00:00:13Z,61.5014300,-149.2509100,2,1
    345,15,2026-03-01T00:00:15Z,61.5015400,-149.2509800,0,1
    368,16,2026-03-01T00:00:16Z,61.5016500,-149.2510500,0,1

    """
  with_dump(text, () => { expect table_from("dump --hex --leg-cost 1") == expected })
}

test "thousands of legs are each listed once" with scenarios {
  memory = List.filled_by(2100, i => hourly(2100 - i)).flatten()
  with_dump(memory, () => {
    rows = table_from("dump --show legs --leg-cost 0").lines()[1..]
    expect rows.map(row => row.cut(',').0.to_int()) == List.filled_by(2100, i => some(i + 1))
  })
}

test "with no records there are no legs, and the exit code is 1" with scenarios {
  with_dump(blank(9), () => {
    outcome = run_command("dump --show legs")
    expect outcome.exit_code == 1 and outcome.stdout == legs_heading
    expect outcome.stderr == run_command("dump").stderr
  })
}

test "the summary covers all legs" with scenarios {
  with_dump(pasted.reused, () => {
    expected = """
      Recovered  9 records, from 2026-03-01T02:00:00Z to 2027-03-01T10:00:00Z
      Legs       3
      Missing    3 records, in 3 gaps
      Memory     223 bytes
                 207 recovered
      """
    expect run_command("dump --hex --leg-cost 1").stderr.starts_with(expected)
  })
}

const try_legs = "Try        --legs, if the collar may have wrapped, rebooted or been reused\n"
const try_lower_cost = "Try        a lower --leg-cost, if a short leg may be missing\n"

test "the summary points to legs when a reboot has cost the track some hours" with scenarios {
  text = """
    c01a17010000008081a369c027a824e0410aa7d9315368
    c01a1702000000908fa3690c2ca824243f0aa75879bb97
    c01a1703000000a09da3695830a824683c0aa79df1f679
    c01a1701000000b0aba369a434a824ac390aa7f126fe91
    c01a1702000000c0b9a369f038a824f0360aa7920eadf6
    c01a1703000000d0c7a3693c3da82434340aa7eadb137d
    c01a1704000000e0d5a3698841a82478310aa7fd2f24cc
    c01a1705000000f0e3a369d445a824bc2e0aa7498d18b6

    """
  expected = """
    offset,sequence,time,latitude,longitude,missing_before
    0,1,2026-03-01T00:00:00Z,61.5000000,-149.2500000,
    23,2,2026-03-01T01:00:00Z,61.5001100,-149.2500700,0
    46,3,2026-03-01T02:00:00Z,61.5002200,-149.2501400,0
    138,4,2026-03-01T06:00:00Z,61.5006600,-149.2504200,0
    161,5,2026-03-01T07:00:00Z,61.5007700,-149.2504900,0

    """
  with_dump(text, () => {
    outcome = run_command("dump --hex")
    expect outcome.exit_code == 0 and outcome.stdout == expected
    expect outcome.stderr.contains("(--show rejected)\n{try_legs}Memory")
  })
}

test "the summary points to the cost when a short wrap is dropped" with scenarios {
  text = """
    c01a1707000000e0d5a3698841a82478310aa70f9bece5
    c01a1708000000f0e3a369d445a824bc2e0aa710cf52bf
    c01a1703000000a09da3695830a824683c0aa79df1f679
    c01a1704000000b0aba369a434a824ac390aa7e7fba7eb
    c01a1705000000c0b9a369f038a824f0360aa7e7f6540b
    c01a1706000000d0c7a3693c3da82434340aa7fc064a07

    """
  expected = """
    offset,sequence,time,latitude,longitude,missing_before,leg
    46,3,2026-03-01T02:00:00Z,61.5002200,-149.2501400,,1
    69,4,2026-03-01T03:00:00Z,61.5003300,-149.2502100,0,1
    92,5,2026-03-01T04:00:00Z,61.5004400,-149.2502800,0,1
    115,6,2026-03-01T05:00:00Z,61.5005500,-149.2503500,0,1

    """
  with_dump(text, () => {
    outcome = run_command("dump --hex --legs")
    expect outcome.exit_code == 0 and outcome.stdout == expected
    expect outcome.stderr.contains("(--show rejected)\n{try_lower_cost}Memory")
  })
}

test "a leg costs a whole number from 0 to a billion" with scenarios {
  with_dump(hourly(1), () => {
    for cost in ["0", "1000000000"] {
      expect table_from("dump --leg-cost {cost}").ends_with(",,1\n")
    }

    for cost in [
      "-1", "1000000001", "99999999999999999999", "1.5", "1e3", "0x10", "1_0", "ten", "''", "",
    ] {
      outcome = run_command("dump --leg-cost {cost}")
      expect outcome.exit_code == 2 and outcome.stdout == ""
    }
  })
}

test "each tick has the nearest fix, and how far off that is" with scenarios {
  text = """
    c01a1701000000978fa369a82ba824043c0aa7bae23f83
    c01a1702000000a09da369902fa82428360aa7420dc879
    c01a1703000000a4aba3697833a8244c300aa77bf2fb54
    c01a1704000000e9b9a3696037a824702a0aa728ae0901
    ffffffffffffffff

    """
  expected = """
    time,latitude,longitude,offset,sequence,seconds_off
    2026-03-01T01:00:00Z,61.5001000,-149.2501500,0,1,7
    2026-03-01T02:00:00Z,61.5002000,-149.2503000,23,2,0
    2026-03-01T03:00:00Z,61.5003000,-149.2504500,46,3,-12
    2026-03-01T04:00:00Z,61.5004000,-149.2506000,69,4,41

    """
  with_dump(text, () => { expect table_from("dump --hex --every 3600") == expected })
}

test "a track is thinned to its ticks" with scenarios {
  text = """
    c01a1714000000118ca369e075a824b0cc09a75f1f328c
    c01a1715000000998fa369c879a824d4c609a7c4079389
    c01a17160000001693a369b07da824f8c009a7a9d77773
    c01a1717000000b696a3699881a8241cbb09a7f2264a5c
    c01a1718000000279aa3698085a82440b509a7e18e94ff
    c01a17190000009c9da3696889a82464af09a776bdcfd4
    c01a171a0000002ca1a369508da82488a909a75267da91
    c01a171b000000aba4a3693891a824aca309a7e52c0ddb
    c01a171c00000041a8a3692095a824d09d09a7ed7441da
    c01a171d000000beaba3690899a824f49709a7305c2614
    c01a171e0000003aafa369f09ca824189209a7ecd3220a

    """
  expected = """
    time,latitude,longitude,offset,sequence,seconds_off
    2026-03-01T01:00:00Z,61.5021000,-149.2531500,23,21,9
    2026-03-01T02:00:00Z,61.5025000,-149.2537500,115,25,-4
    2026-03-01T03:00:00Z,61.5029000,-149.2543500,207,29,14

    """
  with_dump(text, () => { expect table_from("dump --hex --every 3600") == expected })
}

test "a fix that's halfway goes to the earlier tick, and a tick to the earlier fix" with scenarios {
  text = """
    c01a17010000000485a369a82ba824043c0aa7d2ead17a
    c01a17020000000c8ca369902fa82428360aa7d0ef4c6b
    c01a17030000001493a3697833a8244c300aa7c601bcb2
    c01a17040000001c9aa3696037a824702a0aa7fade59c2
    c01a170500000024a1a369483ba82494240aa73b2befcb
    c01a1706000000a8a4a369303fa824b81e0aa71ccf5fbe

    """
  expected = """
    time,latitude,longitude,offset,sequence,seconds_off
    2026-03-01T00:00:00Z,61.5001000,-149.2501500,0,1,900
    2026-03-01T01:00:00Z,61.5002000,-149.2503000,23,2,-900
    2026-03-01T02:00:00Z,61.5004000,-149.2506000,69,4,-900

    """
  with_dump(text, () => { expect table_from("dump --hex --every 3600") == expected })
}

test "the ticks run through all legs, and name them" with scenarios {
  text = """
    c01a17060000001a93a369303fa824b81e0aa7f856db27
    c01a17070000009f96a3691843a824dc180aa781ac12b1
    c01a1708000000249aa3690047a82400130aa7db43580b
    c01a1709000000a99da369e84aa824240d0aa7c040697a
    ffffffffffffffff
    c01a17010000008181a369a82ba824043c0aa7a0816c32
    c01a17020000000685a369902fa82428360aa7343936fa
    c01a17030000008b88a3697833a8244c300aa7245f2021
    c01a1704000000108ca3696037a824702a0aa7f39d1081
    c01a1705000000958fa369483ba82494240aa7619a4ef0

    """
  expected = """
    time,latitude,longitude,offset,sequence,seconds_off,leg
    2026-03-01T00:00:00Z,61.5001000,-149.2501500,100,1,1,1
    2026-03-01T00:30:00Z,61.5003000,-149.2504500,146,3,3,1
    2026-03-01T01:00:00Z,61.5005000,-149.2507500,192,5,5,1
    2026-03-01T01:30:00Z,61.5007000,-149.2510500,23,7,7,2
    2026-03-01T02:00:00Z,61.5009000,-149.2513500,69,9,9,2

    """
  with_dump(text, () => {
    expect table_from("dump --hex --every 1800 --leg-cost 1") == expected
  })
}

test "a rejected record gives no tick its row" with scenarios {
  text = """
    c01a170b000000a48fa369b852a8246c010aa79eb151c3
    c01a170c000000cd9da369a056a82490fb09a72f601679
    c01a1703000000a09da3697833a8244c300aa75b482297
    c01a170d000000a6aba369885aa824b4f509a713be9c86

    """
  expected = """
    time,latitude,longitude,offset,sequence,seconds_off
    2026-03-01T01:00:00Z,61.5011000,-149.2516500,0,11,20
    2026-03-01T02:00:00Z,61.5012000,-149.2518000,23,12,45
    2026-03-01T03:00:00Z,61.5013000,-149.2519500,69,13,-10

    """
  with_dump(text, () => { expect table_from("dump --hex --every 3600") == expected })
}

test "the map is the same with ticks" with scenarios {
  text = """
    c01a1701000000978fa369a82ba824043c0aa7bae23f83
    c01a1702000000a09da369902fa82428360aa7420dc879
    c01a1703000000a4aba3697833a8244c300aa77bf2fb54
    ffffffffffffffff

    """
  expected = """
    offset,size,state,sequence_before,time_before,sequence_after,time_after
    0,69,recovered,,,,
    69,8,erased,3,2026-03-01T02:59:48Z,,

    """
  with_dump(text, () => {
    expect table_from("dump --hex --every 7200 --show map") == expected
  })
}

test "with no records there are no ticks, and the exit code is 1" with scenarios {
  with_dump("ffffffffffffffffffffffffffffffff\n", () => {
    outcome = run_command("dump --hex --every 60")
    expect outcome.exit_code == 1 and outcome.stdout == "{ticks_heading}\n"
    expect run_command("dump --hex --every 60 --legs").stdout == "{ticks_heading},leg\n"
  })
}

test "a step is a whole number from 1 to a billion" with scenarios {
  with_dump("c01a1701000000908fa369a82ba824043c0aa7350ba7f7\n", () => {
    expect table_from("dump --hex --every 1").ends_with(",0,1,0\n")
    expect table_from("dump --hex --every 1000000000").ends_with(",0,1,-227673200\n")
    for step in ["0", "-1", "1000000001", "99999999999999999999", "1.5", "1e3", "1h", "''", ""] {
      outcome = run_command("dump --hex --show {each("track", "map")} --every {step}")
      expect outcome.exit_code == 2 and outcome.stdout == "" and outcome.stderr.contains("every")
    }
  })
}

test "a tick in a gap has a row with no position" with scenarios {
  with_dump(damaged_memory(), () => {
    expected = """
      time,latitude,longitude,offset,sequence,seconds_off
      2026-03-01T01:00:00Z,61.5000000,-149.2500000,1,1,0
      2026-03-01T02:00:00Z,,,,,
      2026-03-01T03:00:00Z,61.5000000,-149.2500000,34,3,0
      2026-03-01T04:00:00Z,,,,,
      2026-03-01T05:00:00Z,61.5000000,-149.2500000,80,5,0
      2026-03-01T06:00:00Z,61.5000000,-149.2500000,103,6,0

      """
    expect table_from("dump --every 3600") == expected
  })
}

test "the year between two deployments stays empty" with scenarios {
  with_dump(pasted.reused, () => {
    rows = table_from("dump --hex --leg-cost 1 --every 3600").lines()[1..]
    expect rows.size == 365 * 24 + 9 and rows.count(row => not row.ends_with("Z,,,,,,")) == 9
  })
}

test "a tick after the last second that a record can hold is printed right" with scenarios {
  with_dump(encode(1, 0xffff_ffff), () => {
    expect table_from("dump --every 100")
      == "{ticks_heading}\n2106-02-07T06:28:20Z,61.5000000,-149.2500000,0,1,-5\n"
  })
}

test "a reader that goes away ends the tool with 141" with scenarios {
  with_dump(hourly(1), () => {
    process = start_command("dump")
    process.close_output()
    expect process.wait_for_exit(1m) == 141
  })
}

test "advice follows the count of rejected records, unless legs are already free" (
  events: Events,
  show: Table,
) with scenarios {
  set_time_limit(120s)
  (options, advice) = each(
    ("", if show == :legs { try_lower_cost } else { try_legs }),
    ("--legs", try_lower_cost),
    ("--leg-cost 1 --every 3600", try_lower_cost),
    ("--legs --leg-cost 0", ""),
  )
  with_dump(memory_after(events), () => {
    text = run_command("dump --show {show.name} {options}").stderr
    has_rejected = text.contains("Rejected")
    expect text.contains("(--show rejected)\n{advice}Memory") == has_rejected
    expect text.count("Try") == Int(has_rejected and advice != "")
  })
}
