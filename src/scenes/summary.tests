// The summary on standard error.
import server/scenarios { run_command }
import ../main { Table, damaged_memory, with_dump }
import ../mishaps { Events, memory_after }
import ../pasted

with scenarios

test "each table comes with the summary" {
  with_dump(damaged_memory(), () => {
    expected = """
      Recovered  4 records, from 2026-03-01T01:00:00Z to 2026-03-01T06:00:00Z
      Missing    2 records, in 2 gaps
      Rejected   1 record with a good checksum (--show rejected)
      Try        --legs, if the collar may have wrapped, rebooted or been reused
      Memory     149 bytes
                  92 recovered
                  23 erased
                  34 damaged

              0  X=======================XXXXXXXXXX=======================.......
             64  ................==============================================XX
            128  XXXXXXXXXXXXXXXXXXXXX
                 = recovered  . erased  - both  x some damage  X mostly damaged

      """
    for show in ["track", "map", "rejected"] {
      expect run_command("dump --show {show}").stderr == expected
    }
  })
}

test "the summary covers all legs" {
  with_dump(pasted.reused, () => {
    expected = """
      Recovered  9 records, from 2026-03-01T02:00:00Z to 2027-03-01T10:00:00Z
      Legs       3
      Missing    3 records, in 3 gaps
      Memory     223 bytes
                 207 recovered
      """
    expect run_command("dump --hex --leg-cost 1").stderr.starts_with(expected)
  })
}

const try_legs = "Try        --legs, if the collar may have wrapped, rebooted or been reused\n"
const try_lower_cost = "Try        a lower --leg-cost, if a short leg may be missing\n"

test "the summary points to legs when a reboot has cost the track some hours" {
  expected = """
    offset,sequence,time,latitude,longitude,missing_before
    0,1,2026-03-01T00:00:00Z,61.5000000,-149.2500000,
    23,2,2026-03-01T01:00:00Z,61.5001100,-149.2500700,0
    46,3,2026-03-01T02:00:00Z,61.5002200,-149.2501400,0
    138,4,2026-03-01T06:00:00Z,61.5006600,-149.2504200,0
    161,5,2026-03-01T07:00:00Z,61.5007700,-149.2504900,0

    """
  with_dump(pasted.early_reboot, () => {
    outcome = run_command("dump --hex")
    expect outcome.exit_code == 0 and outcome.stdout == expected
    expect outcome.stderr.contains("(--show rejected)\n{try_legs}Memory")
  })
}

test "the summary points to the cost when a short wrap is dropped" {
  expected = """
    offset,sequence,time,latitude,longitude,missing_before,leg
    46,3,2026-03-01T02:00:00Z,61.5002200,-149.2501400,,1
    69,4,2026-03-01T03:00:00Z,61.5003300,-149.2502100,0,1
    92,5,2026-03-01T04:00:00Z,61.5004400,-149.2502800,0,1
    115,6,2026-03-01T05:00:00Z,61.5005500,-149.2503500,0,1

    """
  with_dump(pasted.short_wrap, () => {
    outcome = run_command("dump --hex --legs")
    expect outcome.exit_code == 0 and outcome.stdout == expected
    expect outcome.stderr.contains("(--show rejected)\n{try_lower_cost}Memory")
  })
}

test "advice follows the count of rejected records, unless legs are already free" (
  events: Events,
  show: Table,
) {
  set_time_limit(120s)
  (options, advice) = each(
    ("", if show == :legs { try_lower_cost } else { try_legs }),
    ("--legs", try_lower_cost),
    ("--leg-cost 1 --every 3600", try_lower_cost),
    ("--legs --leg-cost 0", ""),
  )
  with_dump(memory_after(events), () => {
    text = run_command("dump --show {show.name} {options}").stderr
    has_rejected = text.contains("Rejected")
    expect text.contains("(--show rejected)\n{advice}Memory") == has_rejected
    expect text.count("Try") == Int(has_rejected and advice != "")
  })
}
