# Reviews

## 2027-01-07, after `--every`

### Bugs, worst first

**1. `--legs` takes minutes on a collar that reboots often.** This writes a memory of COUNT records,
one a minute, whose numbers start again from 1 after every PERIOD. If NESTED is 1, the fifth record
has one stale record in its sensor readings.

    cat > tmp/reboots.py <<'END'
    import sys
    from collar import SPRING, encode
    count, period, nested = map(int, sys.argv[1:])
    for i in range(count):
        sensors = encode(7, 7) if nested and i == 4 else b""
        sys.stdout.buffer.write(encode(1 + i % period, SPRING + 60 * i, sensors=sensors))
    END
    PYTHONPATH=test python3 tmp/reboots.py 700000 100 1 > tmp/dump.bin
    tmp/main --legs tmp/dump.bin > /dev/null

| COUNT PERIOD NESTED | Size | Options | Took | For comparison |
|-|-|-|-|-|
| 700000 100 1 | 16 MB | `--legs` | 76 s | 0.4 s with NESTED 0, or without `--legs` |
| 1400000 100 1 | 32 MB | `--legs` | 307 s | 0.5 s with NESTED 0 |
| 11600000 1440 1 (a reboot a day) | 267 MB | `--legs --every 3600` | 233 s | 2.3 s with NESTED 0 |
| 160000 8 0 (no damage at all) | 3.7 MB | `--legs` | 83 s | 0.2 s with `--leg-cost 0` |

Each should take seconds. README.md recommends `--legs` for a collar that has rebooted, and its
slowest time for a full memory is 19 s. The ticket allows a few seconds to thin one to hourly rows.
Twice the records took four times as long, both with the stale record and in the last row's case,
which has no overlap. The runs that I checked recovered the right number of records.

**2. The dump can still be written to.** With `cp samples/wolf.bin d` before each:

| Command | Exit code | What happened to the dump |
|-|-|-|
| `tmp/main --every 1h d >> d 2>&1`, or `2>> d` | 2 | The usage error was added to it. |
| `tmp/main --show tracks d 2<> d` | 2 | The error overwrote its first 80 bytes. It now gives 430 records, not 433. |
| `tmp/main - <> d >> d` | 0 | The track was added to it, from 16,384 bytes to 41,209. |

It should stay as it was, with exit code 2. Rule 6 in NOTES.md says that the dump is never changed,
and README.md says that if either stream is redirected to it, nothing is written there. With a
correct command line and a named dump, that holds. Each of these takes an unlikely slip.

**3. An error in a hex dump has the wrong place if lines end in CR.**
`printf 'c01a\rffff\rffzz\r' | tmp/main --hex -` says `line 1, column 13`. It should say
`line 3, column 3`, as it does with CR LF, since NOTES.md says that a line may end in CR.

### For the owner to decide

README.md or NOTES.md gives the rule behind each of these. All exit with 0.

- **`--every` leaves rows empty, where the ticket gives every tick its nearest record.** 100 hourly
  fixes with none missing, and `--every 900`, give 297 empty rows of 397. It's the open question in
  NOTES.md. The ticket's own cases have no such tick.
- **One record with a wrong clock can stretch the track by decades.** Put a record with number 0 and
  time 0 before those 100 fixes. It joins the track, and the summary says that none is missing or
  rejected. `--every 60` then prints 29.5 million rows, or 768 MB. A last record dated 2106 joins
  too, and so does one from last year's deployment, which added 998 "missing" records.
- **An old deployment can take the new one's place.** With 40 new records written over the start of
  100 from last year, the track is last year's other 60. The signs are its dates and the count of
  rejected records.
- **`--legs` drops short legs, even when they're the newest.** A wrap of ten records loses the
  animal's last ten positions. A collar that reboots after every 8 fixes gives 8 records of 800. The
  summary counts the rest as rejected, but doesn't suggest `--leg-cost 0`.
- **Two fixes a second lose nearly everything.** 2 of 100 are recovered, with or without `--legs`.
- **A record with a good checksum and a position off the globe is listed nowhere,** though its time
  and sensor readings may be good.
- **Thinning 256 MiB can take more than the ticket's few seconds without `--legs`.** One restart
  took 6 s, and a memory whose second half is a copy of its first took 18 s.
- **Stale records inside a good one can displace it.** If record 2's sensor readings hold two
  records, numbered 2 and 3, whose times fit, the track has those two and rejects the real one.

### Tried, with no bug found

- About 9,500 generated dumps against a separate Python model of README.md's rules: all four tables,
  `--every`, the summary's totals and the exit code, with and without legs. They had torn, nested,
  interlocked and repeated records, wraps, restarts, clocks that go back, the largest numbers and
  times, and records across the edges of the pieces that a file is read in.
- Times for 27 kinds of 32 MiB memory, such as doubled, mirrored, interleaved and shuffled by page.
  Only those that often reset their numbers or their clock took over 6 s, and only with legs.
- A dump that's replaced, cut short or overwritten during a run, one of over 4 GiB, a link, a named
  pipe, a name that isn't UTF-8, closed streams, and odd values for `--every`.
