# Reviews

The five bugs below have been fixed, and the summary now says what to try. The owner has let the
other behaviors stand.

## 2027-01-07, after `--every`

### Bugs, worst first

**1. `--legs` takes minutes on a collar that reboots often.** This writes a memory of COUNT records,
one a minute, whose numbers start again from 1 after every PERIOD. If NESTED is 1, the fifth record
has one stale record in its sensor readings.

    cat > tmp/reboots.py <<'END'
    import sys
    from collar import SPRING, encode
    count, period, nested = map(int, sys.argv[1:])
    for i in range(count):
        sensors = encode(7, 7) if nested and i == 4 else b""
        sys.stdout.buffer.write(encode(1 + i % period, SPRING + 60 * i, sensors=sensors))
    END
    PYTHONPATH=test python3 tmp/reboots.py 700000 100 1 > tmp/dump.bin
    tmp/main --legs tmp/dump.bin > /dev/null

| COUNT PERIOD NESTED | Size | Options | Took | For comparison |
|-|-|-|-|-|
| 700000 100 1 | 16 MB | `--legs` | 76 s | 0.4 s with NESTED 0, or without `--legs` |
| 1400000 100 1 | 32 MB | `--legs` | 307 s | 0.5 s with NESTED 0 |
| 11600000 1440 1 (a reboot a day) | 267 MB | `--legs --every 3600` | 233 s | 2.3 s with NESTED 0 |
| 160000 8 0 (no damage at all) | 3.7 MB | `--legs` | 83 s | 0.2 s with `--leg-cost 0` |

Each should take seconds. README.md recommends `--legs` for a collar that has rebooted, and its
slowest time for a full memory is 19 s. The ticket allows a few seconds to thin one to hourly rows.
Twice the records took four times as long, both with the stale record and in the last row's case,
which has no overlap. The runs that I checked recovered the right number of records.

**2. The dump can still be written to.** With `cp samples/wolf.bin d` before each:

| Command | Exit code | What happened to the dump |
|-|-|-|
| `tmp/main --every 1h d >> d 2>&1`, or `2>> d` | 2 | The usage error was added to it. |
| `tmp/main --show tracks d 2<> d` | 2 | The error overwrote its first 80 bytes. It now gives 430 records, not 433. |
| `tmp/main - <> d >> d` | 0 | The track was added to it, from 16,384 bytes to 41,209. |

It should stay as it was, with exit code 2. Rule 6 in NOTES.md says that the dump is never changed,
and README.md says that if either stream is redirected to it, nothing is written there. With a
correct command line and a named dump, that holds. Each of these takes an unlikely slip.

**3. An error in a hex dump has the wrong place if lines end in CR.**
`printf 'c01a\rffff\rffzz\r' | tmp/main --hex -` says `line 1, column 13`. It should say
`line 3, column 3`, as it does with CR LF, since NOTES.md says that a line may end in CR.

### For the owner to decide

README.md or NOTES.md gives the rule behind each of these. All exit with 0.

- **`--every` leaves rows empty, where the ticket gives every tick its nearest record.** 100 hourly
  fixes with none missing, and `--every 900`, give 297 empty rows of 397. It's the open question in
  NOTES.md. The ticket's own cases have no such tick.
- **One record with a wrong clock can stretch the track by decades.** Put a record with number 0 and
  time 0 before those 100 fixes. It joins the track, and the summary says that none is missing or
  rejected. `--every 60` then prints 29.5 million rows, or 768 MB. A last record dated 2106 joins
  too, and so does one from last year's deployment, which added 998 "missing" records.
- **An old deployment can take the new one's place.** With 40 new records written over the start of
  100 from last year, the track is last year's other 60. The signs are its dates and the count of
  rejected records.
- **`--legs` drops short legs, even when they're the newest.** A wrap of ten records loses the
  animal's last ten positions. A collar that reboots after every 8 fixes gives 8 records of 800. The
  summary counts the rest as rejected, but doesn't suggest `--leg-cost 0`.
- **Two fixes a second lose nearly everything.** 2 of 100 are recovered, with or without `--legs`.
- **A record with a good checksum and a position off the globe is listed nowhere,** though its time
  and sensor readings may be good.
- **Thinning 256 MiB can take more than the ticket's few seconds without `--legs`.** One restart
  took 6 s, and a memory whose second half is a copy of its first took 18 s.
- **Stale records inside a good one can displace it.** If record 2's sensor readings hold two
  records, numbered 2 and 3, whose times fit, the track has those two and rejects the real one.

### Tried, with no bug found

- About 9,500 generated dumps against a separate Python model of README.md's rules: all four tables,
  `--every`, the summary's totals and the exit code, with and without legs. They had torn, nested,
  interlocked and repeated records, wraps, restarts, clocks that go back, the largest numbers and
  times, and records across the edges of the pieces that a file is read in.
- Times for 27 kinds of 32 MiB memory, such as doubled, mirrored, interleaved and shuffled by page.
  Only those that often reset their numbers or their clock took over 6 s, and only with legs.
- A dump that's replaced, cut short or overwritten during a run, one of over 4 GiB, a link, a named
  pipe, a name that isn't UTF-8, closed streams, and odd values for `--every`.

## 2027-01-07, a second look

The code is the same as in the review above, whose bugs still stand.

### Bugs, worst first

**1. `--legs` takes minutes on a collar with an unsteady clock, which never reboots.** It's like
bug 1 above, but the numbers here count up without a break, so check a cure against both. This
writes COUNT fixes, one a second, each stamped up to two seconds late. If NESTED is 1, the fifth has
one stale record in its sensor readings.

    cat > tmp/jitter.py <<'END'
    import random, sys
    from collar import SPRING, encode
    random.seed(1)
    for i in range(int(sys.argv[1])):
        sensors = encode(7, 7) if sys.argv[2] == "1" and i == 4 else b""
        sys.stdout.buffer.write(encode(1 + i, SPRING + i + random.randrange(3), sensors=sensors))
    END
    PYTHONPATH=test python3 tmp/jitter.py 700000 1 > tmp/dump.bin
    tmp/main --legs tmp/dump.bin > /dev/null

| COUNT NESTED | Size | With `--legs` | Without |
|-|-|-|-|
| 350000 1 | 8 MB | 38 s | 0.5 s |
| 700000 1 | 16 MB | 159 s | 0.9 s |
| 700000 0 | 16 MB | 0.7 s | 0.9 s |

It should take about a second, as it does without the stale record, which doesn't even change the
count of recovered records. README.md says to try `--legs` when many records are rejected, as two
thirds are here, and allows half a minute for a million shuffled ones. Some of these stamps share a
second, which a sound collar's never do. Slower schedules with like jitter took under 2 s.

**2. A hex dump that's being overwritten can give a mix of old and new records, and exit with 0.**
The old dump here has every fix at latitude 1, and the new one at 2. One plain write puts the new
over the old as the command starts. It depends on timing, so five copies run at once, for 3 minutes.

    cat > tmp/overwrite.py <<'END'
    import itertools, os, subprocess, sys, threading, time
    from collar import SPRING, encode
    name = f"tmp/{sys.argv[1]}.hex"
    old, new = (b"".join(encode(i, SPRING + i, degrees * 10**7) for i in range(200000)).hex().encode()
                for degrees in (1, 2))
    file = os.open(name, os.O_RDWR | os.O_CREAT)
    for run in range(1000):
        os.pwrite(file, old, 0)
        time.sleep(0.02)
        writer = threading.Timer(run % 10 / 2000, os.pwrite, (file, new, 0))
        writer.start()
        done = subprocess.run(["tmp/main", "--hex", name], capture_output=True)
        writer.join()
        latitudes = (float(row.split(b",")[3]) for row in done.stdout.splitlines()[1:])
        stretches = [latitude for latitude, _ in itertools.groupby(latitudes)]
        if len(stretches) > 1: print(done.returncode, stretches)
    END
    for n in a b c d e; do PYTHONPATH=test python3 tmp/overwrite.py $n & done | sort | uniq -c

Each run should give the old track, the new one, or exit code 2. That's rule 7 in NOTES.md, which
also says that a hex dump "is read again if it changes meanwhile". But 63 of 5,000 runs gave a mix,
with exit code 0. In 37 of them the track went new, old, new, which the file never held at any
moment. The write isn't one of the two kinds that README.md says are missed: it uses no mapping,
and comes 20 ms after the one before. A 253 KB binary dump gave a mix once in 1,000 runs, and a
4.6 MB one never did. A user would seldom meet this.

### For the owner to decide

README.md or NOTES.md gives the rule behind each of these.

- **Without `--legs`, a reboot can hide lost days behind "0 missing".** With 100 hourly fixes, a
  reboot and 200 more, the track joins the first life's number 100 to the second's 101, four days
  later. That row's `missing_before` is 0, and the summary says `Missing 0 records, in 0 gaps`. It
  counts 100 as rejected, but doesn't suggest `--legs`, which recovers all 300.
- **A clock that's set back by one second ends the chain, if fixes come every second.** A day of
  them, set back each hour, gives 3,600 records of 86,400, with none "missing". `--legs` gives
  86,377, and calls it 24 legs.
- **On a large memory, scattered strays do make a leg.** On `bench/load.py 256`, which has one
  deployment, `--legs` makes a first leg of 226 stale records from all over the memory. The track
  then starts four months early, and `Missing` goes from 326,954 to 5,225,112.
- **A dump in the wrong form looks like a ruined collar.** Hex text without `--hex`, a gzipped dump
  and `od -An -x -v` with `--hex` each give `Recovered no records` and exit code 1, with no hint.
  Addresses in a hex dump are read as memory: `od -Ax -tx1 -v -w64` of the sample gives 234 of its
  433 records, at wrong offsets, and exit code 0.
- **The two gaps that README.md names in guarding the dump are real.** When a 23 MB dump was zeroed
  through a mapping, 29 of 60 runs printed a map that was neither the old nor the new, and exited
  with 0. `cat d | tmp/main - >> d` adds the track to the dump, and exits with 0.

### Tried, with no bug found

- 2,443 larger dumps, of 300 to 16,000 records, against a separate search of all pairs, without legs
  and at costs from 0 to the highest, on 1 to 7 cores. All four tables, the picture and the exit
  code matched. They had swapped, copied and erased pages, wraps, reboots, nested records, steps
  around 256 numbers and one day, and positions at the poles and the date line.
- Times for 46 kinds of 32 MiB memory, each with and without one nested record, such as two banks,
  pages in reverse, retried writes and drifting clocks. Only bug 1 and frequent reboots took over
  13 s. Of 15 full 256 MiB memories, the worst took 28 s and 1.6 GB, or 35 s and 2.5 GB with legs.
- The track, the map, the rejected table, `--legs` and `--every` on a 20 MB dump under valgrind,
  which hides AVX-512. They were the same as with it.
- Standard input that's a socket, a terminal, non-blocking, partly read or a pipe of 4.4 GB, and a
  full memory in hex. Non-blocking output, a limit on its size, a hard link to the dump, signals and
  pauses during a run, and odd file names and options.
