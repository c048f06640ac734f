import ./collar { encode }
import ./grouping { runs_of }
import ./plain { plain_candidates, plain_row }
import ./record { Latitude, Longitude, Record }

// Writes the rows of all the records in these bytes, as if they lay at `base` in the memory.
fn compare_rows(bytes: [u8], base: Size, missing: Int?) {
  var piece = Piece.new()
  piece.load(base, bytes.size, base + bytes.size, (edit into) => into.copy_from(bytes))
  records = plain_candidates(bytes).map(record => Record { ..record, start: base + record.start })
  runs = runs_of(records)
  var rows = TrackRows.new(runs), expected = ""
  for run in runs { rows.add(run, missing, piece) }
  for record in records {
    is_first = runs.any(run => run.start == record.start)
    expected.add(plain_row(record, if is_first { missing } else { 0 }))
  }

  expect rows.into_text().utf8_lossy() == expected
}

type Base = Int where 0 <= it <= 1 << 55
data Fix { is_gap: Bool, delay: u16, latitude: Latitude, longitude: Longitude }
type Fixes = List<Fix> where 1 <= it.size <= 20

test "the rows are those of a plain writer" (
  base: Base,
  first_sequence: u32,
  first_time: u32,
  fixes: Fixes,
  missing: u32?,
) {
  var bytes = List<u8>(), sequence: Int = first_sequence, time: Int = first_time
  for fix in fixes {
    if sequence > 0xffff_ffff or time > 0xffff_ffff { break }
    bytes.append(encode(sequence, time, [], fix.latitude, fix.longitude))
    sequence += if fix.is_gap { 2 + Int(fix.delay) } else { 1 }
    time += 1 + Int(fix.delay)
  }

  compare_rows(bytes, base, missing.map(count => Int(count)))
}

test "the widest rows fit, as offsets and numbers carry and a day ends" {
  for offset in [46, 1000, 10_000, 20_000, 100_000_000, 10.pow(16)] {
    for sequence in [2, 1000, 10_000, 20_000, 1_000_000_000, 0xffff_fffa] {
      bytes = List.filled_by(8, i => {
        encode(sequence + i - 2, 86_394 + i, [], -900_000_000, -1_800_000_000)
      })

      compare_rows(bytes.flatten(), max(offset - 4 * 23, 0), 0xffff_fffe)
    }
  }
}
