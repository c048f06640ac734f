import random
import ./collar { encode }
import ./made_up { runs_of }
import ./plain { plain_candidates, plain_row }
import ./record { Latitude, Longitude }

// Writes the rows of all the records in these bytes, as if they lay at `base` in the memory, after
// a record with the number `before`.
fn compare_rows(bytes: [u8], base: Size, before: u32?) {
  var piece = Piece.new(), expected = "", last = before
  piece.load(base, bytes.size, base + bytes.size, (edit into) => into.copy_from(bytes))
  records = plain_candidates(bytes).map(record => Record { ..record, start: base + record.start })
  for record in records {
    expected.add(plain_row(record, last.map(number => Int(record.sequence) - number - 1)))
    last = record.sequence
  }

  runs = runs_of(records)
  var rows = TrackRows.new(runs, before)
  rows.add(runs, piece)
  expect rows.into_text().utf8_lossy() == expected
}

type Base = Int where 0 <= it <= 1 << 55
data Draw { is_gap: Bool, delay: u16, latitude: Latitude, longitude: Longitude }
type Draws = List<Draw> where 1 <= it.size <= 20

test "the rows are those of a plain writer" (
  base: Base,
  first_sequence: u32,
  first_time: u32,
  draws: Draws,
  before: u32,
) {
  var bytes = List<u8>(), sequence: Int = first_sequence, time: Int = first_time
  for draw in draws {
    if sequence > 0xffff_ffff or time > 0xffff_ffff { break }
    bytes.append(encode(sequence, time, [], draw.latitude, draw.longitude))
    sequence += if draw.is_gap { 2 + Int(draw.delay) } else { 1 }
    time += 1 + Int(draw.delay)
  }

  compare_rows(bytes, base, if before < first_sequence { before } else { none })
}

test "the widest rows fit, as offsets and numbers carry and a day ends" {
  for offset in [46, 1000, 10_000, 20_000, 100_000_000, 10.pow(16)] {
    for sequence in [3, 1000, 10_000, 20_000, 1_000_000_000, 0xffff_fffa] {
      bytes = List.filled_by(8, i => {
        encode(sequence + i - 2, 86_394 + i, [], -900_000_000, -1_800_000_000)
      })

      compare_rows(bytes.flatten(), max(offset - 4 * 23, 0), 0)
    }
  }
}

test "so are those of an animal that wanders over whole degrees and zero" (seed: u64) {
  var rng = random.new(seed), bytes = List<u8>()
  var sequence = 10.pow(rng.below(10)), time = rng.below(1 << 31)
  var latitude = 10_000_000 * [0, 1, -1, 10, -10, 61][rng.below(6)]
  var longitude = 10_000_000 * [0, -1, 10, 100, -100, -149][rng.below(6)]
  (stride, delay) = (1 << rng.below(20), 1 << rng.below(14))
  for _ in 0..1 + rng.below(300) {
    bytes.append(encode(sequence, time, [], latitude, longitude))
    sequence += if rng.below(20) == 0 { 1 + rng.below(12) } else { 1 }
    time += 12 + rng.below(delay)
    latitude += rng.below(2 * stride + 1) - stride
    longitude += rng.below(2 * stride + 1) - stride
  }

  compare_rows(bytes, 10.pow(rng.below(17)) - 1, none)
}

test "every second of a day and every group of digits comes out right in like rows" {
  for first in 0..86_400 by 2400 {
    bytes = List.filled_by(2400, i => {
      (second, digits) = (first + i, (first + i) % 10_000)
      encode(10_000 + second, second, [], 10_000 * (digits % 1000) + digits, -9_999_999 + second)
    })

    compare_rows(bytes.flatten(), 10_000, none)
  }
}

test "rows come out right as they cross into the last numbers and the last day" {
  for (sequence, time) in [
    (0xffff_ffff - 10_020, 0),
    (10_000, 0xffff_ffff - 86_420),
    (0xffff_ffff - 39, 0xffff_ffff - 39),
  ] {
    compare_rows(List.filled_by(40, i => encode(sequence + i, time + i)).flatten(), 10_000, none)
  }
}
