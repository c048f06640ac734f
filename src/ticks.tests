import ./made_up { laid_out }
import ./plain

// Each tick, with the index of its record.
fn rows_of(records: [Record], step: Step) -> List<(Int, Int?)> {
  ticks = Ticks.of(records, step)
  List.filled_by(ticks.count, i => (ticks.time(i), record_for(records, ticks.time(i), step)))
}

test "no records have no ticks" { expect rows_of([], 60).is_empty() }

test "a tie goes to the earlier tick, and to the earlier record" {
  expect rows_of(laid_out([(1, 50)]), 100) == [(0, some(0))]
  expect rows_of(laid_out([(1, 51)]), 100) == [(100, some(0))]
  expect rows_of(laid_out([(1, 50), (2, 150), (3, 250)]), 100)
    == [(0, some(0)), (100, some(0)), (200, some(1))]
}

test "a tick whose record was lost gets no other" {
  expect rows_of(laid_out([(1, 107), (3, 288)]), 100)
    == [(100, some(0)), (200, none), (300, some(1))]
  expect rows_of(laid_out([(1, 149), (3, 251)]), 100)
    == [(100, some(0)), (200, none), (300, some(1))]
}

test "a silence is a gap too, though no number is missing" {
  expect rows_of(laid_out([(1, 107), (2, 288)]), 100)
    == [(100, some(0)), (200, none), (300, some(1))]
}

test "fixes that come about halfway between ticks leave no gap" {
  expect rows_of(laid_out([(1, 148), (2, 251)]), 100)
    == [(100, some(0)), (200, some(1)), (300, some(1))]
  expect record_for(laid_out([(1, 125), (2, 275)]), 200, 100) == some(0)
  expect record_for(laid_out([(1, 125), (2, 276)]), 200, 100) is none
}

test "the last tick may be later than any record can be" {
  expect rows_of(laid_out([(1, 0xffff_ffff)]), 100) == [(4_294_967_300, some(0))]
  expect rows_of(laid_out([(1, 0xffff_ffff)]), 1) == [(0xffff_ffff, some(0))]
}

type Small = Int where 1 <= it <= 12

test "the ticks and their records are a plain version's" (moves: List<(Bool, Small)>, step: Small) {
  var fixes = List<(Int, Int)>(), sequence = 0, time = -1
  for (skips, seconds) in moves {
    sequence += 1 + Int(skips)
    time += seconds
    fixes.push((sequence, time))
  }

  records = laid_out(fixes)
  expect rows_of(records, step) == plain.plain_ticks(records, step)
}
