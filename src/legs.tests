import ./collar { encode }
import ./plain

test "records are counted as missing across a wrap, and not across a restart" {
  stored = plain.plain_candidates(concat([encode(15, 35), encode(9, 24), encode(4, 19)]))
  legs = Legs.of(stored.reversed() + plain.plain_candidates(encode(15, 99)), default_leg_cost)
  expect legs.firsts == [0, 1, 2, 3]
  expect List.filled_by(4, i => legs.missing_before(i)) == [none, 4, 5, none]

  too_soon = Legs.of(plain.plain_candidates(encode(4, 20) + encode(9, 24)), default_leg_cost)
  expect too_soon.firsts == [0, 1] and too_soon.missing_before(1) is none
}
