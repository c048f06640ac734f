fn rows(ends: [(Int, State)]) -> List<Text> {
  var map = List<Stretch>(), start = 0
  for (end, state) in ends {
    map.push(Stretch { start, end, state })
    start = end
  }

  lines = picture(map, start)
  copy lines[1..lines.size - 1]
}

test "one lost byte shows, however large its cell" {
  drawn = rows([
    (1000, :recovered),
    (1001, :damaged),
    (2999, :recovered),
    (3000, :erased),
    (4400, :recovered),
    (5501, :damaged),
    (256_000, :erased),
  ])
  expect drawn[0] == "        0  =x-=XX" + ".".repeat(58)
  expect drawn[3] == "   192000  " + ".".repeat(64)
  expect drawn.size == 4
}

test "the last cell may be short" {
  expect rows([(256, :erased), (257, :damaged)])[2] == "      256  X"
}
