import ./scan { Span }

fn rows(ends: [(Int, State)]) -> List<Text> {
  var found = Salvage { size: 0, track: [], erased: [], candidates: 0, fingerprints: [] }
  for (end, state) in ends {
    start = replace(edit found.size, end)
    if state == :erased { found.erased.push(Span { start, end }) }
    if state == :recovered {
      size = u16(end - start)
      found.track.push(Run { start, size, count: 1, sequence: 0, first_time: 0, last_time: 0 })
    }
  }

  cell_size = found.size.ceil_div(256)
  lines = picture(cells_of(found, cell_size), cell_size)
  copy lines[1..lines.size - 1]
}

test "one lost byte shows, however large its cell" {
  drawn = rows([
    (1000, :recovered),
    (1001, :damaged),
    (2999, :recovered),
    (3000, :erased),
    (4400, :recovered),
    (5501, :damaged),
    (256_000, :erased),
  ])
  expect drawn[0] == "        0  =x-=XX" + ".".repeat(58)
  expect drawn[3] == "   192000  " + ".".repeat(64)
  expect drawn.size == 4
}

test "the last cell may be short" {
  expect rows([(256, :erased), (257, :damaged)])[2] == "      256  X"
}

test "the picture's rows and its key line up, however large the memory" (size: Size) {
  found = Salvage { size: max(size, 1), track: [], erased: [], candidates: 0, fingerprints: [] }
  cell_size = found.size.ceil_div(256)
  lines = picture(cells_of(found, cell_size), cell_size)
  key = lines[lines.size - 1]
  for row in lines[1..lines.size - 1] { expect row.find('X') == key.find('=') }
}
