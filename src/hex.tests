import codec

test "digits may be in either case, with any spacing between bytes" {
  expect from_hex("") == []
  expect from_hex(" \t\r\n") == []
  expect from_hex("c01A\tfF \r\n00\r09\n") == [0xc0, 0x1a, 0xff, 0, 9]
}

test "half a byte, or any other character, is refused where it's met" {
  expect from_hex("c01") fails NotHex { line: 1, column: 4 }
  expect from_hex("c0\nf f\n") fails NotHex { line: 2, column: 2 }
  expect from_hex("c\n0") fails NotHex { line: 1, column: 2 }
  expect from_hex("0xc0") fails NotHex { line: 1, column: 2 }
  expect from_hex("c0,1a") fails NotHex { line: 1, column: 3 }
}

test "just the digits and the spacing are accepted" {
  for code in 0..256 {
    char = u8(code)
    is_accepted = (from_hex([char, char]).size >= 0) catch _ { false }
    expect is_accepted == "0123456789abcdefABCDEF \t\r\n".bytes.has(char)
  }
}

test "any memory reads back" (cells: List<(u8, Bool, Bool)>) {
  var text = ""
  for (byte, is_upper, is_spaced) in cells {
    text.add(if is_upper { byte.hex(2).upper_ascii() } else { byte.hex(2) })
    if is_spaced { text.add(" \r\n") }
  }

  expect from_hex(text) == cells.map(cell => cell.0)
}

type LineEnd = lf | cr_lf | cr

test "an error has its line and column, however the lines end" (
  lines: List<(List<u8>, LineEnd)>,
  last_line: List<u8>,
) {
  var text = ""
  for (bytes, end) in lines {
    text.add(codec.hex(bytes))

    // An empty line here would turn the CR before it and its own LF into one line end.
    if end == :lf and text.ends_with("\r") { text.add(" ") }
    text.add(match end {
      :lf => "\n"
      :cr_lf => "\r\n"
      :cr => "\r"
    })
  }

  (mistake, place) = each(("z", 1), ("fz\r", 2), ("f", 2), ("f\r", 2), ("f\r\n", 2), ("f\nz", 2))
  _ = from_hex(text + codec.hex(last_line) + mistake) catch at {
    expect at == NotHex { line: lines.size + 1, column: 2 * last_line.size + place }
    return
  }

  panic("the mistake was accepted")
}
