fn degrees(units: i32) -> Text {
  var line = List<u8>()
  add_row(edit line, (edit row) => write_degrees(edit row, 0, units))
  expect line[0] == ','
  line[1..].utf8_lossy()
}

fn number(value: Size) -> Text {
  var line = List<u8>()
  add_row(edit line, (edit row) => write_number(edit row, 0, value))
  line.utf8_lossy()
}

test "a number is printed as the standard library prints it" (value: Size) {
  expect number(value) == "{value}"
}

test "so is one at each change of length" {
  for length in 0..=16 {
    for value in [10.pow(length) - 1, 10.pow(length), 10.pow(length) + 1] {
      expect number(value) == "{value}"
    }
  }
}

test degrees {
  0              => "0.0000000"
  1              => "0.0000001"
  -1             => "-0.0000001"
  615_000_042    => "61.5000042"
  -1_800_000_000 => "-180.0000000"
}

test utc {
  0             => "1970-01-01T00:00:00Z"
  951_868_799   => "2000-02-29T23:59:59Z"
  0xffff_ffff   => "2106-02-07T06:28:15Z"
  0x1_0000_0000 => "2106-02-07T06:28:16Z"
}

test "an angle is printed exactly" (units: i32) {
  expect degrees(units).replace(".", "").to_int() == Int(units)
  expect degrees(units).cut('.').1?.size == 7
}

test "a time reads back the same" (seconds: Seconds) {
  expect time.parse(utc(seconds)) == Moment.from_seconds(seconds)
}
