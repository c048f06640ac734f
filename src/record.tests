import ./collar { blank, encode, hourly, with_checksum }

test "the layout, worked by hand" {
  // The checksum is from Python's zlib.
  bytes: List<u8> = [
    0xc0, 0x1a, 24, 1, 2, 0, 0, 0, 0, 0, 0x80, 0xff, 0xff, 0xff, 0xff, 0, 1, 0, 0, 0x55,
    0xb3, 0x67, 0x31, 0x5a,
  ]
  expect record_at([7, 7] + bytes, 2)
    == Record { start: 2, length: 24, sequence: 513, time: 1 << 31, latitude: -1, longitude: 256 }
}

test "what a collar writes reads back" (
  sequence: u32,
  time: u32,
  latitude: Latitude,
  longitude: Longitude,
  length: Length,
) {
  bytes = encode(sequence, time, List.filled(length - 23, u8(0xc0)), latitude, longitude)
  expect record_at(bytes, 0) == Record { start: 0, length, sequence, time, latitude, longitude }
}

test "a record with any one bit flipped is refused" {
  for bit in 0..26 * 8 {
    var bytes = hourly(1, [1, 2, 3]) + blank(255)
    bytes[bit / 8] ^= u8(1) << (bit % 8)
    expect record_at(bytes, 0) is none
  }
}

test "a record that's cut short anywhere is refused" {
  bytes = hourly(1, [1, 2, 3])
  for size in 0..bytes.size { expect record_at(bytes[..size], 0) is none }
}

test "a good checksum doesn't excuse a wrong marker or a length that's too short" {
  fields = List.filled(16, u8(0))
  expect record_at(with_checksum([0xc0, 0x1a, 23] + fields), 0) is not none
  expect record_at(with_checksum([0xc1, 0x1a, 23] + fields), 0) is none
  expect record_at(with_checksum([0xc0, 0x1b, 23] + fields), 0) is none
  expect record_at(with_checksum([0xc0, 0x1a, 22] + fields[1..]) + [0], 0) is none
}

test "a position has to be on the globe" {
  for sign in [-1, 1] {
    expect record_at(encode(1, 1, [], sign * 900_000_000, sign * 1_800_000_000), 0) is not none
    expect record_at(encode(1, 1, [], sign * 900_000_001, 0), 0) is none
    expect record_at(encode(1, 1, [], 0, sign * 1_800_000_001), 0) is none
  }
}
