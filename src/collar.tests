// Writes memory as a collar would, for the other tests. It shares nothing with the reader.
import crc

// 2026-03-01T00:00:00Z.
pub const spring = 1_772_323_200

pub fn encode(
  sequence: Int,
  time: Int,
  sensors: [u8] = [],
  latitude: Int = 615_000_000,
  longitude: Int = -1_492_500_000,
) -> List<u8> {
  var bytes: List<u8> = [0xc0, 0x1a, u8(23 + sensors.size)]
  for field in [sequence, time, latitude, longitude] { bytes.put_le32(u32.wrap(field)) }
  bytes.extend(sensors)
  with_checksum(bytes)
}

pub fn with_checksum(take bytes: List<u8>) -> List<u8> {
  checksum = crc.crc32(0, bytes)
  bytes.put_le32(checksum)
  bytes
}

// The record of a collar that takes a fix each hour.
pub fn hourly(sequence: Int, sensors: [u8] = []) -> List<u8> {
  encode(sequence, spring + 3600 * sequence, sensors)
}

pub fn blank(size: Size) -> List<u8> { List.filled(size, u8(0xff)) }
