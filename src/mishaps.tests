// Makes damaged memories from generated events, for the other tests.
import ./collar { blank, hourly, with_checksum }

// Returns two records that both pass their checksums, where the second starts inside the first and
// ends after it. The first one's checksum is among the second one's sensor readings.
pub fn interlocked(first: Int, second: Int) -> List<u8> {
  header = hourly(second, blank(4))[..19]
  outer = hourly(first, header)
  outer[..19] + with_checksum(copy outer[19..])
}

pub type Number = Int where 0 <= it < 8
pub type Few = Int where 0 <= it < 24

pub type Event =
  | write(Number, Few)
  | nest(Number, Number)
  | interlock(Number, Number)
  | tear(Few)
  | skip(Few)
  | noise(u8)
  | flip(u16)
  | erase(u16, Few)

pub type Events = List<Event> where it.size <= 40

pub fn memory_after(events: [Event]) -> List<u8> {
  var memory = List<u8>()
  for event in events {
    match event {
      :write(number, sensors) => memory.append(hourly(number, blank(sensors)))
      :nest(outer, inner) => memory.append(hourly(outer, hourly(inner)))
      :interlock(first, second) => memory.append(interlocked(first, second))
      :tear(size) => memory.truncate(max(memory.size - size, 0))
      :skip(size) => memory.append(blank(size))
      :noise(byte) => memory.extend([0xc0, 0x1a, byte])
      :flip(at) => if memory.size > 0 { memory[Int(at) % memory.size] ^= 0x10 }
      :erase(at, size) => {
        from = Int(at) % (memory.size + 1)
        memory[from..min(from + size, memory.size)].fill(0xff)
      }
    }
  }

  memory
}
