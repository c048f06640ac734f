"""Simulates a collar that has a hard time in the field, and knows which records survived.

    python3 test/collar.py SIZE SEED > dump.bin
"""
import random
import struct
import sys
import zlib

MARKER = b"\xc0\x1a"
SPRING = 1_772_323_200  # 2026-03-01


def encode(sequence, time, latitude=0, longitude=0, sensors=b""):
    fields = struct.pack("<BIIii", 23 + len(sensors), sequence, time, latitude, longitude)
    body = MARKER + fields + sensors
    return body + struct.pack("<I", zlib.crc32(body))


def records(numbers_and_times, is_nested=False, since=SPRING):
    """If it's nested, the fifth record has a stale one inside, so there are shared bytes to settle."""
    memory = bytearray()
    for i, (number, seconds) in enumerate(numbers_and_times):
        memory += encode(number, since + seconds, sensors=encode(7, 7) if is_nested and i == 4 else b"")
    return memory


def deploy(size, seed):
    """Returns the memory, and (offset, length, sequence, time, latitude, longitude) for each record
    of the track that's still whole."""
    rng = random.Random(seed)
    memory, written = bytearray(), []
    sequence, time, latitude, longitude = 1000, SPRING, 615_000_000, -1_492_500_000
    while len(memory) + 255 < size * 0.9:
        sequence += 1
        time += 900 + rng.randrange(30)
        latitude += rng.randint(-20_000, 20_000)
        longitude += rng.randint(-40_000, 40_000)
        sensors, luck = rng.randbytes(rng.randrange(16)), rng.random()
        if luck < 0.02:
            sensors += MARKER
        elif luck < 0.03:  # A buffer still holds a whole record from last year's deployment.
            sensors += encode(sequence + rng.randint(-50, 50), SPRING - rng.randint(10**7, 2 * 10**7))

        record = encode(sequence, time, latitude, longitude, sensors)
        if luck > 0.98:  # The battery sags partway through the write.
            memory += record[:rng.randrange(1, 19)]
        else:
            written.append((len(memory), record, (sequence, time, latitude, longitude)))
            memory += record

    memory += b"\xff" * (size - len(memory))
    for _ in range(size // 4096):
        at, length = rng.randrange(size - 512), rng.randrange(64, 512)
        memory[at:at + length] = rng.choice([rng.randbytes(length), b"\xff" * length])
        memory[rng.randrange(size)] ^= 1 << rng.randrange(8)

    survivors = [
        (at, len(record), *fields)
        for at, record, fields in written
        if memory[at:at + len(record)] == record
    ]
    return bytes(memory), survivors


if __name__ == "__main__":
    sys.stdout.buffer.write(deploy(int(sys.argv[1]), int(sys.argv[2]))[0])
