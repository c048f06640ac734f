import system { FakeDisk }
import ./collar { blank, hourly }
import ./salvage { salvage }

// The second record straddles two pieces, and the file is too large to be read whole.
fn disk_with_dump() -> FakeDisk {
  var disk = FakeDisk.new()
  disk.files["dump"] = concat([blank(max_piece_size - 30), hourly(1), hourly(2), blank(250_000)])
  disk
}

with Fs, Disk, FileInfo, FileControl = disk_with_dump()

test "a large file gives what its bytes do" {
  expect salvage(Dump.open("dump")) == salvage(Dump.of(io.read("dump")))
}

test "a record that changes after it was tested isn't read, even if it's still valid" {
  dump = Dump.open("dump")
  found = salvage(dump)
  var reader = Rereader.new(dump, found.fingerprints)
  expect reader.records(found.track[0]).map(record => record.sequence) == [1, 2]

  io.open_to_write("dump").write_at(max_piece_size - 7, hourly(3))
  reader = Rereader.new(dump, found.fingerprints)
  expect reader.records(found.track[0]) fails io.Error { reason: :changed, .. }
  expect reader.records(found.track[0]) fails io.Error { reason: :changed, .. }
}

test "a file that's cut short after it was opened isn't taken for a whole one" {
  dump = Dump.open("dump")
  io.open_to_write("dump").resize(dump.size - 1)
  expect salvage(dump) fails io.Error { reason: :changed, .. }
}

test "a file that's written to before its first reading ends isn't salvaged" {
  dump = Dump.open("dump")
  Fs.time += 1_000_000_000
  io.open_to_write("dump").write_at(each(0, dump.size), hourly(0))
  expect salvage(dump) fails io.Error { reason: :changed, .. }
}
