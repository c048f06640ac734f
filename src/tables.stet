// Prints the results as CSV, which is written in parts on all cores. No cell ever needs quotes.
import cores
import io
import ./cells { add_row, write_degrees, write_number_cell, write_text, write_time }
import ./dump { Dump, Rereader }
import ./output { print }
import ./record { Record }
import ./salvage { Salvage }
import ./scan { Span }
import ./track_rows { TrackRows }

pub fn print_track(found: Salvage, dump: Dump) {
  print("offset,sequence,time,latitude,longitude,missing_before\n")
  print_parts(parts_of(dump), part => track_rows(found, dump, part))
}

pub fn print_rejected(found: Salvage, dump: Dump) {
  print("offset,sequence,time,latitude,longitude,reason\n")
  print_parts(parts_of(dump), part => rejected_rows(found, dump, part))
}

inline fn print_parts(parts: [Span], rows_of: concurrent fn(Span) -> List<u8> fails io.Error) {
  _ = cores.fold(
    parts,
    :in_order,
    0,
    part => rows_of(part),
    (edit count, take rows) => {
      if not rows.is_empty() { print(rows) }
      count += 1
    },
  )
}

// A few parts for each core are in memory at once, so larger ones cost more than they save.
const pieces_per_part = 4

fn parts_of(dump: Dump) -> List<Span> {
  size = pieces_per_part * dump.piece_size
  List.filled_by(dump.size.ceil_div(size), i => {
    Span { start: i * size, end: min((i + 1) * size, dump.size) }
  })
}

fn track_rows(found: Salvage, dump: Dump, part: Span) -> List<u8> {
  first = found.run_from(part.start)
  var runs = found.track[first..found.run_from(part.end)]
  if runs.is_empty() { return [] }

  before = found.track.get(first - 1).map(run => u32(run.last_sequence()))
  var rows = TrackRows.new(runs, before), reader = Rereader.new(dump, found.fingerprints)
  while runs.first() is some(next) {
    reader.seek(next.start)
    count = runs.partition_point(run => run.start < reader.piece.base + reader.piece.size)
    rows.add(runs[..count], reader.piece)
    runs = runs[count..]
  }

  rows.into_text()
}

fn rejected_rows(found: Salvage, dump: Dump, part: Span) -> List<u8> {
  var rows = List<u8>(), reader = Rereader.new(dump, found.fingerprints)
  for base in part.start..part.end by dump.piece_size {
    for rejected in found.rejected_near(base, edit reader) {
      add_row(edit rows, (edit row) => write_record(edit row, rejected.record))
      rows.extend(rejected.reason.name)
      rows.push('\n')
    }
  }

  rows
}

// Writes the record's five cells, with a comma after each.
fn write_record(edit row: [u8], record: Record) -> Int {
  var end = write_number_cell(edit row, 0, record.start)
  end = write_number_cell(edit row, end, record.sequence)
  end = write_time(edit row, end, record.time)
  end = write_degrees(edit row, end, record.latitude)
  end = write_degrees(edit row, end, record.longitude)
  write_text(edit row, end, ",")
}
