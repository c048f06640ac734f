// Prints the results as CSV, which is written in parts on all cores. No cell ever needs quotes.
import cores
import io
import ./cells { add_row, write_degrees, write_number_cell, write_text, write_time }
import ./dump { Dump, Rereader }
import ./output { print }
import ./record { Record }
import ./salvage { Salvage }
import ./scan { Span }

pub fn print_rejected(found: Salvage, dump: Dump) {
  print("offset,sequence,time,latitude,longitude,reason\n")
  print_parts(dump.parts(), part => rejected_rows(found, dump, part))
}

inline fn print_parts(parts: [Span], rows_of: concurrent fn(Span) -> List<u8> fails io.Error) {
  _ = cores.fold(
    parts,
    :in_order,
    0,
    part => rows_of(part),
    (edit count, take rows) => {
      if not rows.is_empty() { print(rows) }
      count += 1
    },
  )
}

fn rejected_rows(found: Salvage, dump: Dump, part: Span) -> List<u8> {
  var rows = List<u8>(), reader = Rereader.new(dump, found.fingerprints)
  for base in part.start..part.end by dump.piece_size {
    for rejected in found.rejected_near(base, edit reader) {
      add_row(edit rows, (edit row) => write_record(edit row, rejected.record))
      rows.extend(rejected.reason.name)
      rows.push('\n')
    }
  }

  rows
}

// Writes the record's five cells, with a comma after each.
fn write_record(edit row: [u8], record: Record) -> Int {
  var end = write_number_cell(edit row, 0, record.start)
  end = write_number_cell(edit row, end, record.sequence)
  end = write_time(edit row, end, record.time)
  end = write_degrees(edit row, end, record.latitude)
  end = write_degrees(edit row, end, record.longitude)
  write_text(edit row, end, ",")
}
