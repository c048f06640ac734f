// Prints a track that has legs as CSV, which is written in parts on all cores.
import cores
import io
import ./cells { add_row, write_number, write_record, write_text }
import ./legs { Legs, leg_of, missing_of }
import ./output { Printed, Rows, print }
import ./record { Record }
import ./scan { Span }
import ./wording { Fix, number_text }

const rows_per_part = 8192

spec fn row_text(rows: [Record], i: Int) -> [u8] {
  opaque

  row = rows.get(i) else return []
  missing = if missing_of(rows, i) is some(count) { number_text(count) } else { [] }
  Fix.of(row).text() + [','] + missing + [','] + number_text(leg_of(rows, i)) + ['\n']
}

spec fn rows_text(rows: [Record], from: Int, to: Int) -> [u8] {
  range_list(from, to).flat_map(i => row_text(rows, i))
}

// Each row is printed once and in order, with its count of missing records and its leg.
pub fn print_legs_track(legs: Legs) -> Printed<Record> {
  claim never uses Stdout except [print_heading, print_parts]
  claim before print_parts { print_heading returned _ }
  claim if succeeds {
    print_heading.calls.size == 1 and print_parts.calls.size == 1
  }

  claim if succeeds { result.text == rows_text(legs.rows, 0, legs.rows.size) }

  count = legs.rows.size
  parts = List.filled_by(count.ceil_div(rows_per_part), i => Span {
    start: i * rows_per_part,
    end: min((i + 1) * rows_per_part, count),
  })

  print_heading()
  print_parts(legs, parts)
}

fn print_heading() {
  print("offset,sequence,time,latitude,longitude,missing_before,leg\n")
}

fn print_parts(legs: Legs, parts: [Span]) -> Printed<Record> {
  claim never uses Stdout except [add_part]
  claim if succeeds { result.end == (parts.last()?.end else 0) }
  claim if succeeds { result.text == rows_text(legs.rows, 0, result.end) }

  cores.fold(
    parts,
    :in_order,
    Printed.new<Record>(),
    part => track_rows(legs, part),
    (edit printed, take rows) => add_part(edit printed, rows),
  )
}

fn add_part(edit printed: Printed<Record>, rows: Rows<Record>) {
  claim if succeeds { io.printed() == rows.text }

  printed.add(rows)
}

fn track_rows(legs: Legs, part: Span) -> Rows<Record> {
  claim result.part == part and result.text == rows_text(legs.rows, part.start, part.end)

  var text = List<u8>()
  for i in part.start..part.end {
    add_row(edit text, (edit row) => write_row(edit row, legs, i))
  }

  Rows { part, items: proof_only(legs.rows[part.start..part.end]), text }
}

fn write_row(edit row: [u8], legs: Legs, i: Size) -> Int {
  claim 0 <= result <= row.size and row[..result] == row_text(legs.rows, i)

  var end = write_record(edit row, legs.rows[i])
  if legs.missing_before(i) is some(count) { end = write_number(edit row, end, count) }
  end = write_text(edit row, end, ",")
  end = write_number(edit row, end, legs.leg_at(i))
  write_text(edit row, end, "\n")
}
