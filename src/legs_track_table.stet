// Prints a track that has legs as CSV, which is written in parts on all cores.
import cores
import io
import ./cells { add_row, write_number, write_record, write_text }
import ./dump { Dump }
import ./legs { Legs, leg_of, missing_of }
import ./output { Printed, Rows, print }
import ./ranges { split }
import ./record { Record }
import ./salvage { Salvage }
import ./scan { Span }
import ./wording { Fix, number_text }

const rows_per_part = 8192

spec fn row_text(rows: [Record], i: Int) -> [u8] {
  opaque

  row = rows.get(i) else return []
  missing = if missing_of(rows, i) is some(count) { number_text(count) } else { [] }
  Fix.of(row).text() + [','] + missing + [','] + number_text(leg_of(rows, i)) + ['\n']
}

spec fn rows_text(rows: [Record], from: Int, to: Int) -> [u8] {
  range_list(from, to).flat_map(i => row_text(rows, i))
}

spec fn has_rows(printed: Printed<Record>, all: [Record]) -> Bool {
  opaque

  printed.text == rows_text(all, 0, printed.end)
}

spec fn are_rows(rows: Rows<Record>, all: [Record]) -> Bool {
  opaque

  rows.part.start <= rows.part.end and rows.text == rows_text(all, rows.part.start, rows.part.end)
}

// Each row is printed once and in order, with its count of missing records and its leg.
pub fn print_legs_track(found: Salvage, dump: Dump) -> Printed<Record> {
  claim never uses files except [files.read]
  claim never uses Stdout except [print_heading, print_parts]
  claim before print_parts { print_heading returned _ }
  claim if succeeds {
    print_heading.calls.size == 1 and print_parts.calls.size == 1
  }

  claim if succeeds {
    found.legs is some(legs) and result.text == rows_text(legs.rows, 0, legs.rows.size)
  }

  legs = found.legs else panic("this table needs legs")
  found.confirm(dump, will_read_track: false)
  count = legs.rows.size
  parts = split(count, rows_per_part).map(part => Span { start: part.first, end: part.end })
  print_heading()
  print_parts(legs, parts)
}

fn print_heading() {
  print("offset,sequence,time,latitude,longitude,missing_before,leg\n")
}

fn print_parts(legs: Legs, parts: [Span]) -> Printed<Record> {
  claim never uses Stdout except [add_part]
  claim if succeeds { result.end == (parts.last()?.end else 0) }
  claim if succeeds { has_rows(result, legs.rows) }

  cores.fold(
    parts,
    :in_order,
    Printed.new<Record>(),
    part => track_rows(legs, part),
    (edit printed, take rows) => add_part(edit printed, rows),
  )
}

fn add_part(edit printed: Printed<Record>, rows: Rows<Record>) {
  claim if succeeds { io.printed() == rows.text }
  claim if succeeds { printed.end == rows.part.end }
  claim every all: List<Record> {
    if succeeds and has_rows(old printed, all) and are_rows(rows, all) { has_rows(printed, all) }
  }

  printed.add(rows)
  prove every all: List<Record> {
    if has_rows(old printed, all) and are_rows(rows, all) { has_rows(printed, all) }
  } by {
    rows_texts_join(all, rows.part.start, rows.part.end)
  }
}

proof fn rows_texts_join(rows: [Record], middle: Int, to: Int) {
  require 0 <= middle <= to
  decreases to - middle
  claim rows_text(rows, 0, to) == rows_text(rows, 0, middle) + rows_text(rows, middle, to)

  if middle < to { rows_texts_join(rows, middle, to - 1) }
}

fn track_rows(legs: Legs, part: Span) -> Rows<Record> {
  require part.start <= part.end <= legs.rows.size
  claim result.part == part and are_rows(result, legs.rows)

  var text = List<u8>()
  for i in part.start..part.end {
    add_row(edit text, (edit row) => write_row(edit row, legs, i))
  }

  Rows { part, items: proof_only(legs.rows[part.start..part.end]), text }
}

fn write_row(edit row: [u8], legs: Legs, i: Size) -> Int {
  claim 0 <= result <= row.size and row[..result] == row_text(legs.rows, i)

  var end = write_record(edit row, legs.rows[i])
  if legs.missing_before(i) is some(count) { end = write_number(edit row, end, count) }
  end = write_text(edit row, end, ",")
  end = write_number(edit row, end, legs.leg_at(i))
  write_text(edit row, end, "\n")
}
