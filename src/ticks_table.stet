// Prints the track at regular times as CSV, which is written in parts on all cores.
import cores
import ./cells { add_row, write_degrees, write_number, write_number_cell, write_text, write_time }
import ./dump { Dump }
import ./legs { Legs }
import ./output { Printed, Rows, print }
import ./record { Record }
import ./salvage { Salvage }
import ./scan { Span }
import ./ticks { Step, Ticks, record_for }

const rows_per_part = 8192

pub fn print_ticks(found: Salvage, dump: Dump, step: Step) -> Printed<Record> {
  if found.legs is some(legs) {
    print_rows(legs.rows, found.legs, step)
  } else {
    print_rows(found.records(dump), none, step)
  }
}

// The records are in order of time. If there are legs, they're those legs' rows.
fn print_rows(records: [Record], legs: Legs?, step: Step) -> Printed<Record> {
  ticks = Ticks.of(records, step)
  parts = List.filled_by(ticks.count.ceil_div(rows_per_part), i => Span {
    start: i * rows_per_part,
    end: min((i + 1) * rows_per_part, ticks.count),
  })

  print_heading(legs is not none)
  cores.fold(
    parts,
    :in_order,
    Printed.new<Record>(),
    part => tick_rows(records, legs, ticks, part),
    (edit printed, take rows) => printed.add(rows),
  )
}

fn print_heading(has_legs: Bool) {
  print("time,latitude,longitude,offset,sequence,seconds_off{if has_legs { ",leg" } else { "" }}\n")
}

fn tick_rows(records: [Record], legs: Legs?, ticks: Ticks, part: Span) -> Rows<Record> {
  var text = List<u8>()
  for i in part.start..part.end {
    add_row(edit text, (edit row) => write_row(edit row, records, legs, ticks.time(i), ticks.step))
  }

  Rows { part, items: proof_only([]), text }
}

fn write_row(edit row: [u8], records: [Record], legs: Legs?, tick: Int, step: Step) -> Int {
  var end = write_time(edit row, 0, tick)
  index = record_for(records, tick, step)
    else return write_text(edit row, end, if legs is none { ",,,,,\n" } else { ",,,,,,\n" })

  end = write_fix(edit row, end, records[index], tick)
  if legs is some(all) {
    end = write_text(edit row, end, ",")
    end = write_number(edit row, end, all.leg_at(index))
  }

  write_text(edit row, end, "\n")
}

// Writes the record's five cells, with a comma before each.
fn write_fix(edit row: [u8], at: Int, record: Record, tick: Int) -> Int {
  var end = write_degrees(edit row, at, record.latitude)
  end = write_degrees(edit row, end, record.longitude)
  end = write_text(edit row, end, ",")
  end = write_number_cell(edit row, end, record.start)
  end = write_number_cell(edit row, end, record.sequence)
  if record.time < tick { end = write_text(edit row, end, "-") }
  write_number(edit row, end, (record.time - tick).abs())
}
