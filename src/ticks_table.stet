// Prints the track at regular times as CSV, which is written in parts on all cores.
import cores
import io
import ./cells {
  add_row, is_written, write_degrees, write_number, write_number_cell, write_text, write_time,
}
import ./dump { Dump }
import ./legs { Legs, leg_of }
import ./output { Printed, Rows, print }
import ./ranges { split }
import ./record { Record, times_rise }
import ./runs { are_records_of, goes_forward }
import ./salvage { Salvage }
import ./scan { Span }
import ./ticks { Step, Ticks, record_for, shown_at }
import ./wording { angle_text, number_text, time_text }

const rows_per_part = 8192

spec fn fix_text(record: Record, tick: Int) -> [u8] {
  opaque

  off = record.time - tick
  [',']
    + angle_text(record.latitude)
    + [',']
    + angle_text(record.longitude)
    + [',']
    + number_text(record.start)
    + [',']
    + number_text(record.sequence)
    + [',']
    + (if off < 0 { ['-'] + number_text(-off) } else { number_text(off) })
}

spec fn row_text(records: [Record], has_legs: Bool, tick: Int, step: Int) -> [u8] {
  opaque

  index = shown_at(records, tick, step) else {
    return time_text(tick) + if has_legs { ",,,,,,\n".bytes } else { ",,,,,\n".bytes }
  }

  leg = if has_legs { [','] + number_text(leg_of(records, index)) } else { [] }
  time_text(tick) + fix_text(records[index], tick) + leg + ['\n']
}

spec fn rows_text(records: [Record], has_legs: Bool, ticks: Ticks, from: Int, to: Int) -> [u8] {
  range_list(from, to)
    .flat_map(i => row_text(records, has_legs, (ticks.first + i) * ticks.step, ticks.step))
}

spec fn has_rows(
  printed: Printed<Record>,
  records: [Record],
  has_legs: Bool,
  ticks: Ticks,
) -> Bool {
  opaque

  printed.text == rows_text(records, has_legs, ticks, 0, printed.end)
}

spec fn are_rows(rows: Rows<Record>, records: [Record], has_legs: Bool, ticks: Ticks) -> Bool {
  opaque

  rows.part.start <= rows.part.end
    and rows.text == rows_text(records, has_legs, ticks, rows.part.start, rows.part.end)
}

// The rows are made from all of the recovered records, and from no others.
pub fn print_ticks(found: Salvage, dump: Dump, step: Step) -> Printed<Record> {
  claim never uses files except [files.read]
  claim never uses Stdout except [print_rows]
  claim if succeeds { print_rows.calls.size == 1 }
  claim before print_rows(records, legs, its_step) {
    its_step == step and identical(legs, found.legs) and every memory: List<u8> {
      if legs is none and dump.holds(memory) and found.is_of(memory) {
        are_records_of(memory, records, found.track)
      }
    }
  }

  claim before print_rows(records, legs, _) {
    every memory: List<u8> {
      if legs is not none
          or (dump.holds(memory) and found.is_of(memory) and goes_forward(found.track)) {
        times_rise(records)
      }
    }
  }

  found.confirm(dump, will_read_track: found.legs is none)
  if found.legs is some(legs) {
    print_rows(legs.rows, found.legs, step)
  } else {
    print_rows(dump.records(found.track, found.fingerprints), none, step)
  }
}

// Each tick has one row, in order.
fn print_rows(records: [Record], legs: Legs?, step: Step) -> Printed<Record> {
  proved require legs is not some(all) or all.rows == records
  claim never uses Stdout except [print_heading, print_parts]
  claim before print_parts { print_heading returned _ }
  claim if succeeds {
    print_heading.calls.size == 1 and print_parts.calls.size == 1
  }

  claim if succeeds and times_rise(records) {
    any Ticks.of returned ticks {
      ticks.step == step
        and ticks.span(records)
        and result.text == rows_text(records, legs is not none, ticks, 0, ticks.count)
    }
  }

  ticks = Ticks.of(records, step)
  parts = split(ticks.count, rows_per_part).map(part => Span { start: part.first, end: part.end })
  print_heading(legs is not none)
  print_parts(records, legs, ticks, parts)
}

fn print_parts(records: [Record], legs: Legs?, ticks: Ticks, parts: [Span]) -> Printed<Record> {
  proved require legs is not some(all) or all.rows == records
  claim never uses Stdout except [add_part]
  claim if succeeds { result.end == (parts.last()?.end else 0) }
  claim if succeeds and times_rise(records) { has_rows(result, records, legs is not none, ticks) }

  cores.fold(
    parts,
    :in_order,
    Printed.new<Record>(),
    part => tick_rows(records, legs, ticks, part),
    (edit printed, take rows) => add_part(edit printed, rows),
  )
}

fn add_part(edit printed: Printed<Record>, rows: Rows<Record>) {
  claim if succeeds { io.printed() == rows.text }
  claim if succeeds { printed.end == rows.part.end }
  claim every records: List<Record>, has_legs: Bool, ticks: Ticks {
    if succeeds
        and has_rows(old printed, records, has_legs, ticks)
        and are_rows(rows, records, has_legs, ticks) {
      has_rows(printed, records, has_legs, ticks)
    }
  } by {
    rows_texts_join(records, has_legs, ticks, rows.part.start, rows.part.end)
  }

  printed.add(rows)
}

proof fn rows_texts_join(records: [Record], has_legs: Bool, ticks: Ticks, middle: Int, to: Int) {
  require 0 <= middle <= to
  decreases to - middle
  claim rows_text(records, has_legs, ticks, 0, to)
    == rows_text(records, has_legs, ticks, 0, middle)
      + rows_text(records, has_legs, ticks, middle, to)

  if middle < to { rows_texts_join(records, has_legs, ticks, middle, to - 1) }
}

fn print_heading(has_legs: Bool) {
  print("time,latitude,longitude,offset,sequence,seconds_off{if has_legs { ",leg" } else { "" }}\n")
}

fn tick_rows(records: [Record], legs: Legs?, ticks: Ticks, part: Span) -> Rows<Record> {
  proved require legs is not some(all) or all.rows == records
  require part.start <= part.end
  claim result.part == part
  claim if times_rise(records) { are_rows(result, records, legs is not none, ticks) }

  var text = List<u8>()
  for i in part.start..part.end {
    add_row(edit text, (edit row) => write_row(edit row, records, legs, ticks.time(i), ticks.step))
  }

  Rows { part, items: proof_only([]), text }
}

fn write_row(edit row: [u8], records: [Record], legs: Legs?, tick: Int, step: Step) -> Int {
  proved require legs is not some(all) or all.rows == records
  claim 0 <= result <= row.size
  claim if times_rise(records) {
    row[..result] == row_text(records, legs is not none, tick, step)
  }

  var end = write_time(edit row, 0, tick)
  index = record_for(records, tick, step)
    else return write_text(edit row, end, if legs is none { ",,,,,\n" } else { ",,,,,,\n" })

  end = write_fix(edit row, end, records[index], tick)
  if legs is some(all) {
    end = write_text(edit row, end, ",")
    end = write_number(edit row, end, all.leg_at(index))
  }

  write_text(edit row, end, "\n")
}

// Writes the record's five cells, with a comma before each.
fn write_fix(edit row: [u8], at: Int, record: Record, tick: Int) -> Int {
  claim is_written(old row, row, at, result, fix_text(record, tick))

  var end = write_degrees(edit row, at, record.latitude)
  end = write_degrees(edit row, end, record.longitude)
  end = write_text(edit row, end, ",")
  end = write_number_cell(edit row, end, record.start)
  end = write_number_cell(edit row, end, record.sequence)
  if record.time < tick { end = write_text(edit row, end, "-") }
  write_number(edit row, end, (record.time - tick).abs())
}
