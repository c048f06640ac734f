// Prints the track at regular times as CSV.
import ./cells {
  is_written, write_degrees, write_number, write_number_cell, write_text, write_time,
}
import ./dump { Dump }
import ./legs { Legs, leg_of }
import ./numbered_rows { NumberedRows, print_rows }
import ./output { PrintedRows, print }
import ./record { Record, times_rise }
import ./runs { are_records_of, goes_forward }
import ./salvage { Salvage }
import ./ticks { Step, Ticks, record_for, shown_at }
import ./wording { angle_text, number_text, time_text }

spec fn fix_text(record: Record, tick: Int) -> [u8] {
  opaque

  off = record.time - tick
  [',']
    + angle_text(record.latitude)
    + [',']
    + angle_text(record.longitude)
    + [',']
    + number_text(record.start)
    + [',']
    + number_text(record.sequence)
    + [',']
    + (if off < 0 { ['-'] + number_text(-off) } else { number_text(off) })
}

spec fn tick_row(records: [Record], has_legs: Bool, tick: Int, step: Int) -> [u8] {
  opaque

  index = shown_at(records, tick, step) else {
    return time_text(tick) + if has_legs { ",,,,,,\n".bytes } else { ",,,,,\n".bytes }
  }

  leg = if has_legs { [','] + number_text(leg_of(records, index)) } else { [] }
  time_text(tick) + fix_text(records[index], tick) + leg + ['\n']
}

spec fn tick_rows(records: [Record], has_legs: Bool, ticks: Ticks) -> [u8] {
  range_list(0, ticks.count)
    .flat_map(i => tick_row(records, has_legs, (ticks.first + i) * ticks.step, ticks.step))
}

type TickRows { records: [Record], legs: read Legs?, ticks: Ticks }
  claim @legs is not some(all) or all.rows == @records

TickRows is NumberedRows {
  spec fn row_text(self, index: Int) -> [u8] {
    tick_row(@records, @legs is not none, (@ticks.first + index) * @ticks.step, @ticks.step)
  }

  spec fn is_sound(self) -> Bool { times_rise(@records) }

  fn write_row(self, edit row: [u8], index: Size) -> Int {
    tick = @ticks.time(index)
    var end = write_time(edit row, 0, tick)
    shown = record_for(@records, tick, @ticks.step)
      else return write_text(edit row, end, if @legs is none { ",,,,,\n" } else { ",,,,,,\n" })

    end = write_fix(edit row, end, @records[shown], tick)
    if @legs is some(all) {
      end = write_text(edit row, end, ",")
      end = write_number(edit row, end, all.leg_at(shown))
    }

    write_text(edit row, end, "\n")
  }
}

// The rows are made from all of the recovered records, and from no others.
pub fn print_ticks(found: Salvage, dump: Dump, step: Step) -> PrintedRows {
  claim never uses files except [files.read]
  claim never uses Stdout except [print_ticks_of]
  claim if succeeds { print_ticks_of.calls.size == 1 }
  claim before print_ticks_of(records, legs, its_step) {
    its_step == step and identical(legs, found.legs) and every memory: List<u8> {
      if legs is none and dump.holds(memory) and found.is_of(memory) {
        are_records_of(memory, records, found.track)
      }
    }
  }

  claim before print_ticks_of(records, legs, _) {
    every memory: List<u8> {
      if legs is not none
          or (dump.holds(memory) and found.is_of(memory) and goes_forward(found.track)) {
        times_rise(records)
      }
    }
  }

  found.confirm(dump, will_read_track: found.legs is none)
  if found.legs is some(legs) {
    print_ticks_of(legs.rows, found.legs, step)
  } else {
    print_ticks_of(dump.records(found.track, found.fingerprints), none, step)
  }
}

// Each tick has one row, in order.
fn print_ticks_of(records: [Record], legs: Legs?, step: Step) -> PrintedRows {
  proved require legs is not some(all) or all.rows == records
  claim never uses Stdout except [print_heading, print_rows]
  claim before print_rows<TickRows> { print_heading returned _ }
  claim if succeeds {
    print_heading.calls.size == 1 and print_rows<TickRows>.calls.size == 1
  }

  claim if succeeds and times_rise(records) {
    any Ticks.of returned ticks {
      ticks.step == step
        and ticks.span(records)
        and result.text == tick_rows(records, legs is not none, ticks)
    }
  }

  ticks = Ticks.of(records, step)
  print_heading(legs is not none)
  print_rows(TickRows { records, legs, ticks }, ticks.count)
}

fn print_heading(has_legs: Bool) {
  print("time,latitude,longitude,offset,sequence,seconds_off{if has_legs { ",leg" } else { "" }}\n")
}

// Writes the record's five cells, with a comma before each.
fn write_fix(edit row: [u8], at: Int, record: Record, tick: Int) -> Int {
  claim is_written(old row, row, at, result, fix_text(record, tick))

  var end = write_degrees(edit row, at, record.latitude)
  end = write_degrees(edit row, end, record.longitude)
  end = write_text(edit row, end, ",")
  end = write_number_cell(edit row, end, record.start)
  end = write_number_cell(edit row, end, record.sequence)
  if record.time < tick { end = write_text(edit row, end, "-") }
  write_number(edit row, end, (record.time - tick).abs())
}
