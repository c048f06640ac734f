// Prints a track that has legs as CSV.
import ./cells { write_number, write_record, write_text }
import ./dump { Dump }
import ./legs { Legs, leg_of, missing_of }
import ./numbered_rows { NumberedRows, print_rows }
import ./output { PrintedRows, print }
import ./record { Record }
import ./salvage { Salvage }
import ./wording { Fix, number_text }

spec fn record_row(rows: [Record], i: Int) -> [u8] {
  opaque

  row = rows.get(i) else return []
  missing = if missing_of(rows, i) is some(count) { number_text(count) } else { [] }
  Fix.of(row).text() + [','] + missing + [','] + number_text(leg_of(rows, i)) + ['\n']
}

type LegsTrack { legs: read Legs }

LegsTrack is NumberedRows {
  spec fn row_text(self, index: Int) -> [u8] { record_row(@legs.rows, index) }

  fn write_row(self, edit row: [u8], index: Size) -> Int {
    var end = write_record(edit row, @legs.rows[index])
    if @legs.missing_before(index) is some(count) { end = write_number(edit row, end, count) }
    end = write_text(edit row, end, ",")
    end = write_number(edit row, end, @legs.leg_at(index))
    write_text(edit row, end, "\n")
  }
}

// Each row is printed once and in order, with its count of missing records and its leg.
pub fn print_legs_track(found: Salvage, dump: Dump) -> PrintedRows {
  claim never uses files except [files.read]
  claim never uses Stdout except [print_heading, print_rows]
  claim before print_rows<LegsTrack> { print_heading returned _ }
  claim if succeeds {
    print_heading.calls.size == 1 and print_rows<LegsTrack>.calls.size == 1
  }

  claim if succeeds {
    found.legs is some(legs)
      and result.text == range_list(0, legs.rows.size).flat_map(i => record_row(legs.rows, i))
  }

  legs = found.legs else panic("this table needs legs")
  found.confirm(dump, will_read_track: false)
  print_heading()
  print_rows(LegsTrack { legs }, legs.rows.size)
}

fn print_heading() {
  print("offset,sequence,time,latitude,longitude,missing_before,leg\n")
}
