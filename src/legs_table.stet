// Prints a row for each leg, as CSV.
import ./cells { utc }
import ./dump { Dump }
import ./legs { Legs }
import ./output { print }
import ./ranges { split }
import ./record { Record }
import ./salvage { Salvage }

// Where legs are free, there can be as many as there are records.
const legs_per_part = 1024

pub fn print_legs(found: Salvage, dump: Dump) {
  claim never uses files except [files.read]
  claim never uses Stdout except [print]

  legs = found.legs else panic("this table needs legs")
  found.confirm(dump, will_read_track: false)
  print(
    "leg,begins,records,missing,"
      + "first_offset,first_sequence,first_time,last_offset,last_sequence,last_time\n"
  )
  for part in split(legs.firsts.size, legs_per_part) {
    var text = ""
    for index in part.first..part.end { text.add(leg_row(legs, index)) }
    print(text)
  }
}

fn leg_row(legs: Legs, index: Size) -> Text {
  (first, end) = (legs.firsts[index], legs.firsts.get(index + 1) else legs.rows.size)
  var missing = 0
  for i in first..end {
    if legs.missing_before(i) is some(count) { missing += count }
  }

  // A wrap is where the numbers go on, so that those between can be counted.
  begins = if index == 0 {
    ""
  } else if legs.missing_before(first) is none {
    "restart"
  } else {
    "wrap"
  }

  ends = "{end_cells(legs.rows[first])},{end_cells(legs.rows[end - 1])}"
  "{index + 1},{begins},{end - first},{missing},{ends}\n"
}

fn end_cells(row: Record) -> Text { "{row.start},{row.sequence},{utc(row.time)}" }
