// Prints the results as CSV, which is written in parts on all cores. No cell ever needs quotes.
import cores
import io
import ./cells { put_degrees, put_time }
import ./dump { Dump, Rereader }
import ./record { Record }
import ./salvage { Salvage }
import ./scan { Span }
import ./track { missing_between }

// Standard output couldn't be written. Any other failure here is in reading the dump.
pub data LostOutput { cause: io.Error }

pub fn print_track(found: Salvage, dump: Dump) {
  print("offset,sequence,time,latitude,longitude,missing_before\n")
  print_parts(parts_of(dump), part => track_rows(found, dump, part))
}

// A loss has the number and the time of the recovered record on each side of it, if there is one.
pub fn print_map(found: Salvage) {
  print("offset,size,state,sequence_before,time_before,sequence_after,time_after\n")
  print_parts(found.map_sections(runs_per_section), section => map_rows(found, section))
}

pub fn print_rejected(found: Salvage, dump: Dump) {
  print("offset,sequence,time,latitude,longitude,reason\n")
  print_parts(parts_of(dump), part => rejected_rows(found, dump, part))
}

fn print(text: [u8]) {
  io.write_stdout(text) catch cause { fail LostOutput { cause } }
}

inline fn print_parts(parts: [Span], rows_of: concurrent fn(Span) -> List<u8> fails io.Error) {
  _ = cores.fold(
    parts,
    :in_order,
    0,
    part => rows_of(part),
    (edit count, take rows) => {
      if not rows.is_empty() { print(rows) }
      count += 1
    },
  )
}

// A few parts for each core are in memory at once, so larger ones cost more than they save.
const pieces_per_part = 4
const runs_per_section = 1024

fn parts_of(dump: Dump) -> List<Span> {
  size = pieces_per_part * dump.piece_size
  List.filled_by(dump.size.ceil_div(size), i => {
    Span { start: i * size, end: min((i + 1) * size, dump.size) }
  })
}

fn track_rows(found: Salvage, dump: Dump, part: Span) -> List<u8> {
  track = found.track
  var rows = List<u8>(), reader = Rereader.new(dump, found.fingerprints)
  for i in found.run_from(part.start)..found.run_from(part.end) {
    for k, record in reader.records(track[i]) {
      put_record(edit rows, record)
      if k > 0 {
        rows.push('0')
      } else if i > 0 {
        rows.extend_number(missing_between(track[i - 1], track[i]), 10)
      }

      rows.push('\n')
    }
  }

  rows
}

fn rejected_rows(found: Salvage, dump: Dump, part: Span) -> List<u8> {
  var rows = List<u8>(), reader = Rereader.new(dump, found.fingerprints)
  for base in part.start..part.end by dump.piece_size {
    for rejected in found.rejected_near(base, edit reader) {
      put_record(edit rows, rejected.record)
      rows.extend(rejected.reason.name)
      rows.push('\n')
    }
  }

  rows
}

fn map_rows(found: Salvage, section: Span) -> List<u8> {
  track = found.track
  var rows = List<u8>(), next = found.run_from(section.start)
  for stretch in found.map_of(section) {
    put_number_cell(edit rows, stretch.start)
    put_number_cell(edit rows, stretch.size())
    rows.extend(stretch.state.name)

    while next < track.size and track[next].start < stretch.end { next += 1 }
    for neighbor in [next - 1, next] {
      rows.push(',')
      if stretch.state != :recovered and track.get(neighbor) is some(run) {
        put_number_cell(edit rows, if neighbor < next { run.last_sequence() } else { run.sequence })
        put_time(edit rows, if neighbor < next { run.last_time } else { run.first_time })
      } else {
        rows.push(',')
      }
    }

    rows.push('\n')
  }

  rows
}

// Appends the record's five cells, with a comma after each.
fn put_record(edit row: List<u8>, record: Record) {
  put_number_cell(edit row, record.start)
  put_number_cell(edit row, record.sequence)
  put_time(edit row, record.time)
  row.push(',')
  put_degrees(edit row, record.latitude)
  row.push(',')
  put_degrees(edit row, record.longitude)
  row.push(',')
}

fn put_number_cell(edit row: List<u8>, number: Int) {
  row.extend_number(number, 10)
  row.push(',')
}
