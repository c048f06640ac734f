// Prints the results as CSV, which is written in parts on all cores. No cell ever needs quotes.
import cores
import io
import ./cells { add_row, row_room, write_degrees, write_number, write_time }
import ./dump { Dump, Rereader }
import ./memory_map { Stretch }
import ./record { Record }
import ./runs { Run }
import ./salvage { Salvage }
import ./scan { Span }
import ./track_rows { TrackRows }

// Standard output couldn't be written. Any other failure here is in reading the dump.
pub data LostOutput { cause: io.Error }

pub fn print_track(found: Salvage, dump: Dump) {
  print("offset,sequence,time,latitude,longitude,missing_before\n")
  print_parts(parts_of(dump), part => track_rows(found, dump, part))
}

// A loss has the number and the time of the recovered record on each side of it, if there is one.
pub fn print_map(found: Salvage) {
  print("offset,size,state,sequence_before,time_before,sequence_after,time_after\n")
  print_parts(found.map_sections(runs_per_section), section => map_rows(found, section))
}

pub fn print_rejected(found: Salvage, dump: Dump) {
  print("offset,sequence,time,latitude,longitude,reason\n")
  print_parts(parts_of(dump), part => rejected_rows(found, dump, part))
}

fn print(text: [u8]) {
  io.write_stdout(text) catch cause { fail LostOutput { cause } }
}

inline fn print_parts(parts: [Span], rows_of: concurrent fn(Span) -> List<u8> fails io.Error) {
  _ = cores.fold(
    parts,
    :in_order,
    0,
    part => rows_of(part),
    (edit count, take rows) => {
      if not rows.is_empty() { print(rows) }
      count += 1
    },
  )
}

// A few parts for each core are in memory at once, so larger ones cost more than they save.
const pieces_per_part = 4
const runs_per_section = 512

fn parts_of(dump: Dump) -> List<Span> {
  size = pieces_per_part * dump.piece_size
  List.filled_by(dump.size.ceil_div(size), i => {
    Span { start: i * size, end: min((i + 1) * size, dump.size) }
  })
}

fn track_rows(found: Salvage, dump: Dump, part: Span) -> List<u8> {
  first = found.run_from(part.start)
  var runs = found.track[first..found.run_from(part.end)]
  if runs.is_empty() { return [] }

  before = found.track.get(first - 1).map(run => u32(run.last_sequence()))
  var rows = TrackRows.new(runs, before), reader = Rereader.new(dump, found.fingerprints)
  while runs.first() is some(next) {
    reader.seek(next.start)
    count = runs.partition_point(run => run.start < reader.piece.base + reader.piece.size)
    rows.add(runs[..count], reader.piece)
    runs = runs[count..]
  }

  rows.into_text()
}

fn rejected_rows(found: Salvage, dump: Dump, part: Span) -> List<u8> {
  var rows = List<u8>(), reader = Rereader.new(dump, found.fingerprints)
  for base in part.start..part.end by dump.piece_size {
    for rejected in found.rejected_near(base, edit reader) {
      add_row(edit rows, (edit row) => write_record(edit row, rejected.record))
      rows.extend(rejected.reason.name)
      rows.push('\n')
    }
  }

  rows
}

// Writes the record's five cells, with a comma after each.
fn write_record(edit row: [u8], record: Record) -> Int {
  var end = write_number_cell(edit row, 0, record.start)
  end = write_number_cell(edit row, end, record.sequence)
  end = write_time(edit row, end, record.time)
  end = write_degrees(edit row, end, record.latitude)
  end = write_degrees(edit row, end, record.longitude)
  write_text(edit row, end, ",")
}

fn map_rows(found: Salvage, section: Span) -> List<u8> {
  track = found.track
  stretches = found.map_of(section)
  var rows = List<u8>(), next = found.run_from(section.start)
  rows.reserve_exact(stretches.size * row_room / 2)
  for stretch in stretches {
    while next < track.size and track[next].start < stretch.end { next += 1 }
    add_row(edit rows, (edit row) => write_stretch(edit row, stretch, track, next))
  }

  rows
}

// `next` is the index of the first run after the stretch.
inline fn write_stretch(edit row: [u8], stretch: Stretch, track: [Run], next: Size) -> Int {
  var end = write_number_cell(edit row, 0, stretch.start)
  end = write_number_cell(edit row, end, stretch.size())
  match stretch.state {
    :recovered => return write_text(edit row, end, "recovered,,,,\n")
    :erased => end = write_text(edit row, end, "erased,")
    :damaged => end = write_text(edit row, end, "damaged,")
  }

  if track.get(next - 1) is some(run) {
    end = write_number_cell(edit row, end, run.last_sequence())
    end = write_time(edit row, end, run.last_time)
    end = write_text(edit row, end, ",")
  } else {
    end = write_text(edit row, end, ",,")
  }

  run = track.get(next) else return write_text(edit row, end, ",\n")
  end = write_number_cell(edit row, end, run.sequence)
  end = write_time(edit row, end, run.first_time)
  write_text(edit row, end, "\n")
}

inline fn write_number_cell(edit row: [u8], at: Int, number: Size) -> Int {
  end = write_number(edit row, at, number)
  write_text(edit row, end, ",")
}

inline fn write_text(edit row: [u8], at: Int, text: [u8]) -> Int {
  row[at..at + text.size].copy_from(text)
  at + text.size
}
