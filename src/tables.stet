// Writes the results as CSV. No cell ever needs quotes.
import io
import ./cells { put_degrees, put_time }
import ./record { Record }
import ./runs { Run }
import ./salvage { Salvage }
import ./scan { Span }
import ./track { Rejected, missing_between }

pub fn write_track(memory: [u8], track: [Run], add: fn([u8]) fails io.Error) {
  add("offset,sequence,time,latitude,longitude,missing_before\n")
  write_rows(track.size, add, (i, edit row) => {
    for k, record in track[i].records(memory, 0) {
      if k > 0 { row.push('\n') }
      put_record(edit row, record)
      if k > 0 {
        row.push('0')
      } else if i > 0 {
        row.extend_number(missing_between(track[i - 1], track[i]), 10)
      }
    }
  })
}

pub fn write_rejected(rejected: [Rejected], add: fn([u8]) fails io.Error) {
  add("offset,sequence,time,latitude,longitude,reason\n")
  write_rows(rejected.size, add, (i, edit row) => {
    put_record(edit row, rejected[i].record)
    row.extend(rejected[i].reason.name)
  })
}

// A loss has the number and the time of the recovered record on each side of it, if there is one.
pub fn write_map(found: Salvage, add: fn([u8]) fails io.Error) {
  add("offset,size,state,sequence_before,time_before,sequence_after,time_after\n")
  for section in found.map_sections(runs_per_section) { add(map_rows(found, section)) }
}

const runs_per_section = 1024

fn map_rows(found: Salvage, section: Span) -> List<u8> {
  track = found.track
  var rows = List<u8>(), next = found.run_from(section.start)
  for stretch in found.map_of(section) {
    put_number_cell(edit rows, stretch.start)
    put_number_cell(edit rows, stretch.size())
    rows.extend(stretch.state.name)

    while next < track.size and track[next].start < stretch.end { next += 1 }
    for neighbor in [next - 1, next] {
      rows.push(',')
      if stretch.state != :recovered and track.get(neighbor) is some(run) {
        put_number_cell(edit rows, if neighbor < next { run.last_sequence() } else { run.sequence })
        put_time(edit rows, if neighbor < next { run.last_time } else { run.first_time })
      } else {
        rows.push(',')
      }
    }

    rows.push('\n')
  }

  rows
}

const batch_bytes = 1 << 16

// Passes the rows on in batches, through one buffer.
fn write_rows(count: Size, add: fn([u8]) fails io.Error, put_row: fn(Size, edit List<u8>)) {
  var batch = List<u8>()
  for i in 0..count {
    put_row(i, edit batch)
    batch.push('\n')
    if batch.size >= batch_bytes or i == count - 1 {
      add(batch)
      batch.clear()
    }
  }
}

// Appends the record's five cells, with a comma after each.
fn put_record(edit row: List<u8>, record: Record) {
  put_number_cell(edit row, record.start)
  put_number_cell(edit row, record.sequence)
  put_time(edit row, record.time)
  row.push(',')
  put_degrees(edit row, record.latitude)
  row.push(',')
  put_degrees(edit row, record.longitude)
  row.push(',')
}

fn put_number_cell(edit row: List<u8>, number: Int) {
  row.extend_number(number, 10)
  row.push(',')
}
