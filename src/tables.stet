// Writes the results as CSV. No cell ever needs quotes.
import io
import time
import ./memory_map { Stretch }
import ./record { Record, units_per_degree }
import ./track { Rejected, missing_between }

pub fn write_track(track: [Record], add: fn([u8]) fails io.Error) {
  add("offset,sequence,time,latitude,longitude,missing_before\n")
  for i, record in track {
    missing = if i == 0 { "" } else { "{missing_between(track[i - 1], record)}" }
    add("{record_cells(record)},{missing}\n")
  }
}

pub fn write_rejected(rejected: [Rejected], add: fn([u8]) fails io.Error) {
  add("offset,sequence,time,latitude,longitude,reason\n")
  for each in rejected { add("{record_cells(each.record)},{each.reason.name}\n") }
}

// A loss has the number and the time of the recovered record on each side of it, if there is one.
pub fn write_map(map: [Stretch], track: [Record], add: fn([u8]) fails io.Error) {
  add("offset,size,state,sequence_before,time_before,sequence_after,time_after\n")
  var next: Size = 0
  for stretch in map {
    while next < track.size and track[next].start < stretch.end { next += 1 }
    neighbors = if stretch.state == :recovered {
      ",,,"
    } else {
      "{neighbor_cells(track.get(next - 1))},{neighbor_cells(track.get(next))}"
    }

    add("{stretch.start},{stretch.size()},{stretch.state.name},{neighbors}\n")
  }
}

fn neighbor_cells(neighbor: Record?) -> Text {
  if neighbor is some(record) { "{record.sequence},{utc(record.time)}" } else { "," }
}

fn record_cells(record: Record) -> Text {
  position = "{degrees(record.latitude)},{degrees(record.longitude)}"
  "{record.start},{record.sequence},{utc(record.time)},{position}"
}

pub fn utc(seconds: u32) -> Text {
  moment = Moment.from_seconds(seconds)
  "{time.date(moment)}T{time.time_of_day(moment)}Z"
}

fn degrees(units: i32) -> Text {
  sign = if units < 0 { "-" } else { "" }
  distance = Int(units).abs()
  "{sign}{distance / units_per_degree}.{(distance % units_per_degree).zero_pad(7)}"
}
