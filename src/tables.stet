// Writes the results as CSV. No cell ever needs quotes.
import io
import time
import ./record { Record, units_per_degree }

pub fn write_track(track: [Record], add: fn([u8]) fails io.Error) {
  add("offset,sequence,time,latitude,longitude\n")
  for record in track { add("{record_cells(record)}\n") }
}

fn record_cells(record: Record) -> Text {
  moment = Moment.from_seconds(record.time)
  taken = "{time.date(moment)}T{time.time_of_day(moment)}Z"
  "{record.start},{record.sequence},{taken},{degrees(record.latitude)},{degrees(record.longitude)}"
}

fn degrees(units: i32) -> Text {
  sign = if units < 0 { "-" } else { "" }
  distance = Int(units).abs()
  "{sign}{distance / units_per_degree}.{(distance % units_per_degree).zero_pad(7)}"
}
