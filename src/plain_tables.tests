// Slow and obvious versions of the tables' text, written from README.md.
import ./memory_map { Stretch }
import ./plain
import ./record { Record }

// The count of records that are missing before each row, where it's known.
pub fn gaps_in(track: [Record]) -> List<Int?> {
  List.filled_by(track.size, i => {
    before = try track.get(i - 1)
    higher_by = Int(track[i].sequence) - before.sequence
    if higher_by > 0 and Int(before.time) + higher_by <= track[i].time {
      higher_by - 1
    } else {
      none
    }
  })
}

pub fn expected_track(track: [Record]) -> Text {
  var text = "offset,sequence,time,latitude,longitude,missing_before\n"
  for i, gap in gaps_in(track) { text.add(plain.plain_row(track[i], gap)) }
  text
}

pub fn expected_legs_track(rows: [Record]) -> Text {
  var text = "offset,sequence,time,latitude,longitude,missing_before,leg\n"
  for i, gap in gaps_in(rows) {
    leg = plain.plain_legs(rows[..i + 1]).size
    text.add(plain.plain_row(rows[i], gap).replace("\n", ",{leg}\n"))
  }

  text
}

pub const legs_heading = "leg,begins,records,missing,first_offset,first_sequence,first_time,"
  + "last_offset,last_sequence,last_time\n"

pub fn expected_legs(rows: [Record]) -> Text {
  var text = copy legs_heading, done = 0
  for i, leg in plain.plain_legs(rows) {
    gaps = copy gaps_in(rows)[done..done + leg.size]
    begins = if gaps[0] is not none { "wrap" } else if i > 0 { "restart" } else { "" }
    text.add("{i + 1},{begins},{leg.size},{gaps.filter_map(gap => gap).sum()}")
    for row in [leg[0], leg[leg.size - 1]] {
      text.add(",{row.start},{row.sequence},{plain.plain_time(row.time)}")
    }

    text.add("\n")
    done += leg.size
  }

  text
}

pub fn expected_map(map: [Stretch], track: [Record]) -> Text {
  var text = "offset,size,state,sequence_before,time_before,sequence_after,time_after\n"
  for stretch in map {
    text.add("{stretch.start},{stretch.end - stretch.start},{stretch.state.name}")
    before = track.last_where(record => record.start < stretch.start)
    after = track.first_where(record => record.start > stretch.start)
    for neighbor in [before, after] {
      if stretch.state != :recovered and neighbor is some(record) {
        text.add(",{record.sequence},{plain.plain_time(record.time)}")
      } else {
        text.add(",,")
      }
    }

    text.add("\n")
  }

  text
}

pub fn expected_rejected(rejected: [Record], track: [Record]) -> Text {
  var text = "offset,sequence,time,latitude,longitude,reason\n"
  for record in rejected {
    overlaps = track.any(other => max(record.start, other.start) < min(record.end(), other.end()))
    text.add("{plain.plain_cells(record)},{if overlaps { "overlap" } else { "out_of_order" }}\n")
  }

  text
}

pub const ticks_heading = "time,latitude,longitude,offset,sequence,seconds_off"

pub fn expected_ticks(track: [Record], step: Int, has_legs: Bool) -> Text {
  var text = "{ticks_heading}{if has_legs { ",leg" } else { "" }}\n"
  for (tick, index) in plain.plain_ticks(track, step) {
    var cells = List.filled(6, Text())
    if index is some(i) {
      record = track[i]
      cells = [
        plain.plain_degrees(record.latitude),
        plain.plain_degrees(record.longitude),
        "{record.start}",
        "{record.sequence}",
        "{record.time - tick}",
        "{plain.plain_legs(track[..i + 1]).size}",
      ]
    }

    text.add("{plain.plain_time(tick)},{cells[..5 + Int(has_legs)].join(",")}\n")
  }

  text
}
