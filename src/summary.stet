// What a person reads first: the totals, and a picture of where the losses are.
import ./cells { utc }
import ./memory_map { State, Stretch }
import ./salvage { Salvage }
import ./track { missing_between }

const indent = "           "
const picture_columns = 64
const picture_cells = 4 * picture_columns

pub fn summary(found: Salvage) -> Text {
  size = found.map.last()?.end else 0
  var lines = track_lines(found)
  lines.push("Memory     {size.with_noun("byte", "bytes")}")
  for state in State.all {
    bytes = found.map.sum(stretch => if stretch.state == state { stretch.size() } else { 0 })
    lines.push("{indent}{bytes.with_commas().pad_start(size.with_commas().size)} {state.name}")
  }

  if size > 0 { lines.append(picture(found.map, size)) }
  lines.join("\n")
}

fn track_lines(found: Salvage) -> List<Text> {
  track = found.track
  if track.is_empty() { return ["Recovered  no records"] }

  var missing = 0, gaps = 0
  for i in 1..track.size {
    skipped = missing_between(track[i - 1], track[i])
    missing += skipped
    gaps += Int(skipped > 0)
  }

  count = track.sum(run => Int(run.count))
  (first, last) = (track[0], track[track.size - 1])
  var lines: List<Text> = [
    "Recovered  {records(count)}, from {utc(first.first_time)} to {utc(last.last_time)}",
    "Missing    {records(missing)}, in {gaps.with_noun("gap", "gaps")}",
  ]
  if not found.rejected.is_empty() {
    lines.push("Rejected   {records(found.rejected.size)} with a good checksum (--show rejected)")
  }

  lines
}

fn records(count: Int) -> Text { count.with_noun("record", "records") }

// How many of a cell's bytes are in each state.
type Cell { recovered: Int = 0, erased: Int = 0, damaged: Int = 0 }

// A single damaged or erased byte changes its cell, so no loss is too small to see.
fn Cell.symbol(self) -> Str {
  if @damaged > @recovered + @erased { return "X" }
  if @damaged > 0 { return "x" }
  if @erased == 0 { "=" } else if @recovered == 0 { "." } else { "-" }
}

fn picture(map: [Stretch], size: Size) -> List<Text> {
  cell_size = size.ceil_div(picture_cells)
  var cells = List.filled(size.ceil_div(cell_size), Cell {})
  for stretch in map {
    for i in stretch.start / cell_size..stretch.end.ceil_div(cell_size) {
      bytes = min(stretch.end, (i + 1) * cell_size) - max(stretch.start, i * cell_size)
      match stretch.state {
        :recovered => cells[i].recovered += bytes
        :erased => cells[i].erased += bytes
        :damaged => cells[i].damaged += bytes
      }
    }
  }

  var lines: List<Text> = [""]
  for first in 0..cells.size by picture_columns {
    row = cells[first..min(first + picture_columns, cells.size)]
    lines.push("{"{first * cell_size}".pad_start(9)}  {row.map(cell => cell.symbol()).join("")}")
  }

  lines.push("{indent}= recovered  . erased  - both  x some damage  X mostly damaged")
  lines
}
