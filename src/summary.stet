// What a person reads first: the totals, and a picture of where the losses are.
import ./cells { utc }
import ./legs { Legs }
import ./memory_map { State }
import ./runs { Run }
import ./salvage { Salvage }
import ./track { missing_between }

const indent = "           "
const picture_columns = 64
const picture_cells = 4 * picture_columns

pub fn summary(found: Salvage) -> Text {
  size = found.size
  cell_size = max(size.ceil_div(picture_cells), 1)
  cells = cells_of(found, cell_size)
  var lines = track_lines(found)
  lines.push("Memory     {size.with_noun("byte", "bytes")}")
  for state in State.all {
    bytes = cells.sum(cell => cell.bytes(state))
    lines.push("{indent}{bytes.with_commas().pad_start(size.with_commas().size)} {state.name}")
  }

  if size > 0 { lines.append(picture(cells, cell_size)) }
  lines.join("\n")
}

type Totals { count: Int, first_time: u32, last_time: u32, missing: Int = 0, gaps: Int = 0 }

fn Totals.add_missing(edit self, count: Int) {
  @missing += count
  @gaps += Int(count > 0)
}

fn chain_totals(track: [Run]) -> Totals {
  (first, last) = (track[0], track[track.size - 1])
  var totals = Totals {
    count: first.count,
    first_time: first.first_time,
    last_time: last.last_time,
  }

  for i in 1..track.size {
    totals.count += track[i].count
    totals.add_missing(missing_between(track[i - 1], track[i]))
  }

  totals
}

fn legs_totals(legs: Legs) -> Totals {
  rows = legs.rows
  var totals = Totals {
    count: rows.size,
    first_time: rows[0].time,
    last_time: rows[rows.size - 1].time,
  }

  for i in 0..rows.size {
    if legs.missing_before(i) is some(count) { totals.add_missing(count) }
  }

  totals
}

fn track_lines(found: Salvage) -> List<Text> {
  if found.track.is_empty() { return ["Recovered  no records"] }

  Totals { count, first_time, last_time, missing, gaps } = if found.legs is some(legs) {
    legs_totals(legs)
  } else {
    chain_totals(found.track)
  }

  var lines: List<Text> = [
    "Recovered  {records(count)}, from {utc(first_time)} to {utc(last_time)}",
  ]
  if found.legs is some(legs) { lines.push("Legs       {legs.firsts.size.with_commas()}") }
  lines.push("Missing    {records(missing)}, in {gaps.with_noun("gap", "gaps")}")
  if found.candidates > count {
    lines.push(
      "Rejected   {records(found.candidates - count)} with a good checksum (--show rejected)"
    )
    if found.legs is none {
      lines.push("Try        --legs, if the collar may have wrapped, rebooted or been reused")
    } else if found.legs?.cost != 0 {
      lines.push("Try        a lower --leg-cost, if a short leg may be missing")
    }
  }

  lines
}

fn records(count: Int) -> Text { count.with_noun("record", "records") }

// How many of a cell's bytes are in each state.
type Cell { recovered: Int = 0, erased: Int = 0, damaged: Int = 0 }

fn Cell.bytes(self, state: State) -> Int {
  match state {
    :recovered => @recovered
    :erased => @erased
    :damaged => @damaged
  }
}

// A single damaged or erased byte changes its cell, so no loss is too small to see.
fn Cell.symbol(self) -> Str {
  if @damaged > @recovered + @erased { return "X" }
  if @damaged > 0 { return "x" }
  if @erased == 0 { "=" } else if @recovered == 0 { "." } else { "-" }
}

fn cells_of(found: Salvage, cell_size: Size) -> List<Cell> {
  var cells = List.filled(found.size.ceil_div(cell_size), Cell {}), next: Size = 0
  for run in found.track {
    spread(run.start, run.end(), cell_size, edit next, (i, bytes) => {
      cells[i].recovered += bytes
    })
  }

  next = 0
  for span in found.erased {
    spread(span.start, span.end, cell_size, edit next, (i, bytes) => { cells[i].erased += bytes })
  }

  for i, edit cell in cells {
    cell.damaged = min(cell_size, found.size - i * cell_size) - cell.recovered - cell.erased
  }

  cells
}

// Shares some bytes among the cells from `cell` on, and leaves that at the last one to get any.
inline fn spread(start: Int, end: Int, cell_size: Size, edit cell: Size, add: fn(Size, Int)) {
  var from = start
  while end > (cell + 1) * cell_size {
    cell += 1
    if from < cell * cell_size {
      add(cell - 1, cell * cell_size - from)
      from = cell * cell_size
    }
  }

  add(cell, end - from)
}

fn picture(cells: [Cell], cell_size: Size) -> List<Text> {
  last_offset = (cells.size - 1).round_down(picture_columns) * cell_size
  width = max(indent.size, "{last_offset}  ".size)
  var lines: List<Text> = [""]
  for first in 0..cells.size by picture_columns {
    row = cells[first..min(first + picture_columns, cells.size)]
    lines.push("{first * cell_size}  ".pad_start(width) + row.map(cell => cell.symbol()).join(""))
  }

  lines.push(" ".repeat(width) + "= recovered  . erased  - both  x some damage  X mostly damaged")
  lines
}
