// Accounts for each byte of the memory.
import ./record { Record }
import ./scan { Span, min_erased }

pub type State = recovered | erased | damaged

// The bytes from `start` up to, but not including, `end`.
pub data Stretch { start: Size, end: Size, state: State }

pub fn Stretch.size(self) -> Int { @end - @start }

// Returns stretches that cover the memory in order, with no two neighbors in the same state.
pub fn map_memory(size: Size, track: [Record], blank_runs: [Span]) -> List<Stretch> {
  var builder = Builder { size }
  for record in track {
    builder.add_loss(record.start, blank_runs)
    builder.add(record.end(), :recovered)
  }

  builder.add_loss(size, blank_runs)
  builder.stretches
}

type Builder {
  size: Size,
  stretches: List<Stretch> = [],
  // The bytes before this offset are accounted for.
  done: Size = 0,
  // The runs before this one end in those bytes.
  next_run: Size = 0,
}

// Accounts for the bytes up to `end`, none of which is in a recovered record.
fn Builder.add_loss(edit self, end: Size, blank_runs: [Span]) {
  while @next_run < blank_runs.size and blank_runs[@next_run].start < end {
    // A run may lie in a record's sensor readings or begin in its checksum. That part doesn't
    // count.
    run = blank_runs[@next_run]
    from = max(run.start, @done)
    to = min(run.end, end)
    if to - from >= min_erased or (from < to and to == @size) {
      @add(from, :damaged)
      @add(to, :erased)
    }

    if run.end > end { break }
    @next_run += 1
  }

  @add(end, :damaged)
}

// Gives this state to the bytes up to `end`, if there are any.
fn Builder.add(edit self, end: Size, state: State) {
  require @done <= end

  if end == @done { return }
  if edit @stretches.last() is some(last) and last.state == state {
    last.end = end
  } else {
    @stretches.push(Stretch { start: @done, end, state })
  }

  @done = end
}
