// Accounts for each byte of the memory.
import ./runs { Run }
import ./scan { Span, min_erased }

pub type State = recovered | erased | damaged

// The bytes from `start` up to, but not including, `end`.
pub data Stretch { start: Size, end: Size, state: State }

pub fn Stretch.size(self) -> Int { @end - @start }

// Whether the stretches hold each byte from 0 up to `size` exactly once, in order.
pub spec fn covers_once(map: [Stretch], size: Int) -> Bool {
  if map.size == 0 { return size == 0 }
  map[0].start == 0
    and map[map.size - 1].end == size
    and (every i in 0..map.size { map[i].start < map[i].end })
    and (every i in 1..map.size { map[i - 1].end == map[i].start })
}

// Whether the bytes that the map calls recovered are just those of the track's records.
pub spec fn matches_track(map: [Stretch], track: [Run]) -> Bool {
  every stretch in map {
    every at in stretch.start..stretch.end {
      (stretch.state == :recovered) == is_in_track(track, at)
    }
  }
}

spec fn is_in_track(track: [Run], at: Int) -> Bool {
  any run in track { run.start <= at < run.start + run.size }
}

// Returns stretches that cover the memory in order, with no two neighbors in the same state.
pub fn map_memory(size: Size, track: [Run], blanks: [Span]) -> List<Stretch> {
  require every i in 1..track.size { track[i - 1].end() <= track[i].start }
  require every run in track { run.end() <= size }
  tested claim covers_once(result, size)
  tested claim matches_track(result, track)

  var builder = Builder { size, track: proof_only(track) }
  for run in track {
    builder.add_loss(run.start, blanks)
    builder.add(run.end(), :recovered)
  }

  builder.add_loss(size, blanks)
  builder.stretches
}

type Builder {
  size: Size,
  track: ProofOnly<List<Run>>,
  stretches: List<Stretch> = [],
  // The bytes before this offset are accounted for.
  done: Size = 0,
  // The blanks before this one end in those bytes.
  next_blank: Size = 0,
}
  claim covers_once(@stretches, @done) and matches_track(@stretches, @track)

// Accounts for the bytes up to `end`, none of which is in a recovered record.
fn Builder.add_loss(edit self, end: Size, blanks: [Span]) {
  proved require @done <= end, every at in @done..end { not is_in_track(@track, at) }
  claim @done == end and @size == old @size and @track == old @track

  while @next_blank < blanks.size and blanks[@next_blank].start < end {
    blank = blanks[@next_blank]
    if blank.end > end {
      panic("a run of 0xFF stops at a record's marker, or at the memory's end")
    }

    // The part of a blank that lies in the record before this loss doesn't count.
    from = max(blank.start, @done)
    if blank.end - from >= min_erased or (from < blank.end and blank.end == @size) {
      @add(from, :damaged)
      @add(blank.end, :erased)
    }

    @next_blank += 1
  }

  @add(end, :damaged)
}

// Gives this state to the bytes up to `end`, if there are any.
fn Builder.add(edit self, end: Size, state: State) {
  proved require @done <= end
  proved require every at in @done..end { (state == :recovered) == is_in_track(@track, at) }
  claim @done == end and @size == old @size and @track == old @track

  if end == @done { return }
  if edit @stretches.last() is some(last) and last.state == state {
    last.end = end
  } else {
    @stretches.push(Stretch { start: @done, end, state })
  }

  @done = end
}
