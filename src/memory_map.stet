// Accounts for each byte of the memory.
part proofs/memory_map

import ./runs { Run, are_stored, goes_forward, run_fits }
import ./scan { Span, are_apart, is_blank_at, is_in_span, lists_blanks, min_erased }

pub type State = recovered | erased | damaged

// The bytes from `start` up to, but not including, `end`.
pub data Stretch { start: Size, end: Size, state: State }

pub fn Stretch.size(self) -> Int { @end - @start }

// Whether the stretches hold each byte from `start` up to `end` exactly once, in order.
pub spec fn covers_once(map: [Stretch], start: Int, end: Int) -> Bool {
  if map.size == 0 { return start == end }
  map[0].start == start
    and map[map.size - 1].end == end
    and (every i in 0..map.size { map[i].start < map[i].end })
    and (every i in 1..map.size { map[i - 1].end == map[i].start })
}

// Whether the bytes that the map calls recovered are just those of the track's records.
pub spec fn matches_track(map: [Stretch], track: [Run]) -> Bool {
  every stretch in map {
    every at in stretch.start..stretch.end {
      (stretch.state == :recovered) == is_in_track(track, at)
    }
  }
}

pub spec fn is_in_track(track: [Run], at: Int) -> Bool {
  any run in track { run.start <= at < run.start + run.size }
}

// Whether this byte is one of eight in a row that are 0xFF and outside the track, or of fewer that
// end the memory.
pub spec fn is_erased(memory: [u8], track: [Run], at: Int) -> Bool {
  opaque

  at < memory.size and any start in at - 7..at + 1 { is_erased_from(memory, track, start) }
}

spec fn is_erased_from(memory: [u8], track: [Run], start: Int) -> Bool {
  is_blank_at(memory, start) and every at in start..start + 8 { not is_in_track(track, at) }
}

// Whether the spans have just the memory's erased bytes.
pub spec fn lists_erased(memory: [u8], track: [Run], spans: [Span]) -> Bool {
  every at: Int { is_in_span(spans, at) == is_erased(memory, track, at) }
}

// Returns what's left of the blanks outside the track, where that's enough to count as erased.
pub fn erased_from(take blanks: List<Span>, track: [Run], size: Size) -> List<Span> {
  proved require are_apart(blanks) and goes_forward(track)
  claim are_apart(result)
  claim every memory: List<u8> {
    if are_landmarks(memory, size, track, old blanks) { lists_erased(memory, track, result) }
  }

  spec all = blanks
  var next: Size = 0, kept: Size = 0
  for i in 0..blanks.size {
    invariant kept <= i
      and blanks.size == all.size
      and every j in i..all.size { blanks[j] == all[j] }
    invariant are_apart(blanks[..kept]) and every j in 0..kept { blanks[j].end <= all[i - 1].end }
    invariant next <= track.size
      and (next == 0 or (i > 0 and track[next - 1].start < all[i - 1].end))
    invariant every memory: List<u8> {
      if are_landmarks(memory, size, track, all) {
        lists_erased_of(memory, track, all[..i], blanks[..kept])
      }
    }

    // A blank can start in a record, but it stops at the next one's marker.
    end = blanks[i].end
    while next < track.size and track[next].start < end {
      invariant next == 0 or track[next - 1].start < end

      next += 1
    }

    spec before = blanks[..kept]
    start = max(blanks[i].start, track.get(next - 1)?.end() else 0)
    if end - start >= min_erased or (start < end and end == size) {
      blanks[kept] = Span { start, end }
      kept += 1
    }

    prove every memory: List<u8> {
      if are_landmarks(memory, size, track, all) {
        lists_erased_of(memory, track, all[..i + 1], blanks[..kept])
      }
    } by {
      blank_is_trimmed(memory, track, all, i, next, start, before, blanks[..kept])
    }
  }

  blanks.truncate(kept)
  prove every memory: List<u8> {
    if are_landmarks(memory, size, track, all) { lists_erased(memory, track, blanks) }
  } by {
    erased_bytes_are_blank(memory, track, all, blanks)
  }

  blanks
}

pub spec fn are_landmarks(memory: [u8], size: Int, track: [Run], blanks: [Span]) -> Bool {
  opaque

  size == memory.size and are_stored(memory, track) and lists_blanks(memory, blanks, 0, size)
}

// Splits the memory between stretches, so that it can be mapped a section at a time. A section has
// about `step` runs and `step` erased stretches at most, apart from runs that touch.
pub fn sections_of(size: Size, track: [Run], erased: [Span], step: Size) -> List<Span> {
  require step > 0

  var cuts: List<Size> = [0, size], next = step
  while next < track.size {
    is_boundary = track[next - 1].end() < track[next].start
    if is_boundary { cuts.push(track[next].start) }
    next += if is_boundary { step } else { 1 }
  }

  for i in step..erased.size by step { cuts.push(erased[i].start) }
  cuts.sort()
  cuts.dedup()
  List.filled_by(cuts.size - 1, i => Span { start: cuts[i], end: cuts[i + 1] })
}

// Returns stretches that cover a section in order, with no two neighbors in the same state. It
// takes just the runs and the erased stretches that lie in the section.
pub fn map_section(section: Span, track: [Run], erased: [Span]) -> List<Stretch> {
  require section.start <= section.end
  require every i in 1..track.size { track[i - 1].end() <= track[i].start }
  require every run in track { section.start <= run.start and run.end() <= section.end }
  claim covers_once(result, section.start, section.end)
  claim matches_track(result, track)

  var builder = Builder { from: section.start, track: proof_only(track), done: section.start }
  builder.stretches.reserve_exact(2 * (track.size + erased.size) + 1)
  for run in track {
    builder.add_loss(run.start, erased)
    builder.add(run.end(), :recovered)
  }

  builder.add_loss(section.end, erased)
  builder.stretches
}

type Builder {
  from: Size,
  track: ProofOnly<List<Run>>,
  stretches: List<Stretch> = [],
  // The bytes before this offset are accounted for.
  done: Size,
  // The erased stretches before this one are in those bytes.
  next_erased: Size = 0,
}
  claim covers_once(@stretches, @from, @done) and matches_track(@stretches, @track)

// Accounts for the bytes up to `end`, none of which is in a recovered record.
inline fn Builder.add_loss(edit self, end: Size, erased: [Span]) {
  proved require @done <= end, every at in @done..end { not is_in_track(@track, at) }
  claim @done == end and @from == old @from and @track == old @track

  while @next_erased < erased.size and erased[@next_erased].start < end {
    span = erased[@next_erased]
    if not (@done <= span.start <= span.end <= end) {
      panic("an erased stretch lies outside the track, and after the one before")
    }

    @add(span.start, :damaged)
    @add(span.end, :erased)
    @next_erased += 1
  }

  @add(end, :damaged)
}

// Gives this state to the bytes up to `end`, if there are any.
inline fn Builder.add(edit self, end: Size, state: State) {
  proved require @done <= end
  proved require every at in @done..end { (state == :recovered) == is_in_track(@track, at) }
  claim @done == end and @from == old @from and @track == old @track

  if end == @done { return }
  if edit @stretches.last() is some(last) and last.state == state {
    last.end = end
  } else {
    @stretches.push(Stretch { start: @done, end, state })
  }

  @done = end
}
