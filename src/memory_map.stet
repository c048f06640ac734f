// Accounts for each byte of the memory.
part proofs/memory_map

import ./record { length_at }
import ./runs { Run, are_stored, lie_in_order, member_fits, run_fits, starts_of }
import ./scan { Span, are_apart, is_blank_at, is_in_span, lists_blanks, min_erased }

pub type State = recovered | erased | damaged

// The bytes from `start` up to, but not including, `end`.
pub data Stretch { start: Size, end: Size, state: State }

pub fn Stretch.size(self) -> Int { @end - @start }

// Whether the stretches hold each byte from `start` up to `end` exactly once, in order.
pub spec fn covers_once(map: [Stretch], start: Int, end: Int) -> Bool {
  if map.size == 0 { return start == end }
  map[0].start == start
    and map[map.size - 1].end == end
    and (every i in 0..map.size { map[i].start < map[i].end })
    and (every i in 1..map.size { map[i - 1].end == map[i].start })
}

// Whether the map has each byte from `start` up to `end` once, in the state that a plain scan
// gives.
pub spec fn is_map_of(memory: [u8], track: [Run], map: [Stretch], start: Int, end: Int) -> Bool {
  covers_once(map, start, end) and every stretch in map {
    every at in stretch.start..stretch.end { stretch.state == plain_state(memory, track, at) }
  }
}

pub spec fn plain_state(memory: [u8], track: [Run], at: Int) -> State {
  if is_in_track(track, at) {
    :recovered
  } else if is_erased(memory, track, at) {
    :erased
  } else {
    :damaged
  }
}

// Whether the map's states are those that these lists give.
pub spec fn matches_lists(map: [Stretch], track: [Run], erased: [Span]) -> Bool {
  every stretch in map {
    every at in stretch.start..stretch.end { stretch.state == listed_state(track, erased, at) }
  }
}

spec fn listed_state(track: [Run], erased: [Span], at: Int) -> State {
  if is_in_track(track, at) {
    :recovered
  } else if is_in_span(erased, at) {
    :erased
  } else {
    :damaged
  }
}

pub spec fn is_in_track(track: [Run], at: Int) -> Bool {
  any run in track { run.start <= at < run.start + run.size }
}

// A run has no bytes but its records', so those are just the bytes that the map calls recovered.
pub proof fn track_bytes_are_record_bytes(memory: [u8], track: [Run], at: Int) {
  require are_stored(memory, track)
  claim is_in_track(track, at)
    == any start in starts_of(memory, track) { start <= at < start + length_at(memory, start) }

  prove every run in track {
    (run.start <= at < run.end())
      == any start in run.starts(memory) { start <= at < start + length_at(memory, start) }
  } by {
    records_fill_the_run(memory, run, run.count, at)
  }
}

// Whether this byte is one of eight in a row that are 0xFF and outside the track, or of fewer that
// end the memory.
pub spec fn is_erased(memory: [u8], track: [Run], at: Int) -> Bool {
  opaque

  at < memory.size and any start in at - 7..at + 1 { is_erased_from(memory, track, start) }
}

spec fn is_erased_from(memory: [u8], track: [Run], start: Int) -> Bool {
  is_blank_at(memory, start) and every at in start..start + 8 { not is_in_track(track, at) }
}

// Whether the spans have just the memory's erased bytes.
pub spec fn lists_erased(memory: [u8], track: [Run], spans: [Span]) -> Bool {
  every at: Int { is_in_span(spans, at) == is_erased(memory, track, at) }
}

// Returns what's left of the blanks outside the track, where that's enough to count as erased.
pub fn erased_from(take blanks: List<Span>, track: [Run], size: Size) -> List<Span> {
  proved require are_apart(blanks) and lie_in_order(track)
  claim are_apart(result)
  claim every memory: List<u8> {
    if are_landmarks(memory, size, track, old blanks) { lists_erased(memory, track, result) }
  }

  spec all = blanks
  var next: Size = 0, kept: Size = 0
  for i in 0..blanks.size {
    invariant kept <= i
      and blanks.size == all.size
      and every j in i..all.size { blanks[j] == all[j] }
    invariant are_apart(blanks[..kept]) and every j in 0..kept { blanks[j].end <= all[i - 1].end }
    invariant next <= track.size
      and (next == 0 or (i > 0 and track[next - 1].start < all[i - 1].end))
    invariant every memory: List<u8> {
      if are_landmarks(memory, size, track, all) {
        lists_erased_of(memory, track, all[..i], blanks[..kept])
      }
    }

    // A blank can start in a record, but it stops at the next one's marker.
    end = blanks[i].end
    while next < track.size and track[next].start < end { next += 1 }

    spec before = blanks[..kept]
    start = max(blanks[i].start, track.get(next - 1)?.end() else 0)
    if end - start >= min_erased or (start < end and end == size) {
      blanks[kept] = Span { start, end }
      kept += 1
    }

    prove every memory: List<u8> {
      if are_landmarks(memory, size, track, all) {
        lists_erased_of(memory, track, all[..i + 1], blanks[..kept])
      }
    } by {
      blank_is_trimmed(memory, track, all, i, next, start, before, blanks[..kept])
    }
  }

  blanks.truncate(kept)

  blanks
}

pub spec fn are_landmarks(memory: [u8], size: Int, track: [Run], blanks: [Span]) -> Bool {
  opaque

  size == memory.size and are_stored(memory, track) and lists_blanks(memory, blanks, 0, size)
}

// Whether a section can start at this offset, since no run or erased stretch lies on both sides.
pub spec fn is_cut(track: [Run], erased: [Span], at: Int) -> Bool {
  (every run in track { not (run.start < at < run.end()) })
    and every span in erased { not (span.start < at < span.end) }
}

// Whether the sections lie end to end, and have all of the memory.
pub spec fn join_up(sections: [Span], size: Int) -> Bool {
  if sections.is_empty() { return size == 0 }
  sections[0].start == 0
    and sections[sections.size - 1].end == size
    and (every section in sections { section.start <= section.end })
    and (every i in 1..sections.size { sections[i - 1].end == sections[i].start })
}

// Whether each run and each erased stretch starts in the memory, and outside all the others.
pub spec fn start_at_cuts(size: Int, track: [Run], erased: [Span]) -> Bool {
  is_cut(track, erased, size)
    and (every run in track { run.start <= size and is_cut(track, erased, run.start) })
    and (every span in erased { span.start <= size and is_cut(track, erased, span.start) })
}

// Splits the memory between stretches, so that it can be mapped a section at a time. A section has
// about `step` runs and `step` erased stretches at most, apart from runs that touch.
pub fn sections_of(size: Size, track: [Run], erased: [Span], step: Size) -> List<Span> {
  require step > 0
  claim if start_at_cuts(size, track, erased) {
    join_up(result, size) and every section in result { is_cut(track, erased, section.start) }
  }

  var cuts: List<Size> = [0, size], next = step
  while next < track.size {
    is_boundary = track[next - 1].end() < track[next].start
    if is_boundary { cuts.push(track[next].start) }
    next += if is_boundary { step } else { 1 }
  }

  for i in step..erased.size by step {
    invariant are_cuts(cuts, size, track, erased)

    cuts.push(erased[i].start)
  }

  cuts.sort()
  cuts.dedup()
  prove are_cuts(cuts, size, track, erased)
  List.filled_by(cuts.size - 1, i => Span { start: cuts[i], end: cuts[i + 1] })
}

// Returns stretches that cover a section in order, with no two neighbors in the same state. It
// takes just the runs and the erased stretches that lie in the section.
pub fn map_section(section: Span, track: [Run], erased: [Span]) -> List<Stretch> {
  require section.start <= section.end
  require every i in 1..track.size { track[i - 1].end() <= track[i].start }
  require every run in track { section.start <= run.start and run.end() <= section.end }
  proved require are_apart(erased)
  claim covers_once(result, section.start, section.end)
  claim matches_lists(result, track, erased)

  var builder = Builder {
    from: section.start,
    track: proof_only(track),
    erased: proof_only(erased),
    done: section.start,
  }

  builder.stretches.reserve_exact(2 * (track.size + erased.size) + 1)
  for run in track {
    builder.add_loss(run.start, erased)
    builder.add(run.end(), :recovered)
  }

  builder.add_loss(section.end, erased)
  builder.stretches
}

type Builder {
  from: Size,
  track: ProofOnly<List<Run>>,
  erased: ProofOnly<List<Span>>,
  stretches: List<Stretch> = [],
  // The bytes before this offset are accounted for.
  done: Size,
  // The erased stretches before this one are in those bytes.
  next_erased: Size = 0,
}
  claim covers_once(@stretches, @from, @done) and matches_lists(@stretches, @track, @erased)
  claim @next_erased <= @erased.size and every i in 0..@next_erased { @erased[i].end <= @done }

// Accounts for the bytes up to `end`, none of which is in a recovered record.
inline fn Builder.add_loss(edit self, end: Size, erased: [Span]) {
  proved require @done <= end, every at in @done..end { not is_in_track(@track, at) }
  proved require erased == @erased and are_apart(erased)
  claim @done == end and @from == old @from and @track == old @track and @erased == old @erased

  while @next_erased < erased.size and erased[@next_erased].start < end {
    span = erased[@next_erased]
    if not (@done <= span.start <= span.end <= end) {
      panic("an erased stretch lies outside the track, and after the one before")
    }

    @add(span.start, :damaged)
    @add(span.end, :erased)
    @next_erased += 1
  }

  @add(end, :damaged)
}

// Gives this state to the bytes up to `end`, if there are any.
inline fn Builder.add(edit self, end: Size, state: State) {
  proved require @done <= end
  proved require every at in @done..end { state == listed_state(@track, @erased, at) }
  claim @next_erased == old @next_erased
  claim @done == end and @from == old @from and @track == old @track and @erased == old @erased

  if end == @done { return }
  if edit @stretches.last() is some(last) and last.state == state {
    last.end = end
  } else {
    @stretches.push(Stretch { start: @done, end, state })
  }

  @done = end
}
