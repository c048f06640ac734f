part of memory_map

// Whether `spans` has just those of the blanks' bytes that are erased.
spec fn lists_erased_of(memory: [u8], track: [Run], blanks: [Span], spans: [Span]) -> Bool {
  every at: Int {
    is_in_span(spans, at) == (is_in_span(blanks, at) and is_erased(memory, track, at))
  }
}

// Eight bytes of 0xFF that reach into a blank are wholly in it, since the blanks are apart.
proof fn window_is_in_its_blank(memory: [u8], blanks: [Span], i: Int, start: Int, at: Int) {
  require are_apart(blanks), lists_blanks(memory, blanks, 0, memory.size), 0 <= i < blanks.size
  require is_blank_at(memory, start), start <= at < min(start + 8, memory.size)
  require blanks[i].start <= at < blanks[i].end
  claim blanks[i].start <= start and min(start + 8, memory.size) <= blanks[i].end

  prove not is_in_span(blanks, blanks[i].start - 1) and not is_in_span(blanks, blanks[i].end)
}

// What's erased of a blank is the part after the last run that starts before its end, if that's
// long enough.
proof fn erased_part_of_blank(
  memory: [u8],
  track: [Run],
  blanks: [Span],
  i: Int,
  next: Int,
  start: Int,
  at: Int,
) {
  require are_landmarks(memory, memory.size, track, blanks), are_apart(blanks), lie_in_order(track)
  require 0 <= i < blanks.size, 0 <= next <= track.size

  spec end = blanks[i].end

  require next == 0 or track[next - 1].start < end, next == track.size or track[next].start >= end
  require start == max(blanks[i].start, if next == 0 { 0 } else { track[next - 1].end() })
  require blanks[i].start <= at < end

  claim is_erased(memory, track, at) == (start <= at and (end - start >= 8 or end == memory.size))

  prove every p in blanks[i].start..end { p < memory.size and memory[p] == 0xff }

  if next > 0 { run_fits(memory, track[next - 1]) }

  if start <= at and (end - start >= 8 or end == memory.size) {
    prove is_erased_from(memory, track, if end == memory.size { at } else { min(at, end - 8) })
  } else {
    prove every from in at - 7..at + 1 { not is_erased_from(memory, track, from) } by {
      window_is_in_its_blank(memory, blanks, i, from, at)
    }
  }
}

proof fn blank_is_trimmed(
  memory: [u8],
  track: [Run],
  blanks: [Span],
  i: Int,
  next: Int,
  start: Size,
  before: [Span],
  after: [Span],
) {
  require are_landmarks(memory, memory.size, track, blanks), are_apart(blanks), lie_in_order(track)
  require 0 <= i < blanks.size, 0 <= next <= track.size

  spec end = blanks[i].end

  require next == 0 or track[next - 1].start < end, next == track.size or track[next].start >= end
  require start == max(blanks[i].start, if next == 0 { 0 } else { track[next - 1].end() })
  require lists_erased_of(memory, track, blanks[..i], before)
  require after
    == if end - start >= 8 or (start < end and end == memory.size) {
      before + [Span { start, end }]
    } else {
      before
    }

  claim lists_erased_of(memory, track, blanks[..i + 1], after)

  prove every at in blanks[i].start..end {
    is_erased(memory, track, at) == (start <= at and (end - start >= 8 or end == memory.size))
  } by {
    erased_part_of_blank(memory, track, blanks, i, next, start, at)
  }
}

spec fn are_cuts(cuts: [Size], size: Size, track: [Run], erased: [Span]) -> Bool {
  cuts.has(0)
    and cuts.has(size)
    and (not start_at_cuts(size, track, erased)
      or every cut in cuts { cut <= size and is_cut(track, erased, cut) })
}

pub proof fn lists_start_at_cuts(memory: [u8], track: [Run], erased: [Span]) {
  require are_stored(memory, track), lie_in_order(track)
  require lists_erased(memory, track, erased), are_apart(erased)
  claim start_at_cuts(memory.size, track, erased)

  prove every run in track { run.start < run.end() <= memory.size } by { run_fits(memory, run) }

  prove every span in erased {
    is_in_span(erased, span.start) and is_in_span(erased, span.end - 1)
  }

  prove every run in track {
    is_in_track(track, run.start) and not is_in_span(erased, run.start)
  }
}

proof fn records_fill_the_run(memory: [u8], run: Run, count: Int, at: Int) {
  require run.is_stored(memory), 0 <= count <= run.count
  decreases count

  spec starts = run.starts(memory)
  claim run.start_of(memory, run.count) == run.end()
  claim (run.start <= at < run.start_of(memory, count))
    == any i in 0..count { starts[i] <= at < starts[i] + length_at(memory, starts[i]) }

  if count > 0 {
    records_fill_the_run(memory, run, count - 1, at)
    member_fits(memory, run, count - 1)
  }
}
