// Cuts a salvage's map into sections, which can be made side by side.
import ./memory_map {
  Stretch, covers_once, is_cut, is_in_track, is_map_of, join_up, lists_start_at_cuts, map_section,
  sections_of,
}
import ./runs { lie_in_order }
import ./salvage { Salvage }
import ./scan { Span, are_apart, is_in_span }

pub fn map_sections(found: Salvage, step: Size) -> List<Span> {
  claim every memory: List<u8> {
    if found.is_of(memory) {
      join_up(result, memory.size)
        and every section in result { is_cut(found.track, found.erased, section.start) }
    }
  } by {
    lists_start_at_cuts(memory, found.track, found.erased)
  }

  sections_of(found.size, found.track, found.erased, step)
}

pub fn map_of_section(found: Salvage, section: Span) -> List<Stretch> {
  proved require are_apart(found.erased)
  claim covers_once(result, section.start, section.end)
  claim every memory: List<u8> {
    if found.is_of(memory) and is_cut(found.track, found.erased, section.start) {
      is_map_of(memory, found.track, result, section.start, section.end)
    }
  }

  runs = found.track[found.run_from(section.start)..found.run_from(section.end)]
  erased =
    found.erased[spans_before(found.erased, section.start)..spans_before(found.erased, section.end)]
  prove if lie_in_order(found.track) and is_cut(found.track, found.erased, section.start) {
    every at in section.start..section.end {
      is_in_track(runs, at) == is_in_track(found.track, at)
        and is_in_span(erased, at) == is_in_span(found.erased, at)
    }
  }

  map_section(section, runs, erased)
}

// How many of the spans start before this offset.
fn spans_before(spans: [Span], offset: Int) -> Size {
  claim result <= spans.size
  claim if are_apart(spans) {
    every i in 0..spans.size { (i < result) == (spans[i].start < offset) }
  }

  spans.partition_point(span => span.start < offset)
}
