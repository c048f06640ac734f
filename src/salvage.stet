// The whole job, from the bytes of a memory to its track and its map. It uses no ports.
import ./draft { Draft }
import ./memory_map { Stretch, erased_from, map_section, sections_of }
import ./piece { PieceSize, max_piece_size }
import ./record { is_stored }
import ./runs { Run }
import ./scan { Span }
import ./survey { Survey, survey }
import ./track { Rejected, finish_track, goes_forward, rejected_from, settle }

// Every byte that's neither in the track nor erased is damaged.
pub data Salvage { size: Size, track: List<Run>, erased: List<Span>, rejected: List<Rejected> }

pub fn salvage(memory: [u8], piece_size: PieceSize = max_piece_size) -> Salvage {
  // Nothing is invented, and nothing is recovered that fails its checksum.
  tested claim result.track.all(run => run.records(memory, 0).all(each => is_stored(memory, each)))
  tested claim goes_forward(result.track)

  Survey { runs, blanks } = survey(memory, piece_size)
  candidates = runs.flat_map(run => run.records(memory, 0))
  draft = Draft.of(runs)
  corrections = draft.contests()
    .filter_map(contest => { settle(draft.chain, contest, run => run.records(memory, 0)) })

  track = finish_track(take draft.chain, corrections)
  erased = erased_from(blanks, track, memory.size)
  rejected = rejected_from(candidates, track.flat_map(run => run.records(memory, 0)))
  Salvage { size: memory.size, track, erased, rejected }
}

pub fn Salvage.map_sections(self, step: Size) -> List<Span> {
  sections_of(@size, @track, @erased, step)
}

// The index of the first run that starts at this offset or after it.
pub fn Salvage.run_from(self, offset: Int) -> Size {
  @track.partition_point(run => run.start < offset)
}

pub fn Salvage.map_of(self, section: Span) -> List<Stretch> {
  first = @erased.partition_point(span => span.start < section.start)
  last = @erased.partition_point(span => span.start < section.end)
  map_section(
    section,
    @track[@run_from(section.start)..@run_from(section.end)],
    @erased[first..last],
  )
}
