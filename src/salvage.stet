// The whole job, from a dump to its track and its map.
import cores
import ./draft { Draft, find_contests }
import ./dump { Dump, Fingerprint, Rereader }
import ./memory_map { Stretch, erased_from, map_section, sections_of }
import ./runs { Run, record_count }
import ./scan { Markers, Span, find_landmarks }
import ./survey { Survey, record_in, survey }
import ./track { Rejected, finish_track, goes_forward, rejected_from, settle }

// Every byte that's neither in the track nor erased is damaged.
pub data Salvage {
  size: Size,
  track: List<Run>,
  erased: List<Span>,
  // How many records pass their tests, in the track or not.
  candidates: Int,
  fingerprints: List<Fingerprint>,
}

const contests_per_job = 32

pub fn salvage(dump: Dump) -> Salvage {
  claim if succeeds { goes_forward(result.track) }

  Survey { runs, blanks, fingerprints } = survey(dump)
  candidates = record_count(runs)
  Draft { chain, strays } = Draft.of(runs)
  contests = find_contests(chain, strays)
  corrections = cores.map(contests.chunks(contests_per_job).list(), job => {
    var reader = Rereader.new(dump, fingerprints)
    job.filter_map(contest => settle(chain, contest, dump.piece_size, run => reader.records(run)))
  })

  track = finish_track(chain, corrections.flatten())
  erased = erased_from(blanks, track, dump.size)
  Salvage { size: dump.size, track, erased, candidates, fingerprints }
}

pub fn Salvage.map_sections(self, step: Size) -> List<Span> {
  sections_of(@size, @track, @erased, step)
}

// The index of the first run that starts at this offset or after it.
pub fn Salvage.run_from(self, offset: Int) -> Size {
  @track.partition_point(run => run.start < offset)
}

pub fn Salvage.map_of(self, section: Span) -> List<Stretch> {
  first = @erased.partition_point(span => span.start < section.start)
  last = @erased.partition_point(span => span.start < section.end)
  runs = @track[@run_from(section.start)..@run_from(section.end)]
  map_section(section, runs, @erased[first..last])
}

// Finds the rejected records that start in the piece which has this offset.
pub fn Salvage.rejected_near(self, offset: Size, edit reader: Rereader) -> List<Rejected> {
  reader.seek(offset)
  piece = reader.piece
  var markers = Markers.new(), blanks = List<Span>()
  find_landmarks(piece, edit markers, edit blanks)
  candidates = markers.offsets().filter_map(at => record_in(piece, at))
  runs = @track[@run_from(piece.base)..@run_from(piece.base + piece.size)]
  rejected_from(candidates, runs.flat_map(run => run.records(piece.held(), piece.base)), @track)
}
