// The whole job, from a dump to its track and its map.
import ./dump { Dump, Fingerprint }
import ./leg_choice { are_rows_of, choose_legs, share_no_byte }
import ./legs { LegCost, Legs }
import ./memory_map { erased_from, lists_erased }
import ./record { is_chain, is_record_at, record_starts }
import ./runs {
  Run, are_stored, chain_goes_forward, goes_forward, lie_in_order, lists_records, record_count,
  runs_before, runs_make_a_chain, starts_are_records, starts_of,
}
import ./scan { Span, are_apart }
import ./survey { Survey, survey }
import ./track { choose_track }

// Every byte that's neither in the track nor erased is damaged.
pub data Salvage {
  size: Size,
  // The recovered records, in the order of the memory.
  track: List<Run>,
  // The same records in order of time, if legs were asked for.
  legs: Legs? = none,
  erased: List<Span>,
  // How many records pass their tests, in the track or not.
  candidates: Int,
  fingerprints: List<Fingerprint>,
}

// Whether the records at these offsets can be the memory's track. It doesn't say that they're the
// best one.
pub spec fn is_track_of(memory: [u8], track: [Int]) -> Bool {
  whole_records = record_starts(memory, 0, memory.size)

  // Nothing is invented, and nothing is recovered that fails its checksum.
  (every start in track { is_record_at(memory, start) and whole_records.has(start) })
    // No two records overlap, and their numbers and times rise.
    and is_chain(memory, track)
    // If there's a whole record, one is recovered, and all are if none conflicts with another.
    and track.is_empty() == whole_records.is_empty()
    and (not is_chain(memory, whole_records) or track == whole_records)
}

// Whether the track's runs and the erased stretches are this memory's.
pub spec fn Salvage.is_of(self, memory: [u8]) -> Bool {
  @size == memory.size
    and are_stored(memory, @track)
    and lie_in_order(@track)
    and lists_erased(memory, @track, @erased)
    and are_apart(@erased)
}

// Gives its second reading to each piece of the dump that wouldn't get one otherwise. A table calls
// this before it prints, and says whether it will read the track's records. Legs were made from a
// second reading of those already.
pub fn Salvage.confirm(self, dump: Dump, will_read_track: Bool) {
  claim never uses files except [files.read]

  has_second_reading = will_read_track or @legs is not none
  dump.confirm_except(if has_second_reading { @track[..] } else { [] }, @fingerprints)
}

pub fn salvage(dump: Dump) -> Salvage {
  claim never uses files except [files.read]
  claim if succeeds { goes_forward(result.track) and are_apart(result.erased) }
  claim if succeeds { result.legs is none }
  claim every memory: List<u8> {
    if succeeds and dump.holds(memory) {
      result.is_of(memory)
        and is_track_of(memory, starts_of(memory, result.track))
        and result.candidates == record_starts(memory, 0, memory.size).size
    }
  }

  Survey { runs, blanks, fingerprints } = survey(dump)
  spec surveyed = runs
  candidates = record_count(runs)
  track = choose_track(runs, dump, fingerprints)
  prove every memory: List<u8> {
    if dump.holds(memory) { is_track_of(memory, starts_of(memory, track)) }
  } by {
    chosen_runs_are_a_track(memory, surveyed, track)
  }

  erased = erased_from(blanks, track, dump.size)
  Salvage { size: dump.size, track, erased, candidates, fingerprints }
}

proof fn chosen_runs_are_a_track(memory: [u8], runs: [Run], track: [Run]) {
  require lists_records(memory, runs, 0, memory.size),
    are_stored(memory, track),
    goes_forward(track)
  require track.is_empty() == runs.is_empty(), if goes_forward(runs) { track == runs }
  claim is_track_of(memory, starts_of(memory, track))

  starts_are_records(memory, runs)
  starts_are_records(memory, track)
  runs_make_a_chain(memory, track)
  if is_chain(memory, starts_of(memory, runs)) { chain_goes_forward(memory, runs) }
}

// Recovers several chains. Unlike `salvage`, it holds all of the candidates at once.
pub fn salvage_legs(dump: Dump, leg_cost: LegCost) -> Salvage {
  claim never uses files except [files.read]
  claim if succeeds { lie_in_order(result.track) and are_apart(result.erased) }
  claim if succeeds { result.legs is not none }
  claim every memory: List<u8> {
    if succeeds and dump.holds(memory) {
      result.is_of(memory)
        and result.legs is some(legs)
        and are_rows_of(memory, legs.rows, result.track)
        and share_no_byte(legs.rows)
        and result.candidates == record_starts(memory, 0, memory.size).size
    }
  }

  Survey { runs, blanks, fingerprints } = survey(dump)
  (legs, track) = choose_legs(dump.records(runs, fingerprints), leg_cost, dump.piece_size)
  erased = erased_from(blanks, track, dump.size)
  Salvage { size: dump.size, track, legs, erased, candidates: record_count(runs), fingerprints }
}

// The index of the first run that starts at this offset or after it.
pub fn Salvage.run_from(self, offset: Int) -> Size {
  claim result <= @track.size
  claim if lie_in_order(@track) { result == runs_before(@track, offset) }

  @track.partition_point(run => run.start < offset)
}
