// Chooses the records that make up the track, by settling each contest that a draft leaves open.
import cores
import ./draft { Contest, Draft, Progress, find_contests }
import ./dump { Dump, Fingerprint, Rereader }
import ./piece { PieceSize }
import ./ranges { split }
import ./record { Record, is_stored }
import ./runs { Run, add_run, are_stored, can_follow, goes_forward, record_count, starts_of }
import ./search/chain_by_halves { chain_by_halves }

// The runs are all of the memory's candidates, in order.
pub fn choose_track(take runs: List<Run>, dump: Dump, fingerprints: [Fingerprint]) -> List<Run> {
  claim if succeeds {
    goes_forward(result) and result.is_empty() == (old runs).is_empty()
  }

  claim if succeeds and goes_forward(old runs) { result == old runs }
  claim every memory: List<u8> {
    if succeeds and dump.holds(memory) and are_stored(memory, old runs) {
      are_stored(memory, result)
    }
  }

  Draft { chain, strays } = Draft.of(runs)
  corrections = settle_all(chain, find_contests(chain, strays), dump, fingerprints).flatten()
  finish_track(chain, corrections)
}

spec fn are_contests(memory: [u8], chain: [Run], contests: [Contest]) -> Bool {
  are_stored(memory, chain) and every contest in contests { are_stored(memory, contest.strays) }
}

pub const contests_per_job = 32

fn settle_all(
  chain: [Run],
  contests: [Contest],
  dump: Dump,
  fingerprints: [Fingerprint],
) -> List<List<Correction>> {
  claim if succeeds and contests.is_empty() { result.is_empty() }
  claim every memory: List<u8> {
    if succeeds and dump.holds(memory) and are_contests(memory, chain, contests) {
      every corrections in result { are_corrections(memory, chain, corrections) }
    }
  }

  jobs = split(contests.size, contests_per_job)
  cores.map(jobs, job => settle_each(chain, contests[job.first..job.end], dump, fingerprints))
}

fn settle_each(
  chain: [Run],
  contests: [Contest],
  dump: Dump,
  fingerprints: [Fingerprint],
) -> List<Correction> {
  claim every memory: List<u8> {
    if succeeds and dump.holds(memory) and are_contests(memory, chain, contests) {
      are_corrections(memory, chain, result)
    }
  }

  var corrections = List<Correction>(), reader = Rereader.new(dump, fingerprints)
  for contest in contests {
    invariant every memory: List<u8> {
      if dump.holds(memory) and are_contests(memory, chain, contests) {
        reader.is_of(memory) and are_corrections(memory, chain, corrections)
      }
    }

    entrants = read_entrants(chain, contest, edit reader)
    if settle(contest, entrants, dump.piece_size) is some(correction) {
      corrections.push(correction)
    }
  }

  corrections
}

fn read_entrants(chain: [Run], contest: Contest, edit reader: Rereader) -> Entrants {
  claim identical(reader.dump, old reader.dump)
  claim every memory: List<u8> {
    if succeeds
        and reader.dump.holds(memory)
        and (old reader).is_of(memory)
        and are_stored(memory, chain)
        and are_stored(memory, contest.strays) {
      reader.is_of(memory) and result.are_of(memory, chain)
    }
  }

  var entrants = Entrants {}, passed = Progress {}
  while contest.next_run(chain, edit passed) is some(run) {
    entrants.add(chain, contest, run, reader.records(run))
  }

  entrants
}

// How many records the collar wrote between two neighbors in the track.
pub fn missing_between(earlier: Run, later: Run) -> Int {
  later.sequence - earlier.last_sequence() - 1
}

// An anchor's record, and the index of its run in the draft's chain.
data Cut { run: Size, record: Record }

spec fn is_cut_of(memory: [u8], chain: [Run], cut: Cut?) -> Bool {
  cut is not some(at) or (at.run < chain.size and chain[at.run].has(memory, at.record))
}

// The records of a contest's runs, in the order of the memory.
data Entrants { before: Cut? = none, records: List<Record> = [], after: Cut? = none }

spec fn Entrants.are_of(self, memory: [u8], chain: [Run]) -> Bool {
  is_cut_of(memory, chain, @before)
    and is_cut_of(memory, chain, @after)
    and every record in @records { is_stored(memory, record) }
}

// Adds the records of the contest's next run.
fn Entrants.add(edit self, chain: [Run], contest: Contest, run: Run, records: [Record]) {
  claim every memory: List<u8> {
    if (old self).are_of(memory, chain) and run.is_made_of(memory, records) {
      @are_of(memory, chain)
    }
  }

  if contest.before is some(anchor) and chain[anchor.run] == run {
    @before = Cut { run: anchor.run, record: records[anchor.member] }
  }

  if contest.after is some(anchor) and chain[anchor.run] == run {
    @after = Cut { run: anchor.run, record: records[anchor.member] }
  }

  @records.extend(records)
}

// What replaces the draft's records between two anchors.
data Correction { before: Cut?, between: List<Run>, after: Cut? }

spec fn Correction.is_of(self, memory: [u8], chain: [Run]) -> Bool {
  opaque

  is_cut_of(memory, chain, @before)
    and are_stored(memory, @between)
    and is_cut_of(memory, chain, @after)
}

// Searches a contest's records for the best chain, and returns none if that's the draft's own.
fn settle(contest: Contest, take entrants: Entrants, piece_size: PieceSize) -> Correction? {
  claim every memory: List<u8> {
    every chain: List<Run> {
      if result is some(correction) and (old entrants).are_of(memory, chain) {
        correction.is_of(memory, chain)
      }
    }
  }

  (before, after) = (entrants.before, entrants.after)
  candidates = candidates_between(before?.record, take entrants.records, after?.record)
  best = chain_by_halves(candidates)
  between = best[Int(before is not none)..best.size - Int(after is not none)]
  if not between.any(index => may_be_in(contest.strays, candidates[index])) { return none }

  Correction { before, between: runs_at(candidates, between, piece_size), after }
}

// The anchors are in the search, since a step from or to one may be unbroken.
fn candidates_between(before: Record?, take records: List<Record>, after: Record?) -> List<Record> {
  claim every record in result {
    before == record or (old records).has(record) or after == record
  }

  records.retain(record => lies_between(before, record, after))
  if before is some(anchor) { records.insert(0, anchor) }
  if after is some(anchor) { records.push(anchor) }
  records
}

// Groups the candidates that have these indexes.
pub fn runs_at(candidates: [Record], indexes: [Size], piece_size: PieceSize) -> List<Run> {
  claim every memory: List<u8> {
    if every record in candidates { is_stored(memory, record) } {
      are_stored(memory, result)
        and starts_of(memory, result)
          == indexes.map(index => Int(candidates.get(index)?.start else 0))
    }
  }

  var runs = List<Run>()
  for index in indexes {
    record = candidates[index]
    add_run(edit runs, Run.of(record), record.start - record.start % piece_size)
  }

  runs
}

fn lies_between(before: Record?, record: Record, after: Record?) -> Bool {
  (before is not some(earlier) or can_follow(Run.of(earlier), Run.of(record)))
    and (after is not some(later) or can_follow(Run.of(record), Run.of(later)))
}

// Whether a candidate is one of these runs' records, or else starts within the last record of one.
fn may_be_in(runs: [Run], record: Record) -> Bool {
  next = runs.partition_point(run => run.start <= record.start)
  next > 0 and record.start < runs[next - 1].end()
}

// The search only proposes a chain. Each step from run to run is checked here, so a bug in the
// search can't give a track whose records overlap or go backward, or one that's worse than the
// draft.
fn finish_track(take chain: List<Run>, corrections: [Correction]) -> List<Run> {
  claim goes_forward(result)
  claim if corrections.is_empty() { result == old chain }
  claim result.sum(run => run.count) >= (old chain).sum(run => run.count)
  claim every memory: List<u8> {
    if are_stored(memory, old chain) and are_corrections(memory, old chain, corrections) {
      are_stored(memory, result)
    }
  }

  var track = chain
  if not corrections.is_empty() {
    drafted = record_count(track)
    track = corrected(track, corrections)
    if record_count(track) < drafted { panic("the search proposed fewer records than the draft") }
  }

  for i in 1..track.size {
    if not can_follow(track[i - 1], track[i]) {
      panic("the search proposed records that don't form a chain")
    }
  }

  track
}

spec fn are_corrections(memory: [u8], chain: [Run], corrections: [Correction]) -> Bool {
  every correction in corrections { correction.is_of(memory, chain) }
}

fn corrected(chain: [Run], corrections: [Correction]) -> List<Run> {
  claim every memory: List<u8> {
    if are_stored(memory, chain) and are_corrections(memory, chain, corrections) {
      are_stored(memory, result)
    }
  }

  var track = List<Run>(), from: Cut? = none
  track.reserve_exact(chain.size + corrections.sum(correction => correction.between.size + 1))
  for correction in corrections {
    invariant every memory: List<u8> {
      if are_stored(memory, chain) and are_corrections(memory, chain, corrections) {
        are_stored(memory, track) and is_cut_of(memory, chain, from)
      }
    }

    if correction.before is not none { add_drafted(edit track, chain, from, correction.before) }
    track.extend(correction.between)
    if correction.after is none { return track }
    from = correction.after
  }

  add_drafted(edit track, chain, from, none)
  track
}

// Adds the chain's records from one anchor to another, including both. None is the chain's own end.
fn add_drafted(edit track: List<Run>, chain: [Run], from: Cut?, to: Cut?) {
  claim every memory: List<u8> {
    if are_stored(memory, old track)
        and are_stored(memory, chain)
        and is_cut_of(memory, chain, from)
        and is_cut_of(memory, chain, to) {
      are_stored(memory, track)
    }
  }

  first = track.size
  track.extend(chain[(from?.run else 0)..(to?.run else (chain.size - 1)) + 1])
  edit added = track[first..]
  if to is some(cut) {
    added[added.size - 1] = added[added.size - 1].up_to(cut.record)
  }

  if from is some(cut) { added[0] = added[0].from(cut.record) }
}
