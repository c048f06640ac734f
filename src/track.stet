// Chooses the records that make up the track, by settling each contest that a draft leaves open.
import ./draft { Contest }
import ./piece { PieceSize }
import ./record { Record }
import ./runs { Run, add_run, can_follow }
import ./search

// How many records the collar wrote between two neighbors in the track.
pub fn missing_between(earlier: Run, later: Run) -> Int {
  later.sequence - earlier.last_sequence() - 1
}

// Each run is wholly before each later one, and has lower numbers, and each step in number
// takes at least a second.
pub spec fn goes_forward(track: [Run]) -> Bool {
  every j in 0..track.size {
    every i in 0..j {
      track[i].start + track[i].size <= track[j].start
        and track[i].sequence + track[i].count <= track[j].sequence
        and track[j].sequence - (track[i].sequence + track[i].count - 1)
          <= track[j].first_time - track[i].last_time
    }
  }
}

// What replaces the draft's records between two anchors.
pub data Correction { before: Record?, between: List<Run>, after: Record? }

// Searches a contest's records for the best chain, and returns none if that's the draft's own.
pub fn settle<E>(
  chain: [Run],
  contest: Contest,
  piece_size: PieceSize,
  records_of: fn(Run) -> List<Record> fails E,
) -> Correction? {
  drafted = contest.runs_in(chain)
  var candidates = List<Record>()
  in_order(drafted, contest.strays, run => { candidates.append(records_of(run)) })

  before = contest.before.map(anchor => candidates[anchor.member])
  after = contest.after.map(
    anchor => candidates[candidates.size - chain[anchor.run].count + anchor.member]
  )
  candidates.retain(record => lies_between(before, record, after))

  // The anchors are in the search, since a step from or to one may be unbroken.
  if before is some(anchor) { candidates.insert(0, anchor) }
  if after is some(anchor) { candidates.push(anchor) }
  best = search.best_chain(candidates)
  between = best[Int(before is not none)..best.size - Int(after is not none)]
  if not between.any(index => may_be_in(contest.strays, candidates[index])) { return none }

  var runs = List<Run>()
  for index in between {
    record = candidates[index]
    add_run(edit runs, Run.of(record), record.start - record.start % piece_size)
  }

  Correction { before, between: runs, after }
}

// Visits the runs of both lists in the order of the memory.
fn in_order<E>(chain: [Run], strays: [Run], visit: fn(Run) fails E) {
  var next: Size = 0
  for stray in strays {
    while next < chain.size and chain[next].start < stray.start {
      visit(chain[next])
      next += 1
    }

    visit(stray)
  }

  for run in chain[next..] { visit(run) }
}

fn lies_between(before: Record?, record: Record, after: Record?) -> Bool {
  (before is not some(earlier) or can_follow(Run.of(earlier), Run.of(record)))
    and (after is not some(later) or can_follow(Run.of(record), Run.of(later)))
}

// Whether a candidate is one of these runs' records, or else starts within the last record of one.
fn may_be_in(runs: [Run], record: Record) -> Bool {
  next = runs.partition_point(run => run.start <= record.start)
  next > 0 and record.start < runs[next - 1].end()
}

// The search only proposes a chain. Each step from run to run is checked here, so a bug in the
// search can't give a track whose records overlap or go backward.
pub fn finish_track(take chain: List<Run>, corrections: [Correction]) -> List<Run> {
  claim goes_forward(result)

  track = if corrections.is_empty() { chain } else { corrected(chain, corrections) }
  for i in 1..track.size {
    if not can_follow(track[i - 1], track[i]) {
      panic("the search proposed records that don't form a chain")
    }
  }

  track
}

fn corrected(take chain: List<Run>, corrections: [Correction]) -> List<Run> {
  var track = List<Run>(), next: Size = 0
  track.reserve_exact(chain.size + corrections.sum(correction => correction.between.size + 1))
  for correction in corrections {
    if correction.before is some(anchor) {
      run = run_with(chain, next, anchor)
      track.extend(chain[next..run])
      track.push(chain[run].up_to(anchor))
    }

    track.extend(correction.between)
    anchor = correction.after else return track
    next = run_with(chain, next, anchor)
    chain[next] = chain[next].from(anchor)
  }

  track.extend(chain[next..])
  track
}

// The index of the run that has this record, which is `from` or later.
fn run_with(chain: [Run], from: Size, record: Record) -> Size {
  from + chain[from..].partition_point(run => run.end() <= record.start)
}

pub type Reason = overlap | out_of_order

// A record that passes its checksum, but isn't in the track.
pub data Rejected { record: Record, reason: Reason }

// The lists are in the order of the memory, and `recovered` has those of the candidates that are in
// the track.
pub fn rejected_from(candidates: [Record], recovered: [Record], track: [Run]) -> List<Rejected> {
  var rejected = List<Rejected>(), next: Size = 0
  for record in candidates {
    if next < recovered.size and recovered[next].start == record.start {
      next += 1
      continue
    }

    nearest = track.get(track.partition_point(run => run.end() <= record.start))
    overlaps = nearest is some(run) and run.start < record.end()
    rejected.push(Rejected { record, reason: if overlaps { :overlap } else { :out_of_order } })
  }

  rejected
}
