// Makes a quick guess at the best chain, and finds the few places where the guess might be wrong.
//
// A chain that leaves out some of the draft's records has to make up for them with strays that lie
// between the same two neighbors, or it would be shorter than the draft. So a record of the draft
// is in every best chain unless some window of the candidates around it holds as many strays as
// records of the draft. Such safe records split the search into small contests. That's so of any
// chain, so a poor guess costs time but never changes the answer.
import ./runs { Run, are_among, can_follow, goes_forward }

// Every candidate is in one of the two lists, and both are in the order of the memory.
pub data Draft { chain: List<Run>, strays: List<Run> }

// The runs are in the order of the memory, and no candidate starts between two records of a run.
pub fn Draft.of(take runs: List<Run>) -> Draft {
  claim are_among(result.chain, old runs) and are_among(result.strays, old runs)
  claim result.chain.is_empty() == (old runs).is_empty()
  claim if goes_forward(old runs) { result.chain == old runs and result.strays.is_empty() }

  var strays = List<Run>(), kept: Size = 0, next: Size = 0
  while next < runs.size {
    invariant are_among(runs, old runs) and are_among(strays, old runs)
    invariant if goes_forward(old runs) { kept == next and runs == old runs and strays.is_empty() }

    if kept == 0 or can_follow(runs[kept - 1], runs[next]) {
      runs[kept] = runs[next]
      kept += 1
      next += 1
      continue
    }

    match cheaper_side(runs[..kept], runs[next..]) {
      :drop(count) => {
        strays.extend(runs[kept - count..kept])
        kept -= count
      }
      :skip(count) => {
        strays.extend(runs[next..next + count])
        next += count
      }
    }
  }

  runs.truncate(kept)
  if kept < strays.size { runs.shrink_to_fit() }
  if not strays.is_sorted_by(run => run.start) { strays.sort_by_int(run => run.start) }
  Draft { chain: runs, strays }
}

// How many runs to drop from the chain's end, or to skip of those that are coming.
type Retreat = drop(Size) | skip(Size)

// Backs away from a conflict on both sides, evenly by records, and blames the side that ends it.
fn cheaper_side(chain: [Run], coming: [Run]) -> Retreat {
  var kept = chain.size, next: Size = 0, dropped = 0, skipped = 0
  loop {
    if dropped + chain[kept - 1].count < skipped + coming[next].count {
      kept -= 1
      dropped += chain[kept].count
      if kept == 0 or can_follow(chain[kept - 1], coming[next]) { return :drop(chain.size - kept) }
    } else {
      skipped += coming[next].count
      next += 1
      if next == coming.size or can_follow(chain[kept - 1], coming[next]) { return :skip(next) }
    }
  }
}

// A record of the draft's chain that's in every best chain, by its run and its place in that.
pub data Anchor { run: Size, member: Size }

// The strays between two anchors that could join both. There's no anchor beyond the chain's ends.
pub data Contest { before: Anchor?, strays: List<Run>, after: Anchor? }

// The runs of the chain from one anchor's to the other's.
pub fn Contest.runs_in(self, chain: [Run]) -> [Run] {
  chain[(@before?.run else 0)..(@after?.run else (chain.size - 1)) + 1]
}

// How many of a contest's runs of each kind have been passed.
pub data Progress { drafted: Size = 0, strays: Size = 0 }

// Steps through those runs and the strays, in the order of the memory.
pub inline fn Contest.next_run(self, chain: [Run], edit passed: Progress) -> Run? {
  claim if result is some(run) { chain.has(run) or @strays.has(run) }

  stray = @strays.get(passed.strays)
  if @runs_in(chain).get(passed.drafted) is some(run)
      and (stray is not some(rival) or run.start < rival.start) {
    passed.drafted += 1
    return run
  }

  passed.strays += Int(stray is not none)
  stray
}

// Outside these contests, the draft's chain is the best one. They're in the order of the memory.
pub fn find_contests(chain: [Run], take strays: List<Run>) -> List<Contest> {
  claim every contest in result { are_among(contest.strays, old strays) }
  claim if (old strays).is_empty() { result.is_empty() }

  loop {
    invariant are_among(strays, old strays)

    contests = contests_among(chain, strays)

    // Strays that were ruled out can't help the others, so those may now have closer anchors.
    is_worth_another_look = 2 * contests.sum(contest => contest.strays.size) <= strays.size
      and contests.any(contest => contest.runs_in(chain).size > few_runs)
    if not is_worth_another_look { return contests }
    strays = contests.flat_map(contest => contest.strays)
  }
}

const few_runs = 16

// The chain's records from `from` up to `to`, counting from its first. It may pass either end.
type Reach { from: Int, to: Int }

// Each record of a stray can stand in for one of the chain's on either side, and those that another
// stray has reached push it further.
fn reaches(chain: [Run], strays: [Run]) -> List<Reach> {
  var found = List<Reach>(), next: Size = 0, passed = 0, to = 0
  found.reserve_exact(strays.size)
  for stray in strays {
    while next < chain.size and chain[next].start < stray.start {
      passed += chain[next].count
      next += 1
    }

    to = max(to, passed) + stray.count
    found.push(Reach { from: passed, to })
  }

  var from = passed
  for i in reverse 0..strays.size {
    from = min(from, found[i].from) - strays[i].count
    found[i].from = from
  }

  found
}

fn contests_among(chain: [Run], strays: [Run]) -> List<Contest> {
  claim every contest in result { are_among(contest.strays, strays) }
  claim if strays.is_empty() { result.is_empty() }

  reach = reaches(chain, strays)
  var contests = List<Contest>(), cursor = Cursor {}, first: Size = 0
  for last in 0..strays.size {
    if last + 1 < strays.size and reach[last + 1].from <= reach[last].to { continue }

    before = cursor.anchor_at(chain, reach[first].from - 1)
    after = cursor.anchor_at(chain, reach[last].to)
    var rivals = List<Run>()
    for stray in strays[first..last + 1] {
      if may_join(stray, chain, before, after) { rivals.push(stray) }
    }

    if not rivals.is_empty() { contests.push(Contest { before, strays: rivals, after }) }
    first = last + 1
  }

  contests
}

// A run of the chain, and how many records come before it.
type Cursor { run: Size = 0, passed: Int = 0 }

// Finds the chain's record with this index, if there is one. Indexes are asked for in rising order.
fn Cursor.anchor_at(edit self, chain: [Run], index: Int) -> Anchor? {
  if index < 0 { return none }
  while @run < chain.size and @passed + chain[@run].count <= index {
    @passed += chain[@run].count
    @run += 1
  }

  if @run < chain.size { Anchor { run: @run, member: index - @passed } } else { none }
}

// This is false only if none of the stray's records can lie between the anchors. An anchor's own
// time isn't at hand, but its slack is between those of its run's ends.
fn may_join(stray: Run, chain: [Run], before: Anchor?, after: Anchor?) -> Bool {
  if before is some(anchor) {
    run = chain[anchor.run]
    if stray.last_sequence() <= run.sequence + anchor.member { return false }
    if stray.last_slack() < run.first_slack() { return false }
  }

  if after is some(anchor) {
    run = chain[anchor.run]
    if stray.sequence >= run.sequence + anchor.member { return false }
    if stray.first_slack() > run.last_slack() { return false }
  }

  true
}
