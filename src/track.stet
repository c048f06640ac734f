// Chooses the records that make up the track.
import ./record { Record }
import ./search

// A collar writes forward through its memory, counts up, and takes at least a second for each
// record, including those that were lost.
pub fn can_follow(earlier: Record, later: Record) -> Bool {
  steps = Int(later.sequence) - earlier.sequence
  earlier.end() <= later.start and 1 <= steps <= Int(later.time) - earlier.time
}

// How many records the collar wrote between two neighbors in the track.
pub fn missing_between(earlier: Record, later: Record) -> Int {
  Int(later.sequence) - earlier.sequence - 1
}

// The search only proposes a chain. Each step is checked here, so a bug in the search can't give a
// track whose records overlap or go backward.
pub fn choose_track(candidates: [Record]) -> List<Record> {
  var track = List<Record>()
  for index in search.best_chain(candidates) {
    record = candidates[index]
    if track.last() is some(previous) and not can_follow(previous, record) {
      panic("the search proposed records that don't form a chain")
    }

    track.push(record)
  }

  track
}
