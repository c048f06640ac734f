// Chooses the records that make up the track.
import ./record { Record }
import ./runs { Run }
import ./search

// A collar writes forward through its memory, counts up, and takes at least a second for each
// record, including those that were lost.
pub fn can_follow(earlier: Record, later: Record) -> Bool {
  steps = Int(later.sequence) - earlier.sequence
  earlier.end() <= later.start and 1 <= steps <= Int(later.time) - earlier.time
}

// How many records the collar wrote between two neighbors in the track.
pub fn missing_between(earlier: Run, later: Run) -> Int {
  later.sequence - earlier.last_sequence() - 1
}

// Each record is wholly before each later one, and has a lower number and an earlier time.
pub spec fn goes_forward(track: [Record]) -> Bool {
  every j in 0..track.size {
    every i in 0..j {
      track[i].start + track[i].length <= track[j].start
        and track[i].sequence < track[j].sequence
        and track[i].time < track[j].time
    }
  }
}

// The search only proposes a chain. Each step is checked here, so a bug in the search can't give a
// track whose records overlap or go backward.
pub fn choose_track(candidates: [Record]) -> List<Record> {
  claim every record in result { candidates.has(record) }
  claim goes_forward(result)

  var track = List<Record>()
  for index in search.best_chain(candidates) {
    record = candidates[index]
    if track.last() is some(previous) and not can_follow(previous, record) {
      panic("the search proposed records that don't form a chain")
    }

    track.push(record)
  }

  track
}

pub type Reason = overlap | out_of_order

// A record that passes its checksum, but isn't in the track.
pub data Rejected { record: Record, reason: Reason }

// Both lists are in the order of the memory, and the track is a part of the candidates.
pub fn rejected_from(candidates: [Record], track: [Record]) -> List<Rejected> {
  var rejected = List<Rejected>(), next: Size = 0
  for record in candidates {
    if next < track.size and track[next].start == record.start {
      next += 1
      continue
    }

    overlaps = (next > 0 and record.start < track[next - 1].end())
      or (next < track.size and track[next].start < record.end())
    rejected.push(Rejected { record, reason: if overlaps { :overlap } else { :out_of_order } })
  }

  rejected
}
