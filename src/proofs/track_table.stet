part of track_table

// The number of the last record before one of the track's runs.
spec fn number_before(track: [Run], index: Int) -> Int? {
  if 0 < index <= track.size { track[index - 1].last_sequence() } else { none }
}

spec fn fixes_of(memory: [u8], runs: [Run]) -> [Fix] { fixes_in(memory, starts_of(memory, runs)) }

// The rows for a range of the track's runs.
spec fn runs_text(memory: [u8], track: [Run], first: Int, end: Int) -> [u8] {
  require 0 <= first <= end <= track.size

  track_text(fixes_of(memory, track[first..end]), number_before(track, first))
}

spec fn has_track(printed: Printed, memory: [u8], track: [Run]) -> Bool {
  opaque

  printed.text == runs_text(memory, track, 0, runs_before(track, printed.end))
}

spec fn are_track_rows(rows: Rows, memory: [u8], track: [Run]) -> Bool {
  opaque

  (first, end) = (runs_before(track, rows.part.start), runs_before(track, rows.part.end))
  are_stored(memory, track) and first <= end and rows.text == runs_text(memory, track, first, end)
}

proof fn runs_end_with_a_number(memory: [u8], track: [Run], first: Int, end: Int) {
  require are_stored(memory, track), 0 <= first <= end <= track.size
  claim last_number(fixes_of(memory, track[first..end]), number_before(track, first))
    == number_before(track, end)
}

proof fn run_texts_join(memory: [u8], track: [Run], first: Int, middle: Int, end: Int) {
  require are_stored(memory, track), 0 <= first <= middle <= end <= track.size
  claim runs_text(memory, track, first, end)
    == runs_text(memory, track, first, middle) + runs_text(memory, track, middle, end)

  (earlier, later) = (fixes_of(memory, track[first..middle]), fixes_of(memory, track[middle..end]))
  runs_end_with_a_number(memory, track, first, middle)
  track_texts_join(earlier, later, number_before(track, first))
}
