part of runs

proof fn offsets_add_up(memory: [u8], start: Int, first: Int, more: Int) {
  require first >= 0, more >= 0
  decreases more
  claim offset_after(memory, start, first + more)
    == offset_after(memory, offset_after(memory, start, first), more)

  if more > 0 { offsets_add_up(memory, start, first, more - 1) }
}

proof fn runs_join(memory: [u8], earlier: Run, later: Run, joined: Run) {
  require earlier.is_stored(memory), later.is_stored(memory), continues(earlier, later)
  require joined.start == earlier.start, joined.sequence == earlier.sequence
  require joined.size == earlier.size + later.size, joined.count == earlier.count + later.count
  require joined.first_time == earlier.first_time, joined.last_time == later.last_time
  claim joined.is_stored(memory)
  claim joined.starts(memory) == earlier.starts(memory) + later.starts(memory)

  unfold earlier.is_stored(memory)
  unfold later.is_stored(memory)
  unfold joined.is_stored(memory)
  prove every i in earlier.count..joined.count + 1 {
    joined.start_of(memory, i) == later.start_of(memory, i - earlier.count)
  } by {
    offsets_add_up(memory, earlier.start, earlier.count, i - earlier.count)
  }
}

proof fn rest_is_stored(memory: [u8], run: Run, rest: Run) {
  spec skipped = rest.sequence - run.sequence

  require run.is_stored(memory), skipped >= 0, rest.count == run.count - skipped
  require rest.start == run.start_of(memory, skipped), rest.end() == run.end()
  require rest.first_time == time_at(memory, rest.start), rest.last_time == run.last_time

  claim rest.is_stored(memory)

  unfold run.is_stored(memory)
  unfold rest.is_stored(memory)
  prove every i in 0..rest.count + 1 {
    rest.start_of(memory, i) == run.start_of(memory, skipped + i)
  } by {
    offsets_add_up(memory, run.start, skipped, i)
  }
}
