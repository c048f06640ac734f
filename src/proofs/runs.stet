part of runs

proof fn runs_join(memory: [u8], earlier: Run, later: Run, joined: Run) {
  require earlier.is_stored(memory), later.is_stored(memory), continues(earlier, later)
  require joined.start == earlier.start, joined.sequence == earlier.sequence
  require joined.size == earlier.size + later.size, joined.count == earlier.count + later.count
  require joined.first_time == earlier.first_time, joined.last_time == later.last_time
  claim joined.is_stored(memory)
  claim joined.starts(memory) == earlier.starts(memory) + later.starts(memory)

  prove every i in earlier.count..joined.count + 1 {
    joined.start_of(memory, i) == later.start_of(memory, i - earlier.count)
  }
}

proof fn rest_is_stored(memory: [u8], run: Run, rest: Run) {
  spec skipped = rest.sequence - run.sequence

  require run.is_stored(memory), skipped >= 0, rest.count == run.count - skipped
  require rest.start == run.start_of(memory, skipped), rest.end() == run.end()
  require rest.first_time == time_at(memory, rest.start), rest.last_time == run.last_time

  claim rest.is_stored(memory)

  prove every i in 0..rest.count + 1 {
    rest.start_of(memory, i) == run.start_of(memory, skipped + i)
  }
}

pub proof fn starts_are_records(memory: [u8], runs: [Run]) {
  require are_stored(memory, runs)
  decreases runs.size

  spec starts = starts_of(memory, runs)
  claim every start in starts { is_record_at(memory, start) }
  claim starts.is_empty() == runs.is_empty()
  claim if runs.last() is some(last) {
    starts[starts.size - 1] == last.start_of(memory, last.count - 1)
  }

  if runs.last() is some(last) { starts_are_records(memory, runs[..runs.size - 1]) }
}

proof fn members_follow(memory: [u8], run: Run, i: Int, j: Int) {
  require run.is_stored(memory), 0 <= i < j < run.count
  decreases j
  claim follows(memory, run.start_of(memory, i), run.start_of(memory, j))

  if i < j - 1 { members_follow(memory, run, i, j - 1) }
}

proof fn run_is_a_chain(memory: [u8], run: Run) {
  require run.is_stored(memory)
  claim is_chain(memory, run.starts(memory))
}

proof fn chains_join(memory: [u8], earlier: [Int], later: [Int]) {
  require earlier.size > 0, later.size > 0
  claim is_chain(memory, earlier + later)
    == (is_chain(memory, earlier)
      and follows(memory, earlier[earlier.size - 1], later[0])
      and is_chain(memory, later))
}

proof fn ends_decide_the_step(memory: [u8], earlier: Run, later: Run) {
  require earlier.is_stored(memory), later.is_stored(memory)
  claim can_follow(earlier, later)
    == follows(memory, earlier.start_of(memory, earlier.count - 1), later.start)

  prove later.start_of(memory, 0) == later.start
}

// The last step of a chain of runs is a step from one record to the next.
proof fn chain_grows_by_a_run(memory: [u8], runs: [Run]) {
  require are_stored(memory, runs), runs.size >= 2

  spec before = runs[..runs.size - 1]
  claim is_chain(memory, starts_of(memory, runs))
    == (is_chain(memory, starts_of(memory, before))
      and can_follow(runs[runs.size - 2], runs[runs.size - 1]))

  last = runs[runs.size - 1]
  starts_are_records(memory, before)
  run_is_a_chain(memory, last)
  ends_decide_the_step(memory, runs[runs.size - 2], last)
  chains_join(memory, starts_of(memory, before), last.starts(memory))
}

pub proof fn runs_make_a_chain(memory: [u8], runs: [Run]) {
  require are_stored(memory, runs), goes_forward(runs)
  decreases runs.size
  claim is_chain(memory, starts_of(memory, runs))

  if runs.size == 1 {
    run_is_a_chain(memory, runs[0])
  } else if runs.size > 1 {
    runs_make_a_chain(memory, runs[..runs.size - 1])
    chain_grows_by_a_run(memory, runs)
  }
}

pub proof fn chain_goes_forward(memory: [u8], runs: [Run]) {
  require are_stored(memory, runs), is_chain(memory, starts_of(memory, runs))
  decreases runs.size
  claim goes_forward(runs)

  if runs.size > 1 {
    chain_grows_by_a_run(memory, runs)
    chain_goes_forward(memory, runs[..runs.size - 1])
  }
}

pub proof fn run_fits(memory: [u8], run: Run) {
  require run.is_stored(memory)
  claim is_record_at(memory, run.start) and run.start < run.end() <= memory.size

  if run.count > 1 { members_follow(memory, run, 0, run.count - 1) }
}

pub proof fn member_fits(memory: [u8], run: Run, i: Int) {
  require run.is_stored(memory), 0 <= i < run.count

  spec start = run.start_of(memory, i)
  claim is_record_at(memory, start) and run.start <= start
  claim start + length_at(memory, start) == run.start_of(memory, i + 1) <= run.end()

  if i < run.count - 1 { members_follow(memory, run, i, run.count - 1) }
}

pub proof fn members_are_listed(memory: [u8], runs: [Run], i: Int, members: [Record]) {
  require 0 <= i < runs.size, runs[i].is_made_of(memory, members)
  claim every record in members { starts_of(memory, runs).has(record.start) }
}

pub proof fn records_are_apart(memory: [u8], runs: [Run], a: Int, b: Int) {
  require are_stored(memory, runs), lie_in_order(runs)
  require starts_of(memory, runs).has(a), starts_of(memory, runs).has(b)
  claim if a < b { a + length_at(memory, a) <= b }

  i = runs.find_where(run => run.starts(memory).has(a)) else return
  j = runs.find_where(run => run.starts(memory).has(b)) else return
  m = runs[i].starts(memory).find(a) else return
  n = runs[j].starts(memory).find(b) else return
  member_fits(memory, runs[i], m)
  member_fits(memory, runs[j], n)
  if i == j and m != n { members_follow(memory, runs[i], min(m, n), max(m, n)) }
}

pub proof fn chain_times_rise(memory: [u8], records: [Record], track: [Run]) {
  require are_stored(memory, track), goes_forward(track), are_records_of(memory, records, track)
  claim times_rise(records)

  runs_make_a_chain(memory, track)
}
