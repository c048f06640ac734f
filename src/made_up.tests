// Makes up records, for tests that start from records, and not from a memory.
import ./record { Record }
import ./runs { Run, add_run }

pub fn candidate(start: Int, length: Int, sequence: Int, time: Int) -> Record {
  Record {
    start,
    length: u8(length),
    sequence: u32(sequence),
    time: u32(time),
    latitude: 0,
    longitude: 0,
  }
}

// Takes each record's number and time, and lays them end to end.
pub fn laid_out(records: [(Int, Int)]) -> List<Record> {
  List.filled_by(records.size, i => candidate(24 * i, 24, records[i].0, records[i].1))
}

// Groups records that are in the order of a memory of one piece.
pub fn runs_of(records: [Record]) -> List<Run> {
  var runs = List<Run>()
  for record in records { add_run(edit runs, Run.of(record), 0) }
  runs
}
