// For tests that start from records, and not from a memory.
import ./record { Record }
import ./runs { Run, add_run }

// Groups records that are in the order of a memory of one piece.
pub fn runs_of(records: [Record]) -> List<Run> {
  var runs = List<Run>()
  for record in records { add_run(edit runs, Run.of(record), 0) }
  runs
}
