// Prints the track as CSV, which is written in parts on all cores.
part proofs/track_table

import cores
import io
import ./dump { Dump, Rereader }
import ./output { Printed, Rows, print }
import ./runs { Run, are_stored, run_fits, runs_before, starts_of }
import ./salvage { Salvage }
import ./scan { Span }
import ./track_rows { TrackRows }
import ./wording { Fix, fixes_in, last_number, track_text, track_texts_join }

// The rows are those of the track's records, each once and in order, with the values that the
// memory has for them.
pub fn print_track(found: Salvage, dump: Dump) -> Printed {
  claim never uses files except [files.read]
  claim never uses Stdout except [print_heading, print_parts]
  claim before print_parts { print_heading returned _ }
  claim if succeeds {
    print_heading.calls.size == 1 and print_parts.calls.size == 1
  }

  claim every memory: List<u8> {
    if succeeds and dump.holds(memory) and found.is_of(memory) {
      result.text == track_text(fixes_in(memory, starts_of(memory, found.track)), none)
    }
  }

  found.confirm(dump, will_read_track: true)
  print_heading()
  printed = print_parts(found, dump, dump.parts())
  prove every memory: List<u8> {
    if found.is_of(memory) { runs_before(found.track, memory.size) == found.track.size }
  } by {
    if found.track.size > 0 { run_fits(memory, found.track[found.track.size - 1]) }
  }

  printed
}

fn print_heading() {
  print("offset,sequence,time,latitude,longitude,missing_before\n")
}

fn print_parts(found: Salvage, dump: Dump, parts: [Span]) -> Printed {
  claim never uses Stdout except [add_part]
  claim if succeeds { result.end == (parts.last()?.end else 0) }
  claim every memory: List<u8> {
    if succeeds and dump.holds(memory) and found.is_of(memory) {
      has_track(result, memory, found.track)
    }
  }

  cores.fold(
    parts,
    :in_order,
    Printed.new(),
    part => track_rows(found, dump, part),
    (edit printed, take rows) => add_part(edit printed, rows),
  )
}

fn add_part(edit printed: Printed, rows: Rows) {
  claim if succeeds { io.printed() == rows.text }
  claim if succeeds { printed.end == rows.part.end }
  claim every memory: List<u8> {
    every track: List<Run> {
      if succeeds
          and has_track(old printed, memory, track)
          and are_track_rows(rows, memory, track) {
        has_track(printed, memory, track)
      }
    }
  }

  printed.add(rows)
  prove every memory: List<u8> {
    every track: List<Run> {
      if has_track(old printed, memory, track) and are_track_rows(rows, memory, track) {
        has_track(printed, memory, track)
      }
    }
  } by {
    run_texts_join(
      memory,
      track,
      0,
      runs_before(track, rows.part.start),
      runs_before(track, rows.part.end),
    )
  }
}

fn track_rows(found: Salvage, dump: Dump, part: Span) -> Rows {
  claim if succeeds { result.part == part }
  claim every memory: List<u8> {
    if succeeds and dump.holds(memory) and found.is_of(memory) {
      are_track_rows(result, memory, found.track)
    }
  }

  (first, end) = (found.run_from(part.start), found.run_from(part.end))
  runs = found.track[first..end]
  if runs.is_empty() { return Rows { part, text: [] } }

  before = found.track.get(first - 1).map(run => u32(run.last_sequence()))
  var rows = TrackRows.new(runs, before)
  var reader = Rereader.new(dump, found.fingerprints)
  var next = first
  while next < end {
    invariant every memory: List<u8> {
      if dump.holds(memory) and found.is_of(memory) {
        reader.is_of(memory)
          and rows.text == runs_text(memory, found.track, first, next)
          and rows.sequence == number_before(found.track, next)
      }
    }

    reader.seek(found.track[next].start)
    count = found.track[next..end].partition_point(
      run => run.start < reader.piece.base + reader.piece.size
    )
    rows.add(found.track[next..next + count], reader.piece)
    prove every memory: List<u8> {
      if dump.holds(memory) and found.is_of(memory) {
        rows.text == runs_text(memory, found.track, first, next + count)
          and rows.sequence == number_before(found.track, next + count)
      }
    } by {
      run_texts_join(memory, found.track, first, next, next + count)
      runs_end_with_a_number(memory, found.track, next, next + count)
    }

    next += count
  }

  Rows { part, text: rows.into_text() }
}
