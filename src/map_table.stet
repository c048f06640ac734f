// Prints the map as CSV, which is written a section at a time on all cores.
import cores
import io
import ./cells { add_row, is_written, row_room, write_number_cell, write_text, write_time }
import ./dump { Dump }
import ./map_sections { map_of_section, map_sections }
import ./memory_map { Stretch, is_cut, is_map_of }
import ./output { Listing, PrintedListing, Rows, print }
import ./runs { Run, lie_in_order, runs_before }
import ./salvage { Salvage }
import ./scan { Span, are_apart }
import ./wording { number_text, time_text }

const runs_per_section = 512

// Whether the rows so far list each of their bytes once, in the state that a plain scan gives it.
pub spec fn has_map(printed: PrintedListing<Stretch>, memory: [u8], track: [Run]) -> Bool {
  opaque

  is_map_of(memory, track, printed.items, 0, printed.rows.end)
    and printed.rows.text == map_text(printed.items, track)
}

spec fn map_text(map: [Stretch], track: [Run]) -> [u8] {
  map.flat_map(stretch => stretch_row(stretch, track, runs_before(track, stretch.end)))
}

// `next` is the index of the first run after the stretch.
spec fn stretch_row(stretch: Stretch, track: [Run], next: Int) -> [u8] {
  opaque

  place = number_text(stretch.start) + [','] + number_text(stretch.end - stretch.start) + [',']
  match stretch.state {
    :recovered => place + "recovered,,,,\n".bytes
    :erased => place + "erased,".bytes + neighbors_text(track, next)
    :damaged => place + "damaged,".bytes + neighbors_text(track, next)
  }
}

spec fn neighbors_text(track: [Run], next: Int) -> [u8] {
  before = if track.get(next - 1) is some(run) {
    number_text(run.last_sequence()) + [','] + time_text(run.last_time)
  } else {
    [',']
  }

  after = if track.get(next) is some(run) {
    number_text(run.sequence) + [','] + time_text(run.first_time)
  } else {
    [',']
  }

  before + [','] + after + ['\n']
}

// A loss has the number and the time of the recovered record on each side of it, if there is one.
pub fn print_map(found: Salvage, dump: Dump) -> PrintedListing<Stretch> {
  proved require are_apart(found.erased)
  claim never uses files except [files.read]
  claim never uses Stdout except [print_heading, print_sections]
  claim before print_sections { print_heading returned _ }
  claim if succeeds {
    print_heading.calls.size == 1 and print_sections.calls.size == 1
  }

  claim every memory: List<u8> {
    if succeeds and found.is_of(memory) {
      result.rows.end == memory.size and has_map(result, memory, found.track)
    }
  }

  found.confirm(dump, will_read_track: false)
  print_heading()
  print_sections(found, map_sections(found, runs_per_section))
}

fn print_heading() {
  print("offset,size,state,sequence_before,time_before,sequence_after,time_after\n")
}

fn print_sections(found: Salvage, sections: [Span]) -> PrintedListing<Stretch> {
  claim never uses Stdout except [add_section]
  proved require are_apart(found.erased)
  claim if succeeds { result.rows.end == (sections.last()?.end else 0) }
  claim every memory: List<u8> {
    if succeeds
        and found.is_of(memory)
        and every section in sections { is_cut(found.track, found.erased, section.start) } {
      has_map(result, memory, found.track)
    }
  }

  cores.fold(
    sections,
    :in_order,
    PrintedListing.new<Stretch>(),
    section => map_rows(found, section),
    (edit printed, take listing) => add_section(edit printed, listing),
  )
}

fn add_section(edit printed: PrintedListing<Stretch>, listing: Listing<Stretch>) {
  claim if succeeds { io.printed() == listing.rows.text }
  claim if succeeds { printed.rows.end == listing.rows.part.end }
  claim every memory: List<u8> {
    every track: List<Run> {
      if succeeds and has_map(old printed, memory, track) and are_map_rows(listing, memory, track) {
        has_map(printed, memory, track)
      }
    }
  }

  printed.add(listing)
}

spec fn are_map_rows(listing: Listing<Stretch>, memory: [u8], track: [Run]) -> Bool {
  opaque

  is_map_of(memory, track, listing.items, listing.rows.part.start, listing.rows.part.end)
    and listing.rows.text == map_text(listing.items, track)
}

fn map_rows(found: Salvage, section: Span) -> Listing<Stretch> {
  proved require are_apart(found.erased)
  claim result.rows.part == section
  claim every memory: List<u8> {
    if found.is_of(memory) and is_cut(found.track, found.erased, section.start) {
      are_map_rows(result, memory, found.track)
    }
  }

  track = found.track
  stretches = map_of_section(found, section)
  var text = List<u8>(), next = found.run_from(section.start)
  text.reserve_exact(stretches.size * row_room / 2)
  for i, stretch in stretches {
    invariant if lie_in_order(track) {
      next == runs_before(track, if i == 0 { section.start } else { stretches[i - 1].end })
        and text == map_text(stretches[..i], track)
    }

    while next < track.size and track[next].start < stretch.end {
      invariant if lie_in_order(track) { next <= runs_before(track, stretch.end) }

      next += 1
    }

    add_row(edit text, (edit row) => write_stretch(edit row, stretch, track, next))
  }

  Listing { rows: Rows { part: section, text }, items: proof_only(stretches) }
}

inline fn write_stretch(edit row: [u8], stretch: Stretch, track: [Run], next: Size) -> Int {
  claim 0 <= result <= row.size and row[..result] == stretch_row(stretch, track, next)

  var end = write_number_cell(edit row, 0, stretch.start)
  end = write_number_cell(edit row, end, stretch.size())
  match stretch.state {
    :recovered => return write_text(edit row, end, "recovered,,,,\n")
    :erased => end = write_text(edit row, end, "erased,")
    :damaged => end = write_text(edit row, end, "damaged,")
  }

  write_neighbors(edit row, end, track, next)
}

inline fn write_neighbors(edit row: [u8], at: Int, track: [Run], next: Size) -> Int {
  claim is_written(old row, row, at, result, neighbors_text(track, next))

  var end = at
  if track.get(next - 1) is some(run) {
    end = write_number_cell(edit row, end, run.last_sequence())
    end = write_time(edit row, end, run.last_time)
    end = write_text(edit row, end, ",")
  } else {
    end = write_text(edit row, end, ",,")
  }

  run = track.get(next) else return write_text(edit row, end, ",\n")
  end = write_number_cell(edit row, end, run.sequence)
  end = write_time(edit row, end, run.first_time)
  write_text(edit row, end, "\n")
}
