// Prints the rejected records as CSV, which is written in parts on all cores.
import cores
import io
import ./cells { add_row, write_record }
import ./dump { Dump, Rereader }
import ./output { Listing, PrintedListing, Rows, print }
import ./rejected { Rejected, lists_the_rest, rejected_in }
import ./runs { Run }
import ./salvage { Salvage }
import ./scan { Span }
import ./wording { Fix }

// Whether these rows tell of stored records, and of all in this range that the track lacks.
pub spec fn are_rejected(
  memory: [u8],
  track: [Run],
  listed: [Rejected],
  text: [u8],
  from: Int,
  to: Int,
) -> Bool {
  lists_the_rest(memory, track, listed, from, to) and text == rejected_text(listed)
}

spec fn rejected_text(listed: [Rejected]) -> [u8] {
  listed.flat_map(
    rejected => Fix.of(rejected.record).text() + [','] + rejected.reason.name.bytes + ['\n']
  )
}

pub fn print_rejected(found: Salvage, dump: Dump) -> PrintedListing<Rejected> {
  claim never uses files except [files.read]
  claim never uses Stdout except [print_heading, print_parts]
  claim before print_parts { print_heading returned _ }
  claim if succeeds {
    print_heading.calls.size == 1 and print_parts.calls.size == 1
  }

  claim every memory: List<u8> {
    if succeeds and dump.holds(memory) and found.is_of(memory) {
      are_rejected(memory, found.track, result.items, result.rows.text, 0, memory.size)
    }
  }

  // This table reads every piece again, so there are none left to confirm.
  print_heading()
  print_parts(found, dump, dump.parts())
}

spec fn has_rejected(printed: PrintedListing<Rejected>, memory: [u8], track: [Run]) -> Bool {
  opaque

  are_rejected(memory, track, printed.items, printed.rows.text, 0, printed.rows.end)
}

spec fn are_rejected_rows(listing: Listing<Rejected>, memory: [u8], track: [Run]) -> Bool {
  opaque

  are_rejected(
    memory, track, listing.items, listing.rows.text, listing.rows.part.start, listing.rows.part.end,
  )
}

fn print_heading() { print("offset,sequence,time,latitude,longitude,reason\n") }

fn print_parts(found: Salvage, dump: Dump, parts: [Span]) -> PrintedListing<Rejected> {
  claim never uses Stdout except [add_part]
  claim if succeeds { result.rows.end == (parts.last()?.end else 0) }
  claim every memory: List<u8> {
    if succeeds and dump.holds(memory) and found.is_of(memory) {
      has_rejected(result, memory, found.track)
    }
  }

  cores.fold(
    parts,
    :in_order,
    PrintedListing.new<Rejected>(),
    part => rejected_rows(found, dump, part),
    (edit printed, take listing) => add_part(edit printed, listing),
  )
}

fn add_part(edit printed: PrintedListing<Rejected>, listing: Listing<Rejected>) {
  claim if succeeds { io.printed() == listing.rows.text }
  claim if succeeds { printed.rows.end == listing.rows.part.end }
  claim every memory: List<u8> {
    every track: List<Run> {
      if succeeds
          and has_rejected(old printed, memory, track)
          and are_rejected_rows(listing, memory, track) {
        has_rejected(printed, memory, track)
      }
    }
  }

  printed.add(listing)
}

fn rejected_rows(found: Salvage, dump: Dump, part: Span) -> Listing<Rejected> {
  claim if succeeds { result.rows.part == part }
  claim every memory: List<u8> {
    if succeeds and dump.holds(memory) and found.is_of(memory) {
      are_rejected_rows(result, memory, found.track)
    }
  }

  var text = List<u8>(), reader = Rereader.new(dump, found.fingerprints), at = part.start
  spec var listed = List<Rejected>()
  while at < part.end {
    invariant identical(reader.dump, dump) and text == rejected_text(listed)
    invariant every memory: List<u8> {
      if dump.holds(memory) and found.is_of(memory) {
        reader.is_of(memory) and lists_the_rest(memory, found.track, listed, part.start, at)
      }
    }

    reader.seek(at)
    in_piece = rejected_in(found, reader.piece)
    add_rows(edit text, in_piece)
    spec listed = listed + in_piece
    at = reader.piece.base + reader.piece.size
  }

  Listing { rows: Rows { part, text }, items: proof_only(listed) }
}

fn add_rows(edit text: List<u8>, listed: [Rejected]) {
  claim text == old text + rejected_text(listed)

  for rejected in listed {
    add_row(edit text, (edit row) => write_record(edit row, rejected.record))
    text.extend(rejected.reason.name)
    text.push('\n')
  }
}
