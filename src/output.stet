// Prints a table's rows a part at a time, and keeps a record of that for proofs.
import io
import ./ranges { Range }
import ./scan { Span }

// Standard output couldn't be written. Any other failure is in reading the dump.
pub data LostOutput { cause: io.Error }

pub fn print(text: [u8]) {
  claim if succeeds { io.printed() == text }

  io.write_stdout(text) catch cause { fail LostOutput { cause } }
}

// The rows for a part of the memory.
pub data Rows { part: Span, text: List<u8> }

// The rows that have been printed, which are those for the memory before offset `end`. It's unique,
// so that no rows can be printed by way of a copy.
pub unique type Printed {
  pub readonly end: Size = 0,
  pub readonly text: ProofOnly<List<u8>> = proof_only([]),
}

pub fn Printed.new() -> Printed { Printed {} }

pub fn Printed.add(edit self, rows: Rows) {
  require rows.part.start == @end
  claim if succeeds { io.printed() == rows.text and @text == old @text + rows.text }
  claim if succeeds { @end == rows.part.end }

  if not rows.text.is_empty() { print(rows.text) }
  @end = rows.part.end
  @text = proof_only(@text + rows.text)
}

// Rows with the things that they list, for a table whose claims are about those things.
pub data Listing<T> { rows: Rows, items: ProofOnly<List<T>> }

pub unique type PrintedListing<T> {
  pub readonly rows: Printed = Printed {},
  pub readonly items: ProofOnly<List<T>> = proof_only([]),
}

pub fn PrintedListing.new<T>() -> PrintedListing<T> { PrintedListing {} }

pub fn PrintedListing.add(edit self, listing: Listing<T>) {
  claim if succeeds { @items == old @items + listing.items }

  @rows.add(listing.rows)
  @items = proof_only(@items + listing.items)
}

// Like Printed, for a table that goes by the indexes of its rows, and not by the memory.
pub unique type PrintedRows {
  pub readonly count: Size = 0,
  pub readonly text: ProofOnly<List<u8>> = proof_only([]),
}

pub fn PrintedRows.new() -> PrintedRows { PrintedRows {} }

pub fn PrintedRows.add(edit self, rows: Range, text: [u8]) {
  require rows.first == @count
  claim if succeeds {
    io.printed() == text and @text == old @text + text and @count == rows.end
  }

  print(text)
  @count = rows.end
  @text = proof_only(@text + text)
}
