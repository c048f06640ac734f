// Prints a table's rows a part of the memory at a time, and keeps a record of that for proofs.
import io
import ./scan { Span }

// Standard output couldn't be written. Any other failure is in reading the dump.
pub data LostOutput { cause: io.Error }

pub fn print(text: [u8]) {
  claim if succeeds { io.printed() == text }

  io.write_stdout(text) catch cause { fail LostOutput { cause } }
}

// The rows for a part of the memory, and the things that they list.
pub data Rows<T> { part: Span, items: ProofOnly<List<T>>, text: List<u8> }

// The rows that have been printed, which are those for the memory before offset `end`. It's unique,
// so that no rows can be printed by way of a copy.
pub unique type Printed<T> {
  pub readonly end: Size = 0,
  pub readonly items: ProofOnly<List<T>> = proof_only([]),
  pub readonly text: ProofOnly<List<u8>> = proof_only([]),
}

pub fn Printed.new<T>() -> Printed<T> { Printed {} }

pub fn Printed.add(edit self, rows: Rows<T>) {
  require rows.part.start == @end
  claim if succeeds { io.printed() == rows.text and @text == old @text + rows.text }
  claim if succeeds { @end == rows.part.end and @items == old @items + rows.items }

  if not rows.text.is_empty() { print(rows.text) }
  @end = rows.part.end
  @items = proof_only(@items + rows.items)
  @text = proof_only(@text + rows.text)
}
