// Prints a table's rows a part of the memory at a time, and keeps a record of that for proofs.
import io
import ./scan { Span }

// Standard output couldn't be written. Any other failure is in reading the dump.
pub data LostOutput { cause: io.Error }

// Printing to this stream would change the dump.
pub type IntoDump = standard_output | standard_error

// The limits keep the program from writing a file, but not from printing to one that it's handed.
// A dump with no path is on standard input.
pub fn fail_if_printed_to(dumps: [Path?]) {
  files = dumps.filter_map(stat_of)
  if leads_to_any("/dev/stderr", files) { fail IntoDump.standard_error }
  if leads_to_any("/dev/stdout", files) { fail IntoDump.standard_output }
}

fn leads_to_any(stream: Path, files: [io.Stat]) -> Bool {
  target = stat_of(stream) else return false
  target.kind is :file | :block_device and files.any(file => file.is_same_file(target))
}

// A system that can't say where a name leads is no reason to refuse a dump.
pub fn stat_of(path: Path?) -> io.Stat? {
  io.stat(path else "/dev/stdin") catch _ { none }
}

pub fn print(text: [u8]) {
  claim if succeeds { io.printed() == text }

  io.write_stdout(text) catch cause { fail LostOutput { cause } }
}

// The rows for a part of the memory, and the things that they list. For a table that's in order of
// time, parts and their ends count rows, and not bytes.
pub data Rows<T> { part: Span, items: ProofOnly<List<T>>, text: List<u8> }

// The rows that have been printed, which are those for the memory before offset `end`. It's unique,
// so that no rows can be printed by way of a copy.
pub unique type Printed<T> {
  pub readonly end: Size = 0,
  pub readonly items: ProofOnly<List<T>> = proof_only([]),
  pub readonly text: ProofOnly<List<u8>> = proof_only([]),
}

pub fn Printed.new<T>() -> Printed<T> { Printed {} }

pub fn Printed.add(edit self, rows: Rows<T>) {
  require rows.part.start == @end
  claim if succeeds { io.printed() == rows.text and @text == old @text + rows.text }
  claim if succeeds { @end == rows.part.end and @items == old @items + rows.items }

  if not rows.text.is_empty() { print(rows.text) }
  @end = rows.part.end
  @items = proof_only(@items + rows.items)
  @text = proof_only(@text + rows.text)
}
