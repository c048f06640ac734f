// Keeps the program from printing into the dump. The limits keep it from writing a file, but not
// from printing to one that it's handed.
import io
import system { Setting }

// Printing to this stream would change the dump.
pub type IntoDump = standard_output | standard_error

// A dump with no path is on standard input.
pub fn fail_if_printed_to(dumps: [Path?]) {
  files = dumps.filter_map(stat_of)
  if leads_to_any("/dev/stderr", files) { fail IntoDump.standard_error }
  if leads_to_any("/dev/stdout", files) { fail IntoDump.standard_output }
}

fn leads_to_any(stream: Path, files: [io.Stat]) -> Bool {
  target = stat_of(stream) else return false
  target.kind is :file | :block_device and files.any(file => file.is_same_file(target))
}

// A system that can't say where a name leads is no reason to refuse a dump.
fn stat_of(path: Path?) -> io.Stat? {
  io.stat(path else "/dev/stdin") catch _ { none }
}

// Any of these could be the dump, when the command line can't say which. None is standard input.
pub fn named_paths() -> List<Path?> {
  names = Env.args() + Env.args().filter_map(value_of)
  names.map(name => if name == "-" { none } else { "{name}" })
}

// The VALUE in --NAME=VALUE.
fn value_of(argument: Setting) -> Setting? {
  parts = (try argument.after_prefix("--")).split_settings("=")
  var value = try parts.get(1)
  for part in parts[2..] { value = "{value}={part}" }
  value
}

// Returns the exit code.
pub fn refuse(stream: IntoDump) -> u8 {
  claim result == 2
  claim if stream == :standard_error { io.report never called }

  match stream {
    :standard_output => io.report(2, "collar-salvage: the output is the dump itself")
    :standard_error => 2  // Even a message would change the dump.
  }
}
