// collar-salvage [--show TABLE] DUMP
//
// Reads a copy of a collar's memory, and prints one table of what it holds, with a summary on
// standard error.
import cli
import io
import ./salvage { Salvage, salvage }
import ./summary { summary }
import ./tables

// Recovers the track from a copy of a damaged collar's memory, and prints it as CSV. A summary and
// a picture of the losses go to standard error.
data Options {
  dump: cli.FileOrDash,  // the copy of the memory, or - for standard input
  show: Table = :track,  // the table to print
}

type Table = track | map | rejected

Options is cli.Cli { dump as "DUMP", show as "--show" }

fn print_table(memory: [u8], found: Salvage, show: Table) {
  io.with_stdout(add => match show {
    :track => tables.write_track(memory, found.track, add)
    :map => tables.write_map(found, add)
    :rejected => tables.write_rejected(found.rejected, add)
  })
}

fn main() -> u8 {
  options = cli.read<Options>("collar-salvage") catch e { return cli.report(e) }
  memory = io.reader_or_stdin(options.dump.path()).read_all() catch e {
    return io.report(2, "collar-salvage: {e}")
  }

  found = salvage(memory)
  print_table(memory, found, options.show) catch e {
    return io.report(3, "collar-salvage: the output is incomplete: {e}")
  }

  io.print_error(summary(found))
  if found.track.is_empty() { 1 } else { 0 }
}
