// collar-salvage [--show TABLE] [--hex] DUMP
//
// Reads a copy of a collar's memory, and prints one table of what it holds, with a summary on
// standard error.
import cli
import io
import ./dump { Dump }
import ./hex { NotHex }
import ./map_table { print_map }
import ./output { IntoDump, LostOutput }
import ./rejected_table { print_rejected }
import ./salvage { Salvage, salvage }
import ./summary { summary }
import ./track_table { print_track }

// Recovers the track from a copy of a damaged collar's memory, and prints it as CSV. A summary and
// a picture of the losses go to standard error.
data Options {
  dump: cli.FileOrDash,  // the copy of the memory, or - for standard input
  show: Table = :track,  // the table to print
  hex: Bool,             // the dump is text, with two hex digits for each byte
}

type Table = track | map | rejected

Options is cli.Cli { dump as "DUMP", show as "--show" }

spec fn is_salvage_of(found: Salvage, dump: Dump) -> Bool {
  last salvage(from) returned made and identical(from, dump) and identical(made, found)
}

fn print_table(options: Options) -> Salvage {
  // Each table is printed from this dump's own salvage, as the tables' claims need.
  claim before print_track(found, dump) { is_salvage_of(found, dump) }
  claim before print_rejected(found, dump) { is_salvage_of(found, dump) }
  claim before print_map(found) { last salvage returned made and identical(made, found) }
  claim never uses Stdout except [print_track, print_map, print_rejected]

  // The table that was asked for is printed once, and no other.
  claim if succeeds {
    print_track.calls.size == Int(options.show == :track)
      and print_map.calls.size == Int(options.show == :map)
      and print_rejected.calls.size == Int(options.show == :rejected)
  }

  path = options.dump.path()
  dump = if options.hex { Dump.open_hex(path) } else { Dump.open(path) }
  found = salvage(dump)
  match options.show {
    :track => _ = print_track(found, dump)
    :map => _ = print_map(found)
    :rejected => _ = print_rejected(found, dump)
  }

  found
}

fn main() -> u8 {
  claim never uses Stdout except [print_table, cli.read, cli.report]
  claim print_table.calls.size <= 1
  claim if result <= 1 { print_table returned _ or cli.read failed _ }

  options = cli.read<Options>("collar-salvage") catch e { return cli.report(e) }
  found = print_table(options) catch e {
    return match e {
      io.Error(cause) => io.report(2, "collar-salvage: {cause}")
      NotHex(at) =>
        io.report(2, "collar-salvage: line {at.line}, column {at.column}: expected a hex digit")
      IntoDump(:standard_output) => io.report(2, "collar-salvage: the output is the dump itself")
      IntoDump(:standard_error) => 2  // Even a message would change the dump.
      // A reader that goes away, as `head` does, ends the tool as it would end a C program.
      LostOutput(lost) if lost.cause.reason == :closed => 141
      LostOutput(lost) => io.report(3, "collar-salvage: the output is incomplete: {lost.cause}")
    }
  }

  io.print_error(summary(found))
  if found.track.is_empty() { 1 } else { 0 }
}
