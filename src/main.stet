// collar-salvage DUMP
//
// Reads a copy of a collar's memory, and prints the track that it holds.
import cli
import io
import ./record { record_at }
import ./scan
import ./tables
import ./track { choose_track }

// Recovers the track from a copy of a damaged collar's memory, and prints it as CSV.
data Options {
  dump: cli.FileOrDash,  // the copy of the memory, or - for standard input
}

Options is cli.Cli { dump as "DUMP" }

fn main() -> u8 {
  options = cli.read<Options>("collar-salvage") catch e { return cli.report(e) }
  memory = io.reader_or_stdin(options.dump.path()).read_all() catch e {
    return io.report(2, "collar-salvage: {e}")
  }

  markers = scan.find_landmarks(memory).markers
  track = choose_track(markers.filter_map(start => record_at(memory, start)))
  io.with_stdout(add => tables.write_track(track, add)) catch e {
    return io.report(3, "collar-salvage: the output is incomplete: {e}")
  }

  0
}
