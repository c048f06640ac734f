// collar-salvage [--show TABLE] [--legs] [--leg-cost N] [--every N] [--hex] DUMP
//
// Reads a copy of a collar's memory, and prints one table of what it holds, with a summary on
// standard error.
import cli
import io
import ./dump { Dump }
import ./dump_guard { fail_if_printed_to, named_paths, refuse }
import ./hex { NotHex }
import ./legs { LegCost, default_leg_cost }
import ./legs_table { print_legs }
import ./legs_track_table { print_legs_track }
import ./map_table { print_map }
import ./output { LostOutput }
import ./rejected_table { print_rejected }
import ./runs { goes_forward }
import ./salvage { Salvage, salvage, salvage_legs }
import ./summary { summary }
import ./ticks { Step }
import ./ticks_table { print_ticks }
import ./track_table { print_track }

// Recovers the track from a copy of a damaged collar's memory, and prints it as CSV. A summary and
// a picture of the losses go to standard error.
data Options {
  dump: cli.FileOrDash,  // the copy of the memory, or - for standard input
  show: Table = :track,  // the table to print
  legs: Bool,  // recover several chains, for a memory that has wrapped, restarted or been reused
  leg_cost: LegCost?,  // what each leg after the first costs, in records (10), which implies --legs
  step: Step?,  // give the track a row every N seconds, which is empty in a gap
  hex: Bool,  // the dump is text, with two hex digits for each byte
}

pub type Table = track | map | rejected | legs

Options is cli.Cli { dump as "DUMP", show as "--show", step as "--every N" }

// What a leg costs, if legs were asked for.
fn Options.cost_of_legs(self) -> LegCost? {
  if @leg_cost is none and (@legs or @show == :legs) { default_leg_cost } else { @leg_cost }
}

spec fn is_salvage_of(found: Salvage, dump: Dump) -> Bool {
  (last salvage(from) returned made and identical(from, dump) and identical(made, found))
    or (last salvage_legs(from, _) returned made
      and identical(from, dump)
      and identical(made, found))
}

fn print_table(options: Options) -> Salvage {
  spec has_legs = options.legs or options.leg_cost is not none or options.show == :legs

  // The dump is salvaged as legs just if they were asked for.
  claim if has_legs { salvage never called } else { salvage_legs never called }
  claim before salvage_legs(_, cost) { cost == (options.leg_cost else 10) }

  // Each table is printed from this dump's own salvage, as the tables' claims need.
  claim before print_track(found, dump) { is_salvage_of(found, dump) }
  claim before print_ticks(found, dump, step) {
    is_salvage_of(found, dump) and options.step == step
  }

  claim before print_ticks(found, _, _) { found.legs is not none or goes_forward(found.track) }
  claim before print_rejected(found, dump) { is_salvage_of(found, dump) }
  claim before print_map(found, dump) { is_salvage_of(found, dump) }
  claim before print_legs_track(found, dump) { is_salvage_of(found, dump) }
  claim before print_legs(found, dump) { is_salvage_of(found, dump) }
  claim never uses Stdout except [
    print_track,
    print_legs_track,
    print_ticks,
    print_map,
    print_rejected,
    print_legs,
  ]

  // The table that was asked for is printed once, and no other.
  spec lists_records = options.show == :track and options.step is none
  claim if succeeds {
    print_track.calls.size == Int(lists_records and not has_legs)
      and print_legs_track.calls.size == Int(lists_records and has_legs)
      and print_ticks.calls.size == Int(options.show == :track and options.step is not none)
      and print_map.calls.size == Int(options.show == :map)
      and print_rejected.calls.size == Int(options.show == :rejected)
      and print_legs.calls.size == Int(options.show == :legs)
  }

  dump = Dump.open(options.dump.path(), if options.hex { :hex } else { :binary })
  found = if options.cost_of_legs() is some(cost) {
    salvage_legs(dump, cost)
  } else {
    salvage(dump)
  }

  match options.show {
    :track if options.step is some(step) => _ = print_ticks(found, dump, step)
    :track if found.legs is not none => _ = print_legs_track(found, dump)
    :track => _ = print_track(found, dump)
    :map => _ = print_map(found, dump)
    :rejected => _ = print_rejected(found, dump)
    :legs => print_legs(found, dump)
  }

  found
}

fn main() -> u8 {
  claim never uses Stdout except [print_table, cli.read, cli.report]
  claim never uses files except [print_table, fail_if_printed_to]
  claim print_table.calls.size <= 1
  claim if result <= 1 { print_table returned _ or cli.read failed _ }

  // Nothing but a refusal is printed until both streams are known to lead elsewhere.
  claim before cli.read<Options>(prints_help: prints) { not prints }
  claim before cli.report { fail_if_printed_to returned _ }
  claim before print_table { fail_if_printed_to returned _ }

  options = cli.read<Options>("collar-salvage", prints_help: false) catch e {
    fail_if_printed_to(named_paths()) catch stream { return refuse(stream) }
    return cli.report(e)
  }

  fail_if_printed_to([options.dump.path()]) catch stream { return refuse(stream) }
  found = print_table(options) catch e {
    return match e {
      io.Error(cause) => io.report(2, "collar-salvage: {cause}")
      NotHex(at) =>
        io.report(2, "collar-salvage: line {at.line}, column {at.column}: expected a hex digit")
      // A reader that goes away, as `head` does, ends the tool as it would end a C program.
      LostOutput(lost) if lost.cause.reason == :closed => 141
      LostOutput(lost) => io.report(3, "collar-salvage: the output is incomplete: {lost.cause}")
    }
  }

  io.print_error(summary(found))
  if found.track.is_empty() { 1 } else { 0 }
}
