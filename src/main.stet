// friendly label KIND VALUE... [--ladder UNITS] [--parts N] [--round DIRECTION]
// friendly old KIND VALUE...
import cli
import io
import system
import ./labels
import ./ladder { Ladder }
import ./legacy { Kind, Legacy, Value }
import ./rounding { Direction, PartLimit, Style }

// Labels sizes (in bytes) and durations (in seconds). KIND is size or duration.
type Command =
  | label(kind: Kind, values: Values, StyleOptions)  // print the new label for each value
  | old(kind: Kind, values: Values)                  // print the old module's label for each value

type Values = List<Value> where it.size > 0

data StyleOptions {
  ladder: Text?,  // the units, smallest first, as in B,KB=1000,MB=1000KB (default: the old ones)
  parts: PartLimit?,  // how many units a label may span (default: 1 for a size, 2 for a duration)
  direction: Direction = :nearest,  // which way to round
}

Command is cli.Cli

StyleOptions is cli.Cli {
  ladder as "--ladder UNITS", parts as "--parts N", direction as "--round"
}

// The old module shows this many.
table default_parts(kind: Kind) -> PartLimit {
  :size     => 1
  :duration => 2
}

fn StyleOptions.style(self, kind: Kind) -> Style {
  known = Legacy.units(kind)
  Style {
    ladder: if @ladder is some(text) { Ladder.parse(text, known) } else { Ladder.of(known) },
    parts: @parts else default_parts(kind),
    direction: @direction,
  }
}

fn run(command: Command) {
  match command {
    :label(kind, values, options) => {
      style = options.style(kind)
      for value in values { Console.print(labels.text(kind, style, value)) }
    }
    :old(kind, values) => for value in values { Console.print(Legacy.label(kind, value)) }
  }
}

fn report_error(exit_code: u8, message: Str) -> u8 {
  io.report(exit_code, "friendly: {system.unquoted_line(message)}")
}

fn main() -> u8 {
  command = cli.read<Command>("friendly") catch e { return cli.report(e) }
  run(command) catch problem { return report_error(2, "--ladder: {problem.message()}") }
  0
}
