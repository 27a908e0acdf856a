// friendly old KIND VALUE...
import cli
import ./legacy { Kind, Legacy, Value }

// Labels sizes (in bytes) and durations (in seconds). KIND is size or duration.
type Command =
  | old(kind: Kind, values: Values)  // print the old module's label for each value

type Values = List<Value> where it.size > 0

Command is cli.Cli

fn main() -> u8 {
  command = cli.read<Command>("friendly") catch e { return cli.report(e) }
  match command {
    :old(kind, values) => for value in values { Console.print(Legacy.label(kind, value)) }
  }

  0
}
