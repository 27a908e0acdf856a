// friendly diff KIND [--from VALUE] --to VALUE [STYLE]
// friendly label KIND VALUE... [STYLE]
// friendly old KIND VALUE...
//
// STYLE is [--ladder UNITS] [--parts N] [--decimals N | --digits N] [--carry-early]
// [--round DIRECTION].

// **Every command ends, and no input crashes it,** as long as the old module answers.
must only panic explicitly
must terminate

import cli
import io
import system
import ./decimals { DecimalLimit, Decimals, Digits, Gap, first_gap }
import ./labels
import ./ladder { Ladder }
import ./legacy { Kind, Legacy, Value }
import ./report
import ./rounding { Direction, PartLimit }
import ./spans { Span }
import ./stretches { Range }
import ./styles { Form, Style }

// Labels sizes (in bytes) and durations (in seconds). KIND is size or duration.
type Command =
  | diff(kind: Kind, RangeOptions, StyleOptions)     // list the spans whose wording changes
  | label(kind: Kind, values: Values, StyleOptions)  // print the new label for each value
  | old(kind: Kind, values: Values)                  // print the old module's label for each value

type Values = List<Value> where it.size > 0

data RangeOptions {
  first: Value = 0,  // the first value to compare
  last: Value,       // the last value to compare
} where first <= last, "--from is above --to"

data StyleOptions {
  ladder: Text?,  // the units, smallest first, as in B,KB=1000,MB=1000KB (default: the old ones)
  parts: PartLimit?,  // how many units a label may span (default: 1 for a size, 2 for a duration)
  decimals: Decimals?,  // use one part, whose count may have up to N decimals, as in 1.5 GB
  digits: Digits?,  // use one part, whose count may have the decimals that fit in N digits in all
  // give a count of 1000 or more in the next unit, as in 0.99 GB, or keep
  // the last count below 1000 while that's closer in the direction of --round
  // (needs --decimals or --digits, and refuses units that are too far apart)
  carries_early: Bool,
  direction: Direction = :nearest,  // which way to round
}
  where decimals is none or digits is none or (parts else 1) == 1,
    "--decimals and --digits can't be used together, or with --parts above 1",
    decimals is none or digits is none, "--decimals can't be used with --digits",
    decimals is none or (parts else 1) == 1, "--decimals can't be used with --parts above 1",
    digits is none or (parts else 1) == 1, "--digits can't be used with --parts above 1",
    not carries_early or decimals is not none or digits is not none,
    "--carry-early needs --decimals or --digits"

Command is cli.Cli
RangeOptions is cli.Cli { first as "--from VALUE", last as "--to VALUE" }

StyleOptions is cli.Cli {
  ladder as "--ladder UNITS",
  parts as "--parts N",
  decimals as "--decimals N",
  digits as "--digits N",
  carries_early as "--carry-early",
  direction as "--round"
}

// The old module shows this many.
table default_parts(kind: Kind) -> PartLimit {
  :size     => 1
  :duration => 2
}

fn StyleOptions.form(self, kind: Kind) -> Form {
  claim (result is :carried_early(_)) == @carries_early
  claim if @decimals is some(most) {
    result == :with_decimals(:decimals(most)) or result == :carried_early(:decimals(most))
  }

  claim if @digits is some(most) {
    result == :with_decimals(:digits(most)) or result == :carried_early(:digits(most))
  }

  claim if @decimals is none and @digits is none {
    result == :whole_parts(@parts else default_parts(kind))
  }

  limit = @decimal_limit() else return :whole_parts(@parts else default_parts(kind))
  if @carries_early { :carried_early(limit) } else { :with_decimals(limit) }
}

fn StyleOptions.decimal_limit(self) -> DecimalLimit? {
  if @decimals is some(most) { return :decimals(most) }
  :digits(try @digits)
}

fn StyleOptions.style(self, kind: Kind) -> Style {
  claim if succeeds {
    result.direction == @direction and result.form == @form(kind)
  }

  claim if succeeds {
    any Legacy.units(asked) returned units {
      asked == kind and match @ladder {
        some(text) => Ladder.parse(text, units) returned result.ladder
        none => result.ladder.units == units.reversed()
      }
    }
  }

  // **A ladder is refused as too far apart only with the flag,** and only for a gap that it has.
  claim if fails Gap { .. } {
    @carries_early and any first_gap(chosen_ladder, limit) returned some(_) {
      limit == @decimal_limit()
        and any Legacy.units(asked) returned units {
          asked == kind and match @ladder {
            some(text) => Ladder.parse(text, units) returned chosen_ladder
            none => chosen_ladder.units == units.reversed()
          }
        }
    }
  }

  known = Legacy.units(kind)
  chosen = if @ladder is some(text) { Ladder.parse(text, known) } else { Ladder.of(known) }
  form = @form(kind)
  if form is :carried_early(limit) and first_gap(chosen, limit) is some(gap) { fail gap }
  Style { ladder: chosen, form, direction: @direction }
}

fn run(command: Command) {
  // **`diff` reports on the kind, the range and the style that were asked for.**
  claim if succeeds and command is :diff(kind, range, options) {
    any StyleOptions.style(given, of_kind) returned style {
      given == options
        and of_kind == kind
        and report.print(kind, style, Range { first: range.first, last: range.last }) returned _
    }
  }

  claim report.print.calls.size <= 1

  // **Output is written at once, and the work stops if it can't be.** None waits in a buffer, where
  // a kill would lose it and a failed write would go unnoticed.
  claim never uses Stdout except [io.write_stdout]
  claim before Legacy.label(_, _) { io.write_stdout never failed }
  claim before io.write_stdout(_) { io.write_stdout never failed }

  match command {
    :diff(kind, range, options) =>
      report.print(kind, options.style(kind), Range { first: range.first, last: range.last })
    :label(kind, values, options) => {
      style = options.style(kind)
      for value in values { io.write_stdout("{labels.text(kind, style, value)}\n") }
    }
    :old(kind, values) => for value in values { io.write_stdout("{Legacy.label(kind, value)}\n") }
  }
}

fn report_error(exit_code: u8, message: Str) -> u8 {
  io.report(exit_code, "friendly: {system.unquoted_line(message)}")
}

fn main() -> u8 {
  // **A report that stops at a failed check exits with 1,** and a whole one with 0.
  claim if Span.checked failed _ { result == 1 }
  claim if report.print returned _ { result == 0 }

  // A command that stops early, for any reason, is never taken for a success.
  claim if run failed _ { result != 0 }

  // A ladder that's refused gives exit code 2, and nothing on standard output.
  claim if StyleOptions.style failed _ { result == 2 and io.write_stdout never called }

  // Lost output is never taken for success, or for a failed check.
  claim if io.write_stdout failed _ { result == 101 or result == 141 }

  command = cli.read<Command>("friendly") catch e { return cli.report(e) }
  run(command) catch e {
    return match e {
      ladder.Problem(problem) => report_error(2, "--ladder: {problem.message()}")
      Gap(gap) => report_error(
        2,
        "{gap.unit.name} and {gap.next.name} are too far apart for --carry-early. "
          + "Try more decimals, a unit between them, or leaving out the flag",
      )
      spans.Mismatch(mismatch) =>
        report_error(1, "a span failed its check at {mismatch.value}, so the report is incomplete")

      // These are the codes that Stet gives any tool, after `| head` and for other lost output.
      io.Error(lost) => if lost.reason is :closed {
        141
      } else {
        report_error(101, lost.unquoted())
      }
    }
  }

  0
}
