// The commands and their options, and the style that those ask for.
//
// friendly diff KIND [--from VALUE] --to VALUE [STYLE]
// friendly label KIND VALUE... [STYLE]
// friendly old KIND VALUE...
//
// STYLE is [--ladder UNITS] [--parts N] [--decimals N | --digits N] [--carry-early]
// [--round DIRECTION].
import cli
import ./decimals { DecimalLimit, Decimals, Digits, Gap, first_gap }
import ./ladder { Ladder, Problem }
import ./legacy { Kind, Legacy, Value }
import ./rounding { Direction, PartLimit }
import ./styles { Form, Style }

// Labels sizes (in bytes) and durations (in seconds). KIND is size or duration.
pub type Command =
  | diff(kind: Kind, RangeOptions, StyleOptions)     // list the spans whose wording changes
  | label(kind: Kind, values: Values, StyleOptions)  // print the new label for each value
  | old(kind: Kind, values: Values)                  // print the old module's label for each value

pub type Values = List<Value> where it.size > 0

pub data RangeOptions {
  first: Value = 0,  // the first value to compare
  last: Value,       // the last value to compare
} where first <= last, "--from is above --to"

pub data StyleOptions {
  ladder: Text?,  // the units, smallest first, as in B,KB=1000,MB=1000KB (default: the old ones)
  parts: PartLimit?,  // how many units a label may span (default: 1 for a size, 2 for a duration)
  decimals: Decimals?,  // use one part, whose count may have up to N decimals, as in 1.5 GB
  digits: Digits?,  // use one part, whose count may have the decimals that fit in N digits in all
  // give a count of 1000 or more in the next unit, as in 0.99 GB, or keep
  // the last count below 1000 while that's closer in the direction of --round
  // (needs --decimals or --digits, and refuses units that are too far apart)
  carries_early: Bool,
  direction: Direction = :nearest,  // which way to round
}
  // The first clause that's broken gives the message. This one follows from the next three, and is
  // here so that all three options are named when they all clash.
  where decimals is none or digits is none or (parts else 1) == 1,
    "--decimals and --digits can't be used together, or with --parts above 1",
    decimals is none or digits is none, "--decimals can't be used with --digits",
    decimals is none or (parts else 1) == 1, "--decimals can't be used with --parts above 1",
    digits is none or (parts else 1) == 1, "--digits can't be used with --parts above 1",
    not carries_early or decimals is not none or digits is not none,
    "--carry-early needs --decimals or --digits"

pub Command is cli.Cli
pub RangeOptions is cli.Cli { first as "--from VALUE", last as "--to VALUE" }

pub StyleOptions is cli.Cli {
  ladder as "--ladder UNITS",
  parts as "--parts N",
  decimals as "--decimals N",
  digits as "--digits N",
  carries_early as "--carry-early",
  direction as "--round"
}

// Why the ladder that was asked for can't be used.
pub type Refusal = bad_ladder(Problem) | too_far_apart(Gap)

pub fn Refusal.message(self) -> Text {
  match self {
    :bad_ladder(problem) => "--ladder: {problem.message()}"
    :too_far_apart(gap) =>
      "{gap.unit.name} and {gap.next.name} are too far apart for --carry-early. "
        + "Try more decimals, a unit between them, or leaving out the flag"
  }
}

pub fn StyleOptions.style(self, kind: Kind) -> Style {
  claim if succeeds {
    StyleOptions.chosen_ladder(self, kind) returned result.ladder
  }

  claim if succeeds {
    result.form == @form(kind) and result.direction == @direction
  }

  // **A ladder is refused as too far apart only with the flag,** and only for a gap that it has.
  claim if fails Refusal.too_far_apart(_) {
    any first_gap(refused, limit) returned some(_) {
      StyleOptions.chosen_ladder(self, kind) returned refused
        and @form(kind) == :carried_early(limit)
    }
  }

  chosen = @chosen_ladder(kind) catch problem { fail Refusal.bad_ladder(problem) }
  form = @form(kind)
  if form is :carried_early(limit) and first_gap(chosen, limit) is some(gap) {
    fail Refusal.too_far_apart(gap)
  }

  Style { ladder: chosen, form, direction: @direction }
}

fn StyleOptions.chosen_ladder(self, kind: Kind) -> Ladder {
  claim if succeeds {
    any Legacy.units(asked) returned units {
      asked == kind and match @ladder {
        some(text) => Ladder.parse(text, units) returned result
        none => result.units == units.reversed()
      }
    }
  }

  known = Legacy.units(kind)
  if @ladder is some(text) { Ladder.parse(text, known) } else { Ladder.of(known) }
}

// The old module shows this many.
table default_parts(kind: Kind) -> PartLimit {
  :size     => 1
  :duration => 2
}

fn StyleOptions.form(self, kind: Kind) -> Form {
  claim (result is :carried_early(_)) == @carries_early
  claim if @decimals is some(most) {
    result == :with_decimals(:decimals(most)) or result == :carried_early(:decimals(most))
  }

  claim if @digits is some(most) {
    result == :with_decimals(:digits(most)) or result == :carried_early(:digits(most))
  }

  claim if @decimals is none and @digits is none {
    result == :whole_parts(@parts else default_parts(kind))
  }

  limit = @decimal_limit() else return :whole_parts(@parts else default_parts(kind))
  if @carries_early { :carried_early(limit) } else { :with_decimals(limit) }
}

fn StyleOptions.decimal_limit(self) -> DecimalLimit? {
  if @decimals is some(most) { return :decimals(most) }
  :digits(try @digits)
}
