// Labels of one part whose count may have decimals, such as 1.5 GB. As with whole counts, the value
// is rounded to an amount first, and only then given a unit.
import ./ladder { Ladder }
import ./legacy { Unit, Value }
import ./rounding { Direction }

pub type Decimals = Int where 0 <= it <= 3
pub type Digits = Int where 1 <= it <= 4

// A count may have up to so many decimals, or as many as fit in so many digits in all.
pub type DecimalLimit = decimals(Decimals) | digits(Digits)

// A count has at most three decimals, so any amount is an exact number of thousandths of a byte or
// a second.
pub type Thousandths = i128

// Returns the amount that the value's label stands for.
pub fn round(
  ladder: Ladder,
  limit: DecimalLimit,
  direction: Direction,
  value: Value,
) -> Thousandths {
  exact = in_thousandths(value)
  at = unit_position(ladder, exact)
  size = ladder.units[at].size
  count = exact / size
  step = limit.step(count / 1000)
  below = count / step * step * size
  var above = below + i128(step) * size

  // A larger unit can end the step early, as a year comes before 52.2 weeks.
  if at > 0 {
    above = min(above, in_thousandths(ladder.units[at - 1].size))
  }

  if direction.goes_up(exact - below, above - below) { above } else { below }
}

// The "1.5 GB" of a label.
pub data Quantity { whole: Value, thousandths: Fraction, unit: Unit }
type Fraction = Int where 0 <= it < 1000

// Takes an amount that `round` returned.
pub fn Quantity.of(amount: Thousandths, ladder: Ladder) -> Quantity {
  unit = ladder.units[unit_position(ladder, amount)]
  count = amount / unit.size
  Quantity { whole: Int(count / 1000), thousandths: Int(count % 1000), unit }
}

// Writes a count that isn't whole, with no zeros at its end.
pub fn Quantity.count_text(self) -> Text {
  if @thousandths % 100 == 0 { return "{@whole}.{@thousandths / 100}" }
  if @thousandths % 10 == 0 { return "{@whole}.{(@thousandths / 10).zero_pad(2)}" }
  "{@whole}.{@thousandths.zero_pad(3)}"
}

fn in_thousandths(value: Value) -> Thousandths { i128(value) * 1000 }

// Finds the largest unit that the amount reaches, or else the smallest.
fn unit_position(ladder: Ladder, amount: Thousandths) -> Size {
  ladder.units.find_where(unit => in_thousandths(unit.size) <= amount) else (ladder.units.size - 1)
}

// Returns how many thousandths apart the counts are that have `whole` before the point.
fn DecimalLimit.step(self, whole: i128) -> Int {
  places = match self {
    :decimals(most) => most
    :digits(most) if whole < 10 => most - 1
    :digits(most) if whole < 100 => most - 2
    :digits(most) if whole < 1000 => most - 3
    :digits(_) => 0
  }

  match places {
    3 => 1
    2 => 10
    1 => 100
    else => 1000
  }
}
