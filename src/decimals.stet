// Labels of one part whose count may have decimals, such as 1.5 GB. `round` gives an amount, and
// `Quantity.of` then finds its unit. `round_early` also says whether to use the next unit instead.
part decimals_proofs, early, early_proofs

import ./ladder { Ladder }
import ./legacy { Unit, UnitSize, Value }
import ./rounding { Direction, distance, is_as_good }

pub type Decimals = Int where 0 <= it <= 3
pub type Digits = Int where 1 <= it <= 4

// A count may have up to so many decimals, or as many as fit in so many digits in all.
pub type DecimalLimit = decimals(Decimals) | digits(Digits)

// A count has at most three decimals, so counts and amounts are exact if they're kept in
// thousandths. A count times its unit's size is an amount.
pub const scale = 1000

// FineAmount of a byte or a second. 1.5 KB comes to 1_536_000.
pub type FineAmount = i128

// FineAmount of a label's unit. The count of 1.5 KB is 1500.
type Count = i128

// A count of 1.
const one = 1 * scale

// What a label stands for. One that's carried early is given in the unit after the amount's own.
// The amount alone doesn't settle that, since 999 B and 0.74 KB can be the same.
pub data Rounded { amount: FineAmount, is_early: Bool = false }

// Returns the amount that the value's label stands for.
pub fn round(
  ladder: Ladder,
  limit: DecimalLimit,
  direction: Direction,
  value: Value,
) -> FineAmount {
  claim result >= 0 and can_say(ladder, limit, result) and has_whole_that_fits(ladder, result)

  // **No label that's allowed is closer,** in the chosen direction.
  claim every other: FineAmount {
    if can_say(ladder, limit, other) { is_as_good(direction, amount_of(value), result, other) }
  }

  // Whatever is allowed, no reader is misled: with two decimals, a label is less than 1% off.
  claim if limit is :decimals(most) and ladder.units.any(unit => unit.size <= value) {
    distance(amount_of(value), result) * 10.power(most) < amount_of(value)
  }

  exact = in_thousandths(value)
  at = unit_position(ladder, exact)
  size = ladder.units[at].size
  count: Count = exact / size
  step = limit.step(count / one)
  low = count / step * step
  high = low + step
  below = low * size
  var above = high * size

  // A larger unit can end the step early, as a year comes before 52.2 weeks.
  if at > 0 {
    above = min(above, in_thousandths(ladder.units[at - 1].size))
  }

  prove low / one == count / one and high <= count / one * one + one

  // The limit allows these two counts.
  prove limit.allows(low) and limit.allows(high)

  // It allows none between them.
  prove every between in low + 1..high { not limit.allows(between) }

  // So labels can say the amounts on each side of the value, and none that lies between them.
  prove below <= exact < above and is_position(ladder.units, at, below)
  prove can_say(ladder, limit, below) and has_whole_that_fits(ladder, below)

  prove if below < exact {
    can_say(ladder, limit, above) and has_whole_that_fits(ladder, above)
  } by {
    // It's either the next count of this unit, or 1 of the next unit.
    if is_position(ladder.units, at, above) {
      count_can_be_said(ladder, limit, at, high)
    } else {
      count_can_be_said(ladder, limit, at - 1, one)
    }
  }

  prove every other: FineAmount {
    if can_say(ladder, limit, other) { other <= below or other >= above }
  } by {
    none_between(ladder, limit, at, low, high, other)
  }

  if direction.goes_up(exact - below, above - below) { above } else { below }
}

// The "1.5 GB" of a label.
pub data Quantity { whole: Value, thousandths: Fraction, unit: Unit }
type Fraction = Int where 0 <= it < one

// Takes what `round` or `round_early` gave.
pub fn Quantity.of(rounded: Rounded, ladder: Ladder) -> Quantity {
  proved require has_quantity(ladder, rounded)
  claim every limit: DecimalLimit {
    if not rounded.is_early and can_say(ladder, limit, rounded.amount) {
      result.amount() == rounded.amount and is_allowed(ladder, limit, result.unit, result.count())
    }
  }

  claim every limit: DecimalLimit {
    every value: Value {
      if can_say_early(ladder, limit, value, rounded) {
        result.amount() == rounded.amount
          and is_allowed_early(ladder, limit, value, result.unit, result.count())
      }
    }
  }

  at = unit_position(ladder, rounded.amount)
  unit = ladder.units[if rounded.is_early { at - 1 } else { at }]
  count = rounded.amount / unit.size
  Quantity { whole: Int(count / one), thousandths: Int(count % one), unit }
}

// Writes a count that isn't whole, with no zeros at its end.
pub fn Quantity.count_text(self) -> Text {
  // **The number as it's printed is the count,** with just the decimals that it needs.
  claim if @thousandths > 0 {
    result.cut('.') is (before, some(after))
      and before == decimal(@whole)
      and after.size == decimals_in(@count())
      and after.parse_digits(10) is some(number)
      and number * 10.power(3 - after.size) == @thousandths
  }

  if @thousandths % 100 == 0 { return "{@whole}.{@thousandths / 100}" }
  if @thousandths % 10 == 0 { return "{@whole}.{(@thousandths / 10).zero_pad(2)}" }
  "{@whole}.{@thousandths.zero_pad(3)}"
}

fn in_thousandths(value: Value) -> FineAmount { i128(value) * scale }

// Finds the largest unit that the amount reaches, or else the smallest.
fn unit_position(ladder: Ladder, amount: FineAmount) -> Size {
  claim is_position(ladder.units, result, amount)

  ladder.units.find_where(unit => in_thousandths(unit.size) <= amount) else (ladder.units.size - 1)
}

// Returns how many thousandths apart the counts are that have `whole` before the point.
fn DecimalLimit.step(self, whole: i128) -> Int {
  claim result is 1 | 10 | 100 or result == count_of(1)
  claim every count: Count {
    if count >= 0 and whole_of(count) == whole { @allows(count) == (count % result == 0) }
  }

  places = match self {
    :decimals(most) => most
    :digits(most) if whole < 10 => most - 1
    :digits(most) if whole < 100 => most - 2
    :digits(most) if whole < 1000 => most - 3
    :digits(_) => 0
  }

  match places {
    3 => 1
    2 => 10
    1 => 100
    else => one
  }
}
