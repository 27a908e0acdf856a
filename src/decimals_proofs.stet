// What a label with decimals can say, and what's proved of `round`. None of this is built. Counts
// and amounts are all in thousandths.
part of decimals

// Claims convert with these three, and not with the code's constants, so that one slip can't change
// both. This one gives the amount of so many bytes or seconds.
pub spec fn amount_of(value: Int) -> Int { value * 1000 }

// The count that's printed as this whole number.
spec fn count_of(whole: Int) -> Int { whole * 1000 }

// The part of a count that's before the point.
spec fn whole_of(count: Int) -> Int { count / 1000 }

pub spec fn Quantity.count(self) -> Int { count_of(@whole) + @thousandths }

pub spec fn Quantity.amount(self) -> Int { @count() * @unit.size }

// Whether a label may have this count of this unit. The count is at least 1, except in the smallest
// unit, and comes to less than one of any larger unit.
pub spec fn is_allowed(ladder: Ladder, limit: DecimalLimit, unit: Unit, count: Int) -> Bool {
  ladder.units.has(unit) and count >= 0 and limit.allows(count) and every other in ladder.units {
    (other.size >= unit.size or count >= count_of(1))
      and (other.size <= unit.size or count * unit.size < amount_of(other.size))
  }
}

// This goes by the digits that would be printed, and not by `step`.
spec fn DecimalLimit.allows(self, count: Int) -> Bool {
  match self {
    :decimals(most) => decimals_in(count) <= most
    :digits(most) =>
      decimals_in(count) == 0 or decimal(whole_of(count)).size + decimals_in(count) <= most
  }
}

// Zeros at the end aren't counted.
pub spec fn decimals_in(count: Int) -> Int {
  if count % 1000 == 0 { 0 } else if count % 100 == 0 { 1 } else if count % 10 == 0 { 2 } else { 3 }
}

// Whether some label that's allowed stands for the amount.
pub spec fn can_say(ladder: Ladder, limit: DecimalLimit, amount: Int) -> Bool {
  any unit in ladder.units {
    amount % unit.size == 0 and is_allowed(ladder, limit, unit, amount / unit.size)
  }
}

// Whether the part of its count that's before the point fits in an Int.
pub spec fn has_whole_that_fits(ladder: Ladder, amount: Int) -> Bool {
  every at in 0..ladder.units.size {
    if is_position(ladder.units, at, amount) {
      whole_of(amount / ladder.units[at].size) <= Int.max_value()
    }
  }
}

// **A larger value never gets a smaller amount.**
pub proof fn round_keeps_order(
  ladder: Ladder,
  limit: DecimalLimit,
  direction: Direction,
  smaller: Value,
  larger: Value,
) {
  require smaller <= larger
  claim round(ladder, limit, direction, smaller) <= round(ladder, limit, direction, larger)
}

// **More decimals, or more digits, never move a label further from its value.**
pub proof fn more_is_never_further(
  ladder: Ladder,
  fewer: DecimalLimit,
  more: DecimalLimit,
  direction: Direction,
  value: Value,
) {
  require match (fewer, more) {
    (:decimals(a), :decimals(b)) => a <= b
    (:digits(a), :digits(b)) => a <= b
    else => false
  }

  claim distance(amount_of(value), round(ladder, more, direction, value))
    <= distance(amount_of(value), round(ladder, fewer, direction, value))

  prove can_say(ladder, more, round(ladder, fewer, direction, value))
}

// A label is within 2 of its unit from its value, since whole counts are always allowed.
proof fn is_within_two_units(
  ladder: Ladder,
  limit: DecimalLimit,
  direction: Direction,
  value: Value,
  at: Size,
) {
  spec amount = round(ladder, limit, direction, value)

  require is_position(ladder.units, at, amount) and amount >= count_of(2) * ladder.units[at].size

  claim distance(amount_of(value), amount) <= count_of(2) * ladder.units[at].size

  size = ladder.units[at].size
  whole = count_of(whole_of(amount / size))
  prove whole * size <= amount < (whole + count_of(1)) * size and whole >= count_of(2)
  count_can_be_said(ladder, limit, at, whole - count_of(1))
  if is_position(ladder.units, at, (whole + count_of(1)) * size) {
    count_can_be_said(ladder, limit, at, whole + count_of(1))
  } else {
    count_can_be_said(ladder, limit, at - 1, count_of(1))
  }
}

spec fn is_position(units: [Unit], at: Int, amount: Int) -> Bool {
  0 <= at < units.size
    and (at == units.size - 1 or amount_of(units[at].size) <= amount)
    and (at == 0 or amount < amount_of(units[at - 1].size))
}

// A count that the limit allows can be said, if its amount belongs to its unit.
proof fn count_can_be_said(ladder: Ladder, limit: DecimalLimit, at: Size, count: Int) {
  require at < ladder.units.size and count >= 0 and limit.allows(count)

  spec unit = ladder.units[at]

  require is_position(ladder.units, at, count * unit.size)

  claim can_say(ladder, limit, count * unit.size)
  claim if whole_of(count) <= Int.max_value() { has_whole_that_fits(ladder, count * unit.size) }
}

// No label lies between two counts that are next to each other, short of the next larger unit.
proof fn none_between(
  ladder: Ladder,
  limit: DecimalLimit,
  at: Size,
  low: Int,
  high: Int,
  other: Int,
) {
  require at < ladder.units.size and can_say(ladder, limit, other)

  spec size = ladder.units[at].size

  require low >= 0 and is_position(ladder.units, at, low * size)
  require every count in low + 1..high { not limit.allows(count) }

  claim other <= low * size or other >= high * size or not is_position(ladder.units, at, other)
}
