// What a label can say when it's carried early, and what's proved of `round_early`. None of this is
// built. Counts and amounts are all in thousandths.
part of decimals

// Whether the value's label may have this count of this unit. It's one that's allowed anyway, with
// a count below 1000 or in the largest unit, or else it's a count below 1 that was carried.
pub spec fn is_allowed_early(
  ladder: Ladder,
  limit: DecimalLimit,
  value: Value,
  unit: Unit,
  count: Int,
) -> Bool {
  (is_allowed(ladder, limit, unit, count) and (count < count_of(1000) or unit == ladder.units[0]))
    or any at in 1..ladder.units.size {
      unit == ladder.units[at - 1] and may_carry(ladder, limit, value, at, count)
    }
}

// Whether the unit at `at` may be carried into this count of the next one.
spec fn may_carry(ladder: Ladder, limit: DecimalLimit, value: Value, at: Int, count: Int) -> Bool {
  0 < at < ladder.units.size
    and 0 < count < count_of(1)
    and limit.allows(count)
    and reaches_1000(value, count * ladder.units[at - 1].size, ladder.units[at].size)
}

// Whether the value, or its label's amount, comes to 1000 of a unit.
spec fn reaches_1000(value: Value, amount: Int, size: Int) -> Bool {
  max(amount_of(value), amount) >= count_of(1000) * size
}

// Whether a unit can have a count of 1000, because that comes to less than 1 of the next.
spec fn has_room_for_1000(size: Int, next_size: Int) -> Bool {
  count_of(1000) * size < amount_of(next_size)
}

// Whether the amount's count is below 1000, or in the largest unit.
pub spec fn is_short(ladder: Ladder, amount: Int) -> Bool {
  every at in 1..ladder.units.size {
    if is_position(ladder.units, at, amount) { amount < count_of(1000) * ladder.units[at].size }
  }
}

// Whether some label that the value may have is rounded like this.
pub spec fn can_say_early(
  ladder: Ladder,
  limit: DecimalLimit,
  value: Value,
  rounded: Rounded,
) -> Bool {
  amount = rounded.amount
  if not rounded.is_early {
    return can_say(ladder, limit, amount) and is_short(ladder, amount)
  }

  any at in 1..ladder.units.size {
    is_position(ladder.units, at, amount)
      and amount % ladder.units[at - 1].size == 0
      and may_carry(ladder, limit, value, at, amount / ladder.units[at - 1].size)
  }
}

// Whether there's a unit to give it in, and its count fits.
pub spec fn has_quantity(ladder: Ladder, rounded: Rounded) -> Bool {
  rounded.amount >= 0
    and if rounded.is_early {
      not is_position(ladder.units, 0, rounded.amount)
    } else {
      has_whole_that_fits(ladder, rounded.amount)
    }
}

// Whether `a` comes no later than `b`. Of two labels for one amount, the carried one is the later.
pub spec fn in_order(a: Rounded, b: Rounded) -> Bool {
  a.amount < b.amount or (a.amount == b.amount and (b.is_early or not a.is_early))
}

// Whether the next unit is more than 1000 of a unit, and no count of it that's allowed comes to
// between 1000 and 1100 of that unit.
spec fn are_too_far_apart(limit: DecimalLimit, size: Int, next_size: Int) -> Bool {
  has_room_for_1000(size, next_size) and not any count in 0..=count_of(1) {
    limit.allows(count) and count_of(1000) * size <= count * next_size <= count_of(1100) * size
  }
}

// Whether no unit of the ladder is too far from the next larger.
pub spec fn has_no_gap(ladder: Ladder, limit: DecimalLimit) -> Bool {
  has_no_gap_below(ladder, limit, top: 0)
}

// Whether that's so of each unit that's smaller than the one at `top`.
spec fn has_no_gap_below(ladder: Ladder, limit: DecimalLimit, top: Size) -> Bool {
  every at in top + 1..ladder.units.size {
    not are_too_far_apart(limit, ladder.units[at].size, ladder.units[at - 1].size)
  }
}

// **A label whose count is 999 or more is less than 10% off,** if the ladder has no gap.
pub proof fn long_count_is_close(
  ladder: Ladder,
  limit: DecimalLimit,
  direction: Direction,
  value: Value,
) {
  spec rounded = round_early(ladder, limit, direction, value)

  require has_no_gap(ladder, limit) and Quantity.of(rounded, ladder).whole >= 999

  claim distance(amount_of(value), rounded.amount) * 10 < amount_of(value)

  usual = round(ladder, limit, direction, value)
  at = unit_position(ladder, usual)
  size = ladder.units[at].size
  if is_short(ladder, usual) {
    is_within_two_units(ladder, limit, direction, value, at)
    prove usual >= count_of(999) * size
  } else {
    // It's the last count below 1000, which gives way to the next unit by 1100.
    is_between_labels(ladder, limit, direction, value, at)
    prove rounded.amount == limit.last_count() * size
    prove not are_too_far_apart(limit, size, ladder.units[at - 1].size)
    prove value < 1100 * size
  }
}

// **No label that the value may have is closer,** in the chosen direction.
pub proof fn early_is_closest(
  ladder: Ladder,
  limit: DecimalLimit,
  direction: Direction,
  value: Value,
  other: Quantity,
) {
  require is_allowed_early(ladder, limit, value, other.unit, other.count())
  claim is_as_good(
    direction,
    amount_of(value),
    round_early(ladder, limit, direction, value).amount,
    other.amount(),
  )

  if is_allowed(ladder, limit, other.unit, other.count())
      and (other.count() < count_of(1000) or other.unit == ladder.units[0]) {
    no_short_label_is_closer(ladder, limit, direction, value, other.amount())
  } else {
    prove every at in 1..ladder.units.size {
      if may_carry(ladder, limit, value, at, other.count()) {
        is_as_good(
          direction,
          amount_of(value),
          round_early(ladder, limit, direction, value).amount,
          other.count() * ladder.units[at - 1].size,
        )
      }
    } by {
      no_carried_label_is_closer(ladder, limit, direction, value, at, other.count())
    }
  }
}

// **A larger value never gets a smaller amount.**
pub proof fn early_keeps_order(
  ladder: Ladder,
  limit: DecimalLimit,
  direction: Direction,
  smaller: Value,
  larger: Value,
) {
  require smaller <= larger
  claim in_order(
    round_early(ladder, limit, direction, smaller),
    round_early(ladder, limit, direction, larger),
  )

  round_keeps_order(ladder, limit, direction, smaller, larger)
  low = round(ladder, limit, direction, smaller)
  high = round(ladder, limit, direction, larger)
  at = unit_position(ladder, low)
  high_at = unit_position(ladder, high)
  if not is_short(ladder, low) { is_between_labels(ladder, limit, direction, smaller, at) }
  if not is_short(ladder, high) {
    is_between_labels(ladder, limit, direction, larger, high_at)
    if is_short(ladder, low) {
      none_past_last_count(ladder, limit, high_at, low)
    } else if at == high_at {
      next_unit_keeps_order(
        limit,
        direction,
        smaller,
        larger,
        ladder.units[at].size,
        ladder.units[at - 1].size,
      )
    } else {
      // The smaller value is carried no further than 1 of a unit that the larger is well past.
      prove high_at < at and ladder.units[at - 1].size <= ladder.units[high_at].size
      prove round_early(ladder, limit, direction, smaller).amount
        <= amount_of(ladder.units[at - 1].size)
      prove round_early(ladder, limit, direction, larger).amount
        >= count_of(999) * ladder.units[high_at].size
    }
  }
}

// **More decimals, or more digits, never move a label further from its value.**
pub proof fn early_more_is_never_further(
  ladder: Ladder,
  fewer: DecimalLimit,
  more: DecimalLimit,
  direction: Direction,
  value: Value,
) {
  require match (fewer, more) {
    (:decimals(a), :decimals(b)) => a <= b
    (:digits(a), :digits(b)) => a <= b
    else => false
  }

  claim distance(amount_of(value), round_early(ladder, more, direction, value).amount)
    <= distance(amount_of(value), round_early(ladder, fewer, direction, value).amount)

  coarse = round_early(ladder, fewer, direction, value)
  if coarse.is_early {
    at = unit_position(ladder, coarse.amount)
    count = coarse.amount / ladder.units[at - 1].size
    no_carried_label_is_closer(ladder, more, direction, value, at, count)
  } else {
    no_short_label_is_closer(ladder, more, direction, value, coarse.amount)
  }

  // Both are on the same side of the value, unless they're rounded to the nearest.
  count_can_be_said(ladder, fewer, ladder.units.size - 1, 0)
  no_short_label_is_closer(ladder, fewer, direction, value, 0)
}

// Whether the value lies between the last count below 1000 of one unit, and 1 of the next.
spec fn would_carry(limit: DecimalLimit, value: Value, size: Int, next_size: Int) -> Bool {
  has_room_for_1000(size, next_size)
    and limit.last_count() * size < amount_of(value) < amount_of(next_size)
}

// Whether it's the last count below 1000 of one unit, or a count up to 1 of the next.
spec fn is_last_or_next(
  limit: DecimalLimit,
  value: Value,
  size: UnitSize,
  next_size: UnitSize,
  rounded: Rounded,
) -> Bool {
  amount = rounded.amount
  last = limit.last_count() * size
  if not rounded.is_early { return amount == last or amount == amount_of(next_size) }
  last <= amount < amount_of(next_size)
    and amount % next_size == 0
    and limit.allows(amount / next_size)
    and reaches_1000(value, amount, size)
}

proof fn is_between_labels(
  ladder: Ladder,
  limit: DecimalLimit,
  direction: Direction,
  value: Value,
  at: Size,
) {
  spec usual = round(ladder, limit, direction, value)

  require at > 0 and is_position(ladder.units, at, usual)
  require usual >= count_of(1000) * ladder.units[at].size

  claim would_carry(limit, value, ladder.units[at].size, ladder.units[at - 1].size)

  count_can_be_said(ladder, limit, at, limit.last_count())
  count_can_be_said(ladder, limit, at - 1, count_of(1))
}

proof fn next_unit_can_be_said(
  ladder: Ladder,
  limit: DecimalLimit,
  value: Value,
  at: Size,
  rounded: Rounded,
) {
  require 0 < at < ladder.units.size
  require would_carry(limit, value, ladder.units[at].size, ladder.units[at - 1].size)
  require is_last_or_next(limit, value, ladder.units[at].size, ladder.units[at - 1].size, rounded)
  claim has_quantity(ladder, rounded) and can_say_early(ladder, limit, value, rounded)
}

// No label with a count below 1000 lies between a unit's last count and 1 of the next.
proof fn none_past_last_count(ladder: Ladder, limit: DecimalLimit, at: Size, other: Int) {
  require 0 < at < ladder.units.size
  require has_room_for_1000(ladder.units[at].size, ladder.units[at - 1].size)
  require can_say(ladder, limit, other) and is_short(ladder, other)
  claim other <= limit.last_count() * ladder.units[at].size
    or other >= amount_of(ladder.units[at - 1].size)
}

proof fn no_short_label_is_closer(
  ladder: Ladder,
  limit: DecimalLimit,
  direction: Direction,
  value: Value,
  other: Int,
) {
  require can_say(ladder, limit, other) and is_short(ladder, other)
  claim is_as_good(
    direction,
    amount_of(value),
    round_early(ladder, limit, direction, value).amount,
    other,
  )

  usual = round(ladder, limit, direction, value)
  if not is_short(ladder, usual) {
    at = unit_position(ladder, usual)
    is_between_labels(ladder, limit, direction, value, at)
    none_past_last_count(ladder, limit, at, other)
    prove limit.allows(count_of(1))
  }
}

proof fn no_carried_label_is_closer(
  ladder: Ladder,
  limit: DecimalLimit,
  direction: Direction,
  value: Value,
  from: Size,
  count: Int,
) {
  require may_carry(ladder, limit, value, from, count)

  spec size = ladder.units[from].size
  spec next_size = ladder.units[from - 1].size

  claim is_as_good(
    direction,
    amount_of(value),
    round_early(ladder, limit, direction, value).amount,
    count * next_size,
  )

  prove 0 < count * next_size <= (count_of(1) - 1) * next_size
  usual = round(ladder, limit, direction, value)
  if is_short(ladder, usual) {
    // The usual label is as good as these, and one of them is as good as the carried one.
    count_can_be_said(ladder, limit, from - 1, count_of(1))
    if has_room_for_1000(size, next_size) {
      count_can_be_said(ladder, limit, from, count_of(1000))
      last_whole = count_of((next_size - 1) / size)
      prove amount_of(next_size) - amount_of(size) <= last_whole * size < amount_of(next_size)
      count_can_be_said(ladder, limit, from, last_whole)
    }
  } else {
    at = unit_position(ladder, usual)
    is_between_labels(ladder, limit, direction, value, at)
    prove at == from
      or count * next_size <= limit.last_count() * ladder.units[at].size
      or count * next_size >= amount_of(ladder.units[at - 1].size)
  }
}

proof fn next_unit_keeps_order(
  limit: DecimalLimit,
  direction: Direction,
  smaller: Value,
  larger: Value,
  size: UnitSize,
  next_size: UnitSize,
) {
  require smaller <= larger
  require would_carry(limit, smaller, size, next_size)
    and would_carry(limit, larger, size, next_size)
  claim in_order(
    round_in_next_unit(limit, direction, smaller, size, next_size),
    round_in_next_unit(limit, direction, larger, size, next_size),
  )

  // The next unit's counts are much further apart than this one's.
  prove 2 * limit.step(999) * size < limit.step(0) * next_size

  // Each label is as good as the other, where its value may have that one.
  low = round_in_next_unit(limit, direction, smaller, size, next_size)
  high = round_in_next_unit(limit, direction, larger, size, next_size)
  prove is_as_good(direction, amount_of(larger), high.amount, low.amount)
  prove if reaches_1000(smaller, high.amount, size) {
    is_as_good(direction, amount_of(smaller), low.amount, high.amount)
  }

  prove low.amount <= high.amount
}
