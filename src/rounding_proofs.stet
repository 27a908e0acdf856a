// What's proved of `round_to_parts`. None of this is built.
part of rounding

// **A larger value never gets a smaller amount.**
pub proof fn parts_keep_order(
  ladder: Ladder,
  limit: PartLimit,
  direction: Direction,
  smaller: Value,
  larger: Value,
) {
  require smaller <= larger
  claim round_to_parts(ladder, limit, direction, smaller)
    <= round_to_parts(ladder, limit, direction, larger)

  rest_keeps_order(limit, direction, ladder.units, 0, smaller, larger, out_of_reach)
}

// **The amount is the closest that the ladder can say,** in the chosen direction. Between two that
// are equally near, it's the larger.
pub proof fn nothing_is_closer(
  ladder: Ladder,
  limit: PartLimit,
  direction: Direction,
  value: Value,
  other: Int,
) {
  require other >= 0 and fits_in_parts(limit, ladder.units, 0, other)
  claim is_as_good(direction, value, round_to_parts(ladder, limit, direction, value), other)

  rest_is_closest(limit, direction, ladder.units, 0, value, out_of_reach, other)
}

// Whether the units make up the amount exactly, each taking all that it can, before the limit's
// parts run out. `shown` parts are already used.
pub spec fn fits_in_parts(limit: PartLimit, units: [Unit], shown: Int, amount: Int) -> Bool {
  if amount == 0 { return true }
  if units.size == 0 or shown == limit { return false }
  is_counted = shown > 0 or amount >= units[0].size
  fits_in_parts(limit, units[1..], if is_counted { shown + 1 } else { 0 }, amount % units[0].size)
}

pub spec fn is_as_good(direction: Direction, value: Int, chosen: Int, other: Int) -> Bool {
  match direction {
    :down => chosen <= value and not chosen < other <= value
    :up => chosen >= value and not value <= other < chosen
    :nearest => distance(value, chosen) < distance(value, other)
      or (distance(value, chosen) == distance(value, other) and chosen >= other)
  }
}

pub spec fn distance(a: Int, b: Int) -> Int { max(a - b, b - a) }

// `round_to_parts`'s loop as a recursion, so that the lemmas can follow it unit by unit.
pub spec fn round_recursively(
  ladder: Ladder,
  limit: PartLimit,
  direction: Direction,
  value: Int,
) -> Int {
  round_rest(limit, direction, ladder.units, 0, value, out_of_reach)
}

spec fn round_rest(
  limit: PartLimit,
  direction: Direction,
  units: [Unit],
  shown: Int,
  rest: Int,
  step: Int,
) -> Int {
  claim if 0 <= rest < step { 0 <= result <= step }

  if units.size == 0 or shown == limit {
    return match direction {
      :nearest => if 2 * rest >= step { step } else { 0 }
      :down => 0
      :up => if rest > 0 { step } else { 0 }
    }
  }

  size = units[0].size
  whole = rest / size * size
  whole + round_rest(
    limit,
    direction,
    units[1..],
    shown_after(shown, whole),
    rest - whole,
    min(step - whole, size),
  )
}

// A unit counts as a part once it, or a larger one, holds something.
spec fn shown_after(shown: Int, whole: Int) -> Int {
  if shown > 0 or whole > 0 { shown + 1 } else { 0 }
}

proof fn rest_keeps_order(
  limit: PartLimit,
  direction: Direction,
  units: [Unit],
  shown: Int,
  a: Int,
  b: Int,
  step: Int,
) {
  require 0 <= a <= b < step
  claim round_rest(limit, direction, units, shown, a, step)
    <= round_rest(limit, direction, units, shown, b, step)

  if units.size > 0 and shown != limit {
    size = units[0].size
    whole = a / size * size
    if a / size == b / size {
      rest_keeps_order(
        limit,
        direction,
        units[1..],
        shown_after(shown, whole),
        a - whole,
        b - whole,
        min(step - whole, size),
      )
    } else {
      // At most, a rounds up to its next whole unit, which b has already reached.
      prove whole + size <= b / size * size
    }
  }
}

// The step's end belongs to a larger unit, and so does anything outside the step.
proof fn rest_is_closest(
  limit: PartLimit,
  direction: Direction,
  units: [Unit],
  shown: Int,
  rest: Int,
  step: Int,
  other: Int,
) {
  require 0 <= rest < step
  require other <= 0 or other >= step or fits_in_parts(limit, units, shown, other)
  claim is_as_good(direction, rest, round_rest(limit, direction, units, shown, rest, step), other)

  if units.size > 0 and shown != limit {
    size = units[0].size
    whole = rest / size * size
    rest_is_closest(
      limit,
      direction,
      units[1..],
      shown_after(shown, whole),
      rest - whole,
      min(step - whole, size),
      other - whole,
    )
  }
}

proof fn rest_fits_in_parts(
  limit: PartLimit,
  direction: Direction,
  units: [Unit],
  shown: Int,
  rest: Int,
  step: Int,
) {
  require 0 <= rest < step

  spec amount = round_rest(limit, direction, units, shown, rest, step)
  claim amount == step or fits_in_parts(limit, units, shown, amount)

  if units.size > 0 and shown != limit {
    size = units[0].size
    whole = rest / size * size
    rest_fits_in_parts(
      limit,
      direction,
      units[1..],
      shown_after(shown, whole),
      rest - whole,
      min(step - whole, size),
    )
  }
}
