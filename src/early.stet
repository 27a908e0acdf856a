// Carrying early: a count of 1000 or more is given in the next unit, as 0.99 GB for 1011 MB,
// unless the last count below 1000 is closer.
part of decimals

// The count at which a label is carried.
const carry_count = 1000 * one

// The most that the first carried label may come to, as a count of the unit below.
const furthest_carry = 1100 * one

// A unit and the next, with no good label for the values just past 1000 of the first.
pub data Gap { unit: Unit, next: Unit }

// Finds the smallest two units that are too far apart to carry early.
pub fn first_gap(ladder: Ladder, limit: DecimalLimit) -> Gap? {
  claim (result is none) == has_no_gap(ladder, limit)
  claim if result is some(gap) {
    any at in 1..ladder.units.size {
      gap == Gap { unit: ladder.units[at], next: ladder.units[at - 1] }
        and are_too_far_apart(limit, gap.unit.size, gap.next.size)
        and has_no_gap_below(ladder, limit, at)
    }
  }

  units = ladder.units
  for at in reverse 1..units.size {
    if is_gap(limit, units[at].size, units[at - 1].size) {
      return Gap { unit: units[at], next: units[at - 1] }
    }
  }

  none
}

fn is_gap(limit: DecimalLimit, size: UnitSize, next_size: UnitSize) -> Bool {
  claim result == are_too_far_apart(limit, size, next_size)

  in_thousandths(next_size) > carry_count * i128(size)
    and first_carried_count(limit, size, next_size) * next_size > furthest_carry * i128(size)
}

// Returns the least count of the next unit that's allowed and comes to 1000 or more of `size`.
fn first_carried_count(limit: DecimalLimit, size: UnitSize, next_size: UnitSize) -> Count {
  proved require has_room_for_1000(size, next_size)
  claim 0 < result <= count_of(1) and limit.allows(result)
  claim result * next_size >= count_of(1000) * size
  claim every count in 0..result {
    if limit.allows(count) { count * next_size < count_of(1000) * size }
  }

  step = limit.step(0)
  divide_up(carry_count * i128(size), step * i128(next_size)) * step
}

fn divide_up(amount: FineAmount, by: FineAmount) -> i128 {
  proved require amount >= 0 and by > 0

  if amount % by == 0 { amount / by } else { amount / by + 1 }
}

pub fn round_early(
  ladder: Ladder,
  limit: DecimalLimit,
  direction: Direction,
  value: Value,
) -> Rounded {
  claim has_quantity(ladder, result) and can_say_early(ladder, limit, value, result)

  // **A label whose count is below 1000 stays as it is.**
  claim if is_short(ladder, round(ladder, limit, direction, value)) {
    result == Rounded { amount: round(ladder, limit, direction, value) }
  }

  usual = round(ladder, limit, direction, value)
  at = unit_position(ladder, usual)
  size = ladder.units[at].size
  if at == 0 or usual < carry_count * i128(size) { return Rounded { amount: usual } }

  proof is_between_labels(ladder, limit, direction, value, at)
  next_size = ladder.units[at - 1].size
  rounded = round_in_next_unit(limit, direction, value, size, next_size)
  proof next_unit_can_be_said(ladder, limit, value, at, rounded)
  rounded
}

// Takes a value whose count of `size` would be 1000 or more.
fn round_in_next_unit(
  limit: DecimalLimit,
  direction: Direction,
  value: Value,
  size: UnitSize,
  next_size: UnitSize,
) -> Rounded {
  proved require would_carry(limit, value, size, next_size)
  claim is_last_or_next(limit, value, size, next_size, result)
  claim is_as_good(direction, amount_of(value), result.amount, limit.last_count() * size)
  claim every count in 0..=count_of(1) {
    if limit.allows(count) and reaches_1000(value, count * next_size, size) {
      is_as_good(direction, amount_of(value), result.amount, count * next_size)
    }
  }

  exact = in_thousandths(value)
  last = Rounded { amount: limit.last_count() * i128(size) }
  (below, above) = if exact < carry_count * i128(size) {
    // A value that's short of 1000 is never carried to a count that's short of it too. With more
    // decimals it could keep its unit, and be further off.
    (last, in_next_unit(first_carried_count(limit, size, next_size), next_size))
  } else {
    step = limit.step(0)
    low = exact / next_size / step * step

    // The value is between two counts that are no more than 1, and the limit allows none between.
    prove low * next_size <= exact < (low + step) * next_size and 0 <= low and low + step <= one
    prove every between in low + 1..low + step { not limit.allows(between) }

    // Rounding down in the next unit can pass the last count that this one has, as 0.97 KB is less
    // than 999 B. That count is then the closer, and a larger value mustn't read as less.
    carried = in_next_unit(low, next_size)
    (if carried.amount < last.amount { last } else { carried }, in_next_unit(low + step, next_size))
  }

  if direction.goes_up(exact - below.amount, above.amount - below.amount) { above } else { below }
}

// A count of 1 is the next unit's own, so only one below that is early.
fn in_next_unit(count: Count, next_size: UnitSize) -> Rounded {
  proved require 0 <= count <= count_of(1)

  Rounded { amount: count * next_size, is_early: count < one }
}

// Returns the largest count below 1000.
fn DecimalLimit.last_count(self) -> Int {
  claim count_of(999) <= result < count_of(1000) and @allows(result)
  claim every count in result + 1..count_of(1000) { not @allows(count) }

  carry_count - @step(999)
}
