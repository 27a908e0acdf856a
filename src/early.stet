// Carrying early: a count of 1000 or more is given in the next unit, as 0.99 GB for 1011 MB.
part of decimals

// A count of 1000, in thousandths.
const too_many = 1000 * 1000

pub fn round_early(
  ladder: Ladder,
  limit: DecimalLimit,
  direction: Direction,
  value: Value,
) -> Rounded {
  usual = round(ladder, limit, direction, value)
  at = unit_position(ladder, usual)
  size = i128(ladder.units[at].size)
  threshold = too_many * size
  if at == 0 or usual < threshold { return Rounded { amount: usual } }

  // The next unit's labels are `stride` apart. Only a value that has reached the threshold may get
  // one that's short of it. Any other could keep its unit with more decimals, and be further off.
  exact = in_thousandths(value)
  next_size = ladder.units[at - 1].size
  stride = i128(limit.step(0)) * next_size
  below = max(exact, threshold - 1) / stride * stride
  above = below + stride

  // Rounding down in the next unit can pass the last count that this one has, as 0.97 KB is less
  // than 999 B. That count is then the closer, and a larger value mustn't read as less.
  last = (too_many - limit.step(999)) * size
  lower = if exact < threshold or below < last {
    Rounded { amount: last }
  } else {
    Rounded { amount: below, is_early: true }
  }

  if not direction.goes_up(exact - lower.amount, above - lower.amount) { return lower }
  Rounded { amount: above, is_early: above < in_thousandths(next_size) }
}
