// The directions of rounding, and rounding to whole parts. The whole value is rounded first, to an
// amount that the ladder can say, and only then is it split into units. So there's never anything
// left to carry.
part rounding_proofs

import ./ladder { Ladder }
import ./legacy { Unit, Value }

pub type Direction = nearest | down | up

// Whether a value that's `rest` above one amount goes to the next, which is `step` above that one.
pub fn Direction.goes_up(self, rest: i128, step: i128) -> Bool {
  proved require 0 <= rest < step

  match self {
    :nearest => rest >= step - rest
    :down => false
    :up => rest > 0
  }
}

// How many units a label may span, counting down from the largest that it has.
pub type PartLimit = Int where it >= 1

// What a label of whole counts stands for. Rounding up can take it past the largest Int.
pub type Amount = i128

// This stands in for the unit above the top of the ladder. No amount reaches it.
const out_of_reach: Amount = 1 << 64

// Rounds to a whole number of each unit.
pub fn round_to_parts(
  ladder: Ladder,
  limit: PartLimit,
  direction: Direction,
  value: Value,
) -> Amount {
  claim result == round_recursively(ladder, limit, direction, value)
  claim result >= 0 and fits_in_parts(limit, ladder.units, 0, result) by {
    rest_fits_in_parts(limit, direction, ladder.units, 0, value, out_of_reach)
  }

  // The count of the largest unit fits in an Int, even where the amount doesn't.
  claim result / ladder.units[0].size <= Int.max_value()

  // `below` is the most that the units so far can say without passing the value, and the next thing
  // that they can say is `step` above it.
  var below: Amount = 0, step = out_of_reach, shown = 0
  for at, unit in ladder.units {
    invariant 0 <= below <= value < below + step and step <= out_of_reach
    invariant 0 <= shown <= limit and (shown > 0) == (below > 0)
    invariant round_recursively(ladder, limit, direction, value)
      == below + round_rest(limit, direction, ladder.units[at..], shown, value - below, step)

    if shown == limit { break }
    whole = (value - below) / unit.size * unit.size
    below += whole

    // A larger unit can end the step early, as a year ends the 53rd week.
    step = min(step - whole, unit.size)
    if below > 0 { shown += 1 }
  }

  if direction.goes_up(value - below, step) { below + step } else { below }
}
