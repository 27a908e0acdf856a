// What's proved of `Style.round`. None of this is built.
part of rounding

// **A larger value never gets a smaller amount.**
pub proof fn larger_is_never_less(style: Style, smaller: Value, larger: Value) {
  require smaller <= larger
  claim style.round(smaller) <= style.round(larger)

  rest_keeps_order(style, style.ladder.units, 0, smaller, larger, out_of_reach)
}

// `Style.round`'s loop as a recursion, so that the lemmas can follow it unit by unit.
pub spec fn rounded(style: Style, value: Int) -> Int {
  rounded_rest(style, style.ladder.units, 0, value, out_of_reach)
}

spec fn rounded_rest(style: Style, units: [Unit], shown: Int, rest: Int, step: Int) -> Int {
  claim if 0 <= rest < step { 0 <= result <= step }

  if units.size == 0 or shown == style.parts {
    return match style.direction {
      :nearest => if 2 * rest >= step { step } else { 0 }
      :down => 0
      :up => if rest > 0 { step } else { 0 }
    }
  }

  size = units[0].size
  whole = rest / size * size
  whole + rounded_rest(
    style,
    units[1..],
    shown_after(shown, whole),
    rest - whole,
    min(step - whole, size),
  )
}

// A unit counts as a part once it, or a larger one, holds something.
spec fn shown_after(shown: Int, whole: Int) -> Int {
  if shown > 0 or whole > 0 { shown + 1 } else { 0 }
}

proof fn rest_keeps_order(style: Style, units: [Unit], shown: Int, a: Int, b: Int, step: Int) {
  require 0 <= a <= b < step
  claim rounded_rest(style, units, shown, a, step) <= rounded_rest(style, units, shown, b, step)

  if units.size > 0 and shown != style.parts {
    size = units[0].size
    whole = a / size * size
    if a / size == b / size {
      rest_keeps_order(
        style,
        units[1..],
        shown_after(shown, whole),
        a - whole,
        b - whole,
        min(step - whole, size),
      )
    } else {
      prove whole + size <= b / size * size
    }
  }
}
