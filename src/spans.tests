import ./samples { style }

// The old module says 1024 KB for just these values.
const low = 1_048_064
const high = 1_048_575

const everything = Range { first: 0, last: Int.max_value() }

fn check(
  first: Value,
  last: Value,
  requested: Range = everything,
  old_label: Str = "1024 KB",
  new_label: Str = "1 MB",
) -> Span {
  stretch = Stretch { range: Range { first, last }, wording: Wording { old_label, new_label } }
  Span.checked(:size, style(:size, "B,KB,MB,EB", 1), requested, stretch)
}

fn asked() -> List<Int> { Legacy.label.calls.map(call => Int(call.args.value)) }

test "a true span passes, once the old module was asked at both ends and just outside them" {
  span = check(low, high)
  expect not span.continues_below and not span.continues_above
  expect asked() == [low, high, low - 1, high + 1]
}

test "a span that's one too long or one too short is refused" {
  expect check(low - 1, high) fails Mismatch { value: 1_048_063 }
  expect check(low + 1, high) fails Mismatch { value: 1_048_064 }
  expect check(low, high - 1) fails Mismatch { value: 1_048_575 }
  expect check(low, high + 1) fails Mismatch { value: 1_048_576 }
}

test "a span with either label wrong is refused" {
  expect check(low, high, old_label: "1023 KB") fails Mismatch { .. }
  expect check(low, high, new_label: "2 MB") fails Mismatch { .. }
}

test "a span that the requested range cuts short says so" {
  cut_below = check(low + 1, high, Range { first: low + 1, last: high })
  expect cut_below.continues_below and not cut_below.continues_above

  cut_above = check(low, high - 1, Range { first: low, last: high - 1 })
  expect cut_above.continues_above and not cut_above.continues_below
}

test "nothing is asked below 0 or above the largest value" {
  expect not check(0, 0, everything, "0 B", "0 B").continues_below
  expect not check(15 << 59, Int.max_value(), everything, "8 EB", "8 EB").continues_above
  expect asked() == [0, 0, 1, 15 << 59, Int.max_value(), (15 << 59) - 1]
}
