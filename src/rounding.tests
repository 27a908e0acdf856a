import ./samples { SmallStyle, all_durations, style }

const day = 86_400

test "a value goes to the nearest amount, and a half goes up" {
  kilobytes = style(:size, "B,KB,MB", 1)
  expect kilobytes.round_to_parts(1023) == 1023
  expect kilobytes.round_to_parts(1535) == 1024
  expect kilobytes.round_to_parts(1536) == 2048
  expect kilobytes.round_to_parts(1_048_064) == 1 << 20
}

test "it can round down or up instead" {
  expect style(:size, "B,KB", 1, :down).round_to_parts(2047) == 1024
  expect style(:size, "B,KB", 1, :up).round_to_parts(1025) == 2048
  expect style(:size, "B,KB", 1, :up).round_to_parts(1024) == 1024
}

test "the parts are counted from the largest unit that the value reaches" {
  two_parts = style(:duration, all_durations, 2)
  expect two_parts.round_to_parts(3599) == 3599
  expect two_parts.round_to_parts(3629) == 3600
  expect two_parts.round_to_parts(day + 300) == day
  expect style(:duration, all_durations, 3).round_to_parts(day + 300) == day + 300
}

test "a year cuts the 53rd week short" {
  expect style(:duration, all_durations, 1, :up).round_to_parts(364 * day + 1) == 365 * day
  expect style(:duration, all_durations, 1).round_to_parts(364 * day + day / 2 - 1) == 364 * day
  expect style(:duration, all_durations, 1).round_to_parts(364 * day + day / 2) == 365 * day
}

test "the largest value can round up past the largest Int" {
  expect style(:size, "B,EB", 1).round_to_parts(Int.max_value()) == 1 << 63
  expect style(:size, "EB=9223372036854775806", 1, :up).round_to_parts(Int.max_value())
    == (1 << 64) - 4
}

// Counts out the amount, largest unit first, and sees whether few enough units finish it.
fn model_can_say(small: Style, amount: Int) -> Bool {
  units = small.ladder.units.filter(unit => unit.size <= amount)
  var left = amount
  for unit in units.first_items(small.parts) {
    while left >= unit.size { left -= unit.size }
  }

  left == 0
}

test "it agrees with a search through all that the ladder can say" (sample: SmallStyle) {
  small = sample.style()
  sayable =
    List.filled_by(400, amount => Int(amount)).filter(amount => model_can_say(small, amount))
  for value in 0..260 {
    below = sayable.last_where(amount => amount <= value) else panic("0 can be said")
    above = sayable.first_where(amount => amount >= value) else panic("no unit is over 120")
    expect small.round_to_parts(value) == match small.direction {
      :down => below
      :up => above
      :nearest => if value - below < above - value { below } else { above }
    }
  }
}
