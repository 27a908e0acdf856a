import ./samples { SmallStyle, all_durations, ladder_of }

const day = 86_400

test "a value goes to the nearest amount, and a half goes up" {
  sizes = ladder_of(:size, "B,KB,MB")
  expect round_to_parts(sizes, 1, :nearest, 1023) == 1023
  expect round_to_parts(sizes, 1, :nearest, 1535) == 1024
  expect round_to_parts(sizes, 1, :nearest, 1536) == 2048
  expect round_to_parts(sizes, 1, :nearest, 1_048_064) == 1 << 20
}

test "it can round down or up instead" {
  sizes = ladder_of(:size, "B,KB")
  expect round_to_parts(sizes, 1, :down, 2047) == 1024
  expect round_to_parts(sizes, 1, :up, 1025) == 2048
  expect round_to_parts(sizes, 1, :up, 1024) == 1024
}

test "the parts are counted from the largest unit that the value reaches" {
  durations = ladder_of(:duration, all_durations)
  expect round_to_parts(durations, 2, :nearest, 3599) == 3599
  expect round_to_parts(durations, 2, :nearest, 3629) == 3600
  expect round_to_parts(durations, 2, :nearest, day + 300) == day
  expect round_to_parts(durations, 3, :nearest, day + 300) == day + 300
}

test "a year cuts the 53rd week short" {
  durations = ladder_of(:duration, all_durations)
  expect round_to_parts(durations, 1, :up, 364 * day + 1) == 365 * day
  expect round_to_parts(durations, 1, :nearest, 364 * day + day / 2 - 1) == 364 * day
  expect round_to_parts(durations, 1, :nearest, 364 * day + day / 2) == 365 * day
}

test "the largest value can round up past the largest Int" {
  expect round_to_parts(ladder_of(:size, "B,EB"), 1, :nearest, Int.max_value()) == 1 << 63
  expect round_to_parts(ladder_of(:size, "EB=9223372036854775806"), 1, :up, Int.max_value())
    == (1 << 64) - 4
}

// Counts out the amount, largest unit first, and sees whether few enough units finish it.
fn model_fits_in_parts(ladder: Ladder, limit: PartLimit, amount: Int) -> Bool {
  units = ladder.units.filter(unit => unit.size <= amount)
  var left = amount
  for unit in units.first_items(limit) {
    while left >= unit.size { left -= unit.size }
  }

  left == 0
}

test "it agrees with a search through all that the ladder can say" (sample: SmallStyle) {
  small = sample.style()
  sayable = List
    .filled_by(400, amount => Int(amount))
    .filter(amount => model_fits_in_parts(small.ladder, sample.parts, amount))
  for value in 0..260 {
    below = sayable.last_where(amount => amount <= value) else panic("0 can be said")
    above = sayable.first_where(amount => amount >= value) else panic("no unit is over 120")
    expect round_to_parts(small.ladder, sample.parts, small.direction, value)
      == match small.direction {
        :down => below
        :up => above
        :nearest => if value - below < above - value { below } else { above }
      }
  }
}
