import ./samples {
  SmallStyle, WideStyle, all_durations, all_limits, ladder_of, values_near_carries,
}

test "a value goes to the closest count in the chosen direction, and a half goes up" {
  sizes = ladder_of(:size, "B,KB")
  expect round(sizes, :decimals(1), :nearest, 1279) == 1200 * 1024
  expect round(sizes, :decimals(1), :nearest, 1280) == 1300 * 1024
  expect round(sizes, :decimals(1), :down, 1280) == 1200 * 1024
  expect round(sizes, :decimals(1), :up, 1025) == 1100 * 1024
  expect round(sizes, :decimals(1), :up, 1536) == 1500 * 1024
}

test "a longer count has fewer decimals, and a whole one is always allowed" {
  thousands = ladder_of(:size, "KB=1000")
  for (value, expected) in [
    (123, 123),
    (1234, 1234),
    (12_345, 12_340),
    (123_456, 123_400),
    (1_234_567, 1_234_000),
    (12_345_678, 12_345_000),
  ] {
    expect round(thousands, :digits(4), :down, value) == expected * 1000
  }
}

test "a year comes before 52.2 weeks" {
  durations = ladder_of(:duration, all_durations)
  expect round(durations, :decimals(1), :nearest, 31_523_039) == 52_100 * 604_800
  expect round(durations, :decimals(1), :nearest, 31_523_040) == 1000 * 31_536_000
}

test "the largest value is rounded exactly" {
  largest = Int.max_value()
  expect round(ladder_of(:size, "B"), each(all_limits), each(Direction.all), largest)
    == i128(largest) * 1000
  expect round(ladder_of(:size, "KB=3"), :decimals(3), :down, largest) == i128(largest) * 1000 - 1
  expect round(ladder_of(:size, "EB={largest - 1}"), :decimals(3), :up, largest)
    == i128(largest - 1) * 1001
}

// Counts the digits that would be printed. The count is in thousandths.
fn model_allows(limit: DecimalLimit, count: Int) -> Bool {
  var places = 3, left = count
  while places > 0 and left % 10 == 0 {
    places -= 1
    left /= 10
  }

  match limit {
    :decimals(most) => places <= most
    :digits(most) => places == 0 or "{count / 1000}".size + places <= most
  }
}

// Tries each count of each unit in turn, outward from the value, and keeps the closest two amounts.
fn model_round(units: [Unit], limit: DecimalLimit, direction: Direction, value: Int) -> Int {
  exact = value * 1000
  var amounts = List<Int>()
  for at, unit in units {
    least = if at == units.size - 1 { 0 } else { 1000 }
    most = if at == 0 { Int.max_value() } else { (units[at - 1].size * 1000 - 1) / unit.size }
    var low = min(exact / unit.size, most), high = max(exact.ceil_div(unit.size), least)
    while low >= least and not model_allows(limit, low) { low -= 1 }
    while high <= most and not model_allows(limit, high) { high += 1 }
    if low >= least { amounts.push(low * unit.size) }
    if high <= most { amounts.push(high * unit.size) }
  }

  below = amounts.filter(amount => amount <= exact).max() else panic("0 can be said")
  above = amounts.filter(amount => amount >= exact).min() else panic("the top unit has no end")
  match direction {
    :down => below
    :up => above
    :nearest => if exact - below < above - exact { below } else { above }
  }
}

test "it agrees with a search through the counts of every unit" (sample: SmallStyle, seed: u16) {
  small = sample.style()
  for limit in all_limits {
    for value in [seed % 16, seed % 128, seed % 1024, seed] {
      expect round(small.ladder, limit, small.direction, value)
        == model_round(small.ladder.units, limit, small.direction, value)
    }
  }
}

test "with no decimals, it rounds as one part does" (sample: SmallStyle, value: Value) {
  small = sample.style()
  limit = each(DecimalLimit.decimals(0), DecimalLimit.digits(1))
  for tried in [value, value % 128] {
    expect round(small.ladder, limit, small.direction, tried)
      == rounding.round_to_parts(small.ladder, 1, small.direction, tried) * 1000
  }
}

fn early(amount: FineAmount) -> Rounded { Rounded { amount, is_early: true } }

fn usual(amount: FineAmount) -> Rounded { Rounded { amount } }

test "a count of 1000 or more is rounded in the next unit, unless there's none" {
  sizes = ladder_of(:size, "B,KB")
  expect round_early(sizes, :digits(3), :nearest, 1011) == early(990 * 1024)
  expect round_early(sizes, :digits(3), :down, 1011) == early(980 * 1024)
  expect round_early(sizes, :decimals(3), :up, 1011) == early(988 * 1024)
  expect round_early(sizes, :digits(3), :nearest, 1023) == usual(1000 * 1024)
  expect round_early(sizes, :digits(3), :nearest, 1011 * 1024) == usual(1_011_000 * 1024)
}

test "the last count below 1000 is kept for as long as it's the closer" {
  sizes = ladder_of(:size, "B,KB")
  expect round_early(sizes, :digits(3), :down, each(999..=1003)) == usual(999_000)
  expect round_early(sizes, :digits(3), :down, 1004) == early(980 * 1024)
  expect round_early(sizes, :digits(3), :nearest, 1001) == usual(999_000)
  expect round_early(sizes, :digits(3), :nearest, 1002) == early(980 * 1024)
  expect round_early(sizes, :digits(3), :up, 1000) == early(980 * 1024)
  expect round_early(sizes, :decimals(0), :down, 1023) == usual(999_000)
  expect round_early(sizes, :decimals(1), :down, 1023) == usual(999_900)
}

test "a count below 1 that's short of 1000 of the unit below is only for values that aren't" {
  odd = ladder_of(:size, "KB=100,MB=199908")
  expect round_early(odd, :digits(4), :nearest, 99_954) == usual(999_500 * 100)
  expect round_early(odd, :digits(3), :nearest, 99_954) == usual(999_000 * 100)
  expect round_early(odd, :digits(3), :nearest, 100_000) == early(500 * 199_908)
}

test "of two labels for one amount, a value that has reached 1000 gets the carried one" {
  sizes = ladder_of(:size, "B,KB=1350")
  expect round_early(sizes, :digits(3), :down, 999) == usual(999_000)
  expect round_early(sizes, :digits(3), :down, 1000) == early(999_000)
}

// The command refuses these two ladders, so no user sees these labels. They're here because it's
// `Style` that keeps such a ladder out. `round_early` takes any, and has to keep its rules on all.
test "on a ladder that's too far apart, round_early still gives the closest label" {
  // This label is far from its value, which is why such a ladder is refused.
  far = ladder_of(:size, "B,GB")
  expect first_gap(far, :digits(3)) is not none
  expect round_early(far, :digits(3), :nearest, 5_000_000) == usual(999_000)

  // 999 B and 0.9 KB stand for one amount.
  tied = ladder_of(:size, "B,KB=1110")
  expect first_gap(tied, :digits(2)) is not none
  expect round_early(tied, :digits(2), :down, 999) == usual(999_000)
  expect round_early(tied, :digits(2), :down, 1000) == early(999_000)
}

test "the largest units are carried into exactly" {
  largest = Int.max_value()
  top = ladder_of(:size, "PB={largest / 2000},EB={largest}")
  expect round_early(top, :decimals(3), :down, largest - 1) == early(i128(largest) * 999)
  expect round_early(top, :decimals(3), :up, largest - 1) == usual(i128(largest) * 1000)
}

// Tries each count of the next unit in turn, to see if the first that comes to 1000 is past 1100.
fn model_first_gap(units: [Unit], limit: DecimalLimit) -> Gap? {
  rising = units.reversed()
  for at in 1..rising.size {
    unit = rising[at - 1]
    next = rising[at]
    if next.size <= 1000 * unit.size { continue }

    var count = 0
    while not model_allows(limit, count) or count * next.size / 1000 < 1000 * unit.size {
      count += 1
    }

    if count * next.size > 1100 * unit.size * 1000 { return Gap { unit, next } }
  }

  none
}

test "the gap that's found agrees with a search through the next unit's counts" (
  sample: WideStyle,
  stretch: u8,
) {
  units = sample.style().ladder.units
  top = Unit { name: "day", size: units[0].size * (Int(stretch) * stretch * 20 + 2) }
  for ladder in [Ladder.of(units.reversed()), Ladder.of(units.reversed() + [top])] {
    for limit in all_limits {
      expect first_gap(ladder, limit) == model_first_gap(ladder.units, limit)
    }
  }
}

test "a count that comes to exactly 1000 or 1100 is near enough, even in the largest units" {
  size = each(1, Int.max_value() / 1_100_001)
  for (limit, near) in [
    (DecimalLimit.decimals(0), 1100),
    (:digits(1), 1100),
    (:decimals(1), 11_000),
    (:digits(3), 110_000),
    (:decimals(3), 1_100_000),
  ] {
    expect first_gap(ladder_of(:size, "B={size},KB={near * size}"), limit) is none
    expect first_gap(ladder_of(:size, "B={size},KB={near * size + 1}"), limit) is not none
  }

  expect first_gap(ladder_of(:size, "B={size},KB=10000B"), :decimals(1)) is none
  expect first_gap(ladder_of(:size, "B={size},KB=9999B"), :decimals(1)) is not none
}

// Where the usual count is 1000 or more, this takes the best of the last count below 1000 and each
// count of the next unit, up to 1, that the value may have. A tie goes to the next unit.
fn model_round_early(
  units: [Unit],
  limit: DecimalLimit,
  direction: Direction,
  value: Int,
) -> Rounded {
  amount = model_round(units, limit, direction, value)
  at = units.find_where(unit => unit.size * 1000 <= amount) else 0
  size = units[at].size
  if at == 0 or amount / size / 1000 < 1000 { return usual(amount) }

  var last = 999_999
  while not model_allows(limit, last) { last -= 1 }

  var best = usual(last * size)
  for count in 1..=1000 {
    carried = count * units[at - 1].size
    if not model_allows(limit, count) or max(carried / 1000, value) < 1000 * size { continue }
    is_better = match direction {
      :down => best.amount <= carried <= value * 1000
      :up => best.amount < value * 1000
      :nearest => (carried - value * 1000).abs() <= (Int(best.amount) - value * 1000).abs()
    }

    if is_better { best = Rounded { amount: carried, is_early: count < 1000 } }
  }

  best
}

test "carrying early agrees with a search through the next unit's counts" (
  sample: WideStyle,
  limit: DecimalLimit,
  seed: u16,
) {
  wide = sample.style()
  for value in values_near_carries(wide.ladder.units, seed) {
    expect round_early(wide.ladder, limit, wide.direction, value)
      == model_round_early(wide.ladder.units, limit, wide.direction, value)
  }
}
