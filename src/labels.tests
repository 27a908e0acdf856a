import ./samples {
  SmallStyle, WideStyle, all_durations, all_limits, can_carry_early, carrying_early, style,
  values_near_carries, with_decimals,
}

test "rounding up to a whole larger unit moves to that unit" {
  sizes = style(:size, "B,KB,MB,GB", 1)
  expect text(:size, sizes, 1_048_063) == "1023 KB"
  expect text(:size, sizes, 1_048_064) == "1 MB"

  durations = style(:duration, all_durations, 2)
  expect text(:duration, durations, 7169) == "1 hour 59 minutes"
  expect text(:duration, durations, 7170) == "2 hours"
}

test "a carry can go through several units" {
  expect text(:duration, style(:duration, all_durations, 3), 7 * 86_400 - 1) == "1 week"
}

test "units with a count of 0 are left out" {
  exact = style(:duration, all_durations, 6)
  expect text(:duration, exact, 86_401) == "1 day 1 second"
  expect text(:duration, exact, 0) == "0 seconds"
}

test "a value below the smallest unit is rounded in that unit" {
  expect text(:duration, style(:duration, "minute,hour", 2), 29) == "0 minutes"
  expect text(:duration, style(:duration, "minute,hour", 2), 30) == "1 minute"
}

test "the largest value has a label on any ladder" {
  largest = Int.max_value()
  expect text(:size, style(:size, "B,EB", 1), largest) == "8 EB"
  expect text(:size, style(:size, "B", 1, each(Direction.all)), largest) == "{largest} B"
  expect text(:size, style(:size, "KB=2", 1, :up), largest) == "{1 << 62} KB"
  expect text(:size, style(:size, "EB={largest - 1}", 1, :up), largest) == "2 EB"
}

// A part of a printed label. Its count and its amount are in thousandths.
data PrintedPart { whole: Text, places: Text, unit: Unit }

fn PrintedPart.count(self) -> i128 { i128.parse(@whole + @places.pad_end(3, '0')) }

fn PrintedPart.amount(self) -> i128 { @count() * @unit.size }

// Reads a duration's label as its reader would, and expects each count and word to be well written.
fn read_label(units: [Unit], label: Str) -> List<PrintedPart> {
  label.words().list().chunks(2).map(pair => {
    [number, word] = pair else panic("each count has a word")
    (whole, after_point) = number.cut('.')
    places = after_point else ""
    expect after_point != "" and not places.ends_with("0")
    expect whole == "0" or not whole.starts_with("0")
    expect word.ends_with("s") == (number != "1")

    unit = units.first_where(known => known.name == word.trim_suffix("s"))
      else panic("it's a unit of the ladder")
    PrintedPart { whole, places, unit }
  })
}

test "the words say the rounded amount, in few enough parts, fully carried" (sample: SmallStyle) {
  small = sample.style()
  units = small.ladder.units
  for value in 0..260 {
    said = read_label(units, text(:duration, small, value))
    expect said.all(part => part.places.is_empty())
    expect said.sum(part => part.amount())
      == round_to_parts(small.ladder, sample.parts, small.direction, value) * 1000
    expect said.size <= sample.parts
    expect said.size == 1 or said.all(part => part.count() > 0)
    expect every at in 1..said.size { said[at - 1].unit.size > said[at].unit.size }
    for at, first in said {
      from_here = said[at..].sum(part => part.amount())
      expect units.all(unit => unit.size <= first.unit.size or from_here < unit.size * 1000)
    }
  }
}

test "zeros at the end of the decimals are dropped, and so is a point with nothing after it" {
  thousands = with_decimals(style(:size, "KB=1000", 1), :decimals(3))
  expect [0, 1, 10, 100, 1005, 1050, 1500, 1230, 2000, 10_000]
      .map(n => text(:size, thousands, n))
      .join(", ")
    == "0 KB, 0.001 KB, 0.01 KB, 0.1 KB, 1.005 KB, 1.05 KB, 1.5 KB, 1.23 KB, 2 KB, 10 KB"
}

test "a count that isn't whole takes the plural" {
  tenths = with_decimals(style(:duration, "minute,hour", 1), :decimals(1))
  expect [0, 30, 60, 66, 3600, 3960].map(value => text(:duration, tenths, value))
    == ["0 minutes", "0.5 minutes", "1 minute", "1.1 minutes", "1 hour", "1.1 hours"]
}

test "the largest value has a label with decimals on any ladder" {
  largest = Int.max_value()
  for (units, expected) in [
    ("B", "{largest} B"),
    ("KB=2", "{largest / 2}.5 KB"),
    ("B,EB", "8 EB"),
    ("EB={largest - 1}", "1.001 EB"),
    ("PB={largest - 1},EB={largest}", "1 EB"),
  ] {
    expect text(:size, with_decimals(style(:size, units, 1, :up), :decimals(3)), largest)
      == expected
  }
}

fn expect_allowed(units: [Unit], limit: DecimalLimit, said: PrintedPart) {
  expect match limit {
    :decimals(most) => said.places.size <= most
    :digits(most) => said.places.is_empty() or said.whole.size + said.places.size <= most
  }

  expect said.whole != "0" or said.unit == units.last()
  expect units.all(unit => unit.size <= said.unit.size or said.amount() < i128(unit.size) * 1000)
}

test "a label with decimals is allowed, and says the rounded amount" (
  sample: SmallStyle,
  value: Value,
) {
  for limit in all_limits {
    small = with_decimals(sample.style(), limit)
    for tried in [value % 16, value % 128, value % 65_536, value] {
      [said] =
        read_label(small.ladder.units, text(:duration, small, tried)) else panic("it has one part")
      expect_allowed(small.ladder.units, limit, said)
      expect said.amount() == small.round(tried).amount
    }
  }
}

test "with no decimals, a label is as it is with one part" (sample: SmallStyle) {
  one_part = SmallStyle { ..sample, parts: 1 }.style()
  for value in 0..130 {
    expected = text(:duration, one_part, value)
    expect text(:duration, with_decimals(one_part, :decimals(0)), value) == expected
    expect text(:duration, with_decimals(one_part, :digits(1)), value) == expected
  }
}

test "a label that's carried early is written like any other with decimals" {
  days = carrying_early(style(:duration, "minute,day", 1), :digits(3))
  expect [59_940, 64_800, 86_000].map(value => text(:duration, days, value))
    == ["999 minutes", "0.75 days", "1 day"]

  sizes = carrying_early(style(:size, "B,KB=1350", 1), :digits(3))
  expect [999, 1000].map(value => text(:size, sizes, value)) == ["999 B", "0.74 KB"]
}

test "carrying early changes just the counts of 1000 or more, and keeps the labels in order" (
  sample: WideStyle,
  limit: DecimalLimit,
  seed: u16,
) {
  wide = sample.style()
  if not can_carry_early(wide, limit) { return }
  units = wide.ladder.units
  var before: i128 = 0
  for value in values_near_carries(units, seed) {
    usual = text(:duration, with_decimals(wide, limit), value)
    early = text(:duration, carrying_early(wide, limit), value)
    [said] = read_label(units, early) else panic("it has one part")
    [usually_said] = read_label(units, usual) else panic("it has one part")
    expect said.count() < 1_000_000 or said.unit == units[0]
    expect said.count() > 0 or said.unit == units[2]
    expect early == usual or usually_said.count() >= 1_000_000
    expect said.count() < 999_000 or (said.amount() - value * 1000).abs() * 10 < value * 1000
    expect said.amount() >= before
    before = said.amount()
  }
}

test "carrying early, more decimals or digits are never further off" (
  sample: WideStyle,
  seed: u16,
) {
  wide = sample.style()
  for value in values_near_carries(wide.ladder.units, seed) {
    for limits in all_limits.chunks(4) {
      errors = limits
        .filter(limit => can_carry_early(wide, limit))
        .map(limit => (carrying_early(wide, limit).round(value).amount - value * 1000).abs())
      expect errors.reversed().is_sorted()
    }
  }
}
