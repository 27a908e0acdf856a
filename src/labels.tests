import ./samples {
  SmallStyle, WideStyle, all_durations, all_limits, can_carry_early, carrying_early, style,
  values_near_carries, with_decimals,
}

test "rounding up to a whole larger unit moves to that unit" {
  sizes = style(:size, "B,KB,MB,GB", 1)
  expect text(:size, sizes, 1_048_063) == "1023 KB"
  expect text(:size, sizes, 1_048_064) == "1 MB"

  durations = style(:duration, all_durations, 2)
  expect text(:duration, durations, 7169) == "1 hour 59 minutes"
  expect text(:duration, durations, 7170) == "2 hours"
}

test "a carry can go through several units" {
  expect text(:duration, style(:duration, all_durations, 3), 7 * 86_400 - 1) == "1 week"
}

test "units with a count of 0 are left out" {
  exact = style(:duration, all_durations, 6)
  expect text(:duration, exact, 86_401) == "1 day 1 second"
  expect text(:duration, exact, 0) == "0 seconds"
}

test "a value below the smallest unit is rounded in that unit" {
  expect text(:duration, style(:duration, "minute,hour", 2), 29) == "0 minutes"
  expect text(:duration, style(:duration, "minute,hour", 2), 30) == "1 minute"
}

test "the largest value has a label on any ladder" {
  largest = Int.max_value()
  expect text(:size, style(:size, "B,EB", 1), largest) == "8 EB"
  expect text(:size, style(:size, "B", 1, each(Direction.all)), largest) == "{largest} B"
  expect text(:size, style(:size, "KB=2", 1, :up), largest) == "{1 << 62} KB"
  expect text(:size, style(:size, "EB={largest - 1}", 1, :up), largest) == "2 EB"
}

// Reads a label back as its reader would, giving each part's amount and the size of its unit.
fn read_back(small: Style, label: Str) -> List<(Int, Int)> {
  label.words().list().chunks(2).map(pair => {
    unit = small.ladder.units.first_where(known => known.name == pair[1].trim_suffix("s"))
      else panic("it's a unit of the ladder")
    count = pair[0].to_int() else panic("it's a count")
    (count * unit.size, Int(unit.size))
  })
}

test "the words say the rounded amount, in few enough parts, fully carried" (sample: SmallStyle) {
  small = sample.style()
  for value in 0..260 {
    said = read_back(small, text(:duration, small, value))
    expect said.sum(part => part.0)
      == round_to_parts(small.ladder, sample.parts, small.direction, value)
    expect said.size <= sample.parts
    expect said.size == 1 or said.all(part => part.0 > 0)
    expect every at in 1..said.size { said[at - 1].1 > said[at].1 }
    for at, (_, size) in said {
      from_here = said[at..].sum(part => part.0)
      expect small.ladder.units.all(unit => unit.size <= size or from_here < unit.size)
    }
  }
}

test "zeros at the end of the decimals are dropped, and so is a point with nothing after it" {
  thousands = with_decimals(style(:size, "KB=1000", 1), :decimals(3))
  expect [0, 1, 10, 100, 1005, 1050, 1500, 1230, 2000, 10_000]
      .map(n => text(:size, thousands, n))
      .join(", ")
    == "0 KB, 0.001 KB, 0.01 KB, 0.1 KB, 1.005 KB, 1.05 KB, 1.5 KB, 1.23 KB, 2 KB, 10 KB"
}

test "a count that isn't whole takes the plural" {
  tenths = with_decimals(style(:duration, "minute,hour", 1), :decimals(1))
  expect [0, 30, 60, 66, 3600, 3960].map(value => text(:duration, tenths, value))
    == ["0 minutes", "0.5 minutes", "1 minute", "1.1 minutes", "1 hour", "1.1 hours"]
}

test "the largest value has a label with decimals on any ladder" {
  largest = Int.max_value()
  for (units, expected) in [
    ("B", "{largest} B"),
    ("KB=2", "{largest / 2}.5 KB"),
    ("B,EB", "8 EB"),
    ("EB={largest - 1}", "1.001 EB"),
    ("PB={largest - 1},EB={largest}", "1 EB"),
  ] {
    expect text(:size, with_decimals(style(:size, units, 1, :up), :decimals(3)), largest)
      == expected
  }
}

// Reads a label of one part as its reader would, and expects it to be one that the limit allows.
// Returns what it stands for, in thousandths.
fn read_allowed(units: [Unit], limit: DecimalLimit, said: Str) -> i128 {
  [number, word] = said.words().list() else panic("it has one part")
  (whole, after_point) = number.cut('.')
  places = after_point else ""
  expect after_point != "" and not places.ends_with("0")
  expect whole == "0" or not whole.starts_with("0")
  expect word.ends_with("s") == (number != "1")
  expect match limit {
    :decimals(most) => places.size <= most
    :digits(most) => places.is_empty() or whole.size + places.size <= most
  }

  at = units.find_where(unit => unit.name == word.trim_suffix("s")) else panic("it's a unit")
  amount = i128.parse(whole + places.pad_end(3, '0')) * units[at].size
  expect whole != "0" or at == units.size - 1
  expect at == 0 or amount < i128(units[at - 1].size) * 1000
  amount
}

test "a label with decimals is allowed, and says the rounded amount" (
  sample: SmallStyle,
  value: Value,
) {
  for limit in all_limits {
    small = with_decimals(sample.style(), limit)
    for tried in [value % 16, value % 128, value % 65_536, value] {
      expect read_allowed(small.ladder.units, limit, text(:duration, small, tried))
        == small.round(tried).amount
    }
  }
}

test "with no decimals, a label is as it is with one part" (sample: SmallStyle) {
  one_part = SmallStyle { ..sample, parts: 1 }.style()
  for value in 0..130 {
    expected = text(:duration, one_part, value)
    expect text(:duration, with_decimals(one_part, :decimals(0)), value) == expected
    expect text(:duration, with_decimals(one_part, :digits(1)), value) == expected
  }
}

test "a label that's carried early is written like any other with decimals" {
  days = carrying_early(style(:duration, "minute,day", 1), :digits(3))
  expect [59_940, 64_800, 86_000].map(value => text(:duration, days, value))
    == ["999 minutes", "0.75 days", "1 day"]

  sizes = carrying_early(style(:size, "B,KB=1350", 1), :digits(3))
  expect [999, 1000].map(value => text(:size, sizes, value)) == ["999 B", "0.74 KB"]
}

// Reads a label of one part as its reader would.
fn read_quantity(units: [Unit], said: Str) -> (Int, Unit) {
  [number, word] = said.words().list() else panic("it has one part")
  (whole, places) = number.cut('.')
  thousandths = (whole + (places else "").pad_end(3, '0')).to_int() else panic("it's a count")
  unit = units.first_where(known => known.name == word.trim_suffix("s")) else panic("it's a unit")
  (thousandths, unit)
}

test "carrying early changes just the counts of 1000 or more, and keeps the labels in order" (
  sample: WideStyle,
  limit: DecimalLimit,
  seed: u16,
) {
  wide = sample.style()
  if not can_carry_early(wide, limit) { return }
  units = wide.ladder.units
  var before = 0
  for value in values_near_carries(units, seed) {
    usual = text(:duration, with_decimals(wide, limit), value)
    early = text(:duration, carrying_early(wide, limit), value)
    (count, unit) = read_quantity(units, early)
    expect count < 1_000_000 or unit == units[0]
    expect count > 0 or unit == units[2]
    expect early == usual or read_quantity(units, usual).0 >= 1_000_000
    expect count < 999_000 or (count * unit.size - value * 1000).abs() * 10 < value * 1000
    expect count * unit.size >= before
    before = count * unit.size
  }
}

test "carrying early, more decimals or digits are never further off" (
  sample: WideStyle,
  seed: u16,
) {
  wide = sample.style()
  for value in values_near_carries(wide.ladder.units, seed) {
    for limits in all_limits.chunks(4) {
      errors = limits
        .filter(limit => can_carry_early(wide, limit))
        .map(limit => (carrying_early(wide, limit).round(value).amount - value * 1000).abs())
      expect errors.reversed().is_sorted()
    }
  }
}
