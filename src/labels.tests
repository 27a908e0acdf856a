import ./rounding { Direction }
import ./samples { SmallStyle, all_durations, style }

test "rounding up to a whole larger unit moves to that unit" {
  sizes = style(:size, "B,KB,MB,GB", 1)
  expect text(:size, sizes, 1_048_063) == "1023 KB"
  expect text(:size, sizes, 1_048_064) == "1 MB"

  durations = style(:duration, all_durations, 2)
  expect text(:duration, durations, 7169) == "1 hour 59 minutes"
  expect text(:duration, durations, 7170) == "2 hours"
}

test "a carry can go through several units" {
  expect text(:duration, style(:duration, all_durations, 3), 7 * 86_400 - 1) == "1 week"
}

test "units with a count of 0 are left out" {
  exact = style(:duration, all_durations, 6)
  expect text(:duration, exact, 86_401) == "1 day 1 second"
  expect text(:duration, exact, 0) == "0 seconds"
}

test "a value below the smallest unit is rounded in that unit" {
  expect text(:duration, style(:duration, "minute,hour", 2), 29) == "0 minutes"
  expect text(:duration, style(:duration, "minute,hour", 2), 30) == "1 minute"
}

test "the largest value has a label on any ladder" {
  largest = Int.max_value()
  expect text(:size, style(:size, "B,EB", 1), largest) == "8 EB"
  expect text(:size, style(:size, "B", 1, each(Direction.all)), largest) == "{largest} B"
  expect text(:size, style(:size, "KB=2", 1, :up), largest) == "{1 << 62} KB"
  expect text(:size, style(:size, "EB={largest - 1}", 1, :up), largest) == "2 EB"
}

// Reads a label back as its reader would, giving each part's amount and the size of its unit.
fn read_back(small: Style, label: Str) -> List<(Int, Int)> {
  label.words().list().chunks(2).map(pair => {
    unit = small.ladder.units.first_where(known => known.name == pair[1].trim_suffix("s"))
      else panic("it's a unit of the ladder")
    count = pair[0].to_int() else panic("it's a count")
    (count * unit.size, Int(unit.size))
  })
}

test "the words say the rounded amount, in few enough parts, fully carried" (sample: SmallStyle) {
  small = sample.style()
  for value in 0..260 {
    said = read_back(small, text(:duration, small, value))
    expect said.sum(part => part.0) == small.round(value)
    expect said.size <= small.parts
    expect said.size == 1 or said.all(part => part.0 > 0)
    expect every at in 1..said.size { said[at - 1].1 > said[at].1 }
    for at, (_, size) in said {
      from_here = said[at..].sum(part => part.0)
      expect small.ladder.units.all(unit => unit.size <= size or from_here < unit.size)
    }
  }
}
