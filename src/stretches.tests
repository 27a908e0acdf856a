import ./rounding { Direction }
import ./samples { SmallStyle, all_durations, style }

expect Range { first: 0, last: Int.max_value() }.value_count() == 1 << 63

test "bisection finds the boundary wherever it is, whatever the guess" {
  for boundary in 3..=12 {
    for guess in 0..14 {
      expect last_alike(Range { first: 3, last: 12 }, guess, value => value <= boundary) == boundary
    }
  }
}

test "bisection of the widest range takes a probe for each bit" (boundary: Value, guess: Value) {
  var probes = 0
  found = last_alike(Range { first: 0, last: Int.max_value() }, guess, value => {
    probes += 1
    value <= boundary
  })

  expect found == boundary and probes <= 63 + 2
}

fn found(kind: Kind, chosen: Style, range: Range) -> List<Stretch> {
  var all = List<Stretch>(), search = Search.new(kind, chosen, range)
  while search.next() is some(stretch) { all.push(stretch) }
  all
}

// Labels every value, and joins the neighbors that are worded alike.
fn model(kind: Kind, chosen: Style, range: Range) -> List<Stretch> {
  var all = List<Stretch>()
  for value in range.first..=range.last {
    wording = Wording {
      old_label: Legacy.label(kind, value),
      new_label: labels.text(kind, chosen, value),
    }

    if not all.is_empty() and all[all.size - 1].wording == wording {
      all[all.size - 1].range.last = value
    } else {
      all.push(Stretch { range: Range { first: value, last: value }, wording })
    }
  }

  all
}

test "it finds what labeling every value finds" (sample: SmallStyle, first: u16, more: u8) {
  range = Range { first, last: Int(first) + more }
  kind = Kind.duration
  expect found(kind, sample.style(), range) == model(kind, sample.style(), range)
}

test "it does so around each of the old module's units" {
  direction = each(Direction.all)
  for kind, units in Map.of_pairs([(Kind.size, "B,KB,MB,GB"), (Kind.duration, all_durations)]) {
    chosen = style(kind, units, 2, direction)
    for unit in Legacy.units(kind) {
      range = Range { first: max(unit.size - 600, 0), last: unit.size + 600 }
      expect found(kind, chosen, range) == model(kind, chosen, range)
    }
  }
}

test "a range can end at the largest value" {
  range = Range { first: Int.max_value() - 3, last: Int.max_value() }
  chosen = style(:size, each("B", "B,EB"), 1)
  expect found(:size, chosen, range) == model(:size, chosen, range)
}
