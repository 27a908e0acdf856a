// These tests call the real C module, and record what the dashboard shows today.

test "a size is rounded to one unit" {
  expect Legacy.label(:size, 0) == "0 B"
  expect Legacy.label(:size, 1023) == "1023 B"
  expect Legacy.label(:size, 1535) == "1 KB"
  expect Legacy.label(:size, 1536) == "2 KB"
  expect Legacy.label(:size, 3 << 20) == "3 MB"
  expect Legacy.label(:size, Int.max_value()) == "8 EB"
}

test "a duration has up to two units" {
  expect Legacy.label(:duration, 0) == "0 seconds"
  expect Legacy.label(:duration, 61) == "1 minute 1 second"
  expect Legacy.label(:duration, 7229) == "2 hours"
  expect Legacy.label(:duration, 7230) == "2 hours 1 minute"
  expect Legacy.label(:duration, Int.max_value()) == "292471208677 years 28 weeks"
}

test "it doesn't carry" {
  expect Legacy.label(:size, 1_048_575) == "1024 KB"
  expect Legacy.label(:duration, 7199) == "1 hour 60 minutes"
}

test "each unit that it lists is one that it labels and has words for" {
  kind = each(Kind.all)
  for unit in Legacy.units(kind) {
    expect Legacy.label(kind, unit.size) == "1 {unit.name}"
    expect Legacy.words(kind, [Part { count: 1, unit }]) == "1 {unit.name}"
    expect Legacy.words(kind, [Part { count: 2, unit }]) == "2 {Legacy.plural(kind, unit)}"
  }
}

test "the longest parts fit in the glue's buffer" {
  parts = Legacy.units(:duration).map(unit => Part { count: Int.max_value(), unit })
  expect Legacy.words(:duration, parts)
    == parts.map(part => "{part.count} {part.unit.name}s").join(" ")
}

test "any counts of any units are put into words, plural unless 1" (counts: [Value?; 7]) {
  kind = each(Kind.all)
  var parts = List<Part>()
  for at, unit in reverse Legacy.units(kind) {
    if counts[at] is some(count) { parts.push(Part { count, unit }) }
  }

  if parts.is_empty() { return }
  expect Legacy.words(kind, parts)
    == parts
      .map(part => {
        ending = if kind == :duration and part.count != 1 { "s" } else { "" }
        "{part.count} {part.unit.name}{ending}"
      })
      .join(" ")
}
