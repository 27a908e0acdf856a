// The new labels: the new rounding, in the old module's words.
import ./legacy { Kind, Legacy, Part, Unit, Value }
import ./rounding { Amount, Style }

pub fn text(kind: Kind, style: Style, value: Value) -> Text {
  Legacy.words(kind, parts(style, value))
}

// As in the old labels, a unit with a count of 0 is left out, unless there's nothing else to show.
fn parts(style: Style, value: Value) -> List<Part> {
  units = style.ladder.units
  amount = style.round(value)
  if amount == 0 { [Part { count: 0, unit: units[units.size - 1] }] } else { split(amount, units) }
}

// Gives each unit in turn, largest first, as much of the amount as it can hold.
fn split(amount: Amount, units: [Unit]) -> List<Part> {
  unit = units.first() else return []
  var found = split(amount % unit.size, units[1..])
  if amount >= unit.size {
    found.insert(0, Part { count: Int(amount / unit.size), unit })
  }

  found
}
