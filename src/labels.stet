// The new labels: the new rounding, in the old module's words.
import ./ladder { descends }
import ./legacy { Kind, Legacy, Part, Unit, Value }
import ./rounding { Amount, Style, can_say }

pub fn text(kind: Kind, style: Style, value: Value) -> Text {
  // **The words are the old module's,** for just these parts.
  claim Legacy.words(kind, parts(style, value)) returned result

  Legacy.words(kind, parts(style, value))
}

// **A larger value never gets a label that stands for a smaller amount.**
pub proof fn larger_never_reads_smaller(style: Style, smaller: Value, larger: Value) {
  require smaller <= larger
  claim stands_for(parts(style, smaller)) <= stands_for(parts(style, larger))

  rounding.larger_is_never_less(style, smaller, larger)
}

// As in the old labels, a unit with a count of 0 is left out, unless there's nothing else to show.
fn parts(style: Style, value: Value) -> List<Part> {
  claim stands_for(result) == style.round(value)
  claim 1 <= result.size <= style.parts
  claim every part in result { style.ladder.units.has(part.unit) }

  // **Rounding up to a whole larger unit moves to that unit.**
  claim is_carried(result, style.ladder.units)

  units = style.ladder.units
  amount = style.round(value)
  if amount == 0 { return [Part { count: 0, unit: units[units.size - 1] }] }
  split(amount, units)
}

// Gives each unit in turn, largest first, as much of the amount as it can hold.
fn split(amount: Amount, units: [Unit]) -> List<Part> {
  proved require amount >= 0 and descends(units)
  claim 0 <= stands_for(result) <= amount
  claim every part in result { units.has(part.unit) }
  claim is_carried(result, units)
  claim every i in 0..result.size { stands_for(result[i..]) <= amount }
  claim if amount == 0 { result.is_empty() }
  claim every style: Style {
    every shown in 0..=style.parts {
      if can_say(style, units, shown, amount) {
        stands_for(result) == amount and result.size <= style.parts - shown
      }
    }
  }

  unit = units.first() else return []
  smaller = split(amount % unit.size, units[1..])
  if amount < unit.size { return smaller }
  [Part { count: Int(amount / unit.size), unit }] + smaller
}

spec fn stands_for(label: [Part]) -> Int { label.sum(part => part.count * part.unit.size) }

// No part, even with all the parts after it, adds up to one of a larger unit.
spec fn is_carried(label: [Part], units: [Unit]) -> Bool {
  every i in 0..label.size {
    every larger in units {
      if larger.size > label[i].unit.size { stands_for(label[i..]) < larger.size }
    }
  }
}
