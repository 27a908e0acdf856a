// The units that a label may use. A unit needn't be a whole number of the one below it, as a year
// isn't of weeks.
import ./legacy { Unit, UnitSize }

// The units are largest first, as they are in a label.
pub type Ladder { pub readonly units: List<Unit> }
  claim @units.size > 0 and descends(@units)
  claim names_differ(@units)

pub spec fn descends(units: [Unit]) -> Bool {
  every i in 0..units.size {
    every j in i + 1..units.size { units[i].size > units[j].size }
  }
}

// A label shows only a unit's name, so two units with one name would read as the same.
spec fn names_differ(units: [Unit]) -> Bool {
  every i in 0..units.size {
    every j in i + 1..units.size { units[i].name != units[j].name }
  }
}

pub type Problem =
  | empty
  | unknown_unit(name: Text, known: List<Text>)
  | out_of_order(Text)
  | bad_size(Text)
  | not_larger(Text)
  | needs_size(name: Text, resized: Text)

pub fn Problem.message(self) -> Text {
  match self {
    :empty => "a ladder needs a unit"
    :unknown_unit(name, known) => "\"{name}\" isn't one of {known.join(", ")}"
    :out_of_order(name) => "{name} is repeated or out of order"
    :bad_size(name) =>
      "{name} needs a size from 1 to {Int.max_value()}, as a number or a count of an earlier unit"
    :not_larger(name) => "{name} has to be larger than the unit before it"
    :needs_size(name, resized) =>
      "{name} needs a size, since {resized} before it is resized. Give it with =, as in {name}=SIZE"
  }
}

// Takes the units smallest first.
pub fn Ladder.of(rising: [Unit]) -> Ladder {
  // No good ladder is refused, and no unit is dropped or changed.
  spec falling = rising.reversed()
  claim succeeds == (falling.size > 0 and descends(falling) and names_differ(falling))
  claim if succeeds { result.units == falling }

  var units = List<Unit>()
  for unit in rising {
    if units.any(below => below.name == unit.name) { fail Problem.out_of_order(unit.name) }
    if units.first() is some(below) and unit.size <= below.size {
      fail Problem.not_larger(unit.name)
    }

    units.insert(0, unit)
  }

  if units.is_empty() { fail Problem.empty }
  Ladder { units }
}

// Reads a ladder such as "B,KB=1000,MB=1000KB". Its names have to be among the `known` ones, and in
// their order, so that a word for more never stands for less. A name alone keeps its known size,
// and is refused after a unit that was resized, since nothing says whether it should follow suit.
pub fn Ladder.parse(text: Str, known: [Unit]) -> Ladder {
  // **A ladder has only the old module's words, in their order.**
  claim if succeeds { is_in_known_order(result.units.reversed(), known) }

  spec entries = text.split(',').remaining()

  // **A name alone has its old size, and so has the unit just before it.**
  claim if succeeds {
    result.units.size == entries.size and defaults_are_safe(entries, result.units.reversed(), known)
  }

  // **A ladder that gives every size is never refused as half resized.**
  claim if fails Problem.needs_size(_, _) {
    any entry in entries { not entry.has('=') }
  }

  var rising = List<Unit>(), next_allowed = 0
  for entry in text.split(',') {
    invariant is_in_known_order(rising, known)
    invariant every unit in rising { place(unit, known) < next_allowed }
    invariant rising.size <= entries.size and _rest.remaining() == entries[rising.size..]
    invariant defaults_are_safe(entries, rising, known)

    (word, written_size) = entry.cut('=')
    name = word.trim()
    at = known.find_where(unit => unit.name == name)
      else fail Problem.unknown_unit(name, known.map(unit => unit.name))
    if at < next_allowed { fail Problem.out_of_order(name) }
    next_allowed = at + 1

    size = if written_size is some(written) {
      parse_size(written.trim(), rising) else fail Problem.bad_size(name)
    } else if rising.last() is some(below) and not known.has(below) {
      fail Problem.needs_size(name, below.name)
    } else {
      known[at].size
    }

    rising.push(Unit { name, size })
  }

  Ladder.of(rising)
}

// Whether the names are all among the known ones, and in their order.
spec fn is_in_known_order(rising: [Unit], known: [Unit]) -> Bool {
  every i in 0..rising.size {
    place(rising[i], known) >= 0
      and every j in i + 1..rising.size { place(rising[i], known) < place(rising[j], known) }
  }
}

spec fn place(unit: Unit, known: [Unit]) -> Int {
  known.find_where(other => other.name == unit.name) else -1
}

// Whether each unit whose entry gives no size is a known one, as is any unit just before it.
spec fn defaults_are_safe(entries: [List<u8>], rising: [Unit], known: [Unit]) -> Bool {
  every i in 0..min(entries.size, rising.size) {
    if not entries[i].has('=') {
      known.has(rising[i]) and (i == 0 or known.has(rising[i - 1]))
    }
  }
}

const digits = ascii_set("0123456789")

// Reads "1000", or "1000KB" if KB is one of the earlier units.
fn parse_size(text: Str, earlier: [Unit]) -> UnitSize? {
  digits_end = text.skip(0, digits)
  count = try text[..digits_end].to_int()
  name = text[digits_end..].trim()
  if name.is_empty() { return UnitSize.of(count) }

  unit = try earlier.first_where(each_unit => each_unit.name == name)
  UnitSize.of(try count.checked_mul(unit.size))
}
