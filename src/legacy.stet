// The dashboard's old C module, which is in legacy/. legacy.c answers the port.

// A number of bytes or of seconds.
pub type Value = Int where it >= 0

pub type Kind = size | duration

pub type UnitSize = Int where it >= 1

// A unit is named by its singular word, and its size is in bytes or seconds.
pub data Unit { name: Text, size: UnitSize }

// The "2 hours" of "2 hours 5 minutes".
pub data Part { count: Value, unit: Unit }

pub port Legacy {
  // Returns the label that the dashboard shows today.
  label(kind: Kind, value: Value) readonly -> Text

  // Returns the units that the module has words for, smallest first.
  units(kind: Kind) readonly -> List<Unit>

  // Puts parts into words, with no rounding. Their units need names that `units` gives.
  words(kind: Kind, parts: [Part]) readonly -> Text

  // Returns the word for any count of the unit but 1. It needs a name that `units` gives.
  plural(kind: Kind, unit: Unit) readonly -> Text
}
