// Styles for the tests of several modules.
import ./decimals { DecimalLimit, first_gap }
import ./ladder { Ladder }
import ./legacy { Kind, Legacy, Unit, Value }
import ./rounding { Direction, PartLimit }
import ./styles { Style }

pub fn ladder_of(kind: Kind, units: Str) -> Ladder { Ladder.parse(units, Legacy.units(kind)) }

pub fn style(kind: Kind, units: Str, parts: PartLimit, direction: Direction = :nearest) -> Style {
  Style { ladder: ladder_of(kind, units), form: :whole_parts(parts), direction }
}

pub fn with_decimals(plain: Style, limit: DecimalLimit) -> Style {
  Style { ..plain, form: :with_decimals(limit) }
}

pub fn carrying_early(plain: Style, limit: DecimalLimit) -> Style {
  Style { ..plain, form: :carried_early(limit) }
}

// Whether the command takes this ladder with --carry-early.
pub fn can_carry_early(plain: Style, limit: DecimalLimit) -> Bool {
  first_gap(plain.ladder, limit) is none
}

pub const all_durations = "second,minute,hour,day,week,year"

pub const all_limits: List<DecimalLimit> = [
  :decimals(0),
  :decimals(1),
  :decimals(2),
  :decimals(3),
  :digits(1),
  :digits(2),
  :digits(3),
  :digits(4),
]

type Rise = Int where 1 <= it <= 12
type FewParts = Int where 1 <= it <= 5

// A style whose units are so small that a test can try every value. They seldom divide each other.
pub data SmallStyle {
  rises: [Rise; 4],
  unit_count: UnitCount,
  parts: FewParts,
  direction: Direction,
}

type UnitCount = Int where 1 <= it <= 4

pub fn SmallStyle.style(self) -> Style {
  var units = List<Unit>(), size = 0
  for at, name in ["second", "minute", "hour", "day"][..@unit_count] {
    size += @rises[at] * (at + 1)
    units.push(Unit { name, size })
  }

  Style { ladder: Ladder.of(units), form: :whole_parts(@parts), direction: @direction }
}

type Smallest = Int where 1 <= it <= 40
type Ratio = Int where 1 <= it <= 2500

// A style with two steps up, most of which leave room for counts of 1000 or more.
pub data WideStyle { smallest: Smallest, ratios: [Ratio; 2], extra: u8, direction: Direction }

pub fn WideStyle.style(self) -> Style {
  var units: List<Unit> = [Unit { name: "second", size: @smallest }]
  for at, name in ["minute", "hour"] {
    // The small ratios are on each side of 1000, and the rest go on to about 3500.
    units.push(Unit { name, size: units[at].size * (995 + @ratios[at]) + @extra })
  }

  Style { ladder: Ladder.of(units), form: :whole_parts(1), direction: @direction }
}

// Values on each side of 1000 of each unit, of 1 of it, and between those.
pub fn values_near_carries(units: [Unit], seed: u16) -> List<Value> {
  var values = List<Value>()
  for unit in units {
    for count in [0, 998, 999, 1000, 1000 + seed % 64, 1000 + seed % 2600] {
      for rest in [0, seed % unit.size, unit.size / 2, unit.size - 1] {
        values.push(count * unit.size + rest)
      }
    }
  }

  values.sorted()
}
