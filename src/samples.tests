// Styles for the tests of several modules.
import ./decimals { DecimalLimit }
import ./ladder { Ladder }
import ./legacy { Kind, Legacy, Unit }
import ./rounding { Direction, PartLimit, Style }

pub fn style(kind: Kind, units: Str, parts: PartLimit, direction: Direction = :nearest) -> Style {
  Style { ladder: Ladder.parse(units, Legacy.units(kind)), parts, direction }
}

pub fn with_decimals(plain: Style, limit: DecimalLimit) -> Style {
  Style { ..plain, parts: 1, decimal_limit: limit }
}

pub const all_durations = "second,minute,hour,day,week,year"

pub const all_limits: List<DecimalLimit> = [
  :decimals(0),
  :decimals(1),
  :decimals(2),
  :decimals(3),
  :digits(1),
  :digits(2),
  :digits(3),
  :digits(4),
]

type Gap = Int where 1 <= it <= 12
type FewParts = Int where 1 <= it <= 5

// A style whose units are so small that a test can try every value. They seldom divide each other.
pub data SmallStyle { gaps: [Gap; 4], unit_count: UnitCount, parts: FewParts, direction: Direction }
type UnitCount = Int where 1 <= it <= 4

pub fn SmallStyle.style(self) -> Style {
  var units = List<Unit>(), size = 0
  for at, name in ["second", "minute", "hour", "day"][..@unit_count] {
    size += @gaps[at] * (at + 1)
    units.push(Unit { name, size })
  }

  Style { ladder: Ladder.of(units), parts: @parts, direction: @direction }
}
