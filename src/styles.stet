// A style is all that's chosen about the new labels. Its form says which routine rounds a value.
import ./decimals { DecimalLimit, Rounded, first_gap, in_order, round_early, scale }
import ./ladder { Ladder }
import ./legacy { Value }
import ./rounding { Direction, PartLimit, round_to_parts }

pub type Form =
  | whole_parts(PartLimit)       // as in 1 GB 512 MB
  | with_decimals(DecimalLimit)  // as in 1.5 GB and 1011 MB
  | carried_early(DecimalLimit)  // as in 1.5 GB and 0.99 GB

pub data Style { ladder: Ladder, form: Form, direction: Direction }
  where match form {
    :whole_parts(_) | :with_decimals(_) => true
    :carried_early(limit) => first_gap(ladder, limit) is none
  }

// Returns what the value's label stands for.
pub fn Style.round(self, value: Value) -> Rounded {
  match @form {
    :whole_parts(limit) => Rounded {
      amount: round_to_parts(@ladder, limit, @direction, value) * scale,
    }
    :with_decimals(limit) => Rounded { amount: decimals.round(@ladder, limit, @direction, value) }
    :carried_early(limit) => round_early(@ladder, limit, @direction, value)
  }
}

// **A larger value never gets a smaller amount,** in any style.
pub proof fn larger_is_never_less(style: Style, smaller: Value, larger: Value) {
  require smaller <= larger
  claim in_order(style.round(smaller), style.round(larger))

  Style { ladder, form, direction } = style
  match form {
    :whole_parts(limit) => rounding.parts_keep_order(ladder, limit, direction, smaller, larger)
    :with_decimals(limit) => decimals.round_keeps_order(ladder, limit, direction, smaller, larger)
    :carried_early(limit) => decimals.early_keeps_order(ladder, limit, direction, smaller, larger)
  }
}
