// The new labels: the new rounding, in the old module's words.
import ./answers { Answers }
import ./decimals { DecimalLimit, Quantity, amount_of, is_allowed, is_allowed_early }
import ./ladder { Ladder, descends }
import ./legacy { Kind, Legacy, Part, Unit, Value }
import ./rounding {
  Amount, Direction, PartLimit, distance, fits_in_parts, is_as_good, round_to_parts,
}
import ./styles { Style }

// A label's counts and units, before they're put into words.
type Counts = parts(List<Part>) | quantity(Quantity)

// What the label stands for, in thousandths.
spec fn Counts.amount(self) -> Int {
  match self {
    :parts(whole) => amount_of(stands_for(whole))
    :quantity(said) => said.amount()
  }
}

fn counts(style: Style, value: Value) -> Counts {
  // So what's claimed of `parts` and of `quantity` holds of the label that's printed.
  claim match style.form {
    :whole_parts(limit) => result == :parts(parts(style.ladder, limit, style.direction, value))
    :with_decimals(_) | :carried_early(_) => result == :quantity(quantity(style, value))
  }

  match style.form {
    :whole_parts(limit) => :parts(parts(style.ladder, limit, style.direction, value))
    :with_decimals(_) | :carried_early(_) => :quantity(quantity(style, value))
  }
}

pub fn text(kind: Kind, style: Style, value: Value) -> Text {
  // **The words are the old module's,** for just these counts and units.
  claim match counts(style, value) {
    :parts(whole) => Legacy.words(kind, whole) returned result
    :quantity(said) if said.thousandths == 0 => Legacy.words(kind, whole_part(said)) returned result
    :quantity(said) => any Legacy.plural(asked, unit) returned word {
      asked == kind and unit == said.unit and result == with_word(said, word)
    }
  }

  claim every answers: Answers {
    if answers.were_given(kind) { result == new_label(answers, style, value) }
  }

  match counts(style, value) {
    :parts(whole) => Legacy.words(kind, whole)
    :quantity(said) if said.thousandths == 0 => Legacy.words(kind, whole_part(said))

    // The old module only takes whole counts, so here it supplies just the word.
    :quantity(said) => with_word(said, Legacy.plural(kind, said.unit))
  }
}

fn whole_part(said: Quantity) -> List<Part> { [Part { count: said.whole, unit: said.unit }] }

fn with_word(said: Quantity, word: Str) -> Text { "{said.count_text()} {word}" }

// What `text` would return, whether or not it's called.
pub spec fn new_label(answers: Answers, style: Style, value: Value) -> Text {
  opaque
  match style.form {
    :whole_parts(limit) => answers.words_for(parts(style.ladder, limit, style.direction, value))
    :with_decimals(_) | :carried_early(_) => {
      said = quantity(style, value)
      if said.thousandths == 0 { return answers.words_for(whole_part(said)) }
      with_word(said, answers.plural(said.unit))
    }
  }
}

pub spec fn changes(answers: Answers, style: Style, value: Value) -> Bool {
  answers.old_label(value) != new_label(answers, style, value)
}

// Whether the old module's words tell one amount from the next. The tests read them back to see.
pub spec fn words_tell_apart(answers: Answers, style: Style) -> Bool {
  every value in 0..Int.max_value() {
    style.round(value) == style.round(value + 1)
      or new_label(answers, style, value) != new_label(answers, style, value + 1)
  }
}

// **A larger value never gets a label that stands for a smaller amount.**
pub proof fn larger_never_reads_smaller(style: Style, smaller: Value, larger: Value) {
  require smaller <= larger
  claim counts(style, smaller).amount() <= counts(style, larger).amount()

  styles.larger_is_never_less(style, smaller, larger)
}

// **With decimals, no label that's allowed is closer,** in the chosen direction.
pub proof fn no_allowed_label_is_closer(
  style: Style,
  limit: DecimalLimit,
  value: Value,
  other: Quantity,
) {
  require style.form == :with_decimals(limit) and may_have(style, value, other)
  claim is_as_good(
    style.direction,
    amount_of(value),
    quantity(style, value).amount(),
    other.amount(),
  )

  division_is_unique(other.amount(), other.unit.size, other.count(), 0)
}

// **Carrying early, no label that's allowed is closer either.**
pub proof fn no_early_label_is_closer(
  style: Style,
  limit: DecimalLimit,
  value: Value,
  other: Quantity,
) {
  require style.form == :carried_early(limit) and may_have(style, value, other)
  claim is_as_good(
    style.direction,
    amount_of(value),
    quantity(style, value).amount(),
    other.amount(),
  )

  decimals.early_is_closest(style.ladder, limit, style.direction, value, other)
}

// **Carrying early, no count is 1000 or more,** except in the ladder's largest unit.
pub proof fn counts_stay_below_1000(style: Style, value: Value) {
  require style.form is :carried_early(_)
  claim quantity(style, value).whole < 1000 or quantity(style, value).unit == style.ladder.units[0]
}

// **A label whose count is below 1000 is the same when carrying early,** and so is one in the
// ladder's largest unit.
pub proof fn short_labels_stay(usual: Style, limit: DecimalLimit, value: Value) {
  require usual.form == :with_decimals(limit) and decimals.has_no_gap(usual.ladder, limit)

  spec said = quantity(usual, value)

  require said.whole < 1000 or said.unit == usual.ladder.units[0]

  claim quantity(Style { ..usual, form: :carried_early(limit) }, value) == said
}

// **Carrying early never words a value as 0,** unless that's its label anyway.
pub proof fn carrying_never_gives_0(usual: Style, limit: DecimalLimit, value: Value) {
  require usual.form == :with_decimals(limit) and decimals.has_no_gap(usual.ladder, limit)
  require quantity(usual, value).count() > 0
  claim quantity(Style { ..usual, form: :carried_early(limit) }, value).count() > 0
}

// **Carrying early, a label never sticks at 999.** With that count or more, it's less than 10% off.
pub proof fn long_counts_are_close(style: Style, limit: DecimalLimit, value: Value) {
  require style.form == :carried_early(limit) and quantity(style, value).whole >= 999
  claim distance(amount_of(value), quantity(style, value).amount()) * 10 < amount_of(value)

  decimals.long_count_is_close(style.ladder, limit, style.direction, value)
}

// **Values that round alike have one label,** and no other value has it.
pub proof fn one_label_for_each_amount(style: Style, a: Value, b: Value) {
  claim (style.round(a) == style.round(b)) == (counts(style, a) == counts(style, b))
}

// So where two values round alike, all that lie between them have one label.
pub proof fn one_label_between(answers: Answers, style: Style, first: Value, last: Value) {
  require style.round(first) == style.round(last)
  claim every value in first..=last {
    new_label(answers, style, value) == new_label(answers, style, first)
  } by {
    styles.larger_is_never_less(style, first, value)
    styles.larger_is_never_less(style, value, last)
    one_label_for_each_amount(style, first, value)
  }
}

// The one part of a label that may have decimals.
fn quantity(style: Style, value: Value) -> Quantity {
  proved require style.form is :with_decimals(_) | :carried_early(_)
  claim result.amount() == style.round(value).amount

  // **It has no more decimals than were asked for, and a whole larger unit moves to that unit.**
  claim may_have(style, value, result)

  Quantity.of(style.round(value), style.ladder)
}

// Whether the style allows the value this label with decimals.
pub spec fn may_have(style: Style, value: Value, label: Quantity) -> Bool {
  match style.form {
    :whole_parts(_) => false
    :with_decimals(limit) => is_allowed(style.ladder, limit, label.unit, label.count())
    :carried_early(limit) => is_allowed_early(style.ladder, limit, value, label.unit, label.count())
  }
}

// As in the old labels, a unit with a count of 0 is left out, unless there's nothing else to show.
fn parts(ladder: Ladder, limit: PartLimit, direction: Direction, value: Value) -> List<Part> {
  claim never panics except ["deep recursion"]  // `split` goes one level deeper for each unit.
  claim terminates

  spec total = round_to_parts(ladder, limit, direction, value)
  claim stands_for(result) == total
  claim 1 <= result.size <= limit
  claim every part in result { ladder.units.has(part.unit) }

  // **Rounding up to a whole larger unit moves to that unit.**
  claim is_carried(result, ladder.units)

  // **There's no `2 hours 0 minutes` or `1 hour 1 hour`.** Only an amount of 0 has a count of 0.
  claim if total > 0 { is_tidy(result) }
  claim every i in 0..result.size {
    every j in i + 1..result.size { result[i].unit.name != result[j].unit.name }
  }

  claim if total == 0 { result.size == 1 and ladder.units.last() == result[0].unit }

  units = ladder.units
  amount = round_to_parts(ladder, limit, direction, value)
  if amount == 0 { return [Part { count: 0, unit: units[units.size - 1] }] }
  split(amount, units)
}

// Gives each unit in turn, largest first, as much of the amount as it can hold.
fn split(amount: Amount, units: [Unit]) -> List<Part> {
  proved require amount >= 0 and descends(units)
  proved require units.is_empty() or amount / units[0].size <= Int.max_value()
  claim 0 <= stands_for(result) <= amount
  claim every part in result { units.has(part.unit) }
  claim is_carried(result, units)
  claim is_tidy(result)
  claim every i in 0..result.size { stands_for(result[i..]) <= amount }
  claim if amount == 0 { result.is_empty() }
  claim every limit: PartLimit {
    every shown in 0..=limit {
      if fits_in_parts(limit, units, shown, amount) {
        stands_for(result) == amount and result.size <= limit - shown
      }
    }
  }

  unit = units.first() else return []
  smaller = split(amount % unit.size, units[1..])
  if amount < unit.size { return smaller }
  [Part { count: Int(amount / unit.size), unit }] + smaller
}

spec fn stands_for(label: [Part]) -> Int { label.sum(part => part.count * part.unit.size) }

// No part, even with all the parts after it, adds up to one of a larger unit.
spec fn is_carried(label: [Part], units: [Unit]) -> Bool {
  every i in 0..label.size {
    every larger in units {
      if larger.size > label[i].unit.size { stands_for(label[i..]) < larger.size }
    }
  }
}

// Each part counts something, and its unit is smaller than those before it.
spec fn is_tidy(label: [Part]) -> Bool {
  every i in 0..label.size {
    label[i].count >= 1 and every j in i + 1..label.size { label[i].unit.size > label[j].unit.size }
  }
}
