// The totals and the widest labels that end a report.
import ./answers { Answers }
import ./labels { changes, new_label }
import ./legacy { Value }
import ./stretches { Range, Stretch }
import ./styles { Style }

// The widest label so far, and the first value that has it.
pub type Widest {
  pub readonly label: Text = "",
  pub readonly width: Size = 0,
  pub readonly value: Value = 0,
}
  claim @width == @label.char_count()

fn Widest.consider(edit self, label: Str, value: Value) {
  width = label.char_count()
  if width > @width { self = Widest { label, width, value } }
}

pub data Summary {
  span_count: Int = 0,
  changed_count: u64 = 0,
  widest_old: Widest = Widest {},
  widest_new: Widest = Widest {},
}

pub fn Summary.add(edit self, stretch: Stretch) {
  // Only earlier values have been counted, so the count can't overflow.
  proved require @changed_count <= stretch.range.first

  // If it was right up to this stretch, it's right to the stretch's end.
  claim every answers: Answers {
    every style: Style {
      every first in 0..=stretch.range.first {
        if stretch.is_true(answers, style)
            and (old self).sums_up(answers, style, first, stretch.range.first - 1) {
          @sums_up(answers, style, first, stretch.range.last)
        }
      }
    }
  } by {
    counts_stretch(answers, style, first, stretch, stretch.range.last)
  }

  @widest_old.consider(stretch.wording.old_label, stretch.range.first)
  @widest_new.consider(stretch.wording.new_label, stretch.range.first)
  if stretch.wording.old_label != stretch.wording.new_label {
    @span_count += 1
    @changed_count += stretch.range.value_count()
  }
}

// Whether this is the right summary of the values from `first` to `last`.
pub spec fn Summary.sums_up(self, answers: Answers, style: Style, first: Value, last: Int) -> Bool {
  opaque
  @changed_count == count_changes(answers, style, first, last)
    and @widest_old.tops(first, last, value => answers.old_label(value))
    and @widest_new.tops(first, last, value => new_label(answers, style, value))
}

// Whether no value's label is wider, and this is the first that's as wide.
spec fn Widest.tops(self, first: Value, last: Int, label_at: fn(Value) -> Text) -> Bool {
  every value in first..=last { label_at(value).char_count() <= @width }
    and (@width == 0
      or (first <= @value <= last
        and label_at(@value) == @label
        and every value in first..@value { label_at(value).char_count() < @width }))
}

spec fn count_changes(answers: Answers, style: Style, first: Value, last: Int) -> Int {
  if last < first { return 0 }
  count_changes(answers, style, first, last - 1) + if changes(answers, style, last) { 1 } else { 0 }
}

// All of a stretch's values change, or none does.
proof fn counts_stretch(answers: Answers, style: Style, first: Value, stretch: Stretch, last: Int) {
  require stretch.is_true(answers, style) and first <= stretch.range.first

  spec before = stretch.range.first - 1

  require before <= last <= stretch.range.last

  claim count_changes(answers, style, first, last)
    == count_changes(answers, style, first, before)
      + if stretch.wording.old_label != stretch.wording.new_label { last - before } else { 0 }

  if last > before { counts_stretch(answers, style, first, stretch, last - 1) }
}
