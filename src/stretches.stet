// Cuts a range of values at every boundary between labels, old or new, without visiting each value.
import ./answers { Answers }
import ./labels
import ./legacy { Kind, Legacy, Value }
import ./styles { Style }

// Both ends are included.
pub data Range { first: Value, last: Value } where first <= last

pub spec fn Range.has(self, value: Int) -> Bool { @first <= value <= @last }

// A range can have one more value than the largest Int.
pub fn Range.value_count(self) -> u64 {
  claim result == @last - @first + 1

  u64(@last - @first) + 1
}

pub data Wording { old_label: Text, new_label: Text }

// Values in a row that all have the same old label and the same new one.
pub data Stretch { range: Range, wording: Wording }

// Whether each of its values has both labels.
pub spec fn Stretch.is_true(self, answers: Answers, style: Style) -> Bool {
  every value in @range.first..=@range.last {
    answers.old_label(value) == @wording.old_label
      and labels.new_label(answers, style, value) == @wording.new_label
  }
}

// Whether a stretch has to end at `last`, or one start after it: it's at the edge of the range, or
// the next value is worded differently.
pub spec fn is_boundary(answers: Answers, style: Style, range: Range, last: Int) -> Bool {
  last < range.first
    or last >= range.last
    or answers.old_label(last) != answers.old_label(last + 1)
    or labels.new_label(answers, style, last) != labels.new_label(answers, style, last + 1)
}

// Returns the last value of the range that's like its first, by bisection. The values that are
// alike have to be all in a row. Its claims are on its callers, since `is_alike` may call C.
//
// Most labels cover as many values as the one before did, so `likely_reach` says how far past the
// first value to look before bisecting. It changes only how long the search takes.
fn last_alike(range: Range, likely_reach: Value, is_alike: fn(Value) -> Bool) -> Value {
  var low = range.first, high = range.last  // The answer is one of these, or between them.
  if likely_reach < high - low {
    guess = low + likely_reach
    if not is_alike(guess) {
      high = guess - 1
    } else if is_alike(guess + 1) {
      low = guess + 1
    } else {
      return guess
    }
  }

  while low < high {
    decreases high - low
    invariant range.first <= low <= range.last and high <= range.last

    middle = high - (high - low) / 2
    if is_alike(middle) { low = middle } else { high = middle - 1 }
  }

  low
}

// The values that one routine gives the same label. Before a search starts, `last` may be -1.
data Run { label: Text, last: Int, reach: Value }

// The old module never comes back to a label that it has left, which is what lets this bisect.
fn old_run(kind: Kind, rest: Range, likely_reach: Value) -> Run {
  claim rest.first <= result.last <= rest.last

  // **Bisection ends on a boundary:** that value has the label, and the next one doesn't.
  claim every answers: Answers {
    if answers.were_given(kind) {
      answers.old_label(rest.first) == result.label
        and answers.old_label(result.last) == result.label
        and (result.last == rest.last or answers.old_label(result.last + 1) != result.label)
    }
  }

  // So all the values up to there have the label.
  claim every answers: Answers {
    if answers.can_be_trusted(kind) {
      every value in rest.first..=result.last { answers.old_label(value) == result.label }
    }
  }

  label = Legacy.label(kind, rest.first)
  last = last_alike(rest, likely_reach, value => Legacy.label(kind, value) == label)
  Run { label, last, reach: last - rest.first }
}

// Values have one label just when they round alike, so this compares that and saves the calls to C.
fn new_run(kind: Kind, style: Style, rest: Range, likely_reach: Value) -> Run {
  claim rest.first <= result.last <= rest.last

  // **Bisection ends on a boundary:** that value rounds alike, and the next one doesn't.
  claim style.round(result.last) == style.round(rest.first)
  claim result.last == rest.last or style.round(result.last + 1) != style.round(rest.first)

  // So all the values up to there have the label.
  claim every answers: Answers {
    if answers.were_given(kind) {
      every value in rest.first..=result.last {
        labels.new_label(answers, style, value) == result.label
      }
    }
  } by {
    labels.one_label_between(answers, style, rest.first, result.last)
  }

  rounded = style.round(rest.first)
  last = last_alike(rest, likely_reach, value => style.round(value) == rounded)
  Run { label: labels.text(kind, style, rest.first), last, reach: last - rest.first }
}

// Finds a range's stretches in order. It has given out all the values up to `reached`, and each
// routine's latest run ends there or later.
pub type Search {
  pub readonly kind: Kind,
  pub readonly style: Style,
  pub readonly range: Range,
  pub readonly reached: Int,
  by_old: Run,
  by_new: Run,
}
  claim @range.first - 1 <= @reached <= min(@by_old.last, @by_new.last)
  claim max(@by_old.last, @by_new.last) <= @range.last

pub fn Search.new(kind: Kind, style: Style, range: Range) -> Search {
  claim result.range == range and result.reached == range.first - 1
  claim every answers: Answers { result.is_true(answers) and result.is_on_boundaries(answers) }

  nothing = Run { label: "", last: range.first - 1, reach: 0 }
  Search { kind, style, range, reached: nothing.last, by_old: nothing, by_new: nothing }
}

// Returns none once the range is used up.
pub fn Search.next(edit self) -> Stretch? {
  // **The stretches cover the range with no hole or overlap.**
  claim @range == old @range
  claim match result {
    some(stretch) => stretch.range.first == old @reached + 1 and stretch.range.last == @reached
    none => @reached == old @reached and @reached == @range.last
  }

  // **Every value in a stretch has its wording.**
  claim every answers: Answers {
    if answers.can_be_trusted(@kind) and (old self).is_true(answers) {
      @is_true(answers) and if result is some(stretch) { stretch.is_true(answers, @style) }
    }
  }

  // Each stretch is as long as it can be.
  claim every answers: Answers {
    if answers.were_given(@kind)
        and labels.words_tell_apart(answers, @style)
        and (old self).is_on_boundaries(answers) {
      @is_on_boundaries(answers)
    }
  }

  if @reached == @range.last { return none }
  rest = Range { first: @reached + 1, last: @range.last }
  if @by_old.last == @reached { @by_old = old_run(@kind, rest, @by_old.reach) }
  if @by_new.last == @reached { @by_new = new_run(@kind, @style, rest, @by_new.reach) }

  @reached = min(@by_old.last, @by_new.last)
  wording = Wording { old_label: @by_old.label, new_label: @by_new.label }
  Stretch { range: Range { first: rest.first, last: @reached }, wording }
}

// Whether the values that are left in each run have that run's label.
pub spec fn Search.is_true(self, answers: Answers) -> Bool {
  every value in @reached + 1..=@by_old.last { answers.old_label(value) == @by_old.label }
    and every value in @reached + 1..=@by_new.last {
      labels.new_label(answers, @style, value) == @by_new.label
    }
}

// Whether no stretch or run so far stops short of a boundary.
pub spec fn Search.is_on_boundaries(self, answers: Answers) -> Bool {
  is_boundary(answers, @style, @range, @reached)
    and is_boundary(answers, @style, @range, @by_old.last)
    and is_boundary(answers, @style, @range, @by_new.last)
}
