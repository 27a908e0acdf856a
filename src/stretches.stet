// Cuts a range of values at every boundary between labels, old or new, without visiting each value.
import ./answers { Answers }
import ./labels
import ./legacy { Kind, Legacy, Value }
import ./rounding { Style }

// Both ends are included.
pub data Range { first: Value, last: Value } where first <= last

pub spec fn Range.has(self, value: Int) -> Bool { @first <= value <= @last }

pub data Wording { old_label: Text, new_label: Text }

// Values in a row that all have the same old label and the same new one.
pub data Stretch { range: Range, wording: Wording }

pub spec fn Stretch.is_true(self, answers: Answers, style: Style) -> Bool {
  every value in @range.first..=@range.last {
    answers.old_label(value) == @wording.old_label
      and labels.new_label(answers, style, value) == @wording.new_label
  }
}

// Returns the last value of the range that's like its first, by bisection. The values that are
// alike have to be all in a row.
//
// Most labels cover as many values as the one before did, so `likely_reach` says how far past the
// first value to look before bisecting. It changes only how long the search takes.
fn last_alike(range: Range, likely_reach: Value, is_alike: fn(Value) -> Bool) -> Value {
  var low = range.first, high = range.last  // The answer is one of these, or between them.
  if likely_reach < high - low {
    guess = low + likely_reach
    if not is_alike(guess) {
      high = guess - 1
    } else if is_alike(guess + 1) {
      low = guess + 1
    } else {
      return guess
    }
  }

  while low < high {
    middle = high - (high - low) / 2
    if is_alike(middle) { low = middle } else { high = middle - 1 }
  }

  low
}

// The values that one routine gives the same label.
data Run { label: Text, last: Value, reach: Value }

// The old module never comes back to a label that it has left, which is what lets this bisect.
fn old_run(kind: Kind, rest: Range, likely_reach: Value) -> Run {
  claim rest.first <= result.last <= rest.last

  // **Bisection ends on a boundary:** that value has the label, and the next one doesn't.
  claim every answers: Answers {
    if answers.were_given(kind) {
      answers.old_label(rest.first) == result.label
        and answers.old_label(result.last) == result.label
        and (result.last == rest.last or answers.old_label(result.last + 1) != result.label)
    }
  }

  // So all the values up to there have the label.
  claim every answers: Answers {
    if answers.were_given(kind) and answers.never_come_back() {
      every value in rest.first..=result.last { answers.old_label(value) == result.label }
    }
  }

  label = Legacy.label(kind, rest.first)
  last = last_alike(rest, likely_reach, value => Legacy.label(kind, value) == label)
  Run { label, last, reach: last - rest.first }
}

// Each amount has a label of its own, so this compares amounts and saves the calls to C.
fn new_run(kind: Kind, style: Style, rest: Range, likely_reach: Value) -> Run {
  claim rest.first <= result.last <= rest.last

  // **Bisection ends on a boundary:** that value has the amount, and the next one doesn't.
  claim style.round(result.last) == style.round(rest.first)
  claim result.last == rest.last or style.round(result.last + 1) != style.round(rest.first)

  // So all the values up to there have the label.
  claim every answers: Answers {
    if answers.were_given(kind) {
      every value in rest.first..=result.last {
        labels.new_label(answers, style, value) == result.label
      }
    }
  } by {
    labels.one_label_between(answers, style, rest.first, result.last)
  }

  amount = style.round(rest.first)
  last = last_alike(rest, likely_reach, value => style.round(value) == amount)
  Run { label: labels.text(kind, style, rest.first), last, reach: last - rest.first }
}

// Visits the range's stretches in order. Each is as long as it can be.
pub fn for_each<E>(kind: Kind, style: Style, range: Range, visit: fn(Stretch) fails E) {
  // **The stretches cover the range with no hole or overlap.** Each starts just after the last one.
  claim before hand_over(stretch) {
    stretch.range.last <= range.last and comes_next(range, stretch.range.first)
  }

  claim if succeeds {
    every value in range.first..=range.last {
      any hand_over(stretch) returned _ { stretch.range.has(value) }
    }
  }

  var rest = range
  var by_old = old_run(kind, rest, 0), by_new = new_run(kind, style, rest, 0)
  loop {
    invariant range.first <= rest.first and rest.last == range.last
    invariant rest.has(by_old.last) and rest.has(by_new.last)
    invariant comes_next(range, rest.first)
    invariant every value in range.first..rest.first {
      any hand_over(stretch) returned _ { stretch.range.has(value) }
    }

    invariant every answers: Answers {
      if answers.were_given(kind) and answers.never_come_back() {
        every value in rest.first..=by_old.last { answers.old_label(value) == by_old.label }
      }
    }

    invariant every answers: Answers {
      if answers.were_given(kind) {
        every value in rest.first..=by_new.last {
          labels.new_label(answers, style, value) == by_new.label
        }
      }
    }

    invariant every answers: Answers {
      if answers.were_given(kind) and answers.never_come_back() {
        every hand_over(stretch) returned _ { stretch.is_true(answers, style) }
      }
    }

    last = min(by_old.last, by_new.last)
    wording = Wording { old_label: by_old.label, new_label: by_new.label }
    hand_over(Stretch { range: Range { first: rest.first, last }, wording }, visit)
    if last == range.last { return }

    rest = Range { first: last + 1, last: range.last }
    if by_old.last == last { by_old = old_run(kind, rest, by_old.reach) }
    if by_new.last == last { by_new = new_run(kind, style, rest, by_new.reach) }
  }
}

// A claim can't name the calls of a closure, so it names this function's.
fn hand_over<E>(stretch: Stretch, visit: fn(Stretch) fails E) { visit(stretch) }

spec fn comes_next(range: Range, first: Int) -> Bool {
  if hand_over never called {
    first == range.first
  } else {
    last hand_over(previous) returned _ and first == previous.range.last + 1
  }
}
