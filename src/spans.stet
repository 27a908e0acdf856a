// Bisection takes it on trust that the old module behaves, and nothing can be proved about C. So a
// span is put to the module again before it's reported, and `Span.checked` alone can make one.
import ./answers { Answers }
import ./labels
import ./legacy { Kind, Legacy, Value }
import ./stretches { Range, Stretch, Wording, is_boundary }
import ./styles { Style }

// A stretch that has passed its check. It continues where the requested range cut it short.
pub type Span {
  pub readonly stretch: Stretch,
  pub readonly continues_below: Bool,
  pub readonly continues_above: Bool,
}

// The labels of `value` aren't what bisection found.
pub data Mismatch { value: Value }

pub fn Mismatch.message(self) -> Text {
  "a span failed its check at {@value}, so the report is incomplete"
}

// Fails unless both ends have the stretch's wording, and the values just outside don't. A value
// outside the requested range may have it too. There's none below 0 or above the largest Int.
pub fn Span.checked(kind: Kind, style: Style, requested: Range, stretch: Stretch) -> Span {
  claim if succeeds { result.stretch == stretch }

  // **The old module was asked at both ends,** and gave the span's label.
  claim if succeeds {
    has_wording(kind, style, stretch.range.first, stretch.wording) returned true
      and has_wording(kind, style, stretch.range.last, stretch.wording) returned true
  }

  // **It was asked just outside them,** and the span only continues beyond the requested range.
  claim if succeeds and stretch.range.first > 0 {
    has_wording(
      kind,
      style,
      stretch.range.first - 1,
      stretch.wording,
    ) returned result.continues_below
  }

  claim if succeeds and stretch.range.last < Int.max_value() {
    has_wording(
      kind,
      style,
      stretch.range.last + 1,
      stretch.wording,
    ) returned result.continues_above
  }

  claim if succeeds and result.continues_below { 0 < stretch.range.first <= requested.first }
  claim if succeeds and result.continues_above {
    requested.last <= stretch.range.last < Int.max_value()
  }

  // A true stretch that's as long as it can be is never refused.
  claim every answers: Answers {
    if answers.were_given(kind)
        and stretch.is_true(answers, style)
        and requested.has(stretch.range.first)
        and requested.has(stretch.range.last)
        and is_boundary(answers, style, requested, stretch.range.first - 1)
        and is_boundary(answers, style, requested, stretch.range.last) {
      succeeds
    }
  }

  Range { first, last } = stretch.range
  wording = stretch.wording
  if not has_wording(kind, style, first, wording) { fail Mismatch { value: first } }
  if not has_wording(kind, style, last, wording) { fail Mismatch { value: last } }

  continues_below = first > 0 and has_wording(kind, style, first - 1, wording)
  if continues_below and first > requested.first { fail Mismatch { value: first - 1 } }

  continues_above = last < Int.max_value() and has_wording(kind, style, last + 1, wording)
  if continues_above and last < requested.last { fail Mismatch { value: last + 1 } }

  Span { stretch, continues_below, continues_above }
}

fn has_wording(kind: Kind, style: Style, value: Value, wording: Wording) -> Bool {
  claim Legacy.label(kind, value) called
  claim result
    == (Legacy.label(kind, value) returned wording.old_label
      and labels.text(kind, style, value) returned wording.new_label)

  Legacy.label(kind, value) == wording.old_label
    and labels.text(kind, style, value) == wording.new_label
}
