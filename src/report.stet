// Prints the spans whose wording changes as they're found, and then sums up the range.
import ./answers { Answers }
import ./labels { new_label }
import ./legacy { Kind, Value }
import ./rounding { Style }
import ./spans { Span }
import ./stretches { Range, Search, Stretch }

// A range can have one more value than the largest Int.
fn value_count(range: Range) -> u64 { u64(range.last - range.first) + 1 }

// The widest label so far, and the first value that has it.
data Widest { label: Text = "", width: Size = 0, value: Value = 0 }

fn Widest.consider(edit self, label: Str, value: Value) {
  width = label.char_count()
  if width > @width { self = Widest { label, width, value } }
}

fn Widest.text(self) -> Text { "{@width} characters, \"{@label}\", first at {@value}" }

table continuation(is_below: Bool, is_above: Bool) -> Str {
  false | false => ""
  true  | false => " (continues below the range)"
  false | true  => " (continues above the range)"
  true  | true  => " (continues below and above the range)"
}

fn print_span(span: Span) {
  Stretch { range, wording } = span.stretch
  change = "{wording.old_label} -> {wording.new_label}"
  note = continuation(span.continues_below, span.continues_above)
  Console.print("{range.first}..{range.last}: {change}{note}")
}

// Stops at the first span that fails its check, so the summary is only printed for a whole report.
pub fn print(kind: Kind, style: Style, range: Range) {
  // **Every span that's printed has passed its check,** and its wording does change.
  claim before print_span(span) {
    last Span.checked(kind, style, range, _) returned span
      and span.stretch.wording.old_label != span.stretch.wording.new_label
  }

  // **Every value whose wording changes is in a span, and no other value is.**
  claim every answers: Answers {
    if succeeds and answers.can_be_trusted(kind) {
      lists_changes(answers, style, range.first, range.last)
    }
  }

  // All of a span's values have its two labels, even if the report stops later.
  claim every answers: Answers {
    if answers.can_be_trusted(kind) { spans_are_true(answers, style) }
  }

  // The spans stay inside the range, and come in order with no overlap.
  claim before print_span(span) {
    range.has(span.stretch.range.first)
      and range.has(span.stretch.range.last)
      and spans_end_by(span.stretch.range.first - 1)
  }

  var span_count = 0, changed_count: u64 = 0
  var widest_old = Widest {}, widest_new = Widest {}
  var search = Search.new(kind, style, range)
  loop {
    invariant search.kind == kind and search.style == style and search.range == range
    invariant spans_end_by(search.reached)
    invariant every answers: Answers {
      if answers.can_be_trusted(kind) { search.is_true(answers) }
    }

    invariant every answers: Answers {
      if answers.can_be_trusted(kind) { spans_are_true(answers, style) }
    }

    invariant every answers: Answers {
      if answers.can_be_trusted(kind) { lists_changes(answers, style, range.first, search.reached) }
    }

    stretch = search.next() else break
    widest_old.consider(stretch.wording.old_label, stretch.range.first)
    widest_new.consider(stretch.wording.new_label, stretch.range.first)
    if stretch.wording.old_label != stretch.wording.new_label {
      print_span(Span.checked(kind, style, range, stretch))
      span_count += 1
      changed_count += value_count(stretch.range)
    }
  }

  Console.print("spans: {span_count}")
  Console.print("values that change: {changed_count} of {value_count(range)}")
  Console.print("widest old label: {widest_old.text()}")
  Console.print("widest new label: {widest_new.text()}")
}

// Whether the values from `first` to `last` that are in a printed span are just those that change.
spec fn lists_changes(answers: Answers, style: Style, first: Value, last: Int) -> Bool {
  every value in first..=last {
    (answers.old_label(value) != new_label(answers, style, value))
      == any print_span(span) returned _ { span.stretch.range.has(value) }
  }
}

spec fn spans_are_true(answers: Answers, style: Style) -> Bool {
  every print_span(span) returned _ { span.stretch.is_true(answers, style) }
}

spec fn spans_end_by(last: Int) -> Bool {
  every print_span(span) returned _ { span.stretch.range.last <= last }
}
