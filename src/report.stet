// Prints the spans whose wording changes as they're found, and then sums up the range.
import io
import ./answers { Answers }
import ./labels { changes, words_tell_apart }
import ./legacy { Kind, Value }
import ./spans { Span }
import ./stretches { Range, Search, Stretch }
import ./styles { Style }
import ./summary { Summary, Widest }

table continuation(is_below: Bool, is_above: Bool) -> Str {
  false | false => ""
  true  | false => " (continues below the range)"
  false | true  => " (continues above the range)"
  true  | true  => " (continues below and above the range)"
}

fn print_span(span: Span) {
  spec shown = span.stretch
  claim if succeeds {
    io.printed()
      == "{shown.range.first}..{shown.range.last}: {shown.wording.old_label} -> "
        + "{shown.wording.new_label}{continuation(span.continues_below, span.continues_above)}\n"
  }

  Stretch { range, wording } = span.stretch
  change = "{wording.old_label} -> {wording.new_label}"
  note = continuation(span.continues_below, span.continues_above)
  io.write_stdout("{range.first}..{range.last}: {change}{note}\n")
}

fn describe(widest: Widest) -> Text {
  "{widest.width} characters, \"{widest.label}\", first at {widest.value}"
}

fn print_summary(summary: Summary, range: Range) {
  claim if succeeds {
    io.printed()
      == "spans: {summary.span_count}\n"
        + "values that change: {summary.changed_count} of {range.value_count()}\n"
        + "widest old label: {describe(summary.widest_old)}\n"
        + "widest new label: {describe(summary.widest_new)}\n"
  }

  io.write_stdout("spans: {summary.span_count}\n")
  io.write_stdout("values that change: {summary.changed_count} of {range.value_count()}\n")
  io.write_stdout("widest old label: {describe(summary.widest_old)}\n")
  io.write_stdout("widest new label: {describe(summary.widest_new)}\n")
}

// Stops at the first span that fails its check or can't be written, so the summary is only printed
// for a whole report.
pub fn print(kind: Kind, style: Style, range: Range) {
  // **Every span that's printed has passed its check,** and its wording does change.
  claim before print_span(span) {
    last Span.checked(kind, style, range, _) returned span
      and span.stretch.wording.old_label != span.stretch.wording.new_label
  }

  // **Every value whose wording changes is in a span, and no other value is.**
  claim every answers: Answers {
    if succeeds and answers.can_be_trusted(kind) {
      lists_changes(answers, style, range.first, range.last)
    }
  }

  // All of a span's values have its two labels, even if the report stops later.
  claim every answers: Answers {
    if answers.can_be_trusted(kind) { spans_are_true(answers, style) }
  }

  // The spans stay inside the range, and come in order with no overlap.
  claim before print_span(span) {
    range.has(span.stretch.range.first)
      and range.has(span.stretch.range.last)
      and spans_end_by(span.stretch.range.first - 1)
  }

  // **No label in the range is wider than the widest that's reported,** which is one of them. The
  // count of the values that change is right too.
  claim before print_summary(summary, _) {
    every answers: Answers {
      if answers.can_be_trusted(kind) { summary.sums_up(answers, style, range.first, range.last) }
    }
  }

  // No span fails its check unless the old module breaks what's assumed of it.
  claim every answers: Answers {
    if answers.can_be_trusted(kind) and words_tell_apart(answers, style) {
      succeeds or io.write_stdout failed _
    }
  }

  // Only a whole report has a summary, which comes last and counts the spans above it.
  claim never uses Stdout except [print_span, print_summary]
  claim print_summary.calls.size <= 1 and succeeds == (print_summary returned _)
  claim before print_summary(_, _) { Span.checked never failed and print_span never failed }
  claim before print_span(_) { print_summary never called }
  claim before print_summary(summary, summed) {
    summed == range and summary.span_count == print_span.calls.size
  }

  var summary = Summary {}
  var search = Search.new(kind, style, range)
  loop {
    decreases range.last - search.reached
    invariant summary.changed_count <= search.reached + 1
    invariant search.kind == kind and search.style == style and search.range == range
    invariant spans_end_by(search.reached)
    invariant every answers: Answers {
      if answers.can_be_trusted(kind) { search.is_true(answers) }
    }

    invariant every answers: Answers {
      if answers.can_be_trusted(kind) { lists_changes(answers, style, range.first, search.reached) }
    }

    invariant every answers: Answers {
      if answers.can_be_trusted(kind) {
        summary.sums_up(answers, style, range.first, search.reached)
      }
    }

    invariant every answers: Answers {
      if answers.were_given(kind) and words_tell_apart(answers, style) {
        search.is_on_boundaries(answers)
      }
    }

    stretch = search.next() else break
    summary.add(stretch)
    if stretch.wording.old_label != stretch.wording.new_label {
      print_span(Span.checked(kind, style, range, stretch))
    }
  }

  print_summary(summary, range)
}

// Whether the values from `first` to `last` that are in a printed span are just those that change.
spec fn lists_changes(answers: Answers, style: Style, first: Value, last: Int) -> Bool {
  every value in first..=last {
    changes(answers, style, value)
      == any print_span(span) returned _ { span.stretch.range.has(value) }
  }
}

spec fn spans_are_true(answers: Answers, style: Style) -> Bool {
  every print_span(span) returned _ { span.stretch.is_true(answers, style) }
}

spec fn spans_end_by(last: Int) -> Bool {
  every print_span(span) returned _ { span.stretch.range.last <= last }
}
