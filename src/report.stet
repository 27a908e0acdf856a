// Prints the spans whose wording changes as they're found, and then sums up the range.
import ./answers { Answers }
import ./legacy { Kind, Value }
import ./rounding { Style }
import ./spans { Span }
import ./stretches { Range, Stretch }

// A range can have one more value than the largest Int.
fn value_count(range: Range) -> u64 { u64(range.last - range.first) + 1 }

// The widest label so far, and the first value that has it.
data Widest { label: Text = "", width: Size = 0, value: Value = 0 }

fn Widest.consider(edit self, label: Str, value: Value) {
  width = label.char_count()
  if width > @width { self = Widest { label, width, value } }
}

fn Widest.text(self) -> Text { "{@width} characters, \"{@label}\", first at {@value}" }

table continuation(is_below: Bool, is_above: Bool) -> Str {
  false | false => ""
  true  | false => " (continues below the range)"
  false | true  => " (continues above the range)"
  true  | true  => " (continues below and above the range)"
}

fn print_span(span: Span) {
  Stretch { range, wording } = span.stretch
  change = "{wording.old_label} -> {wording.new_label}"
  note = continuation(span.continues_below, span.continues_above)
  Console.print("{range.first}..{range.last}: {change}{note}")
}

// Stops at the first span that fails its check, so the summary is only printed for a whole report.
pub fn print(kind: Kind, style: Style, range: Range) {
  // **Every span that's printed has passed its check,** and its wording does change.
  claim before print_span(span) {
    last Span.checked(kind, style, range, _) returned span
      and span.stretch.wording.old_label != span.stretch.wording.new_label
  }

  // **Every value in a stretch has its wording.**
  claim every answers: Answers {
    if answers.were_given(kind) and answers.never_come_back() {
      every stretches.hand_over(stretch) returned _ { stretch.is_true(answers, style) }
    }
  }

  var span_count = 0, changed_count: u64 = 0
  var widest_old = Widest {}, widest_new = Widest {}
  stretches.for_each(kind, style, range, stretch => {
    widest_old.consider(stretch.wording.old_label, stretch.range.first)
    widest_new.consider(stretch.wording.new_label, stretch.range.first)
    if stretch.wording.old_label != stretch.wording.new_label {
      print_span(Span.checked(kind, style, range, stretch))
      span_count += 1
      changed_count += value_count(stretch.range)
    }
  })

  Console.print("spans: {span_count}")
  Console.print("values that change: {changed_count} of {value_count(range)}")
  Console.print("widest old label: {widest_old.text()}")
  Console.print("widest new label: {widest_new.text()}")
}
