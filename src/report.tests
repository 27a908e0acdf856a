import system { FakeStdout }
import ./decimals { DecimalLimit }
import ./legacy { Legacy }
import ./labels
import ./samples { SmallStyle, WideStyle, can_carry_early, carrying_early, style, with_decimals }

with Stdout, Console = FakeStdout.new()

test "a span that fails its check isn't printed, and nor is the summary" {
  // The search is told this once, and the check then hears "5 B" from the real module.
  Legacy.label.answer_next("five bytes")
  expect print(:size, style(:size, "B", 1), Range { first: 5, last: 5 }) fails spans.Mismatch {
    value: 5,
  }

  expect Stdout.out == ""
}

test "nothing is written after a line that couldn't be" {
  // The whole report has two spans, and then its last four lines.
  lines_written = each(0..6)
  for _ in 0..lines_written { Stdout.write_unbuffered.answer_next(:done) }
  Stdout.write_unbuffered.answer_next(:failed(:full))

  range = Range { first: 0, last: 2_000_000_000 }
  expect print(:size, style(:size, "B,KB,MB,GB", 1), range) fails io.Error { reason: :full, .. }
  expect Stdout.write_unbuffered.calls.size == lines_written + 1
}

// Reads the spans back out of what was printed, as the change that each value is given.
fn listed_changes(lines: [Str]) -> List<(Int, Text)> {
  var changes = List<(Int, Text)>()
  for line in lines {
    (ends, some(rest)) = line.cut_text(": ") else panic("a span has a colon")
    (first, some(last)) = ends.cut_text("..") else panic("a span has two ends")
    for value in (first.to_int() else panic("a number"))..=(last.to_int() else panic("a number")) {
      changes.push((value, rest.cut_text(" (").0))
    }
  }

  changes
}

fn widest_line(first: Int, all: [Text]) -> Text {
  width = all.map(label => label.size).max() else panic("a range has a value")
  at = all.find_where(label => label.size == width) else panic("one is the widest")
  "{width} characters, \"{all[at]}\", first at {first + at}"
}

fn expect_true_report(small: Style, first: u16, more: u8) {
  count = Int(more) + 1
  olds = List.filled_by(count, at => Legacy.label(:duration, first + at))
  news = List.filled_by(count, at => labels.text(:duration, small, first + at))
  var changes = List<(Int, Text)>()
  for at in 0..count {
    if olds[at] != news[at] { changes.push((first + at, "{olds[at]} -> {news[at]}")) }
  }

  print(:duration, small, Range { first, last: Int(first) + more })
  output = Stdout.out.utf8() else panic("the report is text")
  lines = output.lines()
  span_count = lines.size - 4
  expect listed_changes(lines[..span_count]) == changes
  expect lines[span_count] == "spans: {span_count}"
  expect lines[span_count + 1] == "values that change: {changes.size} of {count}"
  expect lines[span_count + 2] == "widest old label: {widest_line(first, olds)}"
  expect lines[span_count + 3] == "widest new label: {widest_line(first, news)}"
}

test "the report agrees with labeling every value" (sample: SmallStyle, first: u16, more: u8) {
  expect_true_report(sample.style(), first, more)
}

test "it does so with decimals" (sample: SmallStyle, limit: DecimalLimit, first: u16, more: u8) {
  expect_true_report(with_decimals(sample.style(), limit), first, more)
}

test "it does so where labels start to carry early" (sample: WideStyle, limit: DecimalLimit) {
  wide = sample.style()
  if not can_carry_early(wide, limit) { return }
  expect_true_report(carrying_early(wide, limit), u16(sample.smallest * 999 - 1), 150)
}

test "it does so where two labels stand for one amount" {
  odd = style(:duration, "second,minute=1350", 1, each(:nearest, :down, :up))
  expect_true_report(carrying_early(odd, :digits(3)), 990, 130)
}
