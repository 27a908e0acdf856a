import system { FakeStdout }
import ./legacy { Legacy }
import ./samples { style }

with Stdout, Console = FakeStdout.new()

test "a span that fails its check isn't printed, and nor is the summary" {
  // The search is told this once, and the check then hears "5 B" from the real module.
  Legacy.label.answer_next("five bytes")
  expect print(:size, style(:size, "B", 1), Range { first: 5, last: 5 }) fails spans.Mismatch {
    value: 5,
  }

  expect Stdout.out == ""
}

expect value_count(Range { first: 0, last: Int.max_value() }) == 1 << 63
