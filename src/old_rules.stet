// What the old module should say for every value, written apart from its C. The program doesn't use
// this. Nothing can be proved about C, so it's proved here that these rules never come back to a
// label, and the tests hold the C to them.
import ./legacy { Kind, Value }

// A value is in the first band of its kind that goes up to it. It's counted in the `whole` unit, if
// that has a size, and what's left is rounded to a count of the `fine` unit.
table Band | kind: Kind | last: Value | whole: Str | whole_size: Value | fine: Str
    | fine_size: Value {
  bytes   | :size     | (1 << 10) - 1   | ""       | 0          | "B"      | 1
  kilo    | :size     | (1 << 20) - 1   | ""       | 0          | "KB"     | 1 << 10
  mega    | :size     | (1 << 30) - 1   | ""       | 0          | "MB"     | 1 << 20
  giga    | :size     | (1 << 40) - 1   | ""       | 0          | "GB"     | 1 << 30
  tera    | :size     | (1 << 50) - 1   | ""       | 0          | "TB"     | 1 << 40
  peta    | :size     | (1 << 60) - 1   | ""       | 0          | "PB"     | 1 << 50
  exa     | :size     | Int.max_value() | ""       | 0          | "EB"     | 1 << 60
  seconds | :duration | 59              | ""       | 0          | "second" | 1
  minutes | :duration | 3599            | "minute" | 60         | "second" | 1
  hours   | :duration | 86_399          | "hour"   | 3600       | "minute" | 60
  days    | :duration | 604_799         | "day"    | 86_400     | "hour"   | 3600
  weeks   | :duration | 31_535_999      | "week"   | 604_800    | "day"    | 86_400
  years   | :duration | Int.max_value() | "year"   | 31_536_000 | "week"   | 604_800
}

// A label, before it's put into words.
data Counts { band: Band, whole: Int, fine: Int }

fn counts(kind: Kind, value: Value) -> Counts {
  band = Band.all.first_where(row => row.kind == kind and value <= row.last)
    else panic("the last band of each kind has no end")
  whole = if band.whole_size == 0 { 0 } else { value / band.whole_size }
  rest: i128 = value - whole * band.whole_size
  Counts { band, whole, fine: Int((rest + band.fine_size / 2) / band.fine_size) }
}

pub fn label(kind: Kind, value: Value) -> Text {
  Counts { band, whole, fine } = counts(kind, value)
  if kind == :size { return "{fine} {band.fine}" }
  if whole == 0 { return counted(fine, band.fine) }
  if fine == 0 { return counted(whole, band.whole) }
  "{counted(whole, band.whole)} {counted(fine, band.fine)}"
}

fn counted(count: Int, word: Str) -> Text {
  if count == 1 { "1 {word}" } else { "{count} {word}s" }
}

// Returns the last value that has this one's label.
pub fn last_with_label(kind: Kind, value: Value) -> Value {
  claim never panics
  claim result >= value

  // **The rules never come back to a label that they have left.**
  claim every later: Value {
    if later >= value {
      (counts(kind, later) == counts(kind, value)) == (later <= result)
    }
  }

  Counts { band, whole, fine } = counts(kind, value)
  start = i128(whole) * band.whole_size
  next_fine = start + (i128(fine) + 1) * band.fine_size - band.fine_size / 2
  next = if whole == 0 { next_fine } else { min(next_fine, start + band.whole_size) }
  Int(min(next - 1, band.last))
}
