// These tests hold the real C module to the rules.
import random
import ./legacy { Legacy }

const year = 31_536_000

// Tries both ends and the middle of each label's values, from `first` until one passes `last`.
// Returns the labels.
fn walk(kind: Kind, first: Value, last: Value) -> List<Text> {
  var labels = List<Text>(), start = first
  loop {
    expected = label(kind, start)
    end = last_with_label(kind, start)
    for value in [start, start + (end - start) / 2, end] {
      expect Legacy.label(kind, value) == expected
    }

    labels.push(expected)
    if end >= last { return labels }
    start = end + 1
  }
}

test "every size's label starts and ends where the rules say, and has words of its own" {
  labels = walk(:size, 0, Int.max_value())
  expect labels.size == 6 * 1024 + 8 and Set.of(labels).size == labels.size
}

test "so does every duration's label in the first 100 years, and in the last 10" {
  labels =
    walk(:duration, 0, 100 * year) + walk(:duration, Int.max_value() - 10 * year, Int.max_value())
  expect Set.of(labels).size == labels.size
}

test "so do the labels around each power of two, where C's arithmetic could slip" {
  for bits in 26..63 { _ = walk(:duration, (1 << bits) - year, (1 << bits) + year) }
}

test "values of every magnitude have the labels that the rules give" (seed: u64) {
  var rng = random.new(seed)
  for bits in 0..63 {
    value = (1 << bits) + rng.below(1 << bits)
    for kind in Kind.all { expect Legacy.label(kind, value) == label(kind, value) }
  }
}
