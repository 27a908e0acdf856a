import ./legacy { Legacy }

fn sizes(text: Str) -> List<(Text, Int)> {
  Ladder.parse(text, Legacy.units(:size)).units.map(unit => (unit.name, Int(unit.size)))
}

test "a name alone keeps the old module's size" {
  expect sizes("B,KB,GB") == [("GB", 1 << 30), ("KB", 1024), ("B", 1)]
  expect sizes("MB") == [("MB", 1 << 20)]
}

test "a size is a number, or a count of an earlier unit" {
  expect sizes("B,KB=1000,MB=1000KB") == [("MB", 1_000_000), ("KB", 1000), ("B", 1)]
  expect sizes("KB = 1000, MB = 1000 KB") == [("MB", 1_000_000), ("KB", 1000)]
  expect sizes("EB=9223372036854775807") == [("EB", Int.max_value())]
}

test "only the old module's words can be used" {
  expect sizes("B,KiB") fails Problem.unknown_unit("KiB")
  expect sizes("hour") fails Problem.unknown_unit("hour")
  expect sizes("") fails Problem.unknown_unit("")
  expect sizes("B,,KB") fails Problem.unknown_unit("")
}

test "the words keep their order, and the sizes rise" {
  expect sizes("MB=10,KB=100") fails Problem.out_of_order("KB")
  expect sizes("KB=10,KB=100") fails Problem.out_of_order("KB")
  expect sizes("KB,MB=1024") fails Problem.not_larger("MB")
  expect sizes("KB,MB=1000") fails Problem.not_larger("MB")
  expect Ladder.of([]) fails Problem.empty
}

test "a word can't be used twice, even in a ladder that wasn't read from text" {
  rising = [("hour", 60), ("day", 100), ("hour", 3600)].map(((name, size)) => Unit { name, size })
  expect Ladder.of(rising) fails Problem.out_of_order("hour")
}

test "a size that's malformed or out of range is refused" {
  size = each("", "0", "0KB", "-5", "1.5KB", "KB", "2GB", "2MB", "9é", "9223372036854775808")
  expect sizes("KB,MB={size}") fails Problem.bad_size("MB")
  expect sizes("KB,MB=9007199254740992KB") fails Problem.bad_size("MB")
}

test "no text makes it panic" (name: Text, size: Text) {
  _ = sizes("B,KB={size},{name}") catch _ { return }
}
