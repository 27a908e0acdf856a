import ./legacy { Kind, Legacy }

fn sizes(text: Str) -> List<(Text, Int)> {
  Ladder.parse(text, Legacy.units(:size)).units.map(unit => (unit.name, Int(unit.size)))
}

test "a name alone keeps the old module's size" {
  expect sizes("B,KB,GB") == [("GB", 1 << 30), ("KB", 1024), ("B", 1)]
  expect sizes("MB") == [("MB", 1 << 20)]
}

test "a size is a number, or a count of an earlier unit" {
  expect sizes("B,KB=1000,MB=1000KB") == [("MB", 1_000_000), ("KB", 1000), ("B", 1)]
  expect sizes("KB = 1000, MB = 1000 KB") == [("MB", 1_000_000), ("KB", 1000)]
  expect sizes("EB=9223372036854775807") == [("EB", Int.max_value())]
}

test "a name alone is refused after a resized unit, and the first such name is reported" {
  expect sizes("B,KB=1000,MB,GB") fails Problem.needs_size("MB", "KB")
  expect sizes("KB=1000,GB") fails Problem.needs_size("GB", "KB")
  expect sizes("B=2,KB,MB=5000,GB") fails Problem.needs_size("KB", "B")

  // Another unit's old size is still a new size for this one.
  expect sizes("KB=1048576,GB") fails Problem.needs_size("GB", "KB")
}

test "a name alone may follow a unit of its old size, however that's written" {
  expect sizes("B,KB={each("1024", "1024B", " 01024 B ")},MB") == sizes("B,KB,MB")
  expect sizes("B,MB=1048576,TB") == sizes("B,MB,TB")
  expect sizes("B=2,KB=512B,MB") == [("MB", 1 << 20), ("KB", 1024), ("B", 2)]
}

type Written = left_out | name_alone | old_size | number(UnitSize) | count_of_previous(u16)

test "any ladder is read with the sizes that it was written with" (choices: [Written; 7]) {
  var entries = List<Text>(), expected = List<(Text, Int)>(), is_previous_resized = false
  for at, unit in Legacy.units(:size) {
    (previous_name, previous_size) = expected.first() else ("", 0)
    (entry, size) = match choices[at] {
      :left_out => continue
      :name_alone => (unit.name, i128(unit.size))
      :old_size => ("{unit.name}={unit.size}", i128(unit.size))
      :number(number) => ("{unit.name}={number}", i128(number))

      // In the first entry, this is a plain number.
      :count_of_previous(count) =>
        ("{unit.name}={count}{previous_name}", i128(count) * max(previous_size, 1))
    }

    text = (entries + [entry]).join(",")
    if choices[at] is :name_alone and is_previous_resized {
      expect sizes(text) fails Problem.needs_size(name, resized)
        and name == unit.name
        and resized == previous_name
    } else if not (1 <= size <= Int.max_value()) {
      expect sizes(text) fails Problem.bad_size(_)
    } else if size <= previous_size {
      expect sizes(text) fails Problem.not_larger(_)
    } else {
      entries.push(entry)
      expected.insert(0, (unit.name, Int(size)))
      is_previous_resized = size != unit.size
      expect sizes(text) == expected
    }
  }
}

test "only the old module's words can be used" {
  expect sizes("B,KiB") fails Problem.unknown_unit("KiB", _)
  expect sizes("hour") fails Problem.unknown_unit("hour", _)
  expect sizes("") fails Problem.unknown_unit("", _)
  expect sizes("B,,KB") fails Problem.unknown_unit("", _)
}

test "whatever name is refused, the message gives all those that would do" (ending: Text) {
  known = Legacy.units(each(Kind.all))
  for misspelled in known {
    _ = Ladder.parse(misspelled.name + ending, known) catch problem {
      if problem is :unknown_unit(..) {
        expect known.all(unit => problem.message().contains(" {unit.name}"))
      }
    }
  }
}

test "the words keep their order, and the sizes rise" {
  expect sizes("MB=10,KB=100") fails Problem.out_of_order("KB")
  expect sizes("KB=10,KB=100") fails Problem.out_of_order("KB")
  expect sizes("KB,MB=1024") fails Problem.not_larger("MB")
  expect sizes("KB,MB=1000") fails Problem.not_larger("MB")
  expect Ladder.of([]) fails Problem.empty
}

test "a word can't be used twice, even in a ladder that wasn't read from text" {
  rising = [("hour", 60), ("day", 100), ("hour", 3600)].map(((name, size)) => Unit { name, size })
  expect Ladder.of(rising) fails Problem.out_of_order("hour")
}

test "a size that's malformed or out of range is refused" {
  size = each("", "0", "0KB", "-5", "1.5KB", "KB", "2GB", "2MB", "9é", "9223372036854775808")
  expect sizes("KB,MB={size}") fails Problem.bad_size("MB")
  expect sizes("KB,MB=9007199254740992KB") fails Problem.bad_size("MB")
}

test "no text makes it panic" (name: Text, size: Text) {
  _ = sizes("B,KB={size},{name}") catch _ { return }
}
