# Notes

## Rules that must always hold
They hold with every ladder and option that the command takes. A label stands for its number as it's
printed, decimals and all.

### Labels
1. A larger value never gets a label that stands for a smaller amount.
2. Rounding up to a whole larger unit moves to that unit: no 1024 KB, and no 1 hour 60 minutes.
3. A label is the closest that the ladder can say, in the direction of rounding that I chose. With
   `--decimals` or `--digits`, the ladder can say every label that the option allows. With
   `--carry-early` too, it can't say the counts that rule 7 bars. It can then say a count below 1 of
   the next unit, if that or my value comes to 1000 or more of the unit below.
4. The words are always the old module's.
5. A label names each unit at most once, largest first, and only an amount of 0 has a count of 0.
6. Asking for more decimals, or more digits, never moves a label further from its value.
7. With `--carry-early`, no count is 1000 or more, except in the ladder's largest unit. A label whose
   count is below 1000 without the flag is the same with it.
8. With `--carry-early`, a label whose count is 999 or more is less than 10% off its value.

### Ladders
9. A unit never keeps its old size by default when I've changed the size of the unit just before it.
   A ladder in which I give every size is read with those sizes, and is never refused as half resized.
10. A ladder is refused as too far apart only with `--carry-early`, and just when a unit's next is
    more than 1000 of it, and the least allowed count of that next unit that comes to 1000 or more of
    it comes to more than 1100. The values, the range and `--round` make no difference.

### Reports and output
11. Every span that I'm shown was checked against the old module, at both ends and just outside them,
    even where that's outside my range.
12. Every value in my range whose wording changes is in a span, and no other value is.
13. No label in my range is wider than the widest that's reported.
14. If my output can't be written, the command stops at once, and its exit code says so.

## Other rules
- A unit with a count of 0 counts toward `--parts`, though it isn't shown. So with two parts, a day
  and five minutes is `1 day` and not `1 day 5 minutes`.
- A unit needn't be a whole number of the one below it. Half a day short of 2 years is `2 years`, where
  the old module says `1 year 52 weeks`.
- A label only carries into units that its ladder has. On `B,KB`, a megabyte is `1024 KB`.
- With `--carry-early`, if a count below 1 stands for just the same as the last count below 1000, a
  value that has reached 1000 is carried. On `B,KB=1350` with `--digits 3`, `999 B` is followed by
  `0.74 KB`.
- A ladder names its units in the singular. Any other name is refused, with a list of the names.
- A refusal of a half-resized ladder names the first unit that needs a size. One of units that are
  too far apart names the pair whose units are smallest, however far apart each pair is. If the
  command line has another fault too, either message may be about that one instead.
- Options that clash are all named in the refusal. If an N is wrong too, the message is about that.
- A label's width is its count of characters, with any point and decimals.
