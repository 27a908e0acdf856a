# Notes

## Open questions about the spec
None.

## Rules that must always hold
1. A larger value never gets a label that stands for a smaller amount.
2. Rounding up to a whole larger unit moves to that unit: no 1024 KB, and no 1 hour 60 minutes.
3. A label is the closest that the ladder can say, in the direction of rounding that I chose.
4. The words are always the old module's.
5. Every span that I'm shown was checked against the old module, at both ends and just outside them.
6. Every value in my range whose wording changes is in a span, and no other value is.
7. No label in my range is wider than the widest that's reported.
8. A label names each unit at most once, largest first, and only an amount of 0 has a count of 0.
9. If my output can't be written, the command stops at once, and its exit code says so.
10. A unit never keeps its old size by default when I've changed the size of the unit just before it.
11. A ladder in which I give every size is read with those sizes, and is never refused as half resized.
12. Asking for more decimals, or more digits, never moves a label further from its value.
13. Rules 1 to 3 go by the number as it's printed, decimals and all. For rule 3, the ladder can say
    every label that my `--decimals` or `--digits` allows.
14. Rules 5 to 7 hold with either of those options too.
15. With `--carry-early`, no count is 1000 or more, except in the ladder's largest unit.
16. A label whose count is below 1000 without `--carry-early` is the same with it, unless the ladder
    is refused.
17. Rules 1 to 14 hold with `--carry-early` too. For rule 3, the ladder can't then say the counts that
    rule 15 bars. It can say a count below 1 of the next unit, if that or my value comes to 1000 or
    more of the unit below.
18. With `--carry-early`, a label whose count is 999 or more is less than 10% off its value.
19. A ladder is refused as too far apart only with `--carry-early`, and just when a unit's next is
    more than 1000 of it, and the least allowed count of that next unit that comes to 1000 or more of
    it comes to more than 1100. The values, the range and `--round` make no difference.

## Other rules
- `--decimals` and `--digits` only clash with a `--parts` that's given. Without one, a duration has
  one part and not its usual two, even with `--decimals 0`.
- Options that clash are all named in the refusal. If an N is wrong too, the message is about that.
- With `--carry-early`, if a count below 1 stands for just the same as the last count below 1000, a
  value that has reached 1000 is carried. On `B,KB=1350` with `--digits 3`, `999 B` is followed by
  `0.74 KB`.
- If several pairs of units are too far apart, the refusal names the pair whose units are smallest,
  however far apart each pair is. If the command line has another fault too, the message may be about
  that one instead.
- A name alone is refused if the unit just before it in the ladder has a size other than its old one,
  however that size is written and whichever units are left out. Otherwise it keeps its old size.
- That refusal names the first unit that needs a size and the resized one before it, and says to use
  `=`. If the ladder has another fault too, the message may be about that one instead.
- A span is one change of wording: all of its values have the same old label and the same new one. So
  two spans can touch.
- A span is cut at the ends of the range. The value just outside is still put to the old module, and
  the line says if the span goes on.
- The widest label is over the whole range, and not just the spans. It's given for both old and new.
- A ladder has only the old module's words. It may leave units out and change their sizes.
- A unit with a count of 0 counts toward `--parts`, as in the old module, though it isn't shown. So
  with two parts, a day and five minutes is `1 day` and not `1 day 5 minutes`.
- No range is refused for having too many labels, though all the durations would take years.
- The old module's units are powers of 1024 bytes, and its year is 365 days. Its faults stay as they
  are, since it stands for what the dashboard shows today.
- A unit needn't be a whole number of the one below it. Half a day short of 2 years is `2 years`, where
  the old module says `1 year 52 weeks`.
- A ladder keeps the old module's order of words, each at most once, and its sizes have to rise.
- A ladder names its units in the singular. Any other name is refused, with a list of the names.
- A label only carries into units that its ladder has. On `B,KB`, a megabyte is `1024 KB`.
- An amount of 0 is said in the ladder's smallest unit, as in `0 minutes`.
- `--from` is 0 unless it's given. `--to` is required, since all the durations have too many labels
  to list.
- A label's width is its count of characters, with any point and decimals. Of several equally wide,
  the first is reported.
- Spans are printed as they're found. A report that lacks its last four lines is incomplete.
