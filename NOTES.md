# Notes

## Open questions about the spec
`--carry-early`, read word for word, breaks rules 1, 3, 8 and 12 for some values. I kept the rules
there, in these three ways. Is that what you want?
- **Just past 1000, the next unit's count can be the worse label.** With `--digits 3 --round down`,
  1000 bytes would be `0.97 KB`, which is less than the `999 B` before it (rule 1). To the nearest it
  would be `0.98 KB`, though `999 B` is closer (rule 3). So such a value gets the last count below
  1000: `999 B`, or `999.9 B` with `--decimals 1`.
- **That can last a long way, if the next unit is far off.** On `B,GB` with `--digits 3`, 5,000,000
  bytes would be `0 GB` (rule 8). It's `999 B`, since nothing lies between that and `0.01 GB`. Would
  you rather have such a ladder refused?
- **A count below 1 can itself be short of 1000 of the unit below,** on an odd ladder. On
  `KB=100,MB=199908`, `0.5 MB` is 999.54 KB. With `--digits 4`, 99,954 bytes has to stay `999.5 KB`,
  so with `--digits 3` it can't be the exact `0.5 MB` (rule 12), and is `999 KB`. To keep that one
  plain rule, such a label is never given to a value that's short of 1000 of the unit below, even
  where it would do no harm. That touches less than one unit's worth of values.

## Rules that must always hold
1. A larger value never gets a label that stands for a smaller amount.
2. Rounding up to a whole larger unit moves to that unit: no 1024 KB, and no 1 hour 60 minutes.
3. A label is the closest that the ladder can say, in the direction of rounding that I chose.
4. The words are always the old module's.
5. Every span that I'm shown was checked against the old module, at both ends and just outside them.
6. Every value in my range whose wording changes is in a span, and no other value is.
7. No label in my range is wider than the widest that's reported.
8. A label names each unit at most once, largest first, and only an amount of 0 has a count of 0.
9. If my output can't be written, the command stops at once, and its exit code says so.
10. A unit never keeps its old size by default when I've changed the size of the unit just before it.
11. A ladder in which I give every size is read with those sizes, and is never refused as half resized.
12. Asking for more decimals, or more digits, never moves a label further from its value.
13. Rules 1 to 3 go by the number as it's printed, decimals and all. For rule 3, the ladder can say
    every label that my `--decimals` or `--digits` allows.
14. Rules 5 to 7 hold with either of those options too.
15. With `--carry-early`, no count is 1000 or more, except in the ladder's largest unit.
16. A label whose count is below 1000 without `--carry-early` is the same with it.
17. Rules 1 to 14 hold with `--carry-early` too. For rule 3, the ladder can't then say the counts that
    rule 15 bars. It can say a count below 1 of the next unit, if that or my value comes to 1000 or
    more of the unit below.

## Other rules
- `--decimals` and `--digits` only clash with a `--parts` that's given. Without one, a duration has
  one part and not its usual two, even with `--decimals 0`.
- Options that clash are all named in the refusal. If an N is wrong too, the message is about that.
- With `--carry-early`, if a count below 1 stands for just the same as the last count below 1000, a
  value that has reached 1000 is carried. On `B,KB=1110`, `999 B` is followed by `0.9 KB`.
- A name alone is refused if the unit just before it in the ladder has a size other than its old one,
  however that size is written and whichever units are left out. Otherwise it keeps its old size.
- That refusal names the first unit that needs a size and the resized one before it, and says to use
  `=`. If the ladder has another fault too, the message may be about that one instead.
- A span is one change of wording: all of its values have the same old label and the same new one. So
  two spans can touch.
- A span is cut at the ends of the range. The value just outside is still put to the old module, and
  the line says if the span goes on.
- The widest label is over the whole range, and not just the spans. It's given for both old and new.
- A ladder has only the old module's words. It may leave units out and change their sizes.
- A unit with a count of 0 counts toward `--parts`, as in the old module, though it isn't shown. So
  with two parts, a day and five minutes is `1 day` and not `1 day 5 minutes`.
- No range is refused for having too many labels, though all the durations would take years.
- The old module's units are powers of 1024 bytes, and its year is 365 days. Its faults stay as they
  are, since it stands for what the dashboard shows today.
- A unit needn't be a whole number of the one below it. Half a day short of 2 years is `2 years`, where
  the old module says `1 year 52 weeks`.
- A ladder keeps the old module's order of words, each at most once, and its sizes have to rise.
- A ladder names its units in the singular. Any other name is refused, with a list of the names.
- A label only carries into units that its ladder has. On `B,KB`, a megabyte is `1024 KB`.
- An amount of 0 is said in the ladder's smallest unit, as in `0 minutes`.
- `--from` is 0 unless it's given. `--to` is required, since all the durations have too many labels
  to list.
- A label's width is its count of characters, with any point and decimals. Of several equally wide,
  the first is reported.
- Spans are printed as they're found. A report that lacks its last four lines is incomplete.
