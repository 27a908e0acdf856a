# Notes

## Open questions about the spec
- **Is a span every changed value in a row, or one change of wording?** It's one change of wording:
  all of its values have the same old label and the same new one. So two spans can touch.
- **What if the requested range cuts a span?** The span is listed only as far as the range goes. The
  value just outside is still put to the old module, and the line says if the span goes on.
- **Whose widest label is needed?** The new one's, over the whole range and not just the spans. The
  old one's is given beside it.
- **May a ladder have a unit that the old module has no word for?** No, since the wording is kept. A
  ladder may leave units out and change their sizes.
- **Should resizing a unit resize those above it?** It doesn't. In `B,KB=1000,MB` an MB is still
  1048576 bytes, so labels go up to `1048 KB`, by way of `1024 KB`. The alternative is for a name
  alone to keep its ratio to the unit below, or to be refused there.
- **Should a unit with a count of 0 count toward `--parts`?** It does, as in the old module, though
  it isn't shown. So with two parts, a day and five minutes is `1 day` and not `1 day 5 minutes`.
- **Should a range with too many labels be refused?** It isn't. Its spans are printed as they're
  found, and all the durations would take years. The alternative is a limit on the number of labels.

## Rules that must always hold
1. A larger value never gets a label that stands for a smaller amount.
2. Rounding up to a whole larger unit moves to that unit: no 1024 KB, and no 1 hour 60 minutes.
3. A label is the closest that the ladder can say, in the direction of rounding that I chose.
4. The words are always the old module's.
5. Every span that I'm shown was checked against the old module, at both ends and just outside them.
6. Every value in my range whose wording changes is in a span, and no other value is.
7. No label in my range is wider than the widest that's reported.
8. A label names each unit at most once, largest first, and only an amount of 0 has a count of 0.
9. If my output can't be written, the command stops at once, and its exit code says so.

## Other rules
- The old module's units are powers of 1024 bytes, and its year is 365 days. Its faults stay as they
  are, since it stands for what the dashboard shows today.
- A unit needn't be a whole number of the one below it. Half a day short of 2 years is `2 years`, where
  the old module says `1 year 52 weeks`.
- A ladder keeps the old module's order of words, each at most once, and its sizes have to rise.
- A ladder names its units in the singular. Any other name is refused, with a list of the names.
- A label only carries into units that its ladder has. On `B,KB`, a megabyte is `1024 KB`.
- An amount of 0 is said in the ladder's smallest unit, as in `0 minutes`.
- `--from` is 0 unless it's given. `--to` is required, since all the durations have too many labels
  to list.
- A label's width is its count of characters. Of several equally wide, the first is reported.
- Spans are printed as they're found. A report that lacks its last four lines is incomplete.
