# Reviews

## 2027-01-07, at 158f37e (a second look, where the review below didn't go)
**No bug found.** The three questions for the owner in the review below are still open.

### Noticed, but not bugs
- **`diff` was slower here than README.md says.** It listed about 10,000 to 40,000 labels a second,
  and not 100,000. A thousand years of durations took 1.3 to 2.4 s, and not under a second. The release
  from before `--carry-early` was as slow, and times on this machine vary twofold from run to run.
- **Many reports at once are slower than one after another.** On 4 cores, a report that takes 0.5 s
  alone took 1.3 s with 4 running, 10 s with 16 and 43 s with 32.
- **A small limit on file size gets the wrong reason.** Under `ulimit -f 100`, `label size 1500` stops
  with "the program has too many open files", and prints no label. It works under `ulimit -f 1000`.

### What I tried
All of this ran the release that README.md says to build.
- The ticket's "as it is now, and as fast", against a release of 5c7b780. Without the flag, 1,012
  short reports and 6 long ones were the same, and took the same time within the noise.
- 469,000 labels on 1,000 small, crowded ladders, with 1 to 6 parts, against a list of every label
  that the ladder can say. On each, `--decimals 0` and `--digits 1` gave the same as `--parts 1`.
- 1,500 reports, around the edges of units and 2^31, 2^32, 2^53 and 2^63 - 1, against `old` and `label`
  for every value. That covers the `(continues …)` notes, the totals and the widest labels' lines.
- All 4,095 ways to leave out, name alone, restate or resize the six units of a duration. Each ladder
  was read with the sizes written, or refused with the right two names.
- Every example in README.md, and the help. Arguments such as `010`, `+5`, `1,000`, `1KB`, `--digits=3`
  and `--carry-early=false`, bytes that aren't UTF-8, and 100,000 values in one call.
- An empty or odd environment, other locales, closed input and error streams, one core, few file
  descriptors, a deleted working folder, odd folder names, and out/ replaced during a report.
- Output to a terminal, to a pipe that doesn't block, and from 32 reports appending to one file. No line
  was lost or torn. A file that reaches its size limit mid-line gives 101, a reason and no summary.

## 2027-01-07, at ae4e0a4 (after `--carry-early`)
**No bug found.**

### For the owner to decide
All three are deliberate, and README.md or NOTES.md gives their rules. The first two are the open
questions in NOTES.md, which reach further than its examples suggest. No run warns of any of them.

1. **`--carry-early` can make an exact label wrong many times over.** This takes a ladder whose next
   unit is far off. Should such a ladder be refused with the flag?

   | `label …` | No flag | With it | The ticket, word for word |
   |-|-|-|-|
   | `duration 3600 --ladder second,day --decimals 1` | `3600 seconds` | `999.9 seconds` | `0 days` |
   | `size 5000000 --ladder B,GB --digits 3` | `5000000 B` | `999 B` | `0 GB` |

2. **On the default ladder too, a count of 1000 or more isn't always carried.** These three follow
   rule 3 in NOTES.md (the closest label) and not the ticket. Which should win? To the nearest,
   carrying them wouldn't make a larger value read as less, though rounding down it would.

   | `label size …` | No flag | With it | The ticket, word for word |
   |-|-|-|-|
   | `1060000000 --digits 2` (the ticket's own file) | `1011 MB` | `999 MB` | `1 GB` |
   | `1060000000 --decimals 1` | `1010.9 MB` | `999.9 MB` | `1 GB` |
   | `1000 --decimals 3` | `1000 B` | `999.999 B` | `0.977 KB` |

   With `--round down` and `--decimals 0` or `1`, or `--digits 1` or `2`, nothing on that ladder is
   carried at all. With `--decimals 1`, every size from 1000 MB to just short of 1 GB is `999.9 MB`.

3. **A range that would take years starts like any other.** `diff duration --to 9223372036854775807`
   prints spans until it's stopped, at several GB a day. Its memory stays flat.

### What I tried
- 675,000 labels and 2,300 whole reports, against a separate model in exact fractions. They were on
  random ladders, in every style and direction, at the edges of units, at ties and at 2^63 - 1. The
  model follows NOTES.md where that departs from the ticket. All agreed, as did the given cases.
- Malformed values, options and ladders, and options that clash. Each exits with 2 and a reason. If
  an option is given twice, the last counts.
- Every size with `--decimals 3 --carry-early`: 5.0 million spans in 2 min 25 s, and no count of 1000.
- A full or closed output, a reader that stalls for 70 s, suspending a report for as long, and signals.
- Killing the old module's process during a report, which then either comes out whole, or stops with
  101 and no summary.
- The program moved or reached through a link, and its C library missing or emptied.
- Slips put into a scratch copy, to see what the claims allow. All 123 were still proved with
  `1.5 KB` printed as `11.5 KB`, `4 KB` as `2 KB` (both with `--decimals 1`), and the width and value
  on the widest labels' lines halved. The committed program prints these rightly.
