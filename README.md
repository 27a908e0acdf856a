# Friendly sizes and durations

A dashboard turns numbers of bytes and seconds into labels such as `3 MB` and `2 hours`. Its old C
module (in legacy/) rounds badly, so it sometimes shows `1024 KB` or `1 hour 60 minutes`. This
command keeps that module's wording, and replaces its choice of units and its rounding. Before you
switch the dashboard over, it tells you exactly which values will be worded differently, and how wide
the labels can get.

## Getting started
Build it with `stet release -o out/friendly`, which needs a C compiler. Keep the folder out/ together.

There are three commands, and each works on either a `size`, in bytes, or a `duration`, in seconds.
`old` prints the label that the dashboard shows today, faults and all, and `label` prints the new one.

    $ out/friendly old duration 7199
    1 hour 60 minutes
    $ out/friendly label duration 7199
    2 hours

`diff` does the main job. It compares the old and new labels for every value from `--from` to `--to`.
You have to give `--to`, and `--from` is 0 unless you give it.

    $ out/friendly diff size --from 0 --to 2000000000
    1048064..1048575: 1024 KB -> 1 MB
    1073217536..1073741823: 1024 MB -> 1 GB
    spans: 2
    values that change: 524800 of 2000000001
    widest old label: 7 characters, "1000 KB", first at 1023488
    widest new label: 7 characters, "1000 KB", first at 1023488

Each line with an arrow is a *span*, which is one change of wording: all of its values have the same
old label and the same new one. So two spans can touch. Ranges and spans include both ends. If a span
goes on past an end of the range, it's cut there, and its line says so. The last four lines sum up
the whole range, including the values that don't change.

## Choosing the new labels
A label is made of *parts*, such as `2 hours` and `5 minutes`, and each part is a *count* of a unit.
The units that it may use are its *ladder*. `label` and `diff` take these options:

| Option | What it sets | Default |
|-|-|-|
| `--ladder UNITS` | The units, smallest first. A name alone has its old size, and `=` gives it another, as a number or a count of an earlier unit | `B,KB,MB,GB,TB,PB,EB` or `second,minute,hour,day,week,year` |
| `--parts N` | How many units a label may span, counting down from its largest | 1 for a size, 2 for a duration |
| `--decimals N` | One part, whose count may have up to N decimals. N is from 0 to 3 | Whole counts |
| `--digits N` | One part, whose count may have the decimals that fit in N digits in all. N is from 1 to 4 | Whole counts |
| `--carry-early` | No count of 1000 or more, except in the largest unit, as described under [Carrying early](#carrying-early) | Off |
| `--round NAME` | `nearest` (a half goes up), `down` or `up` | `nearest` |

### Ladders
In the old module, each unit of size is 1024 of the one before, and a year is 365 days. Your ladder
may leave units out and change their sizes. It has to keep the old names in their order, and its
sizes have to rise.

    $ out/friendly label size 999499 999500 --ladder B,KB=1000,MB=1000KB
    999 KB
    1 MB
    $ out/friendly label duration 100000 --ladder minute,hour,day=8hour --parts 3 --round down
    3 days 3 hours 46 minutes

A name alone is refused if the unit just before it in the ladder has a size other than its old one.
After `day=8hour` a week could be 5 days or 7, so the command doesn't guess.

    $ out/friendly label size 1024000 --ladder B,KB=1000,MB,GB
    friendly: --ladder: MB needs a size, since KB before it is resized. Give it with =, as in MB=SIZE

This goes by the size, and not by how it's written: `B,KB=1024,MB`, `hour,day=24hour,week` and
`B,KB=1000,MB=1048576,GB` are fine. Leaving units out makes no difference, so `KB=1000,GB` is refused.

### Decimals
With `--decimals` or `--digits`, a label has just one part, and its count needn't be whole. The two
options can't be used together, or with `--parts` above 1.

    $ out/friendly label duration 5400 7199 --decimals 1
    1.5 hours
    2 hours
    $ out/friendly label size 1047552 1640000000 16400000000 164000000000 --digits 3
    1023 KB
    1.53 GB
    15.3 GB
    153 GB
    $ out/friendly diff size --from 1600000000 --to 1700000000 --decimals 1
    1600000000..1610612735: 1 GB -> 1.5 GB (continues below the range)
    1610612736..1664299827: 2 GB -> 1.5 GB
    1664299828..1700000000: 2 GB -> 1.6 GB (continues above the range)
    spans: 3
    values that change: 100000001 of 100000001
    widest old label: 4 characters, "1 GB", first at 1600000000
    widest new label: 6 characters, "1.5 GB", first at 1600000000

- A label stands for exactly its count times its unit's size. The count is at least 1, except in the
  ladder's smallest unit, and comes to less than one of the next unit. So `1023.9 KB` is followed by
  `1 MB`. Of those amounts, a value gets the closest in the direction of `--round`.
- With `--digits`, a 0 before the point is a digit, and a whole count is allowed however long it is.
- Zeros at the end of the decimals are dropped, and so is a point with nothing after it. A count
  that isn't whole takes the old module's plural, as in `0.5 minutes`.

### Carrying early
`--carry-early` says `0.99 GB` in place of `1011 MB`. It needs `--decimals` or `--digits`.

    $ out/friendly label size 1060000000 --digits 3
    1011 MB
    $ out/friendly label size 1022976 1060000000 --digits 3 --carry-early
    999 KB
    0.99 GB
    $ out/friendly label size 1060000000 --decimals 3 --carry-early
    0.987 GB

The flag changes which labels the ladder can say, and a value still gets the closest of those:
- It takes away the counts of 1000 or more, except in the ladder's largest unit. Only a label that had
  such a count changes.
- It adds counts below 1 of the next unit, where the label or the value comes to 1000 or more of the
  unit below. Without that condition, more decimals could move a label further from its value.

So a value keeps the last count below 1000 for as long as that's the closer label in the direction of
`--round`. Here 1000 bytes isn't `0.97 KB`, which is less than `999 B`:

    $ out/friendly label size 999 1000 1003 1004 --digits 3 --carry-early --round down
    999 B
    999 B
    999 B
    0.98 KB

A carried count is as coarse as its decimals. On `B,KB=5500` with `--decimals 1`, 1400 bytes is
`0.3 KB`, which stands for 1650.

**A ladder whose units are too far apart is refused** with the flag, whatever the values, the range
or `--round`. Where the next unit is more than 1000 of a unit, take its least count that `--decimals`
or `--digits` allows and that comes to 1000 or more of the smaller unit. That may come to 1100 of it
at most. So `second,day` is refused with two decimals, as 0.02 days is 1728 seconds, and taken with
three, as 0.012 days is 1036.8 seconds. The default ladders are never refused.

    $ out/friendly label duration 3600 --ladder second,day --decimals 2 --carry-early
    friendly: second and day are too far apart for --carry-early. Try more decimals, a unit between them, or leaving out the flag
    $ out/friendly label duration 3600 --ladder second,day --decimals 3 --carry-early
    0.042 days

## What's proved
`stet prove` checks these rules for every input, and `stet test --scripts` runs the tests.

### Labels
These rules are about a label's counts and units. They hold for every value, and with every ladder
and option that the command takes, unless a rule names an option.
- A larger value never gets a label that stands for a smaller amount.
- A label stands for the closest amount that the ladder can say, in the chosen direction. What it can
  say with [decimals](#decimals), and when [carrying early](#carrying-early), is described above.
- Rounding up to a whole larger unit moves to that unit. No part of a label, even with the parts
  after it, adds up to a larger unit of the ladder.
- A label has no more parts, and its count no more decimals, than were asked for.
- The units come largest first, each at most once, so there's no `1 hour 1 hour`.
- Only an amount of 0 has a count of 0, so there's no `2 hours 0 minutes`. A count is below 1 only in
  the smallest unit, or if it was carried early.
- Two values get the same counts and units exactly when they round to the same amount (and, with
  `--carry-early`, in the same unit).
- Asking for more decimals, or more digits, never moves a label further from its value.
- With `--decimals 1`, a label is less than 10% off, with 2 less than 1% and with 3 less than 0.1%,
  unless the value is below the ladder's smallest unit, or `--carry-early` changes its label.
- With `--carry-early`, no count is 1000 or more, except in the ladder's largest unit, and a label
  whose count is 999 or more is less than 10% off its value.
- `--carry-early` never changes a label whose count is below 1000, or that's in the largest unit, and
  never turns a label into 0.
- Without `--decimals` or `--digits`, a label's text is just what the old module returns for its
  counts and units. With either, a count that isn't whole is turned into digits exactly, with one or
  more before the point and no 0 at the end, and its word is the old module's plural for the unit.
  Putting the count and its word together is then only tested.

### Reports
These rules hold whatever the old module answers:
- The search covers the range with no hole or overlap. Spans are inside the range, in order, and
  never overlap.
- The last four lines are printed only after a whole report, and count its spans rightly.
- A span that fails its check gives exit code 1, and a whole report gives 0.
- No line waits in a buffer. If one can't be written, the search stops there, nothing more is
  printed, and the exit code is 101 or 141.

Nothing can be proved about C, so the rest assumes two things of the old module (src/answers.stet):
that it always gives the same answer to the same question, and that it never comes back to a label
that it has left. Then, for every range, ladder and option:
- Bisection ends on a boundary, and every value in a span has both of the span's labels.
- In a whole report, every value whose wording changes is in a span, and no other value is. The
  count of those values is right.
- The report finds the widest old and new labels in the range, and the first value with each width.
  Printing those labels, widths and values is only tested.
- If values that round differently also get different words, no span fails its check.

### The command
These rules hold once the command line has been read into options:
- A `diff` that succeeds has reported on the kind, the range and the options that were given.
- A ladder has only the old module's words, in their order, and its sizes rise.
- In a ladder that's accepted, a unit that's written with no `=` has its old size, and so has the unit
  just before it. A ladder that gives every size is never refused as half resized.
- A ladder is refused as too far apart only with `--carry-early`, and just when the rule under
  [Carrying early](#carrying-early) says so.
- A ladder that's refused gives exit code 2, and nothing on standard output.
- Every search ends, as long as the old module answers and the output is read. That doesn't say how
  soon: all the durations would take years.
- No index is out of range and no sum overflows, short of a report with 2^63 spans.

## What's checked as it runs
Each span is put to the old module again, at both ends and just outside them, and a mismatch stops
the report. It's proved that a span's line is only printed after that check has passed. The check
can't see a label that hides between the values that were asked about.

## What's only tested
- That the old module does as is assumed. src/old_rules.stet says separately what it should answer.
  Those rules' counts and units are proved never to come back, and the C is tested against them:
  - at both ends and the middle of every size's label, and of every duration's in the first 100
    years, in the last 10 and around each power of two
  - at random values of every magnitude
  - at every value up to 64 MB and 2 years, by checking that no label comes back between those
    ends. This calls the module directly, and not through src/legacy.c. slow/old_module.sh goes on
    past 1 GB and 34 years.

  Beyond that, a short run of wrong labels could go unseen. So test/old_module.sh also fails if the
  source in legacy/ is edited at all.
- The old module's wording, which includes how a whole count is printed, and the glue in src/legacy.c.
- That `--decimals 0` and `--digits 1` give the same labels as `--parts 1`.
- Which label `--carry-early` gives where two stand for one amount, as `999 B` and `0.74 KB` can.
- Reading the options, their defaults, which of them are refused together, and that a ladder has the
  units and sizes that were written.
- That a name alone is accepted wherever it may be, and which units a refusal names.
- That the default ladders are never too far apart.
- Exit code 2 for any other fault, and what `label` and `old` print.
- The wording of the report's notes, such as `(continues below the range)`.
- How many probes bisection takes.

## Limits and speed
A value can be from 0 to 2^63 - 1. `diff` finds the boundaries between labels by bisection, so its
time goes by the number of labels in the range, and each decimal gives it ten times as many. It
refuses no range for having too many, though all the durations would take years.

These times were measured on a machine with 4 cores:

| Report | Time |
|-|-|
| Every size there is | A tenth of a second |
| Every size, with one decimal | A second and a half |
| Every size, with three decimals, which make five million spans | Two and a half minutes |
| A thousand years of durations | About a second |

That's 30,000 to 80,000 labels a second. It's slowest with decimals, where most labels change, and on
a busy machine the rate has been as low as 10,000. Running many reports at once saves no time: 16
reports of those thousand years took 21 to 27 seconds together, and 17 seconds one after another.

## Exit codes
| Code | What it means |
|-|-|
| 0 | The command finished, whether or not any label changes. |
| 1 | A span failed its check, so the report is incomplete. |
| 2 | The command line is wrong, or a part of out/ is missing. |
| 101 | The output couldn't be written, as on a full disk, so the command stopped at once. Or the old module crashed as it answered, or couldn't be started. |
| 141 | The output's reader has gone, as after `\| head`, so the command stopped quietly. |

A small limit on file size keeps the old module from starting, even if the output isn't a file. Under
bash's `ulimit -f 512`, `label size 1500` prints no label and exits with 101, and so do `old` and
`diff`. The message wrongly blames "too many open files". They work under `ulimit -f 600`, which is
600 KB. Some shells count that limit in blocks of 512 bytes, and need twice the number.
