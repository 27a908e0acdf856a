# Friendly sizes and durations

A dashboard's old C module (in legacy/) sometimes shows `1024 KB` or `1 hour 60 minutes`. This
command keeps that module's wording, replaces its choice of units and its rounding, and lists exactly
which values will be worded differently.

Build it with `stet release -o out/friendly`, which needs a C compiler. Keep the folder out/ together.

## Using it
Sizes are in bytes and durations in seconds, from 0 to 2^63 - 1.

    $ out/friendly old duration 7199
    1 hour 60 minutes
    $ out/friendly label duration 7199
    2 hours
    $ out/friendly diff size --from 0 --to 2000000000
    1048064..1048575: 1024 KB -> 1 MB
    1073217536..1073741823: 1024 MB -> 1 GB
    spans: 2
    values that change: 524800 of 2000000001
    widest old label: 7 characters, "1000 KB", first at 1023488
    widest new label: 7 characters, "1000 KB", first at 1023488

Ranges and spans include both ends. `diff` finds the boundaries by bisection, so its time goes by
the number of labels in the range, at about 100,000 a second. Every size there is takes a twentieth
of a second, and a thousand years of durations under a second.

`label` and `diff` take these options:

| Option | What it sets | Default |
|-|-|-|
| `--ladder UNITS` | The units, smallest first. A name alone has its old size, and `=` gives it another, as a number or a count of an earlier unit | `B,KB,MB,GB,TB,PB,EB` or `second,minute,hour,day,week,year` |
| `--parts N` | How many units a label may span, counting down from its largest | 1 for a size, 2 for a duration |
| `--round NAME` | `nearest` (a half goes up), `down` or `up` | `nearest` |

    $ out/friendly label size 999499 999500 --ladder B,KB=1000,MB=1000KB
    999 KB
    1 MB
    $ out/friendly label duration 100000 --ladder minute,hour,day=8hour --parts 3 --round down
    3 days 3 hours 46 minutes

A name alone is refused if the unit just before it in the ladder has a size other than its old one.
After `day=8hour` a week could be 5 days or 7, so the command doesn't guess.

    $ out/friendly label size 1024000 --ladder B,KB=1000,MB,GB
    friendly: --ladder: MB needs a size, since KB before it is resized. Give it with =, as in MB=SIZE

This goes by the size, and not by how it's written: `B,KB=1024,MB`, `hour,day=24hour,week` and
`B,KB=1000,MB=1048576,GB` are fine. Leaving units out makes no difference, so `KB=1000,GB` is refused.

It exits with 0 whether or not anything changes, with 1 if a span fails its check, and with 2 for a
wrong command line or a missing part of out/. If its output can't be written, as on a full disk, it
stops at once with 101, or quietly with 141 after `| head`. It also exits with 101 if the old module
crashes as it answers.

## What's proved
**Labels.** For every ladder, option and value, of the counts and units that are handed to the old
module to be put into words:
- A larger value never gets a label that stands for a smaller amount.
- Rounding up to a whole larger unit moves to that unit. No part of a label, even with the parts
  after it, adds up to a larger unit of the ladder.
- A label stands for the closest amount that the ladder can say in the chosen direction, and has no
  more parts than were asked for.
- The units come largest first, each at most once, so there's no `1 hour 1 hour`. There's no
  `2 hours 0 minutes` either: only an amount of 0 has a count of 0, in the smallest unit.
- Two values have the same counts and units exactly when they round to the same amount, and working
  those out never overflows.

The new label's text is just what the old module returns for those counts and units.

**Reports.** Whatever the old module answers:
- The search covers the range with no hole or overlap. Spans are inside the range, in order, and
  never overlap.
- The last four lines are printed only after a whole report, and count its spans rightly.
- A span that fails its check gives exit code 1, and a whole report gives 0.
- No line waits in a buffer. If one can't be written, the search stops there, nothing more is
  printed, and the exit code is 101 or 141.

Nothing can be proved about C, so the rest assumes two things of the old module (src/answers.stet):
that it always gives the same answer to the same question, and that it never comes back to a label
that it has left. Then, for every range, ladder and option:
- Bisection ends on a boundary, and every value in a span has both of the span's labels.
- In a whole report, every value whose wording changes is in a span, and no other value is. The
  count of those values is right.
- No old or new label in the range is wider than the widest that's reported. That label (if it
  isn't empty) is the one at the value that's named, and no earlier value's is as wide.
- If the old module also has different words for different amounts, no span fails its check.

**The command.** Once its command line has been read into options:
- A `diff` that succeeds has reported on the kind, the range and the options that were given.
- A ladder has only the old module's words, in their order, and its sizes rise.
- In a ladder that's accepted, a unit that's written with no `=` has its old size, and so has the unit
  just before it. A ladder that gives every size is never refused as half resized.
- Every search ends, as long as the old module answers and the output is read. That doesn't say how
  soon: all the durations would take years.
- No index is out of range and no sum overflows, short of a report with 2^63 spans.

## What's checked as it runs
Each span is put to the old module again, at both ends and just outside them, and a mismatch stops
the report. It's proved that a span's line is only printed after that check has passed. The check
can't see a label that hides between the values that were asked about.

## What's only tested
- That the old module does as is assumed. src/old_rules.stet says separately what it should answer.
  Those rules' counts and units are proved never to come back, and the C is tested against them:
  - at both ends and the middle of every size's label, and of every duration's in the first 100
    years, in the last 10 and around each power of two
  - at random values of every magnitude
  - at every value up to 64 MB and 2 years, by checking that no label comes back between those
    ends. This calls the module directly, and not through src/legacy.c. slow/old_module.sh goes on
    past 1 GB and 34 years.

  Beyond that, a short run of wrong labels could go unseen. So test/old_module.sh also fails if the
  source in legacy/ is edited at all.
- The old module's wording, and the glue in src/legacy.c.
- Reading the options, their defaults, and that a ladder has the units and sizes that were written.
- That a name alone is accepted wherever it may be, and which units a refusal names.
- Exit code 2, and what `label` and `old` print.
- The wording of the report's notes and of its widest labels.
- How many probes bisection takes.
