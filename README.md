# Friendly sizes and durations

A dashboard's old C module (in legacy/) sometimes shows `1024 KB` or `1 hour 60 minutes`. This
command keeps that module's wording, replaces its choice of units and its rounding, and lists exactly
which values will be worded differently.

Build it with `stet release -o out/friendly`, which needs a C compiler. Keep the folder out/ together.

## Using it
Sizes are in bytes and durations in seconds, from 0 to 2^63 - 1.

    $ out/friendly old duration 7199
    1 hour 60 minutes
    $ out/friendly label duration 7199
    2 hours
    $ out/friendly diff size --from 0 --to 2000000000
    1048064..1048575: 1024 KB -> 1 MB
    1073217536..1073741823: 1024 MB -> 1 GB
    spans: 2
    values that change: 524800 of 2000000001
    widest old label: 7 characters, "1000 KB", first at 1023488
    widest new label: 7 characters, "1000 KB", first at 1023488

Ranges and spans include both ends. `diff` finds the boundaries by bisection, so its time goes by
the number of labels in the range, at about 100,000 a second. Every size there is takes a twentieth
of a second, and a thousand years of durations under a second.

`label` and `diff` take these options:

| Option | What it sets | Default |
|-|-|-|
| `--ladder UNITS` | The units, smallest first. A name alone has its old size, and `=` gives it another, as a number or a count of an earlier unit | `B,KB,MB,GB,TB,PB,EB` or `second,minute,hour,day,week,year` |
| `--parts N` | How many units a label may span, counting down from its largest | 1 for a size, 2 for a duration |
| `--round NAME` | `nearest` (a half goes up), `down` or `up` | `nearest` |

    $ out/friendly label size 999499 999500 --ladder B,KB=1000,MB=1000KB
    999 KB
    1 MB
    $ out/friendly label duration 100000 --ladder minute,hour,day=8hour --parts 3 --round down
    3 days 3 hours 46 minutes

It exits with 0 whether or not anything changes, with 1 if a span fails its check, and with 2 for a
wrong command line.

## What's proved
For every ladder, option and value, of the counts and units that are handed to the old module to
be put into words:
- A larger value never gets a label that stands for a smaller amount.
- Rounding up to a whole larger unit moves to that unit. No part of a label, even with the parts
  after it, adds up to a larger unit of the ladder.
- A label stands for the closest amount that the ladder can say in the chosen direction, and has no
  more parts than were asked for.

The new label's text is just what the old module returns for those counts and units.

## What's checked as it runs
Each span is put to the old module again, at both ends and just outside them, and a mismatch stops
the report. It's proved that a span's line is only printed after that check has passed.

## What's only tested
- That bisection misses no span, and that the values inside a span are like its ends. This relies on
  the old module never coming back to a label that it has left. The tests compare it with labeling
  every value, for the first million or so and around each unit.
- The widest labels, the totals and the layout of the report.
- Reading the options and ladders, and that the largest values cause no overflow.
- All of the C, including its wording.
