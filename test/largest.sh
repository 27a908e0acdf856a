#!/bin/sh
# Compares every size there is, a thousand years of durations, and the very longest durations.
set -eu
largest=9223372036854775807

"$PROGRAM" diff size --to $largest > report
diff - report <<END
1048064..1048575: 1024 KB -> 1 MB
1073217536..1073741823: 1024 MB -> 1 GB
1098974756864..1099511627775: 1024 GB -> 1 TB
1125350151028736..1125899906842623: 1024 TB -> 1 PB
1152358554653425664..1152921504606846975: 1024 PB -> 1 EB
spans: 5
values that change: 563500246630912 of 9223372036854775808
widest old label: 7 characters, "1000 KB", first at 1023488
widest new label: 7 characters, "1000 KB", first at 1023488
END

# There's a span at the end of 23 hours, 6 days and 51 weeks, and of each of the 1000 years.
"$PROGRAM" diff duration --to 31536000000 > report
grep -qx 'spans: 1080' report

"$PROGRAM" diff duration --from 9223372036000000000 --to $largest > report
grep -q ': 292471208676 years 52 weeks -> 292471208677 years$' report

# With three digits, each of the six units above a byte has up to 2,724 labels.
"$PROGRAM" diff size --to $largest --digits 3 > report
grep -qx 'widest new label: 7 characters, "1.01 KB", first at 1030' report
grep -q '\.\.9217607429331741573: 8 EB -> 7\.99 EB$' report

# Here each of the last values has a label of its own.
"$PROGRAM" diff size --from $((largest - 999)) --to $largest --decimals 3 --ladder KB=3 > report
grep -qx 'spans: 1000' report
grep -qx "$largest..$largest: 8 EB -> 3074457345618258602.333 KB" report

# Carried early, no size has a count of four digits, though the old module's do.
"$PROGRAM" diff size --to $largest --digits 3 --carry-early > report
grep -qx '1004..1004: 1004 B -> 0.98 KB' report
grep -q ': 1011 PB -> 0\.99 EB$' report
test "$(grep -c -- '-> [0-9]\{4\}' report)" = 0
