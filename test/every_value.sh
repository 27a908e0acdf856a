#!/bin/sh
# Labels every value in a range, and compares the spans that gives with those that bisection finds.
# This also tries what bisection assumes, that the old module never comes back to a label.
set -eu

# compare KIND LAST [STYLE...]
compare() {
  kind=$1 last=$2
  shift 2
  seq 0 "$last" > values
  xargs "$PROGRAM" old "$kind" < values > old
  xargs "$PROGRAM" label "$kind" "$@" < values > new
  paste old new | awk -F '\t' '
    function finish(last) { if (old != new) printf "%d..%d: %s -> %s\n", first, last, old, new }
    $1 != old && seen[$1]++ { print "the old module came back to " $1 }
    $1 != old || $2 != new { finish(NR - 2); first = NR - 1; old = $1; new = $2 }
    END { finish(NR - 1) }
  ' > expected
  test -s expected

  "$PROGRAM" diff "$kind" --to "$last" "$@" > report
  sed -n 's/ (continues.*//; /->/p' report | diff expected -
}

compare size 1100000 --ladder B,KB=1000,MB=1000KB
compare duration 1300000
compare size 120000 --digits 3 --round up
compare duration 100000 --decimals 2 --ladder minute,hour,day
compare duration 100000 --digits 3 --carry-early --ladder second,hour --round down
