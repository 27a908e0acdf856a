#!/bin/sh
# Puts every value, up to 64 MB and 2 years, to the old module. It checks that no label comes back,
# and that bisection finds the same runs of labels. Two arguments can set other limits.
set -eu
project=$(dirname "$0")/..
last_size=${1:-67108864} last_duration=${2:-63072000}

# No test can try all 2^63 values, so one that passes says little about an edited module.
if [ "$(cat "$project/legacy/friendly.h" "$project/legacy/friendly.c" | cksum)" != '123207340 3645' ]; then
  echo 'legacy/ has changed. If the dashboard has too, check that the module still never comes back'
  echo 'to a label, bring src/old_rules.stet up to date, and then put the new checksum here.'
  exit 1
fi

"${CC:-cc}" -O2 -I"$project/legacy" -o walk_old \
  "$project/test/walk_old.c" "$project/legacy/friendly.c"

# compare KIND LAST TOP_UNIT
compare() {
  ./walk_old "$1" 0 "$2" > "$1.walked"
  awk -F ': ' 'seen[$2]++ { print "the old module came back to " $2 " at " $1; exit 1 }' "$1.walked"

  # On this ladder every new label is 0 of the top unit, so each old label is a span.
  "$PROGRAM" diff "$1" --to "$2" --ladder "$3" --round down > "$1.report"
  sed -n 's/ -> .*//p' "$1.report" | diff "$1.walked" -
}

compare size "$last_size" EB &
sizes=$!
compare duration "$last_duration" year=9223372036854775807 &
durations=$!

status=0
wait $sizes || status=1
wait $durations || status=1
exit $status
