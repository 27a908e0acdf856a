#!/bin/sh
# A report of all the durations would take years, so each of these only ends if the program stops
# when its output is lost.
set -eu

# Prints the report to standard output, and saves its exit code and its messages.
endless_report() {
  code=0
  timeout 20 "$PROGRAM" diff duration --to 9223372036854775807 2> messages || code=$?
  echo $code > code
}

endless_report > /dev/full
test "$(cat code)" = 101
test -s messages

endless_report >&-
test "$(cat code)" = 101
test -s messages

# A reader that has seen enough needs no message.
endless_report | head -n 1 > first_line
test "$(cat code)" = 141
test ! -s messages
test "$(cat first_line)" = '7170..7199: 1 hour 60 minutes -> 2 hours'
