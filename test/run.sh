#!/bin/sh
# Runs the built program, $PROGRAM, with the C module that's built beside it.
set -eu

test "$("$PROGRAM" old size 1048575)" = '1024 KB'
test "$("$PROGRAM" old duration 7199)" = '1 hour 60 minutes'
test "$("$PROGRAM" label size 1048575)" = '1 MB'
test "$("$PROGRAM" label duration 7199)" = '2 hours'
