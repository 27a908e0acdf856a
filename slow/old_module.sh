#!/bin/sh
# Takes test/old_module.sh past 1 GB and 34 years, in about five minutes. The gate doesn't run this.
# Run it in an empty folder, with the built program's absolute path in PROGRAM.
exec "$(dirname "$0")/../test/old_module.sh" 1100000000 1100000000
