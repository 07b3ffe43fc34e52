#!/bin/sh
# Runs the built program, $PROGRAM, on the example refinery. It starts in an empty folder.
set -e
refinery="$(dirname "$0")/../examples/refinery.json"

"$PROGRAM" balance "$refinery" > report
grep -q '^Throughput (%) *100.0$' report
