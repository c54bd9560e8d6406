#!/bin/sh
set -e
# Runs the built program on the season that README.md shows.
examples="$(dirname "$0")/../examples"
"$PROGRAM" "$examples"/*.xml > report.txt
diff "$examples/report.txt" report.txt
