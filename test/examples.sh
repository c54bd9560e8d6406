#!/bin/sh
set -e
# Runs the built program on the seasons that README.md shows.
examples="$(dirname "$0")/../examples"
"$PROGRAM" "$examples"/*.xml > report.txt
diff "$examples/report.txt" report.txt
"$PROGRAM" --briefing "$examples"/*.xml "$examples"/ridge/*.xml > briefing.txt
diff "$examples/briefing.txt" briefing.txt
"$PROGRAM" --briefing --deep 60 "$examples"/bowl-2026-12-*.xml > shortened.txt
diff "$examples/shortened.txt" shortened.txt
