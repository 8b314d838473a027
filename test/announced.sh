#!/bin/sh
# Runs README's example of an announced plan through the built program.
set -eu
demo="$(dirname "$0")/../demo"
"$PROGRAM" sample --runners 40000 > runners.csv
echo 'walker,9:30,' >> runners.csv
"$PROGRAM" compare "$demo/cutoffs.json" runners.csv | sed '$d' > figures

# Takes the announced plan, the margin and the end of the last line. No other line may change.
check() {
  sed "s/\"plans\"/\"announced\": \"$1\", \"change_margin\": $2, &/" "$demo/cutoffs.json" > race.json
  "$PROGRAM" compare race.json runners.csv > report
  { cat figures; echo "Recommended: $3"; } | cmp - report
}

check three-waves 500 'five-waves (instead of three-waves)'
check three-waves 40792 'five-waves (instead of three-waves)'
check three-waves 40793 'three-waves (as announced)'
check slow-trickle 9223372036854775807 'five-waves (instead of slow-trickle)'
