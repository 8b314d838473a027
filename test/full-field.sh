#!/bin/sh
# Runs a full-size field through the built program, whose loops are real vector instructions.
set -eu
race="$(dirname "$0")/../demo/race.json"

# The odd three are left over after the last full vector.
"$PROGRAM" sample --runners 40003 > runners.csv

# Two of the demo's plans are less crowded, but overrun a permit.
"$PROGRAM" compare "$race" runners.csv > report
grep -qx 'Recommended: three-waves' report
grep -q '^five-waves is ruled out' report
grep -q '^slow-trickle is ruled out' report

"$PROGRAM" timeline "$race" runners.csv --plan three-waves > timeline.csv
awk -F, '
  NR == 2 && $2 != 40003 { bad = 1 }
  NR > 1 && $2 + $3 + $4 != 40003 { print "does not add up: " $0; bad = 1 }
  { finished = $4 }
  END { exit bad || finished != 40003 }
' timeline.csv

# Here everyone starts with the gun, and the first 10 km are worth 11,650 flat meters. Each runner
# has to be on the exact formula's meter or the next, and never behind where they were.
cat > climb.json <<JSON
{"name": "Climb", "hills": [{"from": 0, "to": 10000, "grade": 5}], "stretches": [], "roads": [],
 "plans": [{"name": "all", "runners_per_minute": 9999999, "waves": [{"gun": "00:00"}]}]}
JSON
for hour in 1 2 3 4 6 8; do
  "$PROGRAM" positions climb.json runners.csv --plan all --at "$hour:00" > positions.csv
  paste -d, runners.csv positions.csv | sed "1d; s/\$/,$hour/"
done > placed.csv
awk -F, '
  {
    bib = $1; fade = $3 / 100; meter = $6; hour = $7
    split($2, finish, ":")
    share = hour * 3600 / (finish[1] * 3600 + finish[2] * 60 + finish[3])
    if (share > 1) share = 1
    effort = 43845 * (share - fade * share * share / 2) / (1 - fade / 2)
    exact = effort < 11650 ? effort / 1.165 : effort - 1650
    if (meter > exact + 1 || meter < int(exact) || meter < previous[bib]) {
      print "misplaced, as the formula gives " exact ": " $0; bad = 1
    }
    previous[bib] = meter
  }
  END { exit bad || NR != 6 * 40003 }
' placed.csv

# Entrants give round times, and the list may be sorted by anything.
awk -F, 'NR > 1 {
  split($2, finish, ":")
  minutes = int((finish[1] * 3600 + finish[2] * 60 + finish[3]) / 900 + 0.5) * 15
  printf "%s,%d:%02d,%s\n", $1, minutes / 60, minutes % 60, $3
}' runners.csv > by-bib
sort -s -t, -k3,3n by-bib > by-fade
race="$(dirname "$0")/../demo/cutoffs.json"
for order in by-bib by-fade; do
  { echo bib,finish,fade; cat "$order"; } > runners.csv
  {
    "$PROGRAM" compare "$race" runners.csv
    "$PROGRAM" timeline "$race" runners.csv --plan five-waves
    "$PROGRAM" positions "$race" runners.csv --plan five-waves --at 11:00 | sort
  } > "$order.answers"
done
grep -qx 'Recommended: five-waves' by-fade.answers
cmp by-bib.answers by-fade.answers
