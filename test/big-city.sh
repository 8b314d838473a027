#!/bin/sh
# Compares 200 plans for 55,000 runners, which is the load that `compare` is tuned on.
set -eu
awk -f "$(dirname "$0")/../demo/city-race.awk" > race.json
"$PROGRAM" sample --runners 55000 > runners.csv
"$PROGRAM" compare race.json runners.csv > report
grep -qx 'Recommended: plan-158' report

# This is the report that comes of following each plan's Timeline, as `plain_compare` does.
test "$(cksum < report)" = "1035059754 614500"
