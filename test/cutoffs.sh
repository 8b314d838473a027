#!/bin/sh
# Runs README's example of cut-offs through the built program. `compare` moves runners in real
# vector instructions, and has to agree with `timeline` and `positions`, which move one at a time.
set -eu
demo="$(dirname "$0")/../demo"
"$PROGRAM" sample --runners 40000 > runners.csv
echo 'walker,9:30,' >> runners.csv

# Without cut-offs, the walker rules out every plan.
code=0
"$PROGRAM" compare "$demo/race.json" runners.csv > report || code=$?
test "$code" = 1

"$PROGRAM" compare "$demo/cutoffs.json" runners.csv > report
grep -qx 'slow-trickle is ruled out: Old Town moves 651 who would finish within the time limit.' report
grep -qx 'Recommended: five-waves' report

for plan in mass-start three-waves five-waves slow-trickle; do
  moved=$(awk -v plan="$plan" '$1 == plan && NF == 7 { gsub(",", "", $5); print $5 }' report)
  test "$moved" -gt 0
  "$PROGRAM" timeline "$demo/cutoffs.json" runners.csv --plan "$plan" > timeline.csv
  test "$(tail -n 1 timeline.csv | cut -d, -f5)" = "$moved"

  "$PROGRAM" positions "$demo/cutoffs.json" runners.csv --plan "$plan" --at 23:00 > positions.csv
  counts=$(paste -d, runners.csv positions.csv | awk -F, '
    NR > 1 && $7 != "" { moved++; promised += $2 <= "7:00:00" }
    END { print moved, promised }
  ')
  if [ "$plan" = slow-trickle ]; then promised=651; else promised=0; fi
  test "$counts" = "$moved $promised"
done
