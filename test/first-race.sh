#!/bin/sh
# Runs README's first race through the built program. README has to show its file and its report.
set -eu
top="$(dirname "$0")/.."
race="$top/demo/starter.json"

# Prints README's indented lines, from the first that matches $1 to the next that matches $2.
shown() { sed -n "/^    $1/,\$p" "$top/README.md" | sed "/^    $2/q" | sed 's/^    //'; }

shown '{$' '}$' | cmp - "$race"
"$PROGRAM" sample --runners 10000 > runners.csv
"$PROGRAM" compare "$race" runners.csv > report
shown 'River Marathon: ' 'Recommended: ' | cmp - report

"$PROGRAM" timeline "$race" runners.csv --plan two-waves > timeline.csv
grep -q '^08:00,10000,0,0,' timeline.csv
"$PROGRAM" positions "$race" runners.csv --plan two-waves --at 09:30 > positions.csv
test "$(grep -c ',running,' positions.csv)" = 10000
