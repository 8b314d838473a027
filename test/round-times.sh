#!/bin/sh
# Even paces in round times land within a rounding of a block's edge, far more often than a real
# field does. `compare` has to count the runners that `timeline` does, in real vector instructions.
set -eu
awk 'BEGIN {
  print "bib,finish,fade"
  for (i = 0; i < 4097; i++) { quarters = 1 + i % 396; printf "%d,%d:%02d:00,0\n", i, quarters / 4, quarters % 4 * 15 }
}' > runners.csv

# Every other 12 m is a stretch with no comfortable room, so the score counts each runner on one.
awk 'BEGIN {
  printf "{\"name\": \"Round\", \"comfortable_density\": 0.01, \"roads\": [], \"stretches\": ["
  for (i = 0; i < 1757; i++)
    printf "%s{\"name\": \"s\", \"from\": %d, \"to\": %d, \"width\": 1}",
      i ? "," : "", 3 + 24 * i, 15 + 24 * i
  print "], \"plans\": [{\"name\": \"all\", \"runners_per_minute\": 9999999, \"waves\": [{\"gun\": \"00:00\"}]}]}"
}' > race.json

"$PROGRAM" timeline race.json runners.csv --plan all > timeline.csv

# A density is rounded up by less than a runner's worth.
expected=$(awk -F, '
  NR > 1 { for (i = 5; i <= NF; i++) excess += int($i * 12 + 0.001) }
  END { printf "%d", excess }
' timeline.csv)

"$PROGRAM" compare race.json runners.csv > report
score=$(awk '$1 == "all" && $NF == "kept" { gsub(",", "", $2); print $2 }' report)
test "$expected" -gt 0
test "$score" = "$expected" || { echo "compare scored $score, and the timeline gives $expected"; exit 1; }
