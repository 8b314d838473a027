# Prints a big city's race file, with 200 plans, to time `compare` on.

# awk's own rand() differs from one awk to another.
function below(n) { seed = seed * 16807 % 2147483647; return seed % n }
function clock(minutes) { return sprintf("\"%02d:%02d\"", int(minutes / 60), minutes % 60) }
function item(i, text) { printf "%s\n  {%s}", i ? "," : "", text }

BEGIN {
  seed = 2027; meters = 42195
  printf "{\"name\": \"Big City Marathon\", \"hills\": ["
  for (i = 0; i < 200; i++) {
    from = i * 210 + below(60)
    item(i, sprintf("\"from\": %d, \"to\": %d, \"grade\": %.1f",
      from, from + 40 + below(110), (below(121) - 60) / 10))
  }

  printf "], \"stretches\": ["
  for (i = to = 0; i < 85; i++) {
    from = to; to = i == 84 ? meters : (i + 1) * 496 - 200 + below(400)
    item(i, sprintf("\"name\": \"Stretch %d\", \"from\": %d, \"to\": %d, \"width\": %.1f",
      i, from, to, (50 + below(150)) / 10))
  }

  printf "], \"water_tables\": ["
  for (i = 0; i < 21; i++)
    item(i, sprintf("\"name\": \"Table %d\", \"at\": %d", i, (i + 1) * 1900 + below(200)))

  printf "], \"roads\": ["
  for (i = 0; i < 40; i++) {
    from = i * 1030; to = from + 500 + below(1500)
    item(i, sprintf("\"name\": \"Road %d\", \"from\": %d, \"to\": %d, \"permit_until\": %s, " \
      "\"cleanup_minutes\": 20", i, from, to, clock(650 + int(to / 88))))
  }

  printf "], \"plans\": ["
  for (i = 0; i < 200; i++) {
    waves = ""; gun = 465 + 15 * below(3); under = 170
    for (left = below(6); left > 0; left--) {
      under += 15 + 5 * below(7)
      waves = waves sprintf("{\"gun\": %s, \"under\": %s}, ", clock(gun), clock(under))
      gun += 10 + below(25)
    }

    item(i, sprintf("\"name\": \"plan-%d\", \"runners_per_minute\": %d, " \
      "\"waves\": [%s{\"gun\": %s}]", i, 500 + below(1001), waves, clock(gun)))
  }

  print "]}"
}
