const demo: [u8] = embed "../demo/race.json"

// What's said of the demo race, once `before` is replaced with `after` in it.
fn refusal(before: Str, after: Str) -> Text {
  _ = parse(demo.replace(before, after)) catch e { return "{e}" }
  "accepted"
}

test "places may be listed in any order" {
  race = parse(demo.replace(`"at": 5000`, `"at": 42195`))
  expect race.water_tables.map(table => table.at) == [12_500, 21_100, 30_000, 38_000, 42_195]
  expect race.is_laid_out()
  expect not Race { ..race, water_tables: race.water_tables.reversed() }.is_laid_out()
}

test "nothing may be past the finish" {
  expect refusal(`"to": 22000`, `"to": 42196`) == `"hills": meter 42196 is past the finish`
  expect refusal("26500", "42196") == `"stretches": meter 42196 is past the finish`
  expect refusal("38000", "42196") == `"water_tables": meter 42196 is past the finish`
  expect refusal("14000", "42196") == `"roads": meter 42196 is past the finish`
}

test "a meter has one slope and one width" {
  expect refusal("18500", "19001") == `"hills": two of them overlap at meter 19000`
  expect refusal("11200", "3999") == `"stretches": two of them overlap at meter 3999`
}

expect refusal("five-waves", "three-waves") == `"plans": two of them are named three-waves`

test "a bad value is reported with its place in the file" {
  expect refusal("7.5", "0") == `"stretches[1].width": must be more than 0 and at most 10000`
  expect refusal("14000", "10000") == `"roads[1]": must end after it starts`
  expect refusal("10:45", "noon") == `"roads[0].permit_until": must be a time of day such as 08:30`
  expect refusal("1500", "0") == `"plans[0].runners_per_minute": must be at least 1`
  expect refusal("4:50", "3:50").starts_with(`"plans[1].waves": must be listed fastest first`)
  expect refusal("cleanup_minutes", "cleanup").ends_with("Did you mean cleanup_minutes?")
}
