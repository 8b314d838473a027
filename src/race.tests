import sim
import ./fixtures { race_file_of, refusal_of }

const demo: [u8] = embed "../demo/race.json"

// What's said of the demo race, once `before` is replaced with `after` in it.
fn demo_refusal(before: Str, after: Str) -> Text {
  refusal_of(() => parse(demo.replace(before, after)))
}

test "places may be listed in any order" {
  race = parse(demo.replace(`"at": 5000`, `"at": 42195`))
  expect race.water_tables.map(table => table.at) == [12_500, 21_100, 30_000, 38_000, 42_195]
  expect race.is_laid_out()
  expect not Race { ..race, water_tables: race.water_tables.reversed() }.is_laid_out()
}

test "nothing may be past the finish" {
  expect demo_refusal(`"to": 22000`, `"to": 42196`) == `"hills": meter 42196 is past the finish`
  expect demo_refusal("26500", "42196") == `"stretches": meter 42196 is past the finish`
  expect demo_refusal("38000", "42196") == `"water_tables": meter 42196 is past the finish`
  expect demo_refusal("14000", "42196") == `"roads": meter 42196 is past the finish`
}

test "a meter has one slope and one width" {
  expect demo_refusal("18500", "19001") == `"hills": two of them overlap at meter 19000`
  expect demo_refusal("11200", "3999") == `"stretches": two of them overlap at meter 3999`
}

expect demo_refusal("five-waves", "three-waves") == `"plans": two of them are named three-waves`

test "a bad value is reported with its place in the file" {
  expect demo_refusal("7.5", "0") == `"stretches[1].width": must be more than 0 and at most 10000`
  expect demo_refusal("14000", "10000") == `"roads[1]": must end after it starts`
  expect demo_refusal("10:45", "noon")
    == `"roads[0].permit_until": must be a time of day such as 08:30`
  expect demo_refusal("1500", "0") == `"plans[0].runners_per_minute": must be at least 1`
  expect demo_refusal("4:50", "3:50").starts_with(`"plans[1].waves": must be listed fastest first`)
  expect demo_refusal("cleanup_minutes", "cleanup").ends_with("Did you mean cleanup_minutes?")
}

// What's said of a race with these plans. Each is its name, as JSON has it, and its guns.
fn plans_refusal(plans: [(Text, List<Minute>)]) -> Text {
  listed = plans.map(((name, guns)) => {
    waves = List.filled_by(guns.size, i => {
      under = if i < guns.size - 1 { ", \"under\": \"{i + 1}:00\"" } else { "" }
      "\{\"gun\": \"{guns[i]}\"{under}}"
    })

    "\{\"name\": {name}, \"runners_per_minute\": 1, \"waves\": [{waves.join(", ")}]}"
  })

  source = race_file_of([json.object().raw_list("plans", listed).finish()])
  refusal_of(() => parse(source))
}

// The guns are drawn from a few times, so that they often tie and are often near the limit.
test "guns are refused just if they span over 10 hours, and the first plans are named" (size: u8) {
  start = sim.one_of([0, 480, 1410, 4799])
  any_gun = [0, 1, 300, 600, 601, 1200].map(minutes => Minute(start + minutes))
  plans = List.filled_by(1 + size % 4, i => {
    ("\"p{i}\"", List.filled_by(1 + Sim.below(3), _ => sim.one_of(any_gun)))
  })

  guns = plans.flat_map(plan => plan.1).sorted()
  (earliest, latest) = (guns[0], guns[guns.size - 1])
  if latest - earliest <= 600 {
    expect plans_refusal(plans) == "accepted"
  } else {
    ends = [earliest, latest].map(gun => {
      first = plans.find_where(plan => plan.1.has(gun)) else panic("the gun is in a plan")
      "{gun} (plan p{first})"
    })

    expect plans_refusal(plans).contains("{ends[0]} and {ends[1]} are more than 10 hours apart")
  }
}

// A report pads its names with spaces, so it can't show a blank at either end of one.
test "a plan's name is accepted just if a report shows all of it" (size: u8) {
  names = List.filled_by(1 + size % 3, _ => {
    List.filled_by(Sim.below(5), _ => sim.one_of(["a", "b", "é", " ", "\t"])).join("")
  })

  said = plans_refusal(names.map(name => (json.quote(name), [Minute(480)])))
  if names.find_where(name => name.is_blank() or name.trim() != name) is some(unclear) {
    expect said.starts_with("\"plans[{unclear}].name\": can't ")
  } else {
    expect (said == "accepted") == (Set.of(names).size == names.size)
  }
}

test "the rule for a plan's name goes no further" {
  expect demo_refusal("five-waves", each(`\nfive`, `five\u00a0`)) == "accepted"
  other = each("Harbor City Marathon", "Canal path", "Halfway", "Park Drive")
  expect demo_refusal(other, each("", " a", `a\t`)) == "accepted"
}

// What's said of the demo race with these fields added.
fn fields_refusal(fields: Str) -> Text { demo_refusal(`"plans"`, "{fields}, \"plans\"") }

// The same, with a time limit and two cut-offs in which `before` is replaced with `after`.
fn cutoffs_refusal(before: Str, after: Str) -> Text {
  fields = `"time_limit": "6:30:15", "cutoffs": [{"name": "Gate", "at": 1, "time": "12:10"}, `
    + `{"name": "End", "at": 42195, "after_last_start": "7:00"}]`
  fields_refusal(fields.replace(before, after))
}

test "a cut-off is from meter 1 to the finish" {
  expect cutoffs_refusal("42195", each("1", "42195")) == "accepted"
  expect cutoffs_refusal("42195", "42196") == `"cutoffs": meter 42196 is past the finish`
  expect cutoffs_refusal("42195", each("0", "1.5")).starts_with(`"cutoffs[1].at": `)
}

test "a cut-off has exactly one kind of time, in whole minutes" {
  expect cutoffs_refusal(
    `, "time": "12:10"`,
    each("", `, "time": "12:10", "after_last_start": "0:50"`),
  ) == "\"cutoffs[0]\": must have exactly one of `time` and `after_last_start`"
  expect cutoffs_refusal("12:10", "12:10:30")
    == `"cutoffs[0].time": must be a time of day such as 08:30`
  expect cutoffs_refusal("7:00", "7:00:30")
    == `"cutoffs[1].after_last_start": must be hours and minutes such as 2:30`
}

test "a cut-off's name follows the rules for a plan's" {
  expect cutoffs_refusal("End", "") == `"cutoffs[1].name": can't be empty`
  expect cutoffs_refusal("End", each(" End", `End\t`))
    == `"cutoffs[1].name": can't begin or end with a space or a tab`
  expect cutoffs_refusal("End", "Gate") == `"cutoffs": two of them are named Gate`
  expect cutoffs_refusal("End", each("mass-start", `Gate\u00a0`)) == "accepted"
}

test "cut-offs need a time limit, unless their list is empty" {
  expect cutoffs_refusal(`"time_limit": "6:30:15", `, "")
    == "\"time_limit\": a race with `cutoffs` must have one"
  expect cutoffs_refusal("6:30:15", "0:00").starts_with(`"time_limit": must be a finish time`)
  expect fields_refusal(each(`"cutoffs": []`, `"time_limit": "6:30"`)) == "accepted"
  expect fields_refusal(`"cutoffs": null`).starts_with(`"cutoffs": `)
}

test "a road's sidewalk is true or false" {
  value = each("true", "false", `"true"`, "1", "null")
  said = demo_refusal(`"to": 14000`, "\"to\": 14000, \"sidewalk\": {value}")
  expect said.starts_with(
    if value is "true" | "false" { "accepted" } else { `"roads[1].sidewalk": ` }
  )
}

test "the announced plan is named exactly" {
  expect fields_refusal(`"announced": "five-waves"`) == "accepted"
  name = each("Five-waves", "five", "five-waves ", "", "Old Town")
  expect fields_refusal("\"announced\": \"{name}\"").starts_with(`"announced": no plan is named `)
  value = each("null", "1", "true", `["five-waves"]`)
  expect fields_refusal("\"announced\": {value}").starts_with(`"announced": `)
}

fn margin_refusal(value: Str) -> Text {
  fields_refusal("\"announced\": \"five-waves\", \"change_margin\": {value}")
}

test "a margin is 0 if it's left out" {
  (fields, margin) = each((`{}`, 0), (`{"change_margin": 300}`, 300))
  race = parse(race_file_of([`{"announced": "p"}`, fields]))
  expect race.announced == "p" and race.change_margin == margin
}

test "a margin is a whole number from 0 up" {
  expect margin_refusal(each("0", "300", "{Int.max_value()}")) == "accepted"
  expect margin_refusal(each("-1", "0.5", `"300"`, "true", "null", "[300]"))
    .starts_with(`"change_margin": `)
}

test "a null isn't blamed until the rest of the race is sound" {
  expect fields_refusal(`"announced": null, "cutoffs": [{"name": "A", "at": 1, "time": "9:00"}]`)
    .starts_with(`"time_limit": `)
  expect fields_refusal(`"announced": "none", "change_margin": null`)
    == `"change_margin": can't be null`
}

test "a margin needs an announced plan, even if it's 0" {
  expect fields_refusal(each(`"change_margin": 0`, `"change_margin": 300`))
    == "\"change_margin\": only a race with `announced` may have one"
  expect fields_refusal(`"change_margin": null`).starts_with(`"change_margin": `)
}

test "a null time limit is still one that was left out" {
  expect fields_refusal(`"time_limit": null`) == "accepted"
}
