// These run the real main on races that are small enough to work out by hand.
import csv
import sim
import server/scenarios { CommandResult, run_command, write_file }
import ./fixtures { any_bibs, any_cell, any_order, race_file_of }

const village_dash: Str = embed "../test/village-dash.json"

// They cover 240, 200 and 100 meters a minute.
const three_runners = "bib,finish,fade\nslow,0:10,0\nfast,0:04:10,0\nsteady,0:05,0\n"

fn with_tool(scene: fn()) {
  scenarios.run(main, autostart: false, files: [("runners", three_runners)], () => {
    write_race([village_dash])
    scene()
  })
}

fn rendered(race: Race, field_size: Int, comparison: outcomes.Comparison) -> Text {
  var bytes = List<u8>()
  report.write(race, field_size, comparison, piece => bytes.extend(piece))
  bytes.into_text() else panic("the report isn't UTF-8")
}

fn refused(message: Str) -> CommandResult {
  CommandResult { exit_code: 2, stderr: "marathon: {message}\n" }
}

test "compare reports every plan, and recommends one" with scenarios {
  with_tool(() => {
    result = run_command("compare race runners")
    expect result.exit_code == 0
    expect result.stdout == """
      Village Dash: 3 runners over 1,001 m

      Peak runners per m²       together          split           late
      Footbridge (1 m)     0.04 at 08:01  0.02 at 08:01  0.02 at 08:01

      Minutes over 0.02 per m²  together  split  late
      Footbridge (1 m)                 1      0     0

      Water: peak runners a minute    together       split        late
      Pump                          2 at 08:01  1 at 08:01  1 at 08:01

      Roads close and reopen     together        split         late
      High Street             08:01-08:07  08:01-08:12  08:01-08:13

      Plan      Excess runner-minutes  Peak per m²  Last finish  Permits
      together                      1         0.04        08:10  kept
      split                         0         0.02        08:15  kept
      late                          0         0.02        08:16  BROKEN

      late is ruled out: High Street reopens at 08:13, and its permit ends at 08:12.

      Recommended: split

      """
  })
}

test "if every plan breaks a permit, none is recommended" with scenarios {
  with_tool(() => {
    write_race([village_dash.replace(`"permit_until"`, `"permit_from": "08:02", "permit_until"`)])
    result = run_command("compare race runners")
    expect result.exit_code == 1
    expect result.stdout.contains(
      "split is ruled out: High Street must close at 08:01, and its permit begins at 08:02."
    )
    expect result.stdout.ends_with("No plan is recommended: each one breaks a permit.\n")
  })
}

test "positions places each runner" with scenarios {
  with_tool(() => {
    expect run_command("positions race runners --plan split --at 08:05") == CommandResult {
      stdout: "bib,state,meter\nslow,waiting,0\nfast,finished,1001\nsteady,running,900\n",
    }
  })
}

test "timeline runs from the first start to the last finish" with scenarios {
  with_tool(() => {
    expect run_command("timeline race runners --plan together").stdout == """
      time,waiting,running,finished,density: Footbridge,water: Pump
      08:00,3,0,0,0.00,0
      08:01,0,3,0,0.04,2
      08:02,0,3,0,0.02,1
      08:03,0,3,0,0.00,0
      08:04,0,3,0,0.00,0
      08:05,0,1,2,0.00,0
      08:06,0,1,2,0.00,0
      08:07,0,1,2,0.00,0
      08:08,0,1,2,0.00,0
      08:09,0,1,2,0.00,0
      08:10,0,0,3,0.00,0

      """
  })
}

test "sample prints as many runners as it's asked for" with scenarios {
  with_tool(() => {
    expect entry_list.parse(run_command("sample --runners 7").stdout).size == 7
    expect run_command("sample --runners 0").exit_code == 2
  })
}

test "bad input is named, and ends with 2" with scenarios {
  with_tool(() => {
    expect run_command("positions race runners --plan other --at 08:05")
      == refused("no plan is named other. The race has together, split, late")
    expect run_command("positions race absent --plan split --at 08:05")
      == refused("absent: no such file or folder")

    write_file("runners", "bib,finish\n")
    expect run_command("positions race runners --plan split --at 08:05")
      == refused("runners: there are no runners")
  })
}

test "a race file with a digit changed is refused or compared, and never panics" (
  choice: u16,
  digit: u8,
) {
  var source = copy village_dash.bytes
  digits = List.filled_by(source.size, index => index).filter(index => source[index].is_digit())
  source[digits[Int(choice) % digits.size]] = '0' + digit % 10
  race = race_file.parse(source) catch _ { return }
  comparison = outcomes.compare(race, forecasts.parse(three_runners))
  expect rendered(race, 3, comparison).starts_with("Village Dash: 3 runners")
}

test "a name can't add a line to the report" {
  race = race_file.parse(village_dash.replace("Village Dash", `x\nRecommended: late`))
  text = rendered(race, 3, outcomes.compare(race, forecasts.parse(three_runners)))
  expect text.lines().filter(line => line.starts_with("Recommended")) == ["Recommended: split"]
}

// Every command refuses the files with this message, whichever of the `plans` it's asked for.
fn expect_all_refuse(plans: [Str], message: Str) {
  expect run_command("compare race runners") == refused(message)
  for plan in plans {
    expect run_command("timeline race runners --plan {plan}") == refused(message)
    expect run_command("positions race runners --plan {plan} --at 08:05") == refused(message)
  }
}

const kilometer = `{"length": 1000}`

// The second gun is left to be filled in.
const night = `
  {"name": "Night",
   "roads": [{"name": "Park", "from": 36000, "to": 42195, "permit_until": "29:00"}],
   "plans": [
    {"name": "mass", "runners_per_minute": 60, "waves": [{"gun": "23:30"}]},
    {"name": "two", "runners_per_minute": 60,
     "waves": [{"gun": "23:30", "under": "4:00"}, {"gun": "?"}]}]}
  `

fn guns_refusal(earliest: Str, latest: Str) -> Text {
  "race: \"plans\": the guns at {earliest} and {latest} are more than 10 hours apart. "
    + "The hours count on past noon and midnight, as in 13:00 and 24:10"
}

test "a gun after midnight is refused as 00:10, and overruns the permit as 24:10" with scenarios {
  with_tool(() => {
    write_file("runners", "bib,finish\n1,3:00\n2,5:00\n")
    write_race([night.replace("?", "00:10")])
    expect_all_refuse(["mass", "two"], guns_refusal("00:10 (plan two)", "23:30 (plan mass)"))

    write_race([night.replace("?", "24:10")])
    result = run_command("compare race runners")
    expect result.exit_code == 0
    expect result.stdout == """
      Night: 2 runners over 42,195 m

      Roads close and reopen         mass          two
      Park                    26:02-28:31  26:02-29:10

      Plan  Excess runner-minutes  Peak per m²  Last finish  Permits
      mass                      0         0.00        28:31  kept
      two                       0         0.00        29:10  BROKEN

      two is ruled out: Park reopens at 29:10, and its permit ends at 29:00.

      Recommended: mass

      """
  })
}

test "a gun after noon is refused as 1:00" with scenarios {
  with_tool(() => {
    write_race([
      kilometer,
      `
        {"plans": [{"name": "noon", "runners_per_minute": 60,
          "waves": [{"gun": "12:30", "under": "0:06"}, {"gun": "1:00"}]}]}
        `,
    ])
    expect_all_refuse(["noon"], guns_refusal("01:00 (plan noon)", "12:30 (plan noon)"))
  })
}

test "a gun counts even if it's in another plan, and its wave takes nobody" with scenarios {
  with_tool(() => {
    write_file("runners", "bib,finish,fade\n1,0:10,50\n2,0:25,0\n")
    write_race([
      kilometer,
      `
        {"plans": [
          {"name": "morning", "runners_per_minute": 60, "waves": [{"gun": "08:00"}]},
          {"name": "evening", "runners_per_minute": 60,
           "waves": [{"gun": "18:01", "under": "0:05"}, {"gun": "17:00"}]}]}
        `,
    ])
    message = guns_refusal("08:00 (plan morning)", "18:01 (plan evening)")
    expect_all_refuse(["morning", "evening"], message)
  })
}

test "guns may be exactly 10 hours apart, in any order" with scenarios {
  with_tool(() => {
    write_file("runners", "bib,finish,fade\n1,0:10,50\n2,0:23,0\n")
    write_race([
      kilometer,
      `
        {"plans": [{"name": "slow first", "runners_per_minute": 60,
          "waves": [{"gun": "18:00", "under": "0:15"}, {"gun": "08:00"}]}]}
        `,
    ])
    expect run_command(`positions race runners --plan "slow first" --at 08:06`)
      == CommandResult { stdout: "bib,state,meter\n1,waiting,0\n2,running,260\n" }
  })
}

fn fade_refusal(heading: Str) -> Text {
  "runners: a column is headed \"{heading}\", but the fade column must be headed `fade`"
}

test "a fade column under another heading is refused" with scenarios {
  with_tool(() => {
    write_race([kilometer])
    write_file("runners", "bib,finish,fade %\n1,0:10,50\n2,0:25,0\n")
    expect_all_refuse(["p"], fade_refusal("fade %"))

    write_file("runners", "bib,Expected_FADE,finish\n1,50,0:10\n")
    expect_all_refuse(["p"], fade_refusal("Expected_FADE"))
  })
}

test "a list separated by semicolons is told that it has no bib column" with scenarios {
  (header, row) = each(("bib;finish", "1;0:10"), ("bib;finish;fade", "1;0:10;5"))
  with_tool(() => {
    write_race([kilometer])
    write_file("runners", "{header}\n{row}\n")
    expect_all_refuse(
      ["p"],
      "runners: bib: there's no column with this name (no field matches '{header}'), on line 2",
    )
  })
}

test "beside a fade column, another heading with that word is ignored" with scenarios {
  with_tool(() => {
    write_race([kilometer])
    write_file("runners", "bib,fade %,finish, Fade \n1,10,0:10,50\n")
    expect run_command("positions race runners --plan p --at 08:05")
      == CommandResult { stdout: "bib,state,meter\n1,running,583\n" }
    expect run_command("compare race runners").exit_code == 0
  })
}

test "a plan's name can't end with a space, or be empty" with scenarios {
  (name, why) =
    each(("mass-start ", "can't begin or end with a space or a tab"), ("", "can't be empty"))
  with_tool(() => {
    write_file("runners", "bib,finish,fade\n1,0:10,50\n2,0:25,0\n")
    plans = `
      {"plans": [
        {"name": "mass-start", "runners_per_minute": 60, "waves": [{"gun": "08:00"}]},
        {"name": "?", "runners_per_minute": 60,
         "waves": [{"gun": "08:00", "under": "0:15"}, {"gun": "08:05"}]}]}
      `
    write_race([kilometer, plans.replace("?", name)])
    expect_all_refuse(["mass-start", "'{name}'"], "race: \"plans[1].name\": {why}")
  })
}

// Runners A, B, C and so on, who hold an even pace.
fn write_even_runners(finishes: [Str]) {
  rows = List.filled_by(finishes.size, i => "{Char(u8('A' + i))},{finishes[i]},0\n")
  write_file("runners", "bib,finish,fade\n{rows.join("")}")
}

fn write_race(layers: [Str]) { write_file("race", race_file_of(layers)) }

test "positions names the cut-off that moved a runner, from its minute on" with scenarios {
  with_tool(() => {
    write_even_runners(["0:04", "0:08", "0:11", "0:15", "0:16"])
    write_race([
      `
        {"length": 1025, "time_limit": "0:08", "cutoffs": [
          {"name": "Later", "at": 1025, "time": "08:05"},
          {"name": "Near", "at": 100, "time": "08:04"},
          {"name": "Far", "at": 384, "time": "08:04"}]}
        `,
    ])
    expect run_command("positions race runners --plan p --at 08:04") == CommandResult {
      stdout: """
        bib,state,meter,moved_by
        A,finished,1025,
        B,running,384,
        C,running,186,Far
        D,running,68,Near
        E,waiting,0,Near

        """,
    }

    before = run_command("positions race runners --plan p --at 08:03").stdout
    expect before.count(",\n") == 5
    after = run_command("positions race runners --plan p --at 09:00").stdout
    expect after.contains("A,finished,1025,\nB,finished,1025,Later\nC,finished,1025,Far\n")
  })
}

test "timeline counts everyone who has been moved so far" with scenarios {
  with_tool(() => {
    write_even_runners(["0:02", "0:03", "0:04", "0:05"])
    write_race([
      `
        {"length": 512, "time_limit": "0:02",
         "stretches": [{"name": "Lane", "from": 90, "to": 140, "width": 1}],
         "water_tables": [{"name": "Tap", "at": 300}],
         "cutoffs": [
          {"name": "Late", "at": 400, "time": "08:03"},
          {"name": "Early", "at": 100, "time": "08:02"}]}
        `,
    ])
    expect run_command("timeline race runners --plan p") == CommandResult {
      stdout: """
        time,waiting,running,finished,moved,density: Lane,water: Tap
        08:00,4,0,0,0,0.00,0
        08:01,3,1,0,0,0.00,0
        08:02,2,1,1,2,0.00,1
        08:03,1,2,1,3,0.02,1
        08:04,0,2,2,3,0.02,0
        08:05,0,2,2,3,0.00,1
        08:06,0,1,3,3,0.00,1
        08:07,0,1,3,3,0.00,0
        08:08,0,0,4,3,0.00,0

        """,
    }
  })
}

const town = `{"name": "Town", "length": 6000}`

// In the town, they cover 300, 200, 150, 100 and 50 meters a minute.
const town_finishes: [Str] = ["0:20", "0:30", "0:40", "1:00", "2:00"]

test "a plan that moves a promised runner is ruled out, though its permits are kept"
    with scenarios {
  with_tool(() => {
    write_even_runners(town_finishes)
    gate = `{"cutoffs": [{"name": "Gate", "at": 6000, "time": "09:02"}]}`
    write_race([town, gate, `{"time_limit": "0:59:59"}`])
    expect run_command("compare race runners").stdout.ends_with("kept\n\nRecommended: p\n")

    write_race([town, gate, `{"time_limit": "1:00"}`])
    result = run_command("compare race runners")
    expect result.exit_code == 1
    expect result.stdout == """
      Town: 5 runners over 6,000 m

      Moved to the sidewalk           p
      Gate                   2 at 09:02

      Plan  Excess runner-minutes  Peak per m²  Last finish  Moved  Permits  Time limit
      p                         0         0.00        10:04      2  kept     BROKEN

      p is ruled out: Gate moves 1 who would finish within the time limit.

      No plan is recommended: each one breaks a permit or the time limit.

      """
  })
}

test "every command refuses cut-offs with no time limit, or with two times" with scenarios {
  with_tool(() => {
    write_even_runners(town_finishes)
    write_race([town, `{"cutoffs": [{"name": "Sweep", "at": 6000, "after_last_start": "0:50"}]}`])
    expect_all_refuse(["p"], "race: \"time_limit\": a race with `cutoffs` must have one")

    write_race([
      town,
      `
        {"time_limit": "0:45",
         "cutoffs": [{"name": "Sweep", "at": 6000, "after_last_start": "0:50", "time": "09:00"}]}
        `,
    ])
    expect_all_refuse(
      ["p"],
      "race: \"cutoffs[0]\": must have exactly one of `time` and `after_last_start`",
    )
  })
}

test "a cut-off reopens a road with a sidewalk, and not one without" with scenarios {
  with_tool(() => {
    write_even_runners(["0:20", "0:30", "0:32", "1:00", "2:00"])
    write_race([
      town,
      `
        {"time_limit": "1:00",
         "stretches": [{"name": "Lane", "from": 160, "to": 210, "width": 0.05}],
         "roads": [
          {"name": "Bridge", "from": 510, "to": 1010, "permit_until": "08:40",
           "cleanup_minutes": 5},
          {"name": "Park", "from": 4010, "to": 6000, "permit_until": "09:15",
           "cleanup_minutes": 10, "sidewalk": true}],
         "cutoffs": [
          {"name": "Finish", "at": 6000, "time": "09:02"},
          {"name": "Gate", "at": 1010, "time": "08:15"}],
         "plans": [
          {"name": "quick", "runners_per_minute": 60, "waves": [{"gun": "08:00"}]},
          {"name": "slow", "runners_per_minute": 1, "waves": [{"gun": "08:00"}]}]}
        `,
    ])
    result = run_command("compare race runners")
    expect result.exit_code == 0
    expect result.stdout == """
      Town: 5 runners over 6,000 m

      Peak runners per m²          quick           slow
      Lane (0.05 m)        0.80 at 08:01  0.40 at 08:02

      Minutes over 0.50 per m²  quick  slow
      Lane (0.05 m)                 1     0

      Roads close and reopen        quick         slow
      Bridge                  08:01-08:26  08:01-08:30
      Park                    08:13-09:11  08:13-09:12

      Moved to the sidewalk       quick        slow
      Finish                 0 at 09:02  1 at 09:02
      Gate                   1 at 08:15  1 at 08:15

      Plan   Excess runner-minutes  Peak per m²  Last finish  Moved  Permits  Time limit
      quick                      1         0.80        10:01      1  kept     kept
      slow                       0         0.40        10:04      2  kept     BROKEN

      slow is ruled out: Finish moves 1 who would finish within the time limit.

      Recommended: quick

      """
  })
}

test "a cut-off may follow the last start, and moving fewer breaks a tie" with scenarios {
  with_tool(() => {
    write_even_runners(town_finishes)
    write_race([
      town,
      `
        {"time_limit": "0:45",
         "roads": [{"name": "Park", "from": 4010, "to": 6000, "permit_until": "09:40",
          "cleanup_minutes": 10, "sidewalk": true}],
         "cutoffs": [{"name": "Sweep", "at": 6000, "after_last_start": "0:50"}],
         "plans": [
          {"name": "mass", "runners_per_minute": 60, "waves": [{"gun": "08:00"}]},
          {"name": "walkers-later", "runners_per_minute": 60,
           "waves": [{"gun": "08:00", "under": "1:30"}, {"gun": "08:11"}]}]}
        `,
    ])
    result = run_command("compare race runners")
    expect result.exit_code == 0
    expect result.stdout == """
      Town: 5 runners over 6,000 m

      Roads close and reopen         mass  walkers-later
      Park                    08:13-09:01    08:13-09:11

      Moved to the sidewalk        mass  walkers-later
      Sweep                  2 at 08:51     1 at 09:01

      Plan           Excess runner-minutes  Peak per m²  Last finish  Moved  Permits  Time limit
      mass                               0         0.00        10:01      2  kept     kept
      walkers-later                      0         0.00        10:11      1  kept     kept

      Recommended: walkers-later

      """
  })
}

test "a plan's broken permits are listed before its broken promises" with scenarios {
  with_tool(() => {
    write_even_runners(town_finishes)
    write_race([
      town,
      `
        {"time_limit": "0:40",
         "roads": [
          {"name": "Bridge", "from": 510, "to": 1010, "permit_until": "08:40",
           "cleanup_minutes": 5, "sidewalk": false},
          {"name": "Park", "from": 4010, "to": 6000, "permit_until": "09:00",
           "cleanup_minutes": 10, "sidewalk": true}],
         "cutoffs": [{"name": "Gate", "at": 1010, "time": "08:31"}],
         "plans": [
          {"name": "early", "runners_per_minute": 60, "waves": [{"gun": "08:00"}]},
          {"name": "late", "runners_per_minute": 60, "waves": [{"gun": "08:30"}]}]}
        `,
    ])
    result = run_command("compare race runners")
    expect result.exit_code == 1
    expect result.stdout == """
      Town: 5 runners over 6,000 m

      Roads close and reopen        early         late
      Bridge                  08:01-08:26  08:31-08:56
      Park                    08:13-10:11  08:43-08:53

      Moved to the sidewalk       early        late
      Gate                   0 at 08:31  5 at 08:31

      Plan   Excess runner-minutes  Peak per m²  Last finish  Moved  Permits  Time limit
      early                      0         0.00        10:01      0  BROKEN   kept
      late                       0         0.00        10:31      5  BROKEN   BROKEN

      early is ruled out: Park reopens at 10:11, and its permit ends at 09:00.
      late is ruled out: Bridge reopens at 08:56, and its permit ends at 08:40.
      late is ruled out: Gate moves 3 who would finish within the time limit.

      No plan is recommended: each one breaks a permit or the time limit.

      """
  })
}

test "without cut-offs, a time limit and a sidewalk change nothing" with scenarios {
  with_tool(() => {
    write_even_runners(town_finishes)
    write_race([
      town,
      `
        {"time_limit": "1:00", "cutoffs": [],
         "roads": [{"name": "Park", "from": 4010, "to": 6000, "permit_until": "10:12",
          "cleanup_minutes": 10, "sidewalk": true}],
         "plans": [
          {"name": "quick", "runners_per_minute": 60, "waves": [{"gun": "08:00"}]},
          {"name": "slow", "runners_per_minute": 1, "waves": [{"gun": "08:00"}]}]}
        `,
    ])
    result = run_command("compare race runners")
    expect result.exit_code == 0
    expect result.stdout == """
      Town: 5 runners over 6,000 m

      Roads close and reopen        quick         slow
      Park                    08:13-10:11  08:13-10:14

      Plan   Excess runner-minutes  Peak per m²  Last finish  Permits
      quick                      0         0.00        10:01  kept
      slow                       0         0.00        10:04  BROKEN

      slow is ruled out: Park reopens at 10:14, and its permit ends at 10:12.

      Recommended: quick

      """
  })
}

const six_equals: [Str] = ["0:10:00"; 6]

// With `six_equals`, the plans score 5, 2 and 0, and reopen the bridge at 08:10, 08:11 and 08:15.
const narrow_lane = `
  {"name": "Town", "length": 1000,
   "stretches": [{"name": "Lane", "from": 160, "to": 210, "width": 0.05}],
   "roads": [{"name": "Bridge", "from": 510, "to": 950, "permit_until": "09:00"}],
   "plans": [
    {"name": "quick", "runners_per_minute": 60, "waves": [{"gun": "08:00"}]},
    {"name": "steady", "runners_per_minute": 6, "waves": [{"gun": "08:00"}]},
    {"name": "slow", "runners_per_minute": 1, "waves": [{"gun": "08:00"}]}]}
  `

test "every command refuses a bad announcement or margin" with scenarios {
  (fields, message) = each(
    (`{"announced": "Quick"}`, `"announced": no plan is named Quick`),
    (`{"change_margin": 0}`, "\"change_margin\": only a race with `announced` may have one"),
    (`{"announced": "quick", "change_margin": -1}`, `"change_margin": must be at least 0`),
  )
  with_tool(() => {
    write_even_runners(six_equals)
    write_race([narrow_lane, fields])
    expect_all_refuse(["quick"], "race: {message}")
  })
}

test "an announcement changes nothing in timeline or positions" with scenarios {
  command =
    each("timeline race runners --plan steady", "positions race runners --plan steady --at 08:02")
  with_tool(() => {
    write_even_runners(six_equals)
    write_race([narrow_lane, `{"hills": []}`])
    unannounced = run_command(command)
    expect unannounced.exit_code == 0

    write_race([narrow_lane, `{"announced": "quick", "change_margin": 5}`])
    expect run_command(command) == unannounced
  })
}

const lane_figures = """
  Town: 6 runners over 1,000 m

  Peak runners per m²          quick         steady           slow
  Lane (0.05 m)        2.40 at 08:02  1.20 at 08:02  0.40 at 08:02

  Minutes over 0.50 per m²  quick  steady  slow
  Lane (0.05 m)                 1       1     0

  Roads close and reopen        quick       steady         slow
  Bridge                  08:05-08:10  08:05-08:11  08:05-08:15

  Plan    Excess runner-minutes  Peak per m²  Last finish  Permits
  quick                       5         2.40        08:11  kept
  steady                      2         1.20        08:11  kept
  slow                        0         0.40        08:15
  """

test "the last line says whether compare stays with the announced plan" with scenarios {
  (fields, verdict) = each(
    (`{"announced": "quick", "change_margin": 5}`, "quick (as announced)"),
    (`{"announced": "quick", "change_margin": 4}`, "slow (instead of quick)"),
    (`{"announced": "steady"}`, "slow (instead of steady)"),
    (`{"announced": "slow"}`, "slow (as announced)"),
  )
  with_tool(() => {
    write_even_runners(six_equals)
    write_race([narrow_lane, fields])
    expect run_command("compare race runners")
      == CommandResult { stdout: "{lane_figures}  kept\n\nRecommended: {verdict}\n" }
  })
}

test "a plan that's ruled out neither displaces the announced one, nor stays" with scenarios {
  (announced, verdict) =
    each(("quick", "quick (as announced)"), ("slow", "steady (instead of slow)"))
  breach = "slow is ruled out: Bridge reopens at 08:15, and its permit ends at 08:12."
  with_tool(() => {
    write_even_runners(six_equals)
    write_race([
      narrow_lane.replace("09:00", "08:12"),
      `{"announced": "?", "change_margin": 3}`.replace("?", announced),
    ])
    expect run_command("compare race runners")
      == CommandResult { stdout: "{lane_figures}  BROKEN\n\n{breach}\n\nRecommended: {verdict}\n" }
  })
}

test "if every plan is ruled out, the announced one isn't recommended either" with scenarios {
  with_tool(() => {
    write_even_runners(six_equals)
    write_race([
      narrow_lane.replace("09:00", "08:09"),
      `{"announced": "quick", "change_margin": 100}`,
    ])
    result = run_command("compare race runners")
    expect result.exit_code == 1
    expect result.stdout.ends_with("\nNo plan is recommended: each one breaks a permit.\n")
  })
}

test "the announced plan may move more runners, but none who were promised the road"
    with scenarios {
  with_tool(() => {
    write_even_runners(six_equals)
    late_start = `
      {"announced": "late start", "cutoffs": [{"name": "Gate", "at": 510, "time": "08:11"}],
       "plans": [
        {"name": "slow", "runners_per_minute": 1, "waves": [{"gun": "08:00"}]},
        {"name": "late start", "runners_per_minute": 1, "waves": [{"gun": "08:03"}]}]}
      `
    write_race([narrow_lane, late_start, `{"time_limit": "0:09"}`])
    expect run_command("compare race runners") == CommandResult {
      stdout: """
        Town: 6 runners over 1,000 m

        Peak runners per m²           slow     late start
        Lane (0.05 m)        0.40 at 08:02  0.40 at 08:05

        Minutes over 0.50 per m²  slow  late start
        Lane (0.05 m)                0           0

        Roads close and reopen         slow   late start
        Bridge                  08:05-08:15  08:08-08:18

        Moved to the sidewalk        slow  late start
        Gate                   0 at 08:11  3 at 08:11

        Plan        Excess runner-minutes  Peak per m²  Last finish  Moved  Permits  Time limit
        slow                            0         0.40        08:15      0  kept     kept
        late start                      0         0.40        08:18      3  kept     kept

        Recommended: late start (as announced)

        """,
    }

    write_race([narrow_lane, late_start, `{"time_limit": "0:10"}`])
    expect run_command("compare race runners").stdout
      .ends_with("\nRecommended: slow (instead of late start)\n")
  })
}

test "an announced plan's name can't add a line to the report" with scenarios {
  with_tool(() => {
    name = `"x\nRecommended: late"`
    write_race([village_dash.replace(`"together"`, name), `{"announced": ?}`.replace("?", name)])
    verdicts = run_command("compare race runners").stdout
      .lines()
      .filter(line => line.starts_with("Recommended"))
    expect verdicts.size == 1 and verdicts[0].starts_with("Recommended: split (instead of x")
  })
}

const ten_kilometers = `
  {"name": "Ten", "length": 10000,
   "plans": [{"name": "a", "runners_per_minute": 60, "waves": [{"gun": "08:00"}]}]}
  `

const write_it_in_full = "must be a finish time such as 3:45 or 3:45:30. "
  + "From 13:00 up, write hours, minutes and seconds, as in 0:35:30 or 13:00:00"

test "a finish of 35:30 is refused, and as 0:35:30 it rules the plan out" with scenarios {
  with_tool(() => {
    write_race([
      ten_kilometers,
      `
        {"time_limit": "1:30",
         "roads": [{"name": "Quay", "from": 8000, "to": 10000, "sidewalk": true,
          "permit_from": "08:45", "permit_until": "10:00"}],
         "cutoffs": [{"name": "End", "at": 10000, "after_last_start": "1:30"}]}
        `,
    ])
    write_file("runners", "bib,finish\n1,35:30\n2,1:05:00\n")
    expect_all_refuse(["a"], "runners: finish: {write_it_in_full}, on line 2")

    write_file("runners", "bib,finish\n1,0:35:30\n2,1:05:00\n")
    result = run_command("compare race runners")
    expect result.exit_code == 1
    expect result.stdout.contains("Quay must close at 08:28, and its permit begins at 08:45.")
  })
}

test "a wave's limit or the time limit is refused if it may be minutes and seconds" with scenarios {
  time = each("13:00", "105:30")
  with_tool(() => {
    write_file("runners", "bib,finish\n1,0:35:30\n2,1:05:00\n")
    plans = `
      {"plans": [{"name": "a", "runners_per_minute": 60,
        "waves": [{"gun": "08:00", "under": "?"}, {"gun": "08:10"}]}]}
      `
    write_race([ten_kilometers, plans.replace("?", time)])
    expect_all_refuse(["a"], "race: \"plans[0].waves[0].under\": {write_it_in_full}")

    write_race([ten_kilometers, `{"time_limit": "?"}`.replace("?", time)])
    expect_all_refuse(["a"], "race: \"time_limit\": {write_it_in_full}")
  })
}

test "a pacer who's exactly at a cut-off isn't moved, and has left the road" with scenarios {
  with_tool(() => {
    write_even_runners(["1:40"])
    write_race([
      ten_kilometers,
      `
        {"time_limit": "1:40",
         "roads": [{"name": "Quay", "from": 4050, "to": 5000, "permit_until": "08:50"}],
         "cutoffs": [{"name": "Half", "at": 5000, "after_last_start": "0:50"}]}
        `,
    ])
    expect run_command("positions race runners --plan a --at 08:50")
      == CommandResult { stdout: "bib,state,meter,moved_by\nA,running,5000,\n" }
    expect run_command("compare race runners") == CommandResult {
      stdout: """
        Ten: 1 runner over 10,000 m

        Roads close and reopen            a
        Quay                    08:40-08:50

        Moved to the sidewalk           a
        Half                   0 at 08:50

        Plan  Excess runner-minutes  Peak per m²  Last finish  Moved  Permits  Time limit
        a                         0         0.00        09:40      0  kept     kept

        Recommended: a

        """,
    }
  })
}

test "a runner who's exactly on a meter is shown there, with a hill, a fade or a long time"
    with scenarios {
  (course, rows, at, places) = each(
    (
      `{"length": 1567, "hills": [{"from": 0, "to": 100, "grade": 10}]}`,
      "1,0:10,0\n2,0:10,40\n3,0:20,0\n",
      "08:05",
      "1,running,767\n2,running,867\n3,running,367\n",
    ),
    (`{"length": 7790}`, "1,12:59,0\n2,13:00:00,0\n", "14:30", "1,running,3900\n2,running,3895\n"),
  )
  with_tool(() => {
    write_file("runners", "bib,finish,fade\n{rows}")
    write_race([
      course,
      `{"plans": [{"name": "a", "runners_per_minute": 1000, "waves": [{"gun": "08:00"}]}]}`,
    ])
    expect run_command("positions race runners --plan a --at {at}")
      == CommandResult { stdout: "bib,state,meter\n{places}" }
  })
}

test "equal times start in order of bib, and positions keeps the list's order" with scenarios {
  with_tool(() => {
    write_race([kilometer])
    write_file(
      "runners",
      "bib,finish,fade\n10,0:10,0\nB,0:10,0\n\" A\",0:10,0\n777,0:08,0\n9,0:10,0\n",
    )
    expect run_command("positions race runners --plan p --at 08:05") == CommandResult {
      stdout: """
        bib,state,meter
        10,running,100
        B,running,200
        A,running,300
        777,running,625
        9,running,400

        """,
    }
  })
}

test "the first bib leads, and closes the road, wherever it's listed" with scenarios {
  rows = each("1,0:10,50\n2,0:10,0\n", "2,0:10,0\n1,0:10,50\n")
  with_tool(() => {
    write_file("runners", "bib,finish,fade\n{rows}")
    write_race([
      kilometer,
      `
        {"roads": [{"name": "Quay", "from": 620, "to": 950,
          "permit_from": "08:06", "permit_until": "09:00"}],
         "plans": [
          {"name": "a", "runners_per_minute": 1, "waves": [{"gun": "08:00"}]},
          {"name": "b", "runners_per_minute": 1, "waves": [{"gun": "08:01"}]}]}
        `,
    ])
    expect run_command("compare race runners") == CommandResult {
      stdout: """
        Short: 2 runners over 1,000 m

        Roads close and reopen            a            b
        Quay                    08:05-08:11  08:06-08:12

        Plan  Excess runner-minutes  Peak per m²  Last finish  Permits
        a                         0         0.00        08:11  BROKEN
        b                         0         0.00        08:12  kept

        a is ruled out: Quay must close at 08:05, and its permit begins at 08:06.

        Recommended: b

        """,
    }
  })
}

// What compare and timeline print for these rows, and each row's place.
fn answers_for(rows: [Text]) -> (CommandResult, CommandResult, List<List<Text>>) {
  write_file("runners", "bib,finish,fade\n{rows.join("\n")}")
  var places = List<List<Text>>()
  var reader =
    csv.named_reader(run_command("positions race runners --plan p --at 08:04").stdout, ',')
  while reader.next() { places.push(copy reader.row[1..]) }
  (run_command("compare race runners"), run_command("timeline race runners --plan p"), places)
}

test "runners in any order get the answers of a list that's numbered in order of bib" (_run: u8)
    with scenarios {
  set_time_limit(120s)
  bibs = any_bibs(12)
  entries = bibs.map(_ => "{sim.one_of(["0:05", "0:05:00", "0:06"])},{Sim.below(100)}")
  order = any_order(bibs.size)
  rows = order.map(i => "{any_cell(bibs[i])},{entries[i]}")
  with_tool(() => {
    write_race([
      `
        {"length": 300, "time_limit": "0:05", "comfortable_density": 0.01,
         "stretches": [{"name": "Lane", "from": 20, "to": 280, "width": 1}],
         "roads": [{"name": "Quay", "from": 160, "to": 230, "permit_until": "09:00"}],
         "cutoffs": [{"name": "Gate", "at": 140, "time": "08:03"}],
         "plans": [{"name": "p", "runners_per_minute": 3, "waves": [{"gun": "08:00"}]}]}
        `,
    ])
    (comparison, timeline, places) =
      answers_for(List.filled_by(bibs.size, i => "{i + 1},{entries[i]}"))
    expect timeline.exit_code == 0 and places.size == bibs.size
    expect answers_for(rows) == (comparison, timeline, order.map(i => places[i]))
  })
}

test "positions guards a bib that a spreadsheet would take for a formula" with scenarios {
  with_tool(() => {
    write_file("runners", "bib,finish\n-A,0:10\n")
    expect run_command("positions race runners --plan split --at 07:00").stdout
      == "bib,state,meter\n\"'-A\",\"waiting\",\"0\"\n"
  })
}
