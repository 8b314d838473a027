// These run the real main on races that are small enough to work out by hand. This file has the
// helpers and each command's usual output, and end_to_end/ has a file for each other subject.
import server/scenarios { CommandResult, run_command, write_file }
import ./fixtures { race_file_of }

pub const village_dash: Str = embed "../test/village-dash.json"

pub const kilometer = `{"length": 1000}`

pub const ten_kilometers = `
  {"name": "Ten", "length": 10000,
   "plans": [{"name": "a", "runners_per_minute": 60, "waves": [{"gun": "08:00"}]}]}
  `

// They cover 240, 200 and 100 meters a minute.
const three_runners = "bib,finish,fade\nslow,0:10,0\nfast,0:04:10,0\nsteady,0:05,0\n"

pub fn with_tool(scene: fn()) {
  scenarios.run(main, autostart: false, files: [("runners", three_runners)], () => {
    write_race([village_dash])
    scene()
  })
}

pub fn write_race(layers: [Str]) { write_file("race", race_file_of(layers)) }

// Runners A, B, C and so on, who hold an even pace.
pub fn write_even_runners(finishes: [Str]) {
  rows = List.filled_by(finishes.size, i => "{Char(u8('A' + i))},{finishes[i]},0\n")
  write_file("runners", "bib,finish,fade\n{rows.join("")}")
}

fn refused(message: Str) -> CommandResult {
  CommandResult { exit_code: 2, stderr: "marathon: {message}\n" }
}

// Every command refuses the files with this message, whichever of the `plans` it's asked for.
pub fn expect_all_refuse(plans: [Str], message: Str) {
  expect run_command("compare race runners") == refused(message)
  for plan in plans {
    expect run_command("timeline race runners --plan {plan}") == refused(message)
    expect run_command("positions race runners --plan {plan} --at 08:05") == refused(message)
  }
}

fn rendered(race: Race, field_size: Int, comparison: outcomes.Comparison) -> Text {
  var bytes = List<u8>()
  report.write(race, field_size, comparison, piece => bytes.extend(piece))
  bytes.into_text() else panic("the report isn't UTF-8")
}

test "compare reports every plan, and recommends one" with scenarios {
  with_tool(() => {
    result = run_command("compare race runners")
    expect result.exit_code == 0
    expect result.stdout == """
      Village Dash: 3 runners over 1,001 m

      Peak runners per m²       together          split           late
      Footbridge (1 m)     0.04 at 08:01  0.02 at 08:01  0.02 at 08:01

      Minutes over 0.02 per m²  together  split  late
      Footbridge (1 m)                 1      0     0

      Water: peak runners a minute    together       split        late
      Pump                          2 at 08:01  1 at 08:01  1 at 08:01

      Roads close and reopen     together        split         late
      High Street             08:01-08:07  08:01-08:12  08:01-08:13

      Plan      Excess runner-minutes  Peak per m²  Last finish  Permits
      together                      1         0.04        08:10  kept
      split                         0         0.02        08:15  kept
      late                          0         0.02        08:16  BROKEN

      late is ruled out: High Street reopens at 08:13, and its permit ends at 08:12.

      Recommended: split

      """
  })
}

test "compare follows hills and fades, and reports places in the course's order" with scenarios {
  with_tool(() => {
    write_file(
      "runners",
      "bib,finish,fade\n1,0:06:40,0\n2,0:06:50,5\n3,0:07:00,20\n"
        + "4,0:07:10,10\n5,0:10:00,0\n6,0:10:10,30\n",
    )
    write_race([
      `
        {"name": "Hills", "length": 1200, "comfortable_density": 0.02, "time_limit": null,
         "hills": [{"from": 700, "to": 900, "grade": -15}, {"from": 100, "to": 300, "grade": 6.5}],
         "stretches": [
          {"name": "Quay", "from": 600, "to": 720, "width": 1.5},
          {"name": "Arch", "from": 130, "to": 181, "width": 1}],
         "water_tables": [{"name": "End", "at": 1200}, {"name": "Pump", "at": 450}],
         "roads": [{"name": "Hill Road", "from": 250, "to": 950, "permit_until": "08:30",
          "cleanup_minutes": 5}],
         "plans": [
          {"name": "mass", "runners_per_minute": 60, "waves": [{"gun": "08:00"}]},
          {"name": "two", "runners_per_minute": 3,
           "waves": [{"gun": "08:00", "under": "0:08"}, {"gun": "08:05"}]}]}
        `,
    ])
    expect run_command("compare race runners") == CommandResult {
      stdout: """
        Hills: 6 runners over 1,200 m

        Peak runners per m²           mass            two
        Arch (1 m)           0.16 at 08:01  0.04 at 08:01
        Quay (1.5 m)         0.04 at 08:04  0.04 at 08:11

        Minutes over 0.02 per m²  mass  two
        Arch (1 m)                   1    2
        Quay (1.5 m)                 1    1

        Water: peak runners a minute        mass         two
        Pump                          4 at 08:03  3 at 08:04
        End                           2 at 08:07  2 at 08:08

        Roads close and reopen         mass          two
        Hill Road               08:01-08:13  08:01-08:19

        Plan  Excess runner-minutes  Peak per m²  Last finish  Permits
        mass                      5         0.16        08:11  kept
        two                       3         0.04        08:16  kept

        Recommended: two

        """,
    }
  })
}

test "equal scores go to the lower peak, the earlier finish and the first listed" with scenarios {
  with_tool(() => {
    write_even_runners(["0:10:00"; 3])
    write_race([
      kilometer,
      `
        {"name": "Ties", "stretches": [{"name": "Lane", "from": 160, "to": 210, "width": 1}],
         "plans": [
          {"name": "bunched", "runners_per_minute": 60, "waves": [{"gun": "08:00"}]},
          {"name": "late", "runners_per_minute": 1, "waves": [{"gun": "08:05"}]},
          {"name": "first", "runners_per_minute": 1, "waves": [{"gun": "08:00"}]},
          {"name": "second", "runners_per_minute": 1, "waves": [{"gun": "08:00"}]}]}
        `,
    ])
    expect run_command("compare race runners") == CommandResult {
      stdout: """
        Ties: 3 runners over 1,000 m

        Peak runners per m²        bunched           late          first         second
        Lane (1 m)           0.06 at 08:02  0.02 at 08:07  0.02 at 08:02  0.02 at 08:02

        Minutes over 0.50 per m²  bunched  late  first  second
        Lane (1 m)                      0     0      0       0

        Plan     Excess runner-minutes  Peak per m²  Last finish  Permits
        bunched                      0         0.06        08:11  kept
        late                         0         0.02        08:17  kept
        first                        0         0.02        08:12  kept
        second                       0         0.02        08:12  kept

        Recommended: first

        """,
    }
  })
}

test "if every plan breaks a permit, none is recommended" with scenarios {
  with_tool(() => {
    write_race([village_dash.replace(`"permit_until"`, `"permit_from": "08:02", "permit_until"`)])
    result = run_command("compare race runners")
    expect result.exit_code == 1
    expect result.stdout.contains(
      "split is ruled out: High Street must close at 08:01, and its permit begins at 08:02."
    )
    expect result.stdout.ends_with("No plan is recommended: each one breaks a permit.\n")
  })
}

test "a name can't add a line to the report" {
  race = race_file.parse(village_dash.replace("Village Dash", `x\nRecommended: late`))
  text = rendered(race, 3, outcomes.compare(race, forecasts.parse(three_runners)))
  expect text.lines().filter(line => line.starts_with("Recommended")) == ["Recommended: split"]
}

test "timeline runs from the first start to the last finish" with scenarios {
  with_tool(() => {
    expect run_command("timeline race runners --plan together").stdout == """
      time,waiting,running,finished,density: Footbridge,water: Pump
      08:00,3,0,0,0.00,0
      08:01,0,3,0,0.04,2
      08:02,0,3,0,0.02,1
      08:03,0,3,0,0.00,0
      08:04,0,3,0,0.00,0
      08:05,0,1,2,0.00,0
      08:06,0,1,2,0.00,0
      08:07,0,1,2,0.00,0
      08:08,0,1,2,0.00,0
      08:09,0,1,2,0.00,0
      08:10,0,0,3,0.00,0

      """
  })
}

test "timeline counts on past midnight, while a wave waits for the line" with scenarios {
  with_tool(() => {
    write_even_runners(["0:02:10", "0:02:20", "0:02:30", "0:03:20", "0:03:30"])
    write_race([
      `
        {"length": 500, "stretches": [{"name": "Lane", "from": 100, "to": 200, "width": 2}],
         "water_tables": [{"name": "Tap", "at": 260}],
         "plans": [{"name": "p", "runners_per_minute": 1,
          "waves": [{"gun": "23:58", "under": "0:03"}, {"gun": "23:59"}]}]}
        `,
    ])
    expect run_command("timeline race runners --plan p") == CommandResult {
      stdout: """
        time,waiting,running,finished,density: Lane,water: Tap
        23:58,5,0,0,0.00,0
        23:59,4,1,0,0.00,0
        24:00,3,2,0,0.00,1
        24:01,2,2,1,0.00,1
        24:02,1,2,2,0.01,1
        24:03,0,2,3,0.01,1
        24:04,0,2,3,0.00,1
        24:05,0,1,4,0.00,0
        24:06,0,0,5,0.00,0

        """,
    }
  })
}

test "positions places each runner" with scenarios {
  with_tool(() => {
    expect run_command("positions race runners --plan split --at 08:05") == CommandResult {
      stdout: "bib,state,meter\nslow,waiting,0\nfast,finished,1001\nsteady,running,900\n",
    }
  })
}

test "a runner who's exactly on a meter is shown there, with a hill, a fade or a long time"
    with scenarios {
  (course, rows, at, places) = each(
    (
      `{"length": 1567, "hills": [{"from": 0, "to": 100, "grade": 10}]}`,
      "1,0:10,0\n2,0:10,40\n3,0:20,0\n",
      "08:05",
      "1,running,767\n2,running,867\n3,running,367\n",
    ),
    (`{"length": 7790}`, "1,12:59,0\n2,13:00:00,0\n", "14:30", "1,running,3900\n2,running,3895\n"),
  )
  with_tool(() => {
    write_file("runners", "bib,finish,fade\n{rows}")
    write_race([
      course,
      `{"plans": [{"name": "a", "runners_per_minute": 1000, "waves": [{"gun": "08:00"}]}]}`,
    ])
    expect run_command("positions race runners --plan a --at {at}")
      == CommandResult { stdout: "bib,state,meter\n{places}" }
  })
}

test "positions guards a bib that a spreadsheet would take for a formula" with scenarios {
  with_tool(() => {
    write_file("runners", "bib,finish\n-A,0:10\n")
    expect run_command("positions race runners --plan split --at 07:00").stdout
      == "bib,state,meter\n\"'-A\",\"waiting\",\"0\"\n"
  })
}

test "sample prints as many runners as it's asked for" with scenarios {
  with_tool(() => {
    expect entry_list.parse(run_command("sample --runners 7").stdout).size == 7
    expect run_command("sample --runners 0").exit_code == 2
  })
}

test "bad input is named, and ends with 2" with scenarios {
  with_tool(() => {
    expect run_command("positions race runners --plan other --at 08:05")
      == refused("no plan is named other. The race has together, split, late")
    expect run_command("positions race absent --plan split --at 08:05")
      == refused("absent: no such file or folder")

    write_file("runners", "bib,finish\n")
    expect run_command("positions race runners --plan split --at 08:05")
      == refused("runners: there are no runners")
  })
}

test "a race file with a digit changed is refused or compared, and never panics" (
  choice: u16,
  digit: u8,
) {
  var source = copy village_dash.bytes
  digits = List.filled_by(source.size, index => index).filter(index => source[index].is_digit())
  source[digits[Int(choice) % digits.size]] = '0' + digit % 10
  race = race_file.parse(source) catch _ { return }
  comparison = outcomes.compare(race, forecasts.parse(three_runners))
  expect rendered(race, 3, comparison).starts_with("Village Dash: 3 runners")
}
