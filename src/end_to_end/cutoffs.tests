// Cut-offs, sidewalks and the time limit.
import server/scenarios { CommandResult, run_command, write_file }
import ../main { expect_all_refuse, ten_kilometers, with_tool, write_even_runners, write_race }

const town = `{"name": "Town", "length": 6000}`

// In the town, they cover 300, 200, 150, 100 and 50 meters a minute.
const town_finishes: [Str] = ["0:20", "0:30", "0:40", "1:00", "2:00"]

test "every command refuses cut-offs with no time limit, or with two times" with scenarios {
  with_tool(() => {
    write_even_runners(town_finishes)
    write_race([town, `{"cutoffs": [{"name": "Sweep", "at": 6000, "after_last_start": "0:50"}]}`])
    expect_all_refuse(["p"], "race: \"time_limit\": a race with `cutoffs` must have one")

    write_race([
      town,
      `
        {"time_limit": "0:45",
         "cutoffs": [{"name": "Sweep", "at": 6000, "after_last_start": "0:50", "time": "09:00"}]}
        `,
    ])
    expect_all_refuse(
      ["p"],
      "race: \"cutoffs[0]\": must have exactly one of `time` and `after_last_start`",
    )
  })
}

test "positions names the cut-off that moved a runner, from its minute on" with scenarios {
  with_tool(() => {
    write_even_runners(["0:04", "0:08", "0:11", "0:15", "0:16"])
    write_race([
      `
        {"length": 1025, "time_limit": "0:08", "cutoffs": [
          {"name": "Later", "at": 1025, "time": "08:05"},
          {"name": "Near", "at": 100, "time": "08:04"},
          {"name": "Far", "at": 384, "time": "08:04"}]}
        `,
    ])
    expect run_command("positions race runners --plan p --at 08:04") == CommandResult {
      stdout: """
        bib,state,meter,moved_by
        A,finished,1025,
        B,running,384,
        C,running,186,Far
        D,running,68,Near
        E,waiting,0,Near

        """,
    }

    before = run_command("positions race runners --plan p --at 08:03").stdout
    expect before.count(",\n") == 5
    after = run_command("positions race runners --plan p --at 09:00").stdout
    expect after.contains("A,finished,1025,\nB,finished,1025,Later\nC,finished,1025,Far\n")
  })
}

test "timeline counts everyone who has been moved so far" with scenarios {
  with_tool(() => {
    write_even_runners(["0:02", "0:03", "0:04", "0:05"])
    write_race([
      `
        {"length": 512, "time_limit": "0:02",
         "stretches": [{"name": "Lane", "from": 90, "to": 140, "width": 1}],
         "water_tables": [{"name": "Tap", "at": 300}],
         "cutoffs": [
          {"name": "Late", "at": 400, "time": "08:03"},
          {"name": "Early", "at": 100, "time": "08:02"}]}
        `,
    ])
    expect run_command("timeline race runners --plan p") == CommandResult {
      stdout: """
        time,waiting,running,finished,moved,density: Lane,water: Tap
        08:00,4,0,0,0,0.00,0
        08:01,3,1,0,0,0.00,0
        08:02,2,1,1,2,0.00,1
        08:03,1,2,1,3,0.02,1
        08:04,0,2,2,3,0.02,0
        08:05,0,2,2,3,0.00,1
        08:06,0,1,3,3,0.00,1
        08:07,0,1,3,3,0.00,0
        08:08,0,0,4,3,0.00,0

        """,
    }
  })
}

test "a pacer who's exactly at a cut-off isn't moved, and has left the road" with scenarios {
  with_tool(() => {
    write_even_runners(["1:40"])
    write_race([
      ten_kilometers,
      `
        {"time_limit": "1:40",
         "roads": [{"name": "Quay", "from": 4050, "to": 5000, "permit_until": "08:50"}],
         "cutoffs": [{"name": "Half", "at": 5000, "after_last_start": "0:50"}]}
        `,
    ])
    expect run_command("positions race runners --plan a --at 08:50")
      == CommandResult { stdout: "bib,state,meter,moved_by\nA,running,5000,\n" }
    expect run_command("compare race runners") == CommandResult {
      stdout: """
        Ten: 1 runner over 10,000 m

        Roads close and reopen            a
        Quay                    08:40-08:50

        Moved to the sidewalk           a
        Half                   0 at 08:50

        Plan  Excess runner-minutes  Peak per m²  Last finish  Moved  Permits  Time limit
        a                         0         0.00        09:40      0  kept     kept

        Recommended: a

        """,
    }
  })
}

test "a plan that moves a promised runner is ruled out, though its permits are kept"
    with scenarios {
  with_tool(() => {
    write_even_runners(town_finishes)
    gate = `{"cutoffs": [{"name": "Gate", "at": 6000, "time": "09:02"}]}`
    write_race([town, gate, `{"time_limit": "0:59:59"}`])
    expect run_command("compare race runners").stdout.ends_with("kept\n\nRecommended: p\n")

    write_race([town, gate, `{"time_limit": "1:00"}`])
    result = run_command("compare race runners")
    expect result.exit_code == 1
    expect result.stdout == """
      Town: 5 runners over 6,000 m

      Moved to the sidewalk           p
      Gate                   2 at 09:02

      Plan  Excess runner-minutes  Peak per m²  Last finish  Moved  Permits  Time limit
      p                         0         0.00        10:04      2  kept     BROKEN

      p is ruled out: Gate moves 1 who would finish within the time limit.

      No plan is recommended: each one breaks a permit or the time limit.

      """
  })
}

test "a cut-off reopens a road with a sidewalk, and not one without" with scenarios {
  with_tool(() => {
    write_even_runners(["0:20", "0:30", "0:32", "1:00", "2:00"])
    write_race([
      town,
      `
        {"time_limit": "1:00",
         "stretches": [{"name": "Lane", "from": 160, "to": 210, "width": 0.05}],
         "roads": [
          {"name": "Bridge", "from": 510, "to": 1010, "permit_until": "08:40",
           "cleanup_minutes": 5},
          {"name": "Park", "from": 4010, "to": 6000, "permit_until": "09:15",
           "cleanup_minutes": 10, "sidewalk": true}],
         "cutoffs": [
          {"name": "Finish", "at": 6000, "time": "09:02"},
          {"name": "Gate", "at": 1010, "time": "08:15"}],
         "plans": [
          {"name": "quick", "runners_per_minute": 60, "waves": [{"gun": "08:00"}]},
          {"name": "slow", "runners_per_minute": 1, "waves": [{"gun": "08:00"}]}]}
        `,
    ])
    result = run_command("compare race runners")
    expect result.exit_code == 0
    expect result.stdout == """
      Town: 5 runners over 6,000 m

      Peak runners per m²          quick           slow
      Lane (0.05 m)        0.80 at 08:01  0.40 at 08:02

      Minutes over 0.50 per m²  quick  slow
      Lane (0.05 m)                 1     0

      Roads close and reopen        quick         slow
      Bridge                  08:01-08:26  08:01-08:30
      Park                    08:13-09:11  08:13-09:12

      Moved to the sidewalk       quick        slow
      Finish                 0 at 09:02  1 at 09:02
      Gate                   1 at 08:15  1 at 08:15

      Plan   Excess runner-minutes  Peak per m²  Last finish  Moved  Permits  Time limit
      quick                      1         0.80        10:01      1  kept     kept
      slow                       0         0.40        10:04      2  kept     BROKEN

      slow is ruled out: Finish moves 1 who would finish within the time limit.

      Recommended: quick

      """
  })
}

test "a cut-off may follow the last start, and moving fewer breaks a tie" with scenarios {
  with_tool(() => {
    write_even_runners(town_finishes)
    write_race([
      town,
      `
        {"time_limit": "0:45",
         "roads": [{"name": "Park", "from": 4010, "to": 6000, "permit_until": "09:40",
          "cleanup_minutes": 10, "sidewalk": true}],
         "cutoffs": [{"name": "Sweep", "at": 6000, "after_last_start": "0:50"}],
         "plans": [
          {"name": "mass", "runners_per_minute": 60, "waves": [{"gun": "08:00"}]},
          {"name": "walkers-later", "runners_per_minute": 60,
           "waves": [{"gun": "08:00", "under": "1:30"}, {"gun": "08:11"}]}]}
        `,
    ])
    result = run_command("compare race runners")
    expect result.exit_code == 0
    expect result.stdout == """
      Town: 5 runners over 6,000 m

      Roads close and reopen         mass  walkers-later
      Park                    08:13-09:01    08:13-09:11

      Moved to the sidewalk        mass  walkers-later
      Sweep                  2 at 08:51     1 at 09:01

      Plan           Excess runner-minutes  Peak per m²  Last finish  Moved  Permits  Time limit
      mass                               0         0.00        10:01      2  kept     kept
      walkers-later                      0         0.00        10:11      1  kept     kept

      Recommended: walkers-later

      """
  })
}

test "a plan's broken permits are listed before its broken promises" with scenarios {
  with_tool(() => {
    write_even_runners(town_finishes)
    write_race([
      town,
      `
        {"time_limit": "0:40",
         "roads": [
          {"name": "Bridge", "from": 510, "to": 1010, "permit_until": "08:40",
           "cleanup_minutes": 5, "sidewalk": false},
          {"name": "Park", "from": 4010, "to": 6000, "permit_until": "09:00",
           "cleanup_minutes": 10, "sidewalk": true}],
         "cutoffs": [{"name": "Gate", "at": 1010, "time": "08:31"}],
         "plans": [
          {"name": "early", "runners_per_minute": 60, "waves": [{"gun": "08:00"}]},
          {"name": "late", "runners_per_minute": 60, "waves": [{"gun": "08:30"}]}]}
        `,
    ])
    result = run_command("compare race runners")
    expect result.exit_code == 1
    expect result.stdout == """
      Town: 5 runners over 6,000 m

      Roads close and reopen        early         late
      Bridge                  08:01-08:26  08:31-08:56
      Park                    08:13-10:11  08:43-08:53

      Moved to the sidewalk       early        late
      Gate                   0 at 08:31  5 at 08:31

      Plan   Excess runner-minutes  Peak per m²  Last finish  Moved  Permits  Time limit
      early                      0         0.00        10:01      0  BROKEN   kept
      late                       0         0.00        10:31      5  BROKEN   BROKEN

      early is ruled out: Park reopens at 10:11, and its permit ends at 09:00.
      late is ruled out: Bridge reopens at 08:56, and its permit ends at 08:40.
      late is ruled out: Gate moves 3 who would finish within the time limit.

      No plan is recommended: each one breaks a permit or the time limit.

      """
  })
}

test "without cut-offs, a time limit and a sidewalk change nothing" with scenarios {
  with_tool(() => {
    write_even_runners(town_finishes)
    write_race([
      town,
      `
        {"time_limit": "1:00", "cutoffs": [],
         "roads": [{"name": "Park", "from": 4010, "to": 6000, "permit_until": "10:12",
          "cleanup_minutes": 10, "sidewalk": true}],
         "plans": [
          {"name": "quick", "runners_per_minute": 60, "waves": [{"gun": "08:00"}]},
          {"name": "slow", "runners_per_minute": 1, "waves": [{"gun": "08:00"}]}]}
        `,
    ])
    result = run_command("compare race runners")
    expect result.exit_code == 0
    expect result.stdout == """
      Town: 5 runners over 6,000 m

      Roads close and reopen        quick         slow
      Park                    08:13-10:11  08:13-10:14

      Plan   Excess runner-minutes  Peak per m²  Last finish  Permits
      quick                      0         0.00        10:01  kept
      slow                       0         0.00        10:04  BROKEN

      slow is ruled out: Park reopens at 10:14, and its permit ends at 10:12.

      Recommended: quick

      """
  })
}
