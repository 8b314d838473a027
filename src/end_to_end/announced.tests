// Staying with an announced plan.
import server/scenarios { CommandResult, run_command, write_file }
import ../main { expect_all_refuse, village_dash, with_tool, write_even_runners, write_race }

const six_equals: [Str] = ["0:10:00"; 6]

// With `six_equals`, the plans score 5, 2 and 0, and reopen the bridge at 08:10, 08:11 and 08:15.
const narrow_lane = `
  {"name": "Town", "length": 1000,
   "stretches": [{"name": "Lane", "from": 160, "to": 210, "width": 0.05}],
   "roads": [{"name": "Bridge", "from": 510, "to": 950, "permit_until": "09:00"}],
   "plans": [
    {"name": "quick", "runners_per_minute": 60, "waves": [{"gun": "08:00"}]},
    {"name": "steady", "runners_per_minute": 6, "waves": [{"gun": "08:00"}]},
    {"name": "slow", "runners_per_minute": 1, "waves": [{"gun": "08:00"}]}]}
  `

const lane_figures = """
  Town: 6 runners over 1,000 m

  Peak runners per m²          quick         steady           slow
  Lane (0.05 m)        2.40 at 08:02  1.20 at 08:02  0.40 at 08:02

  Minutes over 0.50 per m²  quick  steady  slow
  Lane (0.05 m)                 1       1     0

  Roads close and reopen        quick       steady         slow
  Bridge                  08:05-08:10  08:05-08:11  08:05-08:15

  Plan    Excess runner-minutes  Peak per m²  Last finish  Permits
  quick                       5         2.40        08:11  kept
  steady                      2         1.20        08:11  kept
  slow                        0         0.40        08:15
  """

test "every command refuses a bad announcement or margin" with scenarios {
  (fields, message) = each(
    (`{"announced": "Quick"}`, `"announced": no plan is named Quick`),
    (`{"change_margin": 0}`, "\"change_margin\": only a race with `announced` may have one"),
    (`{"announced": "quick", "change_margin": -1}`, `"change_margin": must be at least 0`),
    (`{"announced": null}`, `"announced": can't be null`),
    (`{"announced": "quick", "change_margin": null}`, `"change_margin": can't be null`),
  )
  with_tool(() => {
    write_even_runners(six_equals)
    write_race([narrow_lane, fields])
    expect_all_refuse(["quick"], "race: {message}")
  })
}

test "an announcement changes nothing in timeline or positions" with scenarios {
  command =
    each("timeline race runners --plan steady", "positions race runners --plan steady --at 08:02")
  with_tool(() => {
    write_even_runners(six_equals)
    write_race([narrow_lane, `{"hills": []}`])
    unannounced = run_command(command)
    expect unannounced.exit_code == 0

    write_race([narrow_lane, `{"announced": "quick", "change_margin": 5}`])
    expect run_command(command) == unannounced
  })
}

test "the last line says whether compare stays with the announced plan" with scenarios {
  (fields, verdict) = each(
    (`{"announced": "quick", "change_margin": 5}`, "quick (as announced)"),
    (`{"announced": "quick", "change_margin": 4}`, "slow (instead of quick)"),
    (`{"announced": "steady"}`, "slow (instead of steady)"),
    (`{"announced": "slow"}`, "slow (as announced)"),
  )
  with_tool(() => {
    write_even_runners(six_equals)
    write_race([narrow_lane, fields])
    expect run_command("compare race runners")
      == CommandResult { stdout: "{lane_figures}  kept\n\nRecommended: {verdict}\n" }
  })
}

test "a plan that's ruled out neither displaces the announced one, nor stays" with scenarios {
  (announced, verdict) =
    each(("quick", "quick (as announced)"), ("slow", "steady (instead of slow)"))
  breach = "slow is ruled out: Bridge reopens at 08:15, and its permit ends at 08:12."
  with_tool(() => {
    write_even_runners(six_equals)
    write_race([
      narrow_lane.replace("09:00", "08:12"),
      `{"announced": "?", "change_margin": 3}`.replace("?", announced),
    ])
    expect run_command("compare race runners")
      == CommandResult { stdout: "{lane_figures}  BROKEN\n\n{breach}\n\nRecommended: {verdict}\n" }
  })
}

test "if every plan is ruled out, the announced one isn't recommended either" with scenarios {
  with_tool(() => {
    write_even_runners(six_equals)
    write_race([
      narrow_lane.replace("09:00", "08:09"),
      `{"announced": "quick", "change_margin": 100}`,
    ])
    result = run_command("compare race runners")
    expect result.exit_code == 1
    expect result.stdout.ends_with("\nNo plan is recommended: each one breaks a permit.\n")
  })
}

test "the announced plan may move more runners, but none who were promised the road"
    with scenarios {
  with_tool(() => {
    write_even_runners(six_equals)
    late_start = `
      {"announced": "late start", "cutoffs": [{"name": "Gate", "at": 510, "time": "08:11"}],
       "plans": [
        {"name": "slow", "runners_per_minute": 1, "waves": [{"gun": "08:00"}]},
        {"name": "late start", "runners_per_minute": 1, "waves": [{"gun": "08:03"}]}]}
      `
    write_race([narrow_lane, late_start, `{"time_limit": "0:09"}`])
    expect run_command("compare race runners") == CommandResult {
      stdout: """
        Town: 6 runners over 1,000 m

        Peak runners per m²           slow     late start
        Lane (0.05 m)        0.40 at 08:02  0.40 at 08:05

        Minutes over 0.50 per m²  slow  late start
        Lane (0.05 m)                0           0

        Roads close and reopen         slow   late start
        Bridge                  08:05-08:15  08:08-08:18

        Moved to the sidewalk        slow  late start
        Gate                   0 at 08:11  3 at 08:11

        Plan        Excess runner-minutes  Peak per m²  Last finish  Moved  Permits  Time limit
        slow                            0         0.40        08:15      0  kept     kept
        late start                      0         0.40        08:18      3  kept     kept

        Recommended: late start (as announced)

        """,
    }

    write_race([narrow_lane, late_start, `{"time_limit": "0:10"}`])
    expect run_command("compare race runners").stdout
      .ends_with("\nRecommended: slow (instead of late start)\n")
  })
}

test "an announced plan's name can't add a line to the report" with scenarios {
  with_tool(() => {
    name = `"x\nRecommended: late"`
    write_race([village_dash.replace(`"together"`, name), `{"announced": ?}`.replace("?", name)])
    verdicts = run_command("compare race runners").stdout
      .lines()
      .filter(line => line.starts_with("Recommended"))
    expect verdicts.size == 1 and verdicts[0].starts_with("Recommended: split (instead of x")
  })
}
