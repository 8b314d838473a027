// Mistakes in the two files, which every command has to refuse in the same words.
import server/scenarios { CommandResult, run_command, write_file }
import ../main { expect_all_refuse, kilometer, ten_kilometers, with_tool, write_race }

// The second gun is left to be filled in.
const night = `
  {"name": "Night",
   "roads": [{"name": "Park", "from": 36000, "to": 42195, "permit_until": "29:00"}],
   "plans": [
    {"name": "mass", "runners_per_minute": 60, "waves": [{"gun": "23:30"}]},
    {"name": "two", "runners_per_minute": 60,
     "waves": [{"gun": "23:30", "under": "4:00"}, {"gun": "?"}]}]}
  `

fn guns_refusal(earliest: Str, latest: Str) -> Text {
  "race: \"plans\": the guns at {earliest} and {latest} are more than 10 hours apart. "
    + "The hours count on past noon and midnight, as in 13:00 and 24:10"
}

test "a gun after midnight is refused as 00:10, and overruns the permit as 24:10" with scenarios {
  with_tool(() => {
    write_file("runners", "bib,finish\n1,3:00\n2,5:00\n")
    write_race([night.replace("?", "00:10")])
    expect_all_refuse(["mass", "two"], guns_refusal("00:10 (plan two)", "23:30 (plan mass)"))

    write_race([night.replace("?", "24:10")])
    result = run_command("compare race runners")
    expect result.exit_code == 0
    expect result.stdout == """
      Night: 2 runners over 42,195 m

      Roads close and reopen         mass          two
      Park                    26:02-28:31  26:02-29:10

      Plan  Excess runner-minutes  Peak per m²  Last finish  Permits
      mass                      0         0.00        28:31  kept
      two                       0         0.00        29:10  BROKEN

      two is ruled out: Park reopens at 29:10, and its permit ends at 29:00.

      Recommended: mass

      """
  })
}

test "a gun after noon is refused as 1:00" with scenarios {
  with_tool(() => {
    write_race([
      kilometer,
      `
        {"plans": [{"name": "noon", "runners_per_minute": 60,
          "waves": [{"gun": "12:30", "under": "0:06"}, {"gun": "1:00"}]}]}
        `,
    ])
    expect_all_refuse(["noon"], guns_refusal("01:00 (plan noon)", "12:30 (plan noon)"))
  })
}

test "a gun counts even if it's in another plan, and its wave takes nobody" with scenarios {
  with_tool(() => {
    write_file("runners", "bib,finish,fade\n1,0:10,50\n2,0:25,0\n")
    write_race([
      kilometer,
      `
        {"plans": [
          {"name": "morning", "runners_per_minute": 60, "waves": [{"gun": "08:00"}]},
          {"name": "evening", "runners_per_minute": 60,
           "waves": [{"gun": "18:01", "under": "0:05"}, {"gun": "17:00"}]}]}
        `,
    ])
    message = guns_refusal("08:00 (plan morning)", "18:01 (plan evening)")
    expect_all_refuse(["morning", "evening"], message)
  })
}

test "guns may be exactly 10 hours apart, in any order" with scenarios {
  with_tool(() => {
    write_file("runners", "bib,finish,fade\n1,0:10,50\n2,0:23,0\n")
    write_race([
      kilometer,
      `
        {"plans": [{"name": "slow first", "runners_per_minute": 60,
          "waves": [{"gun": "18:00", "under": "0:15"}, {"gun": "08:00"}]}]}
        `,
    ])
    expect run_command(`positions race runners --plan "slow first" --at 08:06`)
      == CommandResult { stdout: "bib,state,meter\n1,waiting,0\n2,running,260\n" }
  })
}

test "a plan that would still be starting runners after 99:59 is refused" with scenarios {
  with_tool(() => {
    write_file("runners", "bib,finish\n1,0:10\n2,0:10\n3,0:10\n")
    write_race([
      kilometer,
      `{"plans": [{"name": "p", "runners_per_minute": 2, "waves": [{"gun": "99:59"}]}]}`,
    ])
    expect_all_refuse(["p"], "plan p would still be starting runners after 99:59")
  })
}

test "a plan's name can't end with a space, or be empty" with scenarios {
  (name, why) =
    each(("mass-start ", "can't begin or end with a space or a tab"), ("", "can't be empty"))
  with_tool(() => {
    write_file("runners", "bib,finish,fade\n1,0:10,50\n2,0:25,0\n")
    plans = `
      {"plans": [
        {"name": "mass-start", "runners_per_minute": 60, "waves": [{"gun": "08:00"}]},
        {"name": "?", "runners_per_minute": 60,
         "waves": [{"gun": "08:00", "under": "0:15"}, {"gun": "08:05"}]}]}
      `
    write_race([kilometer, plans.replace("?", name)])
    expect_all_refuse(["mass-start", "'{name}'"], "race: \"plans[1].name\": {why}")
  })
}

const write_it_in_full = "must be a finish time such as 3:45 or 3:45:30. "
  + "From 13:00 up, write hours, minutes and seconds, as in 0:35:30 or 13:00:00"

test "a wave's limit or the time limit is refused if it may be minutes and seconds" with scenarios {
  time = each("13:00", "105:30")
  with_tool(() => {
    write_file("runners", "bib,finish\n1,0:35:30\n2,1:05:00\n")
    plans = `
      {"plans": [{"name": "a", "runners_per_minute": 60,
        "waves": [{"gun": "08:00", "under": "?"}, {"gun": "08:10"}]}]}
      `
    write_race([ten_kilometers, plans.replace("?", time)])
    expect_all_refuse(["a"], "race: \"plans[0].waves[0].under\": {write_it_in_full}")

    write_race([ten_kilometers, `{"time_limit": "?"}`.replace("?", time)])
    expect_all_refuse(["a"], "race: \"time_limit\": {write_it_in_full}")
  })
}

test "a finish of 35:30 is refused, and as 0:35:30 it rules the plan out" with scenarios {
  with_tool(() => {
    write_race([
      ten_kilometers,
      `
        {"time_limit": "1:30",
         "roads": [{"name": "Quay", "from": 8000, "to": 10000, "sidewalk": true,
          "permit_from": "08:45", "permit_until": "10:00"}],
         "cutoffs": [{"name": "End", "at": 10000, "after_last_start": "1:30"}]}
        `,
    ])
    write_file("runners", "bib,finish\n1,35:30\n2,1:05:00\n")
    expect_all_refuse(["a"], "runners: finish: {write_it_in_full}, on line 2")

    write_file("runners", "bib,finish\n1,0:35:30\n2,1:05:00\n")
    result = run_command("compare race runners")
    expect result.exit_code == 1
    expect result.stdout.contains("Quay must close at 08:28, and its permit begins at 08:45.")
  })
}

fn fade_refusal(heading: Str) -> Text {
  "runners: a column is headed \"{heading}\", but the fade column must be headed `fade`"
}

test "a fade column under another heading is refused" with scenarios {
  with_tool(() => {
    write_race([kilometer])
    write_file("runners", "bib,finish,fade %\n1,0:10,50\n2,0:25,0\n")
    expect_all_refuse(["p"], fade_refusal("fade %"))

    write_file("runners", "bib,Expected_FADE,finish\n1,50,0:10\n")
    expect_all_refuse(["p"], fade_refusal("Expected_FADE"))
  })
}

test "beside a fade column, another heading with that word is ignored" with scenarios {
  with_tool(() => {
    write_race([kilometer])
    write_file("runners", "bib,fade %,finish, Fade \n1,10,0:10,50\n")
    expect run_command("positions race runners --plan p --at 08:05")
      == CommandResult { stdout: "bib,state,meter\n1,running,583\n" }
    expect run_command("compare race runners").exit_code == 0
  })
}

test "a list separated by semicolons is told that it has no bib column" with scenarios {
  (header, row) = each(("bib;finish", "1;0:10"), ("bib;finish;fade", "1;0:10;5"))
  with_tool(() => {
    write_race([kilometer])
    write_file("runners", "{header}\n{row}\n")
    expect_all_refuse(
      ["p"],
      "runners: bib: there's no column with this name (no field matches '{header}'), on line 2",
    )
  })
}

test "a space outside a cell's quotes is refused" with scenarios {
  (cell, why, advice) = each(
    (
      ` "A"`,
      "an unquoted cell contains a quote",
      "put the whole cell in quotes, and double any quote inside it",
    ),
    (
      `"A" `,
      "there's text after a cell's closing quote",
      "a quote inside a quoted cell has to be doubled",
    ),
  )
  with_tool(() => {
    write_file("runners", "bib,finish\n{cell},0:10\n")
    expect_all_refuse(["split"], "runners: {why}, on line 2 ({advice})")
  })
}

test "a bib is repeated even if it's quoted the second time" with scenarios {
  with_tool(() => {
    write_race([kilometer])
    write_file("runners", "bib,finish\n12,0:10\n7,0:11\n\"12\",0:12\n")
    expect_all_refuse(["p"], "runners: bib: 12 is listed twice, on line 4")
  })
}
