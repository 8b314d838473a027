// These run the real main on a race that's small enough to work out by hand.
import server/scenarios { CommandResult, run_command, write_file }

const small_race: [u8] = embed "../test/small-race.json"

// They cover 240, 200 and 100 meters a minute.
const three_runners = "bib,finish,fade\nslow,0:10,0\nfast,0:04:10,0\nsteady,0:05,0\n"

fn with_tool(scene: fn()) {
  scenarios.run(main, autostart: false, files: [("runners", three_runners)], () => {
    write_file("race", small_race)
    scene()
  })
}

fn refused(message: Str) -> CommandResult {
  CommandResult { exit_code: 2, stderr: "marathon: {message}\n" }
}

test "positions places each runner" with scenarios {
  with_tool(() => {
    expect run_command("positions race runners --plan split --at 08:05") == CommandResult {
      stdout: "bib,state,meter\nslow,waiting,0\nfast,finished,1001\nsteady,running,900\n",
    }
  })
}

test "timeline runs from the first start to the last finish" with scenarios {
  with_tool(() => {
    expect run_command("timeline race runners --plan together").stdout == """
      time,waiting,running,finished,density: Footbridge,water: Pump
      08:00,3,0,0,0.00,0
      08:01,0,3,0,0.04,2
      08:02,0,3,0,0.02,1
      08:03,0,3,0,0.00,0
      08:04,0,3,0,0.00,0
      08:05,0,1,2,0.00,0
      08:06,0,1,2,0.00,0
      08:07,0,1,2,0.00,0
      08:08,0,1,2,0.00,0
      08:09,0,1,2,0.00,0
      08:10,0,0,3,0.00,0

      """
  })
}

test "sample prints as many runners as it's asked for" with scenarios {
  with_tool(() => {
    expect entry_list.parse(run_command("sample --runners 7").stdout).size == 7
    expect run_command("sample --runners 0").exit_code == 2
  })
}

test "bad input is named, and ends with 2" with scenarios {
  with_tool(() => {
    expect run_command("positions race runners --plan other --at 08:05")
      == refused("no plan is named other. The race has together, split, late")
    expect run_command("positions race absent --plan split --at 08:05")
      == refused("absent: no such file or folder")

    write_file("runners", "bib,finish\n")
    expect run_command("positions race runners --plan split --at 08:05")
      == refused("runners: there are no runners")
  })
}
