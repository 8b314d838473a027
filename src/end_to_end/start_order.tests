// Who starts first, which the entry list's order mustn't change.
import csv
import sim
import server/scenarios { CommandResult, run_command, write_file }
import ../fixtures { any_bibs, any_cell, any_order }
import ../main { kilometer, with_tool, write_race }

test "equal times start in order of bib, and positions keeps the list's order" with scenarios {
  with_tool(() => {
    write_race([kilometer])
    write_file(
      "runners",
      "bib,finish,fade\n10,0:10,0\nB,0:10,0\n\" A\",0:10,0\n777,0:08,0\n9,0:10,0\n",
    )
    expect run_command("positions race runners --plan p --at 08:05") == CommandResult {
      stdout: """
        bib,state,meter
        10,running,100
        B,running,200
        A,running,300
        777,running,625
        9,running,400

        """,
    }
  })
}

test "a spreadsheet's list starts in order of bib, without the spaces in its cells" with scenarios {
  with_tool(() => {
    write_race([kilometer])
    write_file(
      "runners",
      "\u{feff}Name, Fade ,Finish,Bib\r\n\"Doe, Ann\",,0:10,HARBOR-2027-10\r\n"
        + "Bo,0,0:10:00,\" HARBOR-2027-9 \"\r\n\r\nCy,40,0:05,7\r\n",
    )
    expect run_command("positions race runners --plan p --at 08:05") == CommandResult {
      stdout: """
        bib,state,meter
        HARBOR-2027-10,running,311
        HARBOR-2027-9,running,400
        7,finished,1000

        """,
    }
  })
}

test "the first bib leads, and closes the road, wherever it's listed" with scenarios {
  rows = each("1,0:10,50\n2,0:10,0\n", "2,0:10,0\n1,0:10,50\n")
  with_tool(() => {
    write_file("runners", "bib,finish,fade\n{rows}")
    write_race([
      kilometer,
      `
        {"roads": [{"name": "Quay", "from": 620, "to": 950,
          "permit_from": "08:06", "permit_until": "09:00"}],
         "plans": [
          {"name": "a", "runners_per_minute": 1, "waves": [{"gun": "08:00"}]},
          {"name": "b", "runners_per_minute": 1, "waves": [{"gun": "08:01"}]}]}
        `,
    ])
    expect run_command("compare race runners") == CommandResult {
      stdout: """
        Short: 2 runners over 1,000 m

        Roads close and reopen            a            b
        Quay                    08:05-08:11  08:06-08:12

        Plan  Excess runner-minutes  Peak per m²  Last finish  Permits
        a                         0         0.00        08:11  BROKEN
        b                         0         0.00        08:12  kept

        a is ruled out: Quay must close at 08:05, and its permit begins at 08:06.

        Recommended: b

        """,
    }
  })
}

// What compare and timeline print for these rows, and each row's place.
fn answers_for(rows: [Text]) -> (CommandResult, CommandResult, List<List<Text>>) {
  write_file("runners", "bib,finish,fade\n{rows.join("\n")}")
  var places = List<List<Text>>()
  var reader =
    csv.named_reader(run_command("positions race runners --plan p --at 08:04").stdout, ',')
  while reader.next() { places.push(copy reader.row[1..]) }
  (run_command("compare race runners"), run_command("timeline race runners --plan p"), places)
}

test "runners in any order get the answers of a list that's numbered in order of bib" (_run: u8)
    with scenarios {
  set_time_limit(120s)
  bibs = any_bibs(12)
  entries = bibs.map(_ => "{sim.one_of(["0:05", "0:05:00", "0:06"])},{Sim.below(100)}")
  order = any_order(bibs.size)
  rows = order.map(i => "{any_cell(bibs[i])},{entries[i]}")
  with_tool(() => {
    write_race([
      `
        {"length": 300, "time_limit": "0:05", "comfortable_density": 0.01,
         "stretches": [{"name": "Lane", "from": 20, "to": 280, "width": 1}],
         "roads": [{"name": "Quay", "from": 160, "to": 230, "permit_until": "09:00"}],
         "cutoffs": [{"name": "Gate", "at": 140, "time": "08:03"}],
         "plans": [{"name": "p", "runners_per_minute": 3, "waves": [{"gun": "08:00"}]}]}
        `,
    ])
    (comparison, timeline, places) =
      answers_for(List.filled_by(bibs.size, i => "{i + 1},{entries[i]}"))
    expect timeline.exit_code == 0 and places.size == bibs.size
    expect answers_for(rows) == (comparison, timeline, order.map(i => places[i]))
  })
}
