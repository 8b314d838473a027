import sim
import ./course { Course, Hill, max_length }
import ./crowding { Stretch }
import ./fixtures { bare_race, fastest_first, lineup_of, wave }
import ./forecasts { of_runners }
import ./pace { Pace }
import ./packs { Packs }
import ./race { Race, WaterTable }
import ./runners { Runner }
import ./times { FinishTime }
import ./waves { Plan }

// Checks every cell of the spans that open at these minutes against each runner's plain position.
fn expect_plain_counts(race: Race, runners: [Runner], openings: [Int]) {
  course = Course.new(race.length, race.hills)
  cells = Cells.new(race, course)
  packs = Packs.new(course.steps, of_runners(runners))
  lineup = lineup_of(packs, race.plans[0])
  starts = race.plans[0].start_times(runners)
  paces = List.filled_by(runners.size, i => Pace.new(course, runners[i], starts[i]))
  var tally = Tally.new(cells, lineup, proof_only(packs.list))
  for opening in openings {
    tally.count(cells, packs.list, lineup, opening)
    first = 1 + Sim.below(cells.size() - 2)
    end = first + Sim.below(min(cells.size() - first, 70))
    for minute in 0..span {
      var expected = List.filled(cells.size(), u32(0))
      for pace in paces {
        expected[cells.starting_at(pace.position(course, i32((opening + minute) * 60)))] += 1
      }

      finish = tally.finish_cell
      expect tally.counts.chunk(minute, tally.width)[1..finish] == expected[1..finish]
      expect tally.finished[minute] == expected[finish]
      expect tally.between(first, end)[minute] == expected[first..end].sum()
    }

    expect tally.between(first, first + 1).max() == u32(tally.peak(first, first + 1))
  }
}

fn race_of(length: Int, tables: [Int], runners_per_minute: Int, under: Int) -> Race {
  Race {
    ..bare_race(length),
    hills: [Hill { from: 0, to: length.ceil_div(3), grade: 7 }],
    stretches: [Stretch { name: "All", from: 0, to: length, width: 1 }],
    water_tables: tables.map(at => WaterTable { name: "Water", at }),
    plans: [Plan { name: "A", runners_per_minute, waves: [wave(0, under), wave(9)] }],
  }
}

fn field_of(size: Int, fastest: Int, spread: Int, least_fade: Int, fades: Int) -> List<Runner> {
  fastest_first(List.filled_by(size, i => Runner {
    bib: "{i}",
    finish: FinishTime { seconds: fastest + Sim.below(spread) },
    fade: least_fade + Sim.below(fades),
  }))
}

// The windows come in every width, up to those that are counted singly.
test "the counts are the plain version's" (size: u8) {
  length = 1 + Sim.below(sim.one_of([400, 5000]))
  tables = List.filled_by(sim.one_of([0, 90]), _ => Sim.below(length + 1)).sorted()
  (fastest, spread) = (sim.one_of([1, 600, 2000]), sim.one_of([1, 60, 300, 1500]))
  fades = sim.one_of([1, 5, 100])
  runners = field_of(1 + Int(size), fastest, spread, Sim.below(101 - fades), fades)
  race = race_of(length, tables, sim.one_of([5, 200, 5000]), fastest + Sim.below(spread))
  opening = Sim.below(10)
  expect_plain_counts(race, runners, [opening, opening + span, Sim.below(50)])
}

// Here F32 is at its coarsest, and a squad of equals has no width but the margin for rounding.
test "the counts are the plain version's on the longest course" {
  set_time_limit(120s)
  seconds = each(3000, 359_000)
  race = race_of(max_length, [], Int.max_value(), 1)
  runners = field_of(70, seconds, 2, each(0, 37, 99), 1)
  expect_plain_counts(race, runners, [0, seconds / 180, seconds / 60])
}
