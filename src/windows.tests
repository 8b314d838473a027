import ./course { Course }
import ./fixtures { bare_race, lineup_of }
import ./forecasts { Forecast }
import ./pace { Pace }
import ./packs { Packs }
import ./race { Race, WaterTable }
import ./times { FinishTime }

// A lone runner's window has no width but the margin for rounding. With a round time and no fade,
// they often land within a rounding of a cut.
test "a lone runner's window has the cell that they're in" {
  set_time_limit(120s)

  // There's a cut at every bucket's edge, so that no bucket can hide a small error.
  water_tables = List.filled_by(42_195 / 4, i => WaterTable { name: "Water", at: 3 + 4 * i })
  race = Race { ..bare_race(42_195), water_tables }
  course = Course.new(race.length, [])
  cells = Cells.new(race, course)
  ends = Ends { fronts: [0.0; span], rears: [0.0; span] }
  var windows = Windows {}
  for quarter_hours in 1..=396 {
    forecast = Forecast.new(FinishTime { seconds: quarter_hours * 900 }, 0)
    packs = Packs.new(course.steps, [forecast])
    squad = lineup_of(packs, race.plans[0]).squads[0]
    var kept = Spread { at: -1, low: 0.0, high: 0.0 }
    pace = Pace.new(course, forecast.unnamed_runner(), 0)
    for opening in 0..quarter_hours * 15 by span {
      windows.find(cells, packs.list[0], squad, edit kept, i32(opening * 60), ends)
      for minute in 0..span {
        cell = cells.starting_at(pace.position(course, i32((opening + minute) * 60)))
        expect 0 <= cell - Int(windows.firsts[minute]) <= windows.cuts[minute]
      }
    }
  }
}
