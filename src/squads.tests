import ./course { Course }
import ./fixtures { any_runners, fastest_first, lineup_of, wave }
import ./forecasts { of_runners }
import ./pace { Pace }
import ./waves { Plan }

test "each runner is in one squad, which has their plain pace" (size: u8) {
  runners = fastest_first(any_runners(1 + Int(size), 900))
  course = Course.new(100, [])
  packs = Packs.new(course.steps, of_runners(runners))
  waves = [wave(5000, under: 300), wave(3, under: 310), wave(4)]
  for runners_per_minute in [1, 7, 49, 60, 1499, Int.max_value()] {
    plan = Plan { name: "A", runners_per_minute, waves }
    starts = plan.start_times(runners)
    var ranks = List<Int>()
    lineup = lineup_of(packs, plan)
    for index, squad in lineup.squads {
      stay = lineup.stays[index]
      for lane, rank in packs.list[squad.pack].ranks {
        expect (squad.finishes[lane] == absent) == ((squad.members >> lane) & 1 == 0)
        if squad.finishes[lane] == absent { continue }

        pace = Pace.new(course, runners[rank], starts[rank])
        finish = pace.finish
        expect packs.list[squad.pack].final_rates[lane] == pace.final_rate
        expect packs.list[squad.pack].tirings[lane] == pace.tiring
        expect squad.finishes[lane] == finish
        expect squad.earliest <= finish <= squad.latest
        expect (stay.from - 1) * 60 <= starts[rank] and finish <= stay.to * 60
        ranks.push(rank)
      }
    }

    expect ranks.sorted() == List.filled_by(runners.size, rank => rank)
  }
}
