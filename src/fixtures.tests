// Short ways for tests to write runners and waves.
import sim
import ./forecasts
import ./packs { Packs }
import ./runners { Runner }
import ./squads { Lineup, line_up }
import ./times { FinishTime, Minute }
import ./waves { Plan, Wave }

// Runners who hold an even pace, by their finish times in seconds.
pub fn even_runners(times: [Int]) -> List<Runner> {
  List.filled_by(times.size, i => Runner {
    bib: "{i + 1}",
    finish: FinishTime { seconds: times[i] },
    fade: 0,
  })
}

pub fn any_runners(count: Int, slowest_seconds: Int) -> List<Runner> {
  List.filled_by(count, i => {
    finish = FinishTime { seconds: 1 + Sim.below(slowest_seconds) }
    Runner { bib: "{i + 1}", finish, fade: Sim.below(100) }
  })
}

pub fn wave(gun: Int, under: Int? = none) -> Wave {
  Wave { gun: Minute(gun), under: under.map(seconds => FinishTime { seconds }) }
}

pub fn lineup_of(packs: Packs, plan: Plan) -> Lineup {
  spec starts = plan.starts_of(forecasts.times_of(packs.field))
  line_up(packs, plan.releases(packs.field), proof_only(starts))
}
