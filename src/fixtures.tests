// Short ways for tests to write runners and waves.
import ./runners { Runner }
import ./times { FinishTime, Minute }
import ./waves { Wave }

// Runners who hold an even pace, by their finish times in seconds.
pub fn even_runners(times: [Int]) -> List<Runner> {
  List.filled_by(times.size, i => Runner {
    bib: "{i + 1}",
    finish: FinishTime { seconds: times[i] },
    fade: 0,
  })
}

pub fn wave(gun: Int, under: Int? = none) -> Wave {
  Wave { gun: Minute(gun), under: under.map(seconds => FinishTime { seconds }) }
}
