import ./crowding { Density }
import ./fixtures { announcing, bare_race, wave }
import ./outcomes { CutoffOutcome }
import ./times { Minute }
import ./waves { Plan }

fn permitted(excess: Int, peak_density: Density = 1, last_finish: Minute = 900) -> Outcome {
  Outcome {
    plan: "A",
    excess,
    peak_density,
    last_finish,
    stretches: [],
    water_peaks: [],
    closures: [],
    cutoffs: [],
    keeps_permits: true,
  }
}

fn overrunning(excess: Int) -> Outcome { Outcome { ..permitted(excess), keeps_permits: false } }

test "the least crowded plan loses if it breaks a permit" {
  expect recommend([overrunning(0), permitted(9), permitted(5)]) == 2
  expect recommend([overrunning(0), overrunning(1)]) is none
}

test "ties go to the lower peak, then the earlier finish, then the first listed" {
  expect recommend([permitted(6, 0.6), permitted(5, 0.9)]) == 1
  expect recommend([permitted(5, 0.9, 800), permitted(5, 0.8, 900)]) == 1
  expect recommend([permitted(5, 0.9, 900), permitted(5, 0.9, 800)]) == 1
  expect recommend([permitted(5), permitted(5)]) == 0
}

fn moving(take outcome: Outcome, moved: [Int], promised: Int = 0) -> Outcome {
  Outcome {
    ..outcome,
    cutoffs: moved.map(count => CutoffOutcome { at: 0, moved: count, promised }),
  }
}

test "the least crowded plan loses if it moves a runner who was promised the road" {
  expect recommend([moving(permitted(0), [1], promised: 1), moving(permitted(9), [50])]) == 1
  expect recommend([moving(permitted(0), [1], promised: 1), overrunning(1)]) is none
}

test "the total moved counts after the score, and before the peak" {
  expect recommend([moving(permitted(6), [0]), moving(permitted(5), [9])]) == 1
  expect recommend([moving(permitted(5, 0.8), [2, 2]), moving(permitted(5, 0.9), [3, 0])]) == 1
  expect recommend([moving(permitted(5, 0.9), [1, 2]), moving(permitted(5, 0.8), [3, 0])]) == 1
}

// The choice among these outcomes, when the one at `announced` has been announced.
fn choice_after(announced: Int, margin: Int, outcomes: [Outcome]) -> Int? {
  plans = List.filled_by(outcomes.size, i => Plan {
    name: "{i}",
    runners_per_minute: 1,
    waves: [wave(0)],
  })

  race = Race { ..bare_race(), plans }
  stay_or_change(announcing(race, announced, margin), outcomes)
}

test "the announced plan stays unless the best saves more than the margin" {
  (margin, choice) = each((0, 2), (299, 2), (300, 0), (Int.max_value(), 0))
  expect choice_after(0, margin, [permitted(5300), permitted(5100), permitted(5000)]) == choice
}

test "no way of breaking a tie displaces the announced plan" {
  announced = moving(permitted(5, 0.9, 900), [3])
  rival = each(
    moving(permitted(5, 0.9, 900), [2]),
    moving(permitted(5, 0.8, 900), [3]),
    moving(permitted(5, 0.9, 800), [3]),
    announced,
  )
  expect recommend([rival, announced]) == 0
  expect choice_after(1, 0, [rival, announced]) == 1
}

test "an announced plan that's ruled out never stays, whatever it scores" {
  announced = each(overrunning(0), moving(permitted(0), [1], promised: 1))
  margin = each(0, Int.max_value())
  expect choice_after(0, margin, [announced, permitted(9), permitted(5)]) == 2
  expect choice_after(0, margin, [announced, overrunning(5)]) is none
}
