fn permitted(excess: Int, peak_density: Density = 1, last_finish: Minute = 900) -> Outcome {
  Outcome {
    plan: "A",
    excess,
    peak_density,
    last_finish,
    stretches: [],
    water_peaks: [],
    closures: [],
    keeps_permits: true,
  }
}

fn overrunning(excess: Int) -> Outcome { Outcome { ..permitted(excess), keeps_permits: false } }

test "the least crowded plan loses if it breaks a permit" {
  expect recommend([overrunning(0), permitted(9), permitted(5)]) == 2
  expect recommend([overrunning(0), overrunning(1)]) is none
}

test "ties go to the lower peak, then the earlier finish, then the first listed" {
  expect recommend([permitted(6, 0.6), permitted(5, 0.9)]) == 1
  expect recommend([permitted(5, 0.9, 800), permitted(5, 0.8, 900)]) == 1
  expect recommend([permitted(5, 0.9, 900), permitted(5, 0.9, 800)]) == 1
  expect recommend([permitted(5), permitted(5)]) == 0
}
