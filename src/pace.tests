import sim
import ./course { Grade, Hill, Percent, max_length }
import ./runners { Fade }
import ./times { FinishTime }

fn pace_of(course: Course, seconds: Int, fade: Fade, start: Second = 0) -> Pace {
  Pace.new(course, Runner { bib: "1", finish: FinishTime { seconds }, fade }, start)
}

test "an even pace on the flat" {
  course = Course.new(42_195, [])
  pace = pace_of(course, 14_400, 0, start: 100)
  moments: List<Second> = [0, 100, 101, 7300, 14_499, 14_500, 20_000]
  expect moments.map(now => pace.position(course, now))
    == [-1, -1, 2, 21_097, 42_192, 42_195, 42_195]
}

test "a runner who loses half their speed covers 7/12 of the course in half the time" {
  course = Course.new(42_195, [])
  expect pace_of(course, 14_400, 50).position(course, 7200) == 24_613
}

test "a runner is slower on a climb" {
  // The first kilometer is worth 1,330 flat meters, and the runner does one of those a second.
  course = Course.new(2000, [Hill { from: 0, to: 1000, grade: 10 }])
  expect pace_of(course, 2330, 0).position(course, 999) == 751

  // This is 751.88 m, which is less than a step from the next meter.
  expect pace_of(course, 2330, 0).position(course, 1000) == 752
}

// The model as README.md words it, worked forward from the start in F64 and with no table.
fn exact_distance(length: Int, hill: Hill, fade: Fade, share_of_time: F64) -> F64 {
  grade = F64(hill.grade)
  cost = 1.0 + if grade > 0.0 { 0.033 * grade } else { 0.018 * max(grade, -10.0) }
  (before, on_hill, after) =
    (F64(hill.from), F64(hill.to - hill.from) * cost, F64(length - hill.to))
  lost = F64(fade) / 100.0
  share_of_effort =
    (share_of_time - lost * share_of_time * share_of_time / 2.0) / (1.0 - lost / 2.0)
  effort = share_of_effort * (before + on_hill + after)
  if effort <= before { return effort }
  if effort <= before + on_hill { return before + (effort - before) / cost }
  F64(hill.to) + effort - before - on_hill
}

test "a position on a marathon is within a meter of the exact formula's" (
  time: FinishTime,
  fade: Fade,
  grade: Grade,
) {
  from = Sim.below(42_195)
  hill = Hill { from, to: from + 1 + Sim.below(42_195 - from), grade }
  course = Course.new(42_195, [hill])
  pace = pace_of(course, time.seconds, fade)
  for _ in 0..200 {
    now = 1 + Sim.below(time.seconds)
    exact = exact_distance(42_195, hill, fade, F64(now) / F64(time.seconds))

    // Dropping the fraction loses up to a meter, and F32 up to 5 cm.
    expect (F64(pace.position(course, i32(now))) - exact).abs() <= 1.05
  }
}

// Hills over some or all of the course, each as its meters and its cost in 10,000ths of a flat one.
fn any_slopes(length: Int) -> (List<Hill>, List<(Int, Int)>) {
  var hills = List<Hill>(), slopes = List<(Int, Int)>(), from = 0
  while from < length {
    to = min(length, from + 1 + Sim.below(sim.one_of([10, length, 10 * length])))
    tenths = sim.one_of([0, -100, 1000, 1000, Sim.below(2001) - 1000])
    hills.push(Hill { from, to, grade: Percent.units(tenths) })
    slopes.push((to - from, 10_000 + max(33 * tenths, 0) - 18 * (-tenths).clamp(0, 100)))
    from = to
  }

  (hills, slopes)
}

// The whole meters that the model gives, worked forward from the start with no rounding.
fn exact_meter(slopes: [(Int, Int)], seconds: Int, fade: Fade, elapsed: Int) -> Int {
  whole = i128(slopes.sum(((meters, cost)) => meters * cost))
  made = whole * elapsed * (200 * seconds - fade * elapsed) / ((200 - fade) * seconds * seconds)
  var effort = Int(made), covered = 0
  for (meters, cost) in slopes {
    if effort < meters * cost { return covered + effort / cost }
    (effort, covered) = (effort - meters * cost, covered + meters)
  }

  covered
}

// Round figures put a runner exactly on a meter, and long, steep courses have the most rounding.
test "up to 100 km, a runner is on the exact formula's meter or the next" (_run: u8) {
  set_time_limit(120s)
  length = sim.one_of([1000, 10_000, 100_000, 1 + Sim.below(sim.one_of([50, 100_000]))])
  (hills, slopes) = any_slopes(length)
  course = Course.new(length, hills)
  for _ in 0..200 {
    seconds = sim.one_of([600 * (1 + Sim.below(599)), 1 + Sim.below(359_999)])
    fade = sim.one_of([0, 40, 99, Sim.below(100)])
    now = max(1, sim.one_of([seconds * Sim.below(11) / 10, Sim.below(seconds), Sim.below(9)]))
    exact = exact_meter(slopes, seconds, fade, min(now, seconds))
    expect exact <= pace_of(course, seconds, fade).position(course, i32(now)) <= exact + 1
  }
}

test "the hardest course, at the extremes of time and fade" {
  set_time_limit(120s)
  hill = Hill { from: 0, to: max_length, grade: 100 }
  course = Course.new(max_length, [hill])
  for seconds in [1, 7, 359_999] {
    for fade in [0, 99] {
      for now in [1, seconds.ceil_div(2), seconds] {
        exact = exact_distance(max_length, hill, fade, F64(now) / F64(seconds))
        expect (F64(pace_of(course, seconds, fade).position(course, i32(now))) - exact).abs() <= 1.0
      }
    }
  }
}
