import sim
import ./fixtures { even_runners, plain_starts }
import ./forecasts { of_runners }

fn starts_of(runners_per_minute: Int, take waves: List<Wave>, times: [Int]) -> List<Second> {
  Plan { name: "A", runners_per_minute, waves }.start_times(even_runners(times))
}

test "a wave crosses fastest first, and ties go in order of bib" {
  expect starts_of(6, [fixtures.wave(1)], [900, 700, 900, 800]) == [80, 60, 90, 70]
}

test "a runner whose time is exactly a wave's limit goes in the next one" {
  expect starts_of(6, [fixtures.wave(1, 800), fixtures.wave(5)], [800, 799]) == [300, 60]
}

test "a wave waits for the one ahead to clear the line" {
  expect starts_of(2, [fixtures.wave(0, 800), fixtures.wave(1)], [1, 2, 3, 900]) == [0, 30, 60, 90]
}

test "a slower wave may go first" {
  expect starts_of(6, [fixtures.wave(5, 800), fixtures.wave(1)], [700, 900]) == [300, 60]
}

test "the line has to be clear by 99:59" {
  expect starts_of(2, [fixtures.wave(5999)], [1, 2]) == [359_940, 359_970]
  expect starts_of(2, [fixtures.wave(5999)], [1, 2, 3]) fails StartsTooLate { .. }
}

test "waves that leave anyone out, or are out of order, are refused" {
  expect not takes_everyone_once([])
  expect not takes_everyone_once([fixtures.wave(0, 800)])
  expect not takes_everyone_once([fixtures.wave(0), fixtures.wave(1)])
  expect not takes_everyone_once([fixtures.wave(0, 800), fixtures.wave(1, 800), fixtures.wave(2)])
}

type Small = Int where 1 <= it <= 6

test "nobody jumps the gun, and no minute lets too many through" (
  rate: Small,
  fast_gun: Small,
  slow_gun: Small,
  times: List<Small>,
) {
  starts = starts_of(
    rate,
    [fixtures.wave(fast_gun, 4), fixtures.wave(slow_gun)],
    times.map(time => Int(time)),
  )
  for i, start in starts {
    expect start >= 60 * if times[i] < 4 { fast_gun } else { slow_gun }
    expect starts.count(other => start <= other < start + 60) <= rate
  }
}

test "any number of waves start as at a line that's worked a slot at a time" (size: u8) {
  (count, earliest) = (1 + Sim.below(12), sim.one_of([0, 5985]))
  waves = List.filled_by(
    count,
    i => fixtures.wave(
      earliest + Sim.below(15),
      if i < count - 1 { 2 * i + 1 + Sim.below(2) } else { none },
    ),
  )
  plan = Plan { name: "A", runners_per_minute: sim.one_of([1, 2, 7, 61]), waves }
  times = List.filled_by(size % 50, _ => 1 + Sim.below(2 * count))
  expected = plain_starts(plan, times)
  if expected.any(start => start >= hundred_hours) {
    expect plan.start_times(even_runners(times)) fails StartsTooLate { .. }
    expect plan.releases(of_runners(even_runners(times.sorted()))) fails StartsTooLate { .. }
    return
  }

  expect plan.start_times(even_runners(times)).map(start => Int(start)) == expected

  var by_rank = List.filled(times.size, -1)
  for release in plan.releases(of_runners(even_runners(times.sorted()))) {
    for rank in release.from..release.to { by_rank[rank] = release.start(rank) }
  }

  expect by_rank == plain_starts(plan, times.sorted())
}

test "a wave at a time gives the same starts as a runner at a time" (
  rate: Small,
  guns: [Small; 3],
  is_late: Bool,
  times: List<Small>,
) {
  at = guns.map(gun => gun + if is_late { 5993 } else { 0 })
  waves = [fixtures.wave(at[0], 3), fixtures.wave(at[1], 5), fixtures.wave(at[2])]
  plan = Plan { name: "A", runners_per_minute: rate, waves }
  sorted = times.map(time => Int(time)).sorted()
  field = of_runners(even_runners(sorted))
  expected = plan.start_times(even_runners(sorted)) catch _ {
    expect plan.releases(field) fails StartsTooLate { .. }
    return
  }

  var starts: List<Second> = List.filled(times.size, 0)
  for release in plan.releases(field) {
    for rank in release.from..release.to { starts[rank] = i32(release.start(rank)) }
  }

  expect starts == expected
}
