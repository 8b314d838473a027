import sim
import ./course { Course, Hill, Percent }
import ./crowding { Stretch }
import ./cutoffs { Cutoff }
import ./fixtures {
  announcing, any_runners, any_waves, bare_race, cutoff_after, cutoff_at, even_runners,
  plain_starts, wave,
}
import ./forecasts { of_runners }
import ./pace { Pace }
import ./race { Road, WaterTable }
import ./runners { Runner }
import ./times { FinishTime }
import ./waves { Plan }

// The gun is at midnight.
fn kilometer_with(take road: Road) -> Race { Race { ..bare_race(1000), roads: [road] } }

// At 0:05 a runner of 601 seconds is on meter 499, and one of 600 has just reached 500.
test "a runner on a road's last meter as its permit ends rules the plan out" {
  (seconds, permit_until, reopens, recommended) =
    each((601, 5, 6, none), (601, 6, 6, some(0)), (600, 5, 5, some(0)))
  race = kilometer_with(Road { name: "Road", from: 0, to: 500, permit_until: Minute(permit_until) })
  comparison = compare(race, of_runners(even_runners([seconds])))
  expect comparison.outcomes[0].closures == [Closure { closes: 0, reopens: Minute(reopens) }]
  expect comparison.recommended == recommended
}

test "a road needn't close for a runner who's on the meter before it" {
  (seconds, from, closes) = each((601, 499, 4), (601, 500, 5), (600, 500, 4), (600, 501, 5))
  race = kilometer_with(Road { name: "Road", from, to: 600, permit_from: 5, permit_until: 60 })
  outcome = compare(race, of_runners(even_runners([seconds]))).outcomes[0]
  expect outcome.closures[0].closes == Minute(closes)
  expect outcome.keeps_permits == (closes == 5)
}

// A short, busy race, so that runners often land on the edges of its places.
fn any_race() -> Race {
  length = 3 + Sim.below(200)
  middle = 1 + Sim.below(length - 1)
  Race {
    ..bare_race(length),
    comfortable_density: Density.units(1 + Sim.below(8)),
    hills: [Hill { from: Sim.below(middle), to: middle, grade: Percent(Sim.below(41) - 20) }],
    stretches: [
      Stretch { name: "First", from: Sim.below(middle), to: middle, width: 1 },
      Stretch { name: "Second", from: middle, to: length, width: 0.75 },
    ],
    water_tables: [0, middle, middle, length].map(at => WaterTable { name: "Water", at }),
    roads: [any_road(Sim.below(middle), middle), any_road(Sim.below(length), length)],
    time_limit: FinishTime { seconds: 1 + Sim.below(600) },
    cutoffs: any_cutoffs(length, 12),
    plans: List.filled_by(3, i => any_plan("{i}")),
  }
}

fn any_road(from: Int, to: Int) -> Road {
  permit_from = Minute(Sim.below(3))
  permit_until = Minute(8 + Sim.below(20))
  Road {
    name: "Road",
    from,
    to,
    permit_from,
    permit_until,
    cleanup_minutes: Sim.below(3),
    sidewalk: Sim.below(3) > 0,
  }
}

// They come in any order, and may be before the first start or after the last finish.
fn any_cutoffs(length: Int, minutes: Int) -> List<Cutoff> {
  List.filled_by(Sim.below(5), _ => {
    at = sim.one_of([1, length, 1 + Sim.below(length), 1 + Sim.below(length)])
    sim.one_of([cutoff_at(at, Sim.below(minutes)), cutoff_after(at, Sim.below(minutes / 3))])
  })
}

fn any_plan(name: Str) -> Plan {
  waves = any_waves(sim.one_of([50, 300]), 50, 5)
  Plan { name, runners_per_minute: 2 + Sim.below(20), waves }
}

// A model that's simpler still than the plain version. It scans every runner's plain position for
// each figure, over a fixed span that any generated race fits in.
fn model_outcome(race: Race, runners: [Runner], plan: Plan) -> Outcome {
  course = Course.new(race.length, race.hills)
  starts = plain_starts(plan, runners.map(runner => runner.finish.seconds))
  paces = List.filled_by(runners.size, i => Pace.new(course, runners[i], i32(starts[i])))
  minutes =
    List.filled_by(30, minute => paces.map(pace => Int(pace.position(course, i32(minute * 60)))))
  (cutoffs, moved_at) = model_cutoffs(race, runners, starts, minutes)
  stretches =
    race.stretches.map(stretch => model_stretch(stretch, race.comfortable_density, minutes))
  closures = race.roads.map(road => model_closure(road, minutes, moved_at))
  Outcome {
    plan: plan.name,
    excess: stretches[0].excess + stretches[1].excess,
    peak_density: max(stretches[0].peak_density, stretches[1].peak_density),
    last_finish: when_reached(race.length, runners.size, minutes),
    stretches,
    water_peaks: race.water_tables.map(table => model_water_peak(table.at, minutes)),
    keeps_permits: every i, road in race.roads {
      closures[i].closes >= road.permit_from and closures[i].reopens <= road.permit_until
    },
    closures,
    cutoffs,
  }
}

// Acts the cut-offs out as the clock comes to them. Also returns when each runner was moved.
fn model_cutoffs(
  race: Race,
  runners: [Runner],
  starts: [Int],
  minutes: [List<Int>],
) -> (List<CutoffOutcome>, Map<Int, Int>) {
  var all_started = 0, moved_at = Map<Int, Int>()
  while starts.any(start => start > all_started * 60) { all_started += 1 }
  var outcomes = race.cutoffs.map(_ => CutoffOutcome { at: -1, moved: 0, promised: 0 })
  for minute, positions in minutes {
    for index, cutoff in race.cutoffs {
      is_due =
        cutoff.time == Minute(minute) or cutoff.after_last_start?.minutes == minute - all_started
      if not is_due { continue }

      outcomes[index].at = Minute(minute)
      for i, runner in runners {
        if positions[i] >= cutoff.at or moved_at.has(i) { continue }
        moved_at[i] = minute
        outcomes[index].moved += 1
        outcomes[index].promised += Int(runner.finish.seconds <= (race.time_limit?.seconds else 0))
      }
    }
  }

  (outcomes, moved_at)
}

fn model_closure(road: Road, minutes: [List<Int>], moved_at: Map<Int, Int>) -> Closure {
  closes = when_reached(road.from, 1, minutes) - 1
  var cleared = closes
  for runner in 0..minutes[0].size {
    left = when_reached(road.to, 1, minutes.map(positions => [positions[runner]]))
    gone = if road.sidewalk and moved_at.get(runner) is some(moved) {
      min(left, Minute(moved))
    } else {
      left
    }

    cleared = max(cleared, gone)
  }

  Closure { closes, reopens: cleared + Minute(road.cleanup_minutes) }
}

fn when_reached(meter: Int, runners: Int, minutes: [List<Int>]) -> Minute {
  minute =
    minutes.find_where(positions => positions.count(position => position >= meter) >= runners)
  Minute(minute else panic("the race outlasted the span"))
}

fn model_stretch(stretch: Stretch, limit: Density, minutes: [List<Int>]) -> StretchOutcome {
  length = stretch.to - stretch.from
  blocks = (length + 49) / 50
  var outcome = StretchOutcome { peak_density: 0, peak_at: 0, crowded_minutes: 0, excess: 0 }
  outcome.peak_at = when_reached(0, 1, minutes) - 1
  for minute, positions in minutes {
    excess_before = outcome.excess
    for block in 0..blocks {
      from = stretch.from + length * block / blocks
      to = stretch.from + length * (block + 1) / blocks
      for nth in 1..=positions.count(position => from <= position < to) {
        density = Density.from_ratio(nth * 100, (to - from) * stretch.width.units, :up)
          else panic("the area isn't zero")
        if density > limit { outcome.excess += 1 }
        if density > outcome.peak_density {
          (outcome.peak_density, outcome.peak_at) = (density, Minute(minute))
        }
      }
    }

    if outcome.excess > excess_before { outcome.crowded_minutes += 1 }
  }

  outcome
}

fn model_water_peak(meter: Int, minutes: [List<Int>]) -> WaterPeak {
  var peak = WaterPeak { runners: 0, at: 0 }
  for minute in 1..minutes.size {
    var runners = 0
    for i, position in minutes[minute] {
      runners += Int(minutes[minute - 1][i] < meter <= position)
    }

    if runners > peak.runners { peak = WaterPeak { runners, at: Minute(minute) } }
  }

  peak
}

test "every figure matches a plain model's" (size: u8) {
  race = any_race()
  runners = any_runners(1 + size % 20, 600)
  expect compare(race, of_runners(runners)).outcomes
    == race.plans.map(plan => model_outcome(race, runners, plan))
}

test "an announcement changes no figure, and costs at most the margin" (size: u8) {
  race = any_race()
  runners = of_runners(any_runners(1 + size % 20, 600))
  (announced, margin) = (Sim.below(race.plans.size), Sim.below(sim.one_of([1, 5, 50])))
  before = compare(race, runners)
  after = compare(announcing(race, announced, margin), runners)
  expect after == plain_compare(announcing(race, announced, margin), runners)
  expect after.outcomes == before.outcomes
  expect after.recommended == before.recommended or after.recommended == announced
  if after.recommended is some(chosen) {
    usual = before.recommended else panic("every plan was ruled out")
    expect after.outcomes[chosen].excess <= before.outcomes[usual].excess + margin
  }
}

// Blocks of every length, with tables inside them and gaps between the stretches.
fn any_long_race() -> Race {
  length = 1 + Sim.below(sim.one_of([60, 900, 3000]))
  var hills = List<Hill>(), stretches = List<Stretch>(), from = 0
  while from < length {
    to = min(from + 1 + Sim.below(sim.one_of([4, 200, 900])), length)
    if Sim.below(2) == 0 {
      hills.push(Hill { from, to, grade: Percent(Sim.below(61) - 20) })
    }

    if Sim.below(5) > 0 {
      stretches.push(Stretch { name: "Way", from, to, width: Density.units(1 + Sim.below(300)) })
    }

    from = to
  }

  tables = List.filled_by(Sim.below(9), _ => Sim.below(length + 1)).sorted()
  Race {
    ..bare_race(length),
    comfortable_density: Density.units(1 + Sim.below(40)),
    hills,
    stretches,
    water_tables: tables.map(at => WaterTable { name: "Water", at }),
    roads: List.filled_by(4, _ => {
      to = 1 + Sim.below(length)
      any_road(Sim.below(to), to)
    }),
    time_limit: FinishTime { seconds: sim.one_of([1199, 1200, 1230]) },
    cutoffs: any_cutoffs(length, 70),
    plans: List.filled_by(2, i => Plan {
      name: "{i}",
      runners_per_minute: sim.one_of([3, 47, 600, Int.max_value()]),
      waves: any_waves(sim.one_of([1140, 1200]), sim.one_of([1, 30]), 39),
    }),
  }
}

// The field may run as one bunch or be strung out, and its times lie around the waves' limits.
fn any_field(size: Int) -> List<Runner> {
  (spread, fades) = (sim.one_of([1, 90, 400, 2390]), sim.one_of([1, 8, 100]))
  least_fade = Sim.below(101 - fades)
  List.filled_by(size, i => {
    finish = FinishTime { seconds: 1200 - spread / 2 + Sim.below(spread) }
    Runner { bib: "{i + 1}", finish, fade: least_fade + Sim.below(fades) }
  })
}

test "a race of several packs and spans matches the plain version" (size: u8) {
  race = any_long_race()
  runners = of_runners(any_field(1 + Int(size)))
  expect compare(race, runners) == plain_compare(race, runners)
}
