// Why what's counted in lanes and steps is true of the runners and their meters.
part of sweep

// The run has as many runners past each meter's limit as the plain version has at that meter or
// beyond it.
spec fn is_run_of(run: Run, runners: Runners) -> Bool {
  opaque

  claim if result {
    run.is_sound() and run.size() == runners.paces.size and run.cells.are_on(runners.course)
  }

  run.is_sound()
    and run.size() == runners.paces.size
    and run.cells.are_on(runners.course)
    and every minute in 0..=last_minute {
      every meter in 0..=runners.course.length {
        every limit: F32 {
          if is_limit(runners.course, meter, limit) {
            run.passed(minute * 60, limit) == runners.reached(meter, minute)
          }
        }
      }
    }
}

proof fn passed_is_reached(run: Run, runners: Runners, meter: Int, limit: F32, minute: Int) {
  require is_run_of(run, runners),
    is_limit(runners.course, meter, limit),
    0 <= minute <= last_minute
  claim run.passed(minute * 60, limit) == runners.reached(meter, minute)
}

// The pace of the runner who has this rank.
spec fn has_ranked_paces(runners: Runners, packs: Packs, starts: [Int]) -> Bool {
  runners.paces.size == packs.field.size
    and starts.size == packs.field.size
    and packs.sources.size == packs.field.size
    and identical(packs.steps, runners.course.steps)
    and is_permutation(packs.sources, range_list(0, packs.field.size))
    and every rank, source in packs.sources {
      0 <= source < runners.paces.size
        and is_pace_of(runners.paces[source], packs.steps, packs.field[rank], starts[rank])
    }
}

spec fn is_pace_of(pace: Pace, steps: F64, runner: Forecast, start: Int) -> Bool {
  pace.start == start
    and pace.finish == start + runner.seconds()
    and identical(pace.final_rate, final_rate_of(steps, runner.seconds(), runner.fade()))
    and identical(pace.tiring, tiring_of(steps, runner.seconds(), runner.fade()))
}

proof fn ranks_keep_starts(plan: Plan, packs: Packs, entries: [Forecast]) {
  require packs.are_of(entries)

  spec starts = plan.starts_of(forecasts.times_of(packs.field))
  claim every rank, source in packs.sources {
    starts[rank] == plan.start_of(forecasts.times_of(entries), source)
  }

  claim every source in 0..entries.size { packs.sources.has(source) }

  claim plan.starts_in_time(forecasts.times_of(packs.field))
    == plan.starts_in_time(forecasts.times_of(entries))

  sorting_keeps_starts(
    plan,
    forecasts.times_of(entries),
    forecasts.times_of(packs.field),
    packs.sources,
  )
}

// The runners that the plain version would have, if nobody starts too late.
spec fn plain_runners(course: Course, plan: Plan, entries: [Forecast]) -> Runners {
  opaque

  claim identical(result.course, course) and result.paces.size == entries.size
  claim if every runner in 0..entries.size {
    0 <= plan.start_of(forecasts.times_of(entries), runner) < hundred_hours
  } {
    result.follow(plan, entries)
  }

  Runners {
    course,
    paces: range_list(0, entries.size).map(
      runner => plain_pace(
        course.steps,
        entries[runner],
        plan.start_of(forecasts.times_of(entries), runner),
      )
    ),
  }
}

spec fn plain_pace(steps: F64, runner: Forecast, start: Int) -> Pace {
  opaque

  claim if is_effort(steps) and 0 <= start < hundred_hours {
    is_pace_of(result, steps, runner, start)
  }

  if not (is_effort(steps) and 0 <= start < hundred_hours) {
    return Pace { start: 0, finish: 0, final_rate: 0.0, tiring: 0.0 }
  }

  proof rates_cross_the_line(steps, runner.seconds(), runner.fade())
  Pace {
    start: i32(start),
    finish: i32(start + runner.seconds()),
    final_rate: final_rate_of(steps, runner.seconds(), runner.fade()),
    tiring: tiring_of(steps, runner.seconds(), runner.fade()),
  }
}

pub proof fn only_one_follows(a: Runners, b: Runners, plan: Plan, entries: [Forecast]) {
  require identical(a.course, b.course), a.follow(plan, entries), b.follow(plan, entries)
  claim identical(a, b)
}

proof fn starts_are_from(releases: [Release], starts: [Int]) {
  require release_all(releases, starts)
  claim every rank, start in starts {
    releases.size > 0 and releases[0].opened * 60 <= start < hundred_hours
  } by {
    prove releases.count(release => release.has(rank)) == 1
  }
}

proof fn ranks_have_paces(
  course: Course,
  plan: Plan,
  packs: Packs,
  entries: [Forecast],
  first: Int,
) {
  spec starts = plan.starts_of(forecasts.times_of(packs.field))
  spec runners = plain_runners(course, plan, entries)

  require packs.are_of(entries), identical(packs.steps, course.steps), first >= 0
  require every start in starts { first * 60 <= start < hundred_hours }

  claim runners.follow(plan, entries) and has_ranked_paces(runners, packs, starts)
  claim every pace in runners.paces { first * 60 <= pace.start }

  ranks_keep_starts(plan, packs, entries)
  prove every runner in 0..entries.size {
    first * 60 <= plan.start_of(forecasts.times_of(entries), runner) < hundred_hours
  }
}

spec fn rank_has_reached(
  runners: Runners,
  packs: Packs,
  rank: Int,
  meter: Int,
  minute: Int,
) -> Bool {
  0 <= rank < packs.sources.size and source_has_reached(runners, packs.sources[rank], meter, minute)
}

spec fn source_has_reached(runners: Runners, source: Int, meter: Int, minute: Int) -> Bool {
  0 <= source < runners.paces.size
    and runners.paces[source].position(runners.course, second_at(minute)) >= meter
}

// One lane is past a meter's limit just if its runner's plain position has reached that meter.
proof fn lane_has_plain_position(
  runners: Runners,
  packs: Packs,
  starts: [Int],
  squad: Squad,
  lane: Int,
  meter: Int,
  limit: F32,
  minute: Int,
) {
  require has_ranked_paces(runners, packs, starts),
    squad.is_of(packs, starts),
    has_bit(squad.members, lane)
  require is_limit(runners.course, meter, limit), 0 <= minute <= last_minute

  spec pack = packs.list[squad.pack]
  claim (squad.steps(pack, lane, minute * 60) < limit)
    == rank_has_reached(runners, packs, pack.ranks[lane], meter, minute)

  rank = pack.ranks[lane]
  (runner, pace) = (packs.field[rank], runners.paces[packs.sources[rank]])
  prove is_pace_of(pace, packs.steps, runner, starts[rank])
  rates_cross_the_line(packs.steps, runner.seconds(), runner.fade())
  limit_decides(runners.course, meter, limit, pace, second_at(minute))
}

proof fn lanes_have_plain_positions(
  run: Run,
  runners: Runners,
  packs: Packs,
  starts: [Int],
  meter: Int,
  limit: F32,
  minute: Int,
) {
  require has_ranked_paces(runners, packs, starts),
    run.lineup.is_of(packs, starts),
    identical(run.packs, packs.list)
  require is_limit(runners.course, meter, limit), 0 <= minute <= last_minute
  claim run.passed(minute * 60, limit) == runners.reached(meter, minute)

  prove every squad in run.lineup.squads {
    squad.passed(packs.list[squad.pack], minute * 60, limit) == members_where(
      squad,
      packs.list,
      rank => rank_has_reached(runners, packs, rank, meter, minute),
    )
  } by {
    pack = packs.list[squad.pack]
    prove every lane in 0..pack_size {
      if has_bit(squad.members, lane) {
        (squad.steps(pack, lane, minute * 60) < limit)
          == rank_has_reached(runners, packs, pack.ranks[lane], meter, minute)
      }
    } by {
      lane_has_plain_position(runners, packs, starts, squad, lane, meter, limit, minute)
    }
  }

  lanes_count_runners(
    run.lineup,
    packs,
    starts,
    rank => rank_has_reached(runners, packs, rank, meter, minute),
  )
  unfold run.passed(minute * 60, limit)
  count_by_source(
    packs.sources,
    rank => rank_has_reached(runners, packs, rank, meter, minute),
    source => source_has_reached(runners, source, meter, minute),
  )
  sources_have_reached(runners, runners.paces.size, meter, minute)
}

proof fn sources_have_reached(runners: Runners, done: Int, meter: Int, minute: Int) {
  require 0 <= done <= runners.paces.size
  claim range_list(0, done).count(source => source_has_reached(runners, source, meter, minute))
    == runners.paces[..done].count(
      pace => pace.position(runners.course, second_at(minute)) >= meter
    )
  decreases done

  if done > 0 { sources_have_reached(runners, done - 1, meter, minute) }
}

proof fn run_has_plain_positions(run: Run, runners: Runners, packs: Packs, starts: [Int]) {
  require has_ranked_paces(runners, packs, starts),
    run.lineup.is_of(packs, starts),
    identical(run.packs, packs.list)
  require run.cells.are_on(runners.course),
    run.lineup.is_sound(packs.list, start_line_of(packs.steps))
  claim is_run_of(run, runners)

  prove every squad in run.lineup.squads {
    squad.members.count_ones() == members_where(squad, packs.list, _ => true)
  } by {
    ones_are_lanes(squad.members)
  }

  lanes_count_runners(run.lineup, packs, starts, _ => true)
  prove every minute in 0..=last_minute {
    every meter in 0..=runners.course.length {
      every limit: F32 {
        if is_limit(runners.course, meter, limit) {
          run.passed(minute * 60, limit) == runners.reached(meter, minute)
        }
      }
    }
  } by {
    lanes_have_plain_positions(run, runners, packs, starts, meter, limit, minute)
  }
}

// Everyone is waiting up to the minute `first`, and has finished from `last` on.
spec fn runs_between(runners: Runners, first: Int, last: Int) -> Bool {
  opaque
  every minute in -1..=last_minute {
    every meter in 0..=runners.course.length {
      (minute > first or runners.reached(meter, minute) == 0)
        and (minute < last or runners.reached(meter, minute) == runners.paces.size)
    }
  }
}

proof fn race_lasts(run: Run, runners: Runners, first: Int, last: Int) {
  require is_run_of(run, runners), 0 <= first, 0 <= last
  require every pace in runners.paces { first * 60 <= pace.start }
  require every stay in run.lineup.stays { stay.to <= last }
  claim runs_between(runners, first, last)

  prove every minute in -1..=last_minute {
    every meter in 0..=runners.course.length {
      (minute > first or runners.reached(meter, minute) == 0)
        and (minute < last or runners.reached(meter, minute) == runners.paces.size)
    }
  } by {
    if minute >= last {
      finish_line = run.cells.limits[run.cells.ends.size - 1]
      all_have_finished(run, minute, finish_line)
      passed_is_reached(run, runners, runners.course.length, finish_line, minute)
    }
  }
}

spec fn has_ends(run: Run, fronts: [F32], rears: [F32], first: Int) -> Bool {
  fronts.size == rears.size
    and every index, front in fronts { run.has_ends((first + index) * 60, front, rears[index]) }
}

spec fn Sweeper.run(self, lineup: Lineup) -> Run {
  Run { cells: @cells, packs: @packs.list, lineup }
}

// The schedule's lanes and times are those of the runners on its roll.
spec fn Sweeper.has_schedule(self, race: Race, schedule: Schedule) -> Bool {
  runners = schedule.roll.runners
  identical(runners.course, @course)
    and runners.paces.size > 0
    and is_run_of(@run(schedule.lineup), runners)
    and @has_roll(schedule.roll, race, schedule.lineup)
    and 0 <= schedule.first <= schedule.last <= 2 * hundred_hours / 60
    and runs_between(runners, schedule.first, schedule.last)
    and schedule.last_start == runners.last_start()
    and schedule.last_start < hundred_hours
}

// The trail has the run's ends, until after everyone has finished.
spec fn Sweeper.has_trail(self, schedule: Schedule, trail: Trail) -> Bool {
  has_ends(@run(schedule.lineup), trail.fronts, trail.rears, schedule.first)
    and schedule.last < schedule.first + trail.fronts.size <= last_minute
}

proof fn ends_are_runners(
  run: Run,
  runners: Runners,
  fronts: [F32],
  rears: [F32],
  first: Int,
  meter: Int,
  limit: F32,
) {
  require is_run_of(run, runners),
    has_ends(run, fronts, rears, first),
    is_limit(runners.course, meter, limit)
  require 0 <= first, first + fronts.size <= last_minute
  claim every index, front in fronts {
    (front >= limit) == (runners.reached(meter, first + index) == 0)
      and (rears[index] >= limit) == (runners.reached(meter, first + index) < runners.paces.size)
  }
}

proof fn someone_is_last(runners: Runners, packs: Packs, starts: [Int], first: Int, last: Int) {
  require has_ranked_paces(runners, packs, starts), is_a_finish(last, packs, starts)
  require runs_between(runners, first, last), 0 <= last <= last_minute
  claim runners.last_finish_at(last)
}
