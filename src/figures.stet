// What a comparison's figures mean, in terms of each runner's plain position.
//
// Nothing here runs. `compare` is proved to report what these say.
import ./course { Course }
import ./crowding { ComfortLimit, Stretch }
import ./cutoffs { Cutoff }
import ./field { Field }
import ./forecasts { Forecast }
import ./formula { final_rate_of, tiring_of }
import ./outcomes { CutoffOutcome, StretchOutcome, WaterPeak }
import ./pace { Pace, never_moves_backward }
import ./race { Race, Road }
import ./roads { Closure, is_only_used_between }
import ./times { Second, hundred_hours }
import ./waves { Plan }

// No runner finishes as late as this minute.
pub const last_minute = 12_100

// A field under one plan, with equal times in order of bib.
pub spec data Runners { course: Course, paces: List<Pace> }

pub spec fn runners_in(field: Field) -> Runners {
  Runners {
    course: field.course,
    paces: range_list(0, field.size()).map(runner => field.pace(runner)),
  }
}

// These are the paces that `Field.new` would have for the plan's start times.
pub spec fn Runners.follow(self, plan: Plan, entries: [Forecast]) -> Bool {
  opaque
  @paces.size == entries.size and every runner, pace in @paces {
    pace.start == plan.start_of(forecasts.times_of(entries), runner)
      and pace.finish == pace.start + entries[runner].seconds()
      and identical(
        pace.final_rate,
        final_rate_of(@course.steps, entries[runner].seconds(), entries[runner].fade()),
      )
      and identical(
        pace.tiring,
        tiring_of(@course.steps, entries[runner].seconds(), entries[runner].fade()),
      )
  }
}

// Everyone is waiting at the first Second, and has finished by the last.
pub spec fn second_at(minute: Int) -> Second { i32(max(0, min(minute * 60, 1_000_000))) }

// How many runners are at `meter` or beyond it, as a minute begins.
pub spec fn Runners.reached(self, meter: Int, minute: Int) -> Int {
  opaque

  claim 0 <= result <= @paces.size

  @paces.count(pace => pace.position(@course, second_at(minute)) >= meter)
}

pub spec fn Runners.in_block(self, stretch: Stretch, block: Int, minute: Int) -> Int {
  opaque

  claim result >= 0

  @paces.count(
    pace => stretch.edge(block)
      <= pace.position(@course, second_at(minute))
      < stretch.edge(block + 1)
  )
}

// In hundredths of a square meter.
pub spec fn area_of(stretch: Stretch, block: Int) -> Int {
  opaque
  (stretch.edge(block + 1) - stretch.edge(block)) * stretch.width.units
}

// In hundredths of a runner per square meter, rounded up.
pub spec fn density_of(runners: Int, area: Int) -> Int {
  opaque

  claim if runners == 0 { result == 0 }

  if area > 0 { (runners * 10_000).ceil_div(area) } else { 0 }
}

pub spec fn Runners.density(self, stretch: Stretch, block: Int, minute: Int) -> Int {
  density_of(@in_block(stretch, block, minute), area_of(stretch, block))
}

pub spec fn room_in(stretch: Stretch, block: Int, limit: ComfortLimit) -> Int {
  opaque
  max(area_of(stretch, block), 0) * limit.units / 10_000
}

// The runners that the stretch's first `blocks` blocks have no comfortable room for.
pub spec fn Runners.excess(
  self,
  stretch: Stretch,
  limit: ComfortLimit,
  blocks: Int,
  minute: Int,
) -> Int {
  opaque

  claim result >= 0 and (blocks > 0 or result == 0)

  if blocks <= 0 { return 0 }
  @excess(stretch, limit, blocks - 1, minute)
    + max(@in_block(stretch, blocks - 1, minute) - room_in(stretch, blocks - 1, limit), 0)
}

// These are the stretch's figures for the minutes before `until`.
pub spec fn Runners.crowd(
  self,
  stretch: Stretch,
  limit: ComfortLimit,
  outcome: StretchOutcome,
  until: Int,
) -> Bool {
  opaque
  outcome.excess
      == range_list(0, until).sum(minute => @excess(stretch, limit, stretch.blocks(), minute))
    and outcome.crowded_minutes
      == range_list(0, until).count(minute => @excess(stretch, limit, stretch.blocks(), minute) > 0)
    and @peak_at(stretch, outcome.peak_density.units, Int(outcome.peak_at), until)
}

// No block is ever denser than `peak`. Unless that's zero, one first reaches it at the minute `at`.
pub spec fn Runners.peak_at(self, stretch: Stretch, peak: Int, at: Int, until: Int) -> Bool {
  opaque
  peak >= 0
    and (peak == 0
      or 0 <= at < until
        and any block in 0..stretch.blocks() { @density(stretch, block, at) == peak })
    and every minute in 0..until {
      every block in 0..stretch.blocks() {
        @density(stretch, block, minute) <= if peak > 0 and minute < at { peak - 1 } else { peak }
      }
    }
}

// The runners who reach `meter` in the minute that ends at `minute`.
pub spec fn Runners.demand(self, meter: Int, minute: Int) -> Int {
  @reached(meter, minute) - @reached(meter, minute - 1)
}

pub spec fn Runners.drink(self, meter: Int, peak: WaterPeak, until: Int) -> Bool {
  opaque
  peak.runners >= 0
    and (peak.runners == 0
      or 0 <= Int(peak.at) < until and @demand(meter, Int(peak.at)) == peak.runners)
    and every minute in 0..until {
      @demand(meter, minute)
        <= if peak.runners > 0 and minute < Int(peak.at) { peak.runners - 1 } else { peak.runners }
    }
}

pub spec fn Runners.finish_by(self, minute: Int) -> Bool {
  @reached(@course.length, minute) == @paces.size
}

pub spec fn Runners.last_finish_at(self, minute: Int) -> Bool {
  @finish_by(minute) and not @finish_by(minute - 1)
}

pub spec fn Runners.last_start(self) -> Int { latest_start(@paces) }

spec fn latest_start(paces: [Pace]) -> Int {
  claim every pace in paces { pace.start <= result }
  claim result >= 0 and (paces.size == 0 or any pace in paces { pace.start == result })

  last = paces.last() else return 0
  max(latest_start(paces[..paces.size - 1]), Int(last.start))
}

pub spec fn Runners.minute_of(self, cutoff: Cutoff) -> Int {
  opaque
  if cutoff.time is some(time) { return Int(time) }
  (@last_start() + 59) / 60 + (cutoff.after_last_start?.minutes else 0)
}

pub spec fn Runners.is_short_of(self, runner: Int, meter: Int, minute: Int) -> Bool {
  opaque

  claim if result { 0 <= runner < @paces.size }

  0 <= runner < @paces.size and @paces[runner].position(@course, second_at(minute)) < meter
}

pub spec fn Runners.misses(self, runner: Int, cutoff: Cutoff) -> Bool {
  @is_short_of(runner, cutoff.at, @minute_of(cutoff))
}

// Whether a runner has been moved at `minute` or before it.
pub spec fn Runners.is_moved(self, runner: Int, cutoffs: [Cutoff], minute: Int) -> Bool {
  opaque
  any cutoff in cutoffs { @minute_of(cutoff) <= minute and @misses(runner, cutoff) }
}

// Whether a runner misses a cut-off before `minute`, or one at it that's listed before `index`.
pub spec fn Runners.is_moved_before(
  self,
  runner: Int,
  cutoffs: [Cutoff],
  minute: Int,
  index: Int,
) -> Bool {
  opaque
  any other, cutoff in cutoffs {
    comes_before(@minute_of(cutoff), other, minute, index) and @misses(runner, cutoff)
  }
}

pub spec fn comes_before(minute: Int, index: Int, other_minute: Int, other_index: Int) -> Bool {
  minute < other_minute or minute == other_minute and index < other_index
}

// A runner is moved by the earliest cut-off that they miss, or in a tie the first listed.
pub spec fn Runners.is_moved_by(self, runner: Int, cutoffs: [Cutoff], index: Int) -> Bool {
  opaque
  0 <= index < cutoffs.size
    and @misses(runner, cutoffs[index])
    and not @is_moved_before(runner, cutoffs, @minute_of(cutoffs[index]), index)
}

pub spec fn Runners.is_promised(self, runner: Int, race: Race) -> Bool {
  opaque
  0 <= runner < @paces.size
    and race.time_limit is some(limit)
    and @paces[runner].finish - @paces[runner].start <= limit.seconds
}

pub spec fn Runners.are_cut_off(self, race: Race, index: Int, outcome: CutoffOutcome) -> Bool {
  opaque
  everyone = range_list(0, @paces.size)
  0 <= index < race.cutoffs.size
    and Int(outcome.at) == @minute_of(race.cutoffs[index])
    and outcome.moved == everyone.count(runner => @is_moved_by(runner, race.cutoffs, index))
    and outcome.promised == everyone.count(
      runner => @is_moved_by(runner, race.cutoffs, index) and @is_promised(runner, race)
    )
}

pub spec fn are_cutoff_outcomes(outcomes: [CutoffOutcome], race: Race, runners: Runners) -> Bool {
  outcomes.size == race.cutoffs.size
    and every index, outcome in outcomes { runners.are_cut_off(race, index, outcome) }
}

// Everyone who was promised the road has reached each cut-off by its minute.
pub spec fn Runners.keep_promised_road(self, race: Race) -> Bool {
  opaque
  every runner in 0..@paces.size {
    every cutoff in race.cutoffs { not (@is_promised(runner, race) and @misses(runner, cutoff)) }
  }
}

// A runner who misses any cut-off has an earliest one, which would have counted them.
pub proof fn promise_is_kept(runners: Runners, race: Race, outcomes: [CutoffOutcome]) {
  require are_cutoff_outcomes(outcomes, race, runners)
  claim runners.keep_promised_road(race) == every outcome in outcomes { outcome.promised == 0 }

  cutoffs = race.cutoffs
  prove every index, outcome in outcomes {
    (outcome.promised == 0) == every runner in 0..runners.paces.size {
      not (runners.is_moved_by(runner, cutoffs, index) and runners.is_promised(runner, race))
    }
  }

  prove every runner in 0..runners.paces.size {
    every cutoff in cutoffs {
      if runners.misses(runner, cutoff) {
        0 <= runners.first_missed(runner, cutoffs) < cutoffs.size
          and runners.is_moved_by(runner, cutoffs, runners.first_missed(runner, cutoffs))
      }
    }
  }
}

// The index of the earliest cut-off that a runner misses, or -1.
spec fn Runners.first_missed(self, runner: Int, cutoffs: [Cutoff]) -> Int {
  claim result == -1 or 0 <= result < cutoffs.size and @misses(runner, cutoffs[result])
  claim every other, cutoff in cutoffs {
    if @misses(runner, cutoff) {
      0 <= result < cutoffs.size
        and not comes_before(@minute_of(cutoff), other, @minute_of(cutoffs[result]), result)
    }
  }

  last = cutoffs.last() else return -1
  earlier = @first_missed(runner, cutoffs[..cutoffs.size - 1])
  is_first = earlier == -1 or @minute_of(last) < @minute_of(cutoffs[earlier])
  if @misses(runner, last) and is_first { cutoffs.size - 1 } else { earlier }
}

// Whether anyone who hasn't been moved is still short of `meter`.
pub spec fn Runners.are_awaited(self, meter: Int, cutoffs: [Cutoff], minute: Int) -> Bool {
  opaque
  any runner in 0..@paces.size {
    @is_short_of(runner, meter, minute) and not @is_moved(runner, cutoffs, minute)
  }
}

pub spec fn Runners.have_cleared(self, road: Road, cutoffs: [Cutoff], minute: Int) -> Bool {
  if road.sidewalk {
    not @are_awaited(road.to, cutoffs, minute)
  } else {
    @reached(road.to, minute) == @paces.size
  }
}

// A road closes at the last whole minute before anyone reaches it, and its cleanup begins at the
// first from then on when everyone has cleared it.
pub spec fn Runners.need(self, road: Road, cutoffs: [Cutoff], closure: Closure) -> Bool {
  cleared = Int(closure.reopens) - road.cleanup_minutes
  @reached(road.from, Int(closure.closes)) == 0
    and @reached(road.from, Int(closure.closes) + 1) > 0
    and cleared >= Int(closure.closes)
    and @have_cleared(road, cutoffs, cleared)
    and (not @have_cleared(road, cutoffs, cleared - 1)
      or road.sidewalk and cleared == Int(closure.closes))
}

pub proof fn each_has_cleared(runners: Runners, road: Road, cutoffs: [Cutoff], minute: Int) {
  claim runners.have_cleared(road, cutoffs, minute) == every runner, pace in runners.paces {
    pace.position(runners.course, second_at(minute)) >= road.to
      or road.sidewalk and runners.is_moved(runner, cutoffs, minute)
  }

  claim if runners.reached(road.to, minute) == runners.paces.size {
    runners.have_cleared(road, cutoffs, minute)
  }
}

pub proof fn road_stays_clear(
  runners: Runners,
  road: Road,
  cutoffs: [Cutoff],
  earlier: Int,
  later: Int,
) {
  require earlier <= later, runners.have_cleared(road, cutoffs, earlier)
  claim runners.have_cleared(road, cutoffs, later)

  prove every runner, pace in runners.paces {
    pace.position(runners.course, second_at(later)) >= road.to
      or road.sidewalk and runners.is_moved(runner, cutoffs, later)
  } by {
    never_moves_backward(pace, runners.course, second_at(earlier), second_at(later))
  }
}

// Nobody moves backward, so such a closure covers the seconds between the minutes too.
pub proof fn closure_keeps_road_clear(
  field: Field,
  road: Road,
  cutoffs: [Cutoff],
  closure: Closure,
) {
  require runners_in(field).need(road, cutoffs, closure)
  claim is_only_used_between(road, field, cutoffs, closure.closes, closure.reopens)

  (closes, cleared) = (Int(closure.closes), Int(closure.reopens) - road.cleanup_minutes)
  runners = runners_in(field)
  unfold runners.reached(road.from, closes)
  each_has_cleared(runners, road, cutoffs, cleared)
  prove every runner in 0..field.size() {
    every now: Second {
      (now > closes * 60 or field.position(runner, now) < road.from)
        and (now < cleared * 60
          or field.position(runner, now) >= road.to
          or road.sidewalk and runners.is_moved(runner, cutoffs, now / 60))
    }
  } by {
    pace = runners.paces[runner]
    prove identical(pace, field.pace(runner))
    prove pace.position(field.course, second_at(closes)) < road.from
    if now <= closes * 60 {
      never_moves_backward(pace, field.course, now, second_at(closes))
    }

    if now >= cleared * 60 {
      never_moves_backward(pace, field.course, second_at(cleared), now)
    }
  }
}
