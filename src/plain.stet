// The plain version of `compare`, which follows each plan's Timeline.
//
// No command runs anything here. It's what the claims and the tests hold `compare` to, so keep it
// apart from that code, however alike they look.
import ./choice { is_right_choice, recommend }
import ./course { Course }
import ./cutoffs { Cutoff, Move, are_moves, find_moves }
import ./field { Field }
import ./figures { runners_in, second_at }
import ./forecasts { Forecast }
import ./outcomes {
  Comparison, CutoffOutcome, Outcome, StretchOutcome, WaterPeak, closures_fit_permits,
}
import ./pace { never_moves_backward }
import ./race { Race, Road }
import ./roads { Closure, is_only_used_between }
import ./timeline { Timeline }
import ./times { Minute, Second }
import ./waves { Plan }

// The field that `positions` places under a plan.
pub fn plain_field(race: Race, entries: [Forecast], plan: Plan) -> Field {
  claim if succeeds { runners_in(result).follow(plan, entries) }
  claim if succeeds { Course.new(race.length, race.hills) returns _ }
  claim if succeeds and Course.new(race.length, race.hills) returns course {
    identical(result.course, course)
  }

  runners = entries.map(entry => entry.unnamed_runner())
  Field.new(Course.new(race.length, race.hills), runners, plan.start_times(runners))
}

pub fn plain_compare(race: Race, take entries: List<Forecast>) -> Comparison {
  require race.is_laid_out()

  // A plan that overruns a road's closure permit is never recommended.
  claim if succeeds and result.recommended is some(best) {
    result.outcomes[best].plan == race.plans[best].name
      and closures_fit_permits(race, result.outcomes[best])
  }

  claim if succeeds { is_right_choice(result.recommended, race, result.outcomes) }

  course = Course.new(race.length, race.hills)
  runners = entries.map(entry => entry.unnamed_runner())
  var outcomes = List<Outcome>()
  for index, plan in race.plans {
    invariant outcomes.size == index and every done, outcome in outcomes {
      outcome.plan == race.plans[done].name
        and outcome.keeps_permits == closures_fit_permits(race, outcome)
    }

    field = Field.new(course, runners, plan.start_times(runners))
    outcomes.push(plain_outcome(race, plan.name, Timeline.new(race, field)))
  }

  Comparison { recommended: plain_stay_or_change(race, outcomes), outcomes }
}

fn plain_stay_or_change(race: Race, outcomes: [Outcome]) -> Int? {
  require outcomes.size == race.plans.size

  usual = try recommend(outcomes)
  announced = race.announced_plan() else return usual
  is_ruled_out = not outcomes[announced].keeps_permits or not outcomes[announced].keeps_time_limit()
  saves_enough = i128(outcomes[usual].excess) + race.change_margin < outcomes[announced].excess
  if is_ruled_out or saves_enough { usual } else { announced }
}

fn plain_outcome(race: Race, plan: Str, timeline: Timeline) -> Outcome {
  claim result.plan == plan
  claim result.keeps_permits == closures_fit_permits(race, result)

  // The harm that permits prevent: no runner is ever on a road that's open to traffic.
  claim if result.keeps_permits {
    every road in race.roads {
      is_only_used_between(road, timeline.field, race.cutoffs, road.permit_from, road.permit_until)
    }
  }

  stretches = List.filled_by(race.stretches.size, stretch => plain_stretch(timeline, stretch))
  moves = find_moves(race.cutoffs, timeline.field)
  cutoffs: ProofOnly<List<Cutoff>> = proof_only(race.cutoffs)
  closures = race.roads.map(road => plain_closure(road, timeline, moves, cutoffs))
  Outcome {
    plan,
    excess: stretches.sum(stretch => stretch.excess),
    peak_density: stretches.map(stretch => stretch.peak_density).max() else 0,
    last_finish: timeline.snapshots[timeline.snapshots.size - 1].minute,
    stretches,
    water_peaks: List.filled_by(race.water_tables.size, table => plain_water_peak(timeline, table)),
    cutoffs: plain_cutoffs(race, timeline.field, moves),
    keeps_permits: every i, road in race.roads { closures[i].is_permitted(road) },
    closures,
  }
}

fn plain_stretch(timeline: Timeline, stretch: Int) -> StretchOutcome {
  crowds = timeline.snapshots.map(snapshot => snapshot.crowds[stretch])
  peak = crowds.find_max_by(crowd => crowd.density) else panic("a timeline isn't empty")
  StretchOutcome {
    peak_density: crowds[peak].density,
    peak_at: timeline.snapshots[peak].minute,
    crowded_minutes: crowds.count(crowd => crowd.excess > 0),
    excess: crowds.sum(crowd => crowd.excess),
  }
}

fn plain_water_peak(timeline: Timeline, table: Int) -> WaterPeak {
  demands = List.filled_by(timeline.snapshots.size, index => timeline.water_demand(index, table))
  peak = demands.find_max_by(demand => demand) else panic("a timeline isn't empty")
  WaterPeak { runners: demands[peak], at: timeline.snapshots[peak].minute }
}

fn plain_cutoffs(race: Race, field: Field, moves: [Move?]) -> List<CutoffOutcome> {
  var outcomes = race.cutoffs.map(cutoff => CutoffOutcome {
    at: cutoff.minute(field.last_start()),
    moved: 0,
    promised: 0,
  })

  for runner, found in moves {
    move = found else continue
    pace = field.pace(runner)
    outcomes[move.cutoff].moved += 1
    if race.promises_road(pace.finish - pace.start) { outcomes[move.cutoff].promised += 1 }
  }

  outcomes
}

// A gap between two waves doesn't reopen the road, since the rear includes those who are waiting.
fn plain_closure(
  road: Road,
  timeline: Timeline,
  moves: [Move?],
  cutoffs: ProofOnly<List<Cutoff>>,
) -> Closure {
  proved require are_moves(moves, runners_in(timeline.field), cutoffs)
  claim is_only_used_between(road, timeline.field, cutoffs, result.closes, result.reopens)

  unreached = timeline.snapshots.last_where(snapshot => snapshot.extent.front < road.from)
    else panic("everyone is waiting in the first snapshot")
  cleared = timeline.snapshots.first_where(snapshot => {
    snapshot.extent.rear >= road.to
      or road.sidewalk
        and snapshot.minute >= unreached.minute
        and are_past_or_moved(timeline.field, moves, road.to, snapshot.minute)
  }) else panic("everyone has finished in the last snapshot")

  spec field = timeline.field
  prove every runner in 0..field.size() {
    every now: Second {
      if now >= Int(cleared.minute) * 60 and field.position(runner, now) < road.to {
        road.sidewalk and runners_in(field).is_moved(runner, cutoffs, now / 60)
      }
    }
  } by {
    never_moves_backward(field.pace(runner), field.course, second_at(Int(cleared.minute)), now)
    prove moves[runner] is some(move) and move.minute <= cleared.minute
  }

  Closure { closes: unreached.minute, reopens: cleared.minute + Minute(road.cleanup_minutes) }
}

fn are_past_or_moved(field: Field, moves: [Move?], meter: Int, minute: Minute) -> Bool {
  every runner in 0..field.size() {
    moves[runner] is some(move) and move.minute <= minute
      or field.pace(runner).position(field.course, minute.first_second()) >= meter
  }
}
