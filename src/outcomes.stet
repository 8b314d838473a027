// `compare`, which sums up what happens under each plan. sweep.stet follows the plans, and
// choice.stet picks the one to recommend.
import parallel
import ./choice { is_right_choice, is_within_margin, recommend, stay_or_change }
import ./crowding { Density }
import ./field { Field }
import ./figures {
  are_cutoff_outcomes, closure_keeps_road_clear, last_minute, promise_is_kept, runners_in,
}
import ./forecasts { Forecast }
import ./plain { plain_compare, plain_field }
import ./race { Race }
import ./roads { Closure, is_only_used_between }
import ./sweep { Findings, Sweeper, are_crowds, are_water_peaks, only_one_follows }
import ./times { Minute }

pub data StretchOutcome {
  peak_density: Density,
  peak_at: Minute,
  crowded_minutes: Int,
  excess: Int,
}

// The most runners to reach a water table in one minute, and when that minute ends.
pub data WaterPeak { runners: Int, at: Minute }

// How many runners a cut-off moves, and how many of those were promised the road.
pub data CutoffOutcome { at: Minute, moved: Int, promised: Int }

// The lists are in the order of the race's stretches, water tables, roads and cut-offs.
pub data Outcome {
  plan: Text,
  // The runners that there's no comfortable room for, added up over every stretch and minute.
  excess: Int,
  peak_density: Density,
  last_finish: Minute,
  stretches: List<StretchOutcome>,
  water_peaks: List<WaterPeak>,
  closures: List<Closure>,
  cutoffs: List<CutoffOutcome>,
  keeps_permits: Bool,
}

pub fn Outcome.moved(self) -> Int { @cutoffs.sum(cutoff => cutoff.moved) }

pub fn Outcome.keeps_time_limit(self) -> Bool { @cutoffs.all(cutoff => cutoff.promised == 0) }

// `recommended` is an index in `outcomes`, which are in the order of the race's plans.
pub data Comparison { outcomes: List<Outcome>, recommended: Int? }

pub fn compare(race: Race, take entries: List<Forecast>) -> Comparison {
  require race.is_laid_out()
  tested claim same as plain_compare

  // A plan that overruns a road's closure permit is never recommended.
  claim if succeeds and result.recommended is some(best) {
    result.outcomes[best].plan == race.plans[best].name
      and closures_fit_permits(race, result.outcomes[best])
  }

  claim if succeeds { is_right_choice(result.recommended, race, result.outcomes) }

  // The harm in staying: the recommended plan is never worse than another by more than the margin.
  claim if succeeds and result.recommended is some(best) {
    is_within_margin(result.outcomes[best], race, result.outcomes)
  }

  // With nothing announced, the usual choice stands, however it broke a tie.
  claim if succeeds and race.announced is none { result.recommended == recommend(result.outcomes) }

  // Each plan is reported under its own name, and is said to break a permit only if it does.
  claim if succeeds {
    result.outcomes.size == race.plans.size and every index, outcome in result.outcomes {
      outcome.plan == race.plans[index].name
        and outcome.keeps_permits == closures_fit_permits(race, outcome)
    }
  }

  // Only a plan that would start someone too late is refused.
  claim succeeds
    == every plan in race.plans { plan.starts_in_time(forecasts.times_of(old entries)) }

  // Each plan's figures are those of its runners' plain positions.
  claim if succeeds {
    result.outcomes.size == race.plans.size and every index, plan in race.plans {
      if plain_field(race, old entries, plan) returns field {
        result.outcomes[index].is_of(race, field)
      }
    }
  }

  // The harm that permits prevent: no runner is ever on a road that's open to traffic.
  claim if succeeds and result.recommended is some(best) {
    if plain_field(race, old entries, race.plans[best]) returns field {
      every road in race.roads {
        is_only_used_between(road, field, race.cutoffs, road.permit_from, road.permit_until)
      }
    }
  }

  // A recommended plan never moves a runner who was promised the road.
  claim if succeeds and result.recommended is some(best) {
    if plain_field(race, old entries, race.plans[best]) returns field {
      runners_in(field).keep_promised_road(race)
    }
  }

  spec listed = entries
  sweeper = Sweeper.new(race, entries)
  findings = follow_plans(sweeper, race)
  spec all_findings = findings
  var outcomes = List<Outcome>()
  for index, found in take findings {
    invariant outcomes.size == index and every done, outcome in outcomes {
      outcome.reports(race, race.plans[done].name, all_findings[done])
    }

    outcomes.push(sum_up(race, race.plans[index].name, found))
  }

  prove every index, plan in race.plans {
    if plain_field(race, listed, plan) returns field { outcomes[index].is_of(race, field) }
  } by {
    if plain_field(race, listed, plan) returns field {
      only_one_follows(runners_in(field), sweeper.runners(plan), plan, listed)
      promise_is_kept(runners_in(field), race, outcomes[index].cutoffs)
      prove every i, road in race.roads {
        is_only_used_between(
          road,
          field,
          race.cutoffs,
          outcomes[index].closures[i].closes,
          outcomes[index].closures[i].reopens,
        )
      } by {
        closure_keeps_road_clear(field, road, race.cutoffs, outcomes[index].closures[i])
      }
    }
  }

  Comparison { recommended: stay_or_change(race, outcomes), outcomes }
}

fn follow_plans(sweeper: Sweeper, race: Race) -> List<Findings> {
  proved require sweeper.is_for(race)
  claim succeeds
    == every plan in race.plans { plan.starts_in_time(forecasts.times_of(sweeper.entries)) }
  claim if succeeds {
    result.size == race.plans.size and every index, plan in race.plans {
      sweeper.runners(plan).follow(plan, sweeper.entries)
        and result[index].are_of(race, sweeper.runners(plan))
    }
  }

  parallel.map(race.plans, plan => {
    prove race.plans.has(plan)
    sweeper.follow(race, plan)
  })
}

fn sum_up(race: Race, plan: Str, take findings: Findings) -> Outcome {
  require findings.closures.size == race.roads.size
  claim result.reports(race, plan, old findings)

  Findings { last_finish, stretches, water_peaks, closures, cutoffs } = take findings
  Outcome {
    plan,
    excess: stretches.sum(stretch => stretch.excess),
    peak_density: stretches.map(stretch => stretch.peak_density).max() else 0,
    last_finish,
    stretches,
    water_peaks,
    cutoffs,
    keeps_permits: every i, road in race.roads { closures[i].is_permitted(road) },
    closures,
  }
}

// The figures are as figures.stet defines them, and no runner is on a road outside its closure.
spec fn Outcome.is_of(self, race: Race, field: Field) -> Bool {
  are_crowds(@stretches, race, runners_in(field), last_minute)
    and @sums_up_stretches()
    and runners_in(field).last_finish_at(Int(@last_finish))
    and are_water_peaks(@water_peaks, race.water_tables, runners_in(field), last_minute)
    and are_cutoff_outcomes(@cutoffs, race, runners_in(field))
    and runners_in(field).keep_promised_road(race)
      == (every cutoff in @cutoffs { cutoff.promised == 0 })
    and @closures.size == race.roads.size
    and every i, road in race.roads {
      runners_in(field).need(road, race.cutoffs, @closures[i])
        and is_only_used_between(
          road,
          field,
          race.cutoffs,
          @closures[i].closes,
          @closures[i].reopens,
        )
    }
}

spec fn Outcome.sums_up_stretches(self) -> Bool {
  @excess == @stretches.sum(stretch => stretch.excess)
    and (every stretch in @stretches { stretch.peak_density <= @peak_density })
    and (@peak_density == 0 or any stretch in @stretches { stretch.peak_density == @peak_density })
}

spec fn Outcome.reports(self, race: Race, plan: Str, findings: Findings) -> Bool {
  @plan == plan
    and @keeps_permits == closures_fit_permits(race, self)
    and @closures == findings.closures
    and @cutoffs == findings.cutoffs
    and @last_finish == findings.last_finish
    and @stretches == findings.stretches
    and @water_peaks == findings.water_peaks
    and @sums_up_stretches()
}

pub spec fn closures_fit_permits(race: Race, outcome: Outcome) -> Bool {
  outcome.closures.size == race.roads.size and every i, road in race.roads {
    outcome.closures[i].closes >= road.permit_from
      and outcome.closures[i].reopens <= road.permit_until
  }
}
