// Which plan to recommend, once each one's outcome is known.
import ./outcomes { Outcome }
import ./race { Race }

// Returns an index in `outcomes`, which are in the order of the race's plans.
pub fn stay_or_change(race: Race, outcomes: [Outcome]) -> Int? {
  require outcomes.size == race.plans.size
  claim is_right_choice(result, race, outcomes)
  claim result == recommend(outcomes) or result == race.announced_plan()

  best = try recommend(outcomes)
  announced = race.announced_plan() else return best
  if is_ruled_out(outcomes[announced]) { return best }

  saving = outcomes[announced].excess - outcomes[best].excess
  if saving > race.change_margin { best } else { announced }
}

// The plan to recommend when nothing has been announced.
pub fn recommend(outcomes: [Outcome]) -> Int? {
  claim is_best_permitted(result, outcomes)

  var best: Int? = none
  for index, outcome in outcomes {
    if is_ruled_out(outcome) { continue }
    if best is not some(leader) or is_better(outcome, outcomes[leader]) { best = index }
  }

  best
}

fn is_better(outcome: Outcome, other: Outcome) -> Bool {
  (outcome.excess, outcome.moved(), outcome.peak_density, outcome.last_finish)
    < (other.excess, other.moved(), other.peak_density, other.last_finish)
}

fn is_ruled_out(outcome: Outcome) -> Bool {
  not (outcome.keeps_permits and outcome.keeps_time_limit())
}

// The announced plan stays, unless it's ruled out, or a plan that isn't saves more than the margin.
pub spec fn is_right_choice(choice: Int?, race: Race, outcomes: [Outcome]) -> Bool {
  announced = race.announced_plan() else return is_best_permitted(choice, outcomes)
  stays = announced < outcomes.size and is_within_margin(outcomes[announced], race, outcomes)
  if stays { choice == announced } else { is_best_permitted(choice, outcomes) }
}

// Whether the plan isn't ruled out, and scores at most the margin above any other that isn't.
pub spec fn is_within_margin(outcome: Outcome, race: Race, outcomes: [Outcome]) -> Bool {
  is_allowed(outcome) and every other in outcomes {
    not is_allowed(other) or outcome.excess <= other.excess + race.change_margin
  }
}

// The choice is the least crowded plan that isn't ruled out, and is none only if they all are.
spec fn is_best_permitted(choice: Int?, outcomes: [Outcome]) -> Bool {
  best = choice else return every outcome in outcomes { not is_allowed(outcome) }
  0 <= best < outcomes.size and is_allowed(outcomes[best]) and every other in outcomes {
    not is_allowed(other) or outcomes[best].excess <= other.excess
  }
}

spec fn is_allowed(outcome: Outcome) -> Bool {
  outcome.keeps_permits and every cutoff in outcome.cutoffs { cutoff.promised == 0 }
}
