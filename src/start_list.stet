// Who starts ahead of whom, and the field that `timeline` and `positions` place.
//
// A runner's rank is their place in the whole field, fastest first and with equal times in order of
// bib. Each wave crosses the start line in order of rank. `compare` reaches the same ranks in two
// steps: forecasts.stet puts the runners in order of bib, and packs.stet sorts them by time.
import ./bibs { is_before, order_of }
import ./course { Course }
import ./field { Field }
import ./race { Race }
import ./runners { Runner }
import ./waves { Plan }

// The entry list under one plan.
pub data StartList {
  // The runners as they're listed, and the rank of each.
  listed: [Runner],
  ranks: List<Int>,
  // Their paces, by rank. A timeline is about twice as quick in this order, since neighbors in it
  // are near each other on the course. That suits both the cache and the branch predictor.
  field: Field,
} where ranks.size == listed.size and field.size() == listed.size

pub fn StartList.new(race: Race, plan: Plan, listed: [Runner]) -> StartList {
  order = ranking(listed)
  ranked = order.map(index => listed[index])
  starts = plan.start_times(ranked)
  var ranks = List.filled(listed.size, 0)
  for rank, index in order { ranks[index] = rank }
  StartList { listed, ranks, field: Field.new(Course.new(race.length, race.hills), ranked, starts) }
}

// Returns the runners' indexes in order of rank, which decides who starts first.
fn ranking(runners: [Runner]) -> List<Int> {
  claim result.size == runners.size and every index in 0..runners.size { result.has(index) }
  claim every j in 0..result.size {
    every i in 0..j { is_ahead_of(runners[result[i]], runners[result[j]]) }
  }

  var order = bib_order(runners)
  order.sort_by_int(index => runners[index].finish.seconds)
  order
}

spec fn is_ahead_of(runner: Runner, other: Runner) -> Bool {
  runner.finish.seconds < other.finish.seconds
    or runner.finish.seconds == other.finish.seconds
      and is_before(runner.bib.bytes, other.bib.bytes)
}

// Returns the runners' indexes, in order of bib.
pub fn bib_order(runners: [Runner]) -> List<Int> {
  order_of(runners.map(runner => runner.bib.bytes))
    else panic("a blank or repeated bib was refused")
}
