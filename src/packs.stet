// The field in packs of 64 runners, who stay near each other for the whole race.
import ./course { Course }
import ./forecasts { Forecast }
import ./pace { Pace }

pub const pack_size = 64

pub type Lanes = [F32; pack_size]

// What no plan changes about the runners. The last pack repeats a runner to fill its spare lanes.
pub data Pack {
  final_rates: Lanes = [0.0; pack_size],
  tirings: Lanes = [0.0; pack_size],
  // A bit for each lane that isn't spare.
  filled: u64,
  first_rank: i32,
  last_rank: i32,
  least_seconds: i32 = 0,
  most_seconds: i32 = 0,
  least_tiring: F32 = F32.infinity(),
  most_tiring: F32 = 0.0,
  most_final_rate: F32 = 0.0,
  // For this many seconds after a runner finishes, the formula leaves them no steps to run. Later
  // it may turn back up.
  grace: F32 = F32.infinity(),
  seconds: Lanes = [0.0; pack_size],
  ranks: [i32; pack_size] = [0; pack_size],
}

pub type Packs {
  pub readonly list: List<Pack>,
  // Each runner's expected time, by rank.
  pub readonly seconds: List<i32>,
}

pub fn Packs.new(course: Course, field: [Forecast]) -> Packs {
  var sorted = copy field
  sorted.sort_by_int(runner => runner.seconds())
  order = running_order(sorted)
  Packs {
    list: order.chunks(pack_size).map(ranks => pack_of(course, sorted, ranks)),
    seconds: sorted.map(runner => i32(runner.seconds())),
  }
}

// These two were found by measuring, and only affect the speed.
const typical_runners_per_minute = 900
const drift_divisor = 2200

// Returns the ranks, in an order that keeps each pack short on the road.
fn running_order(sorted: [Forecast]) -> List<i32> {
  // About when each runner passes the average meter of the course. More fade means a quicker
  // opening, and so an earlier time.
  times = List.filled_by(sorted.size, rank => {
    (seconds, fade) = (sorted[rank].seconds(), sorted[rank].fade())
    queueing = rank * 60 / typical_runners_per_minute
    i32(queueing + seconds * (200 - fade * 4 / 3) / (400 - 2 * fade))
  })

  var order = List.filled_by(sorted.size, rank => i32(rank))
  order.sort_by_int(rank => times[rank])

  // Runners with the same time still drift apart if their fades differ. So take a band of packs at
  // a time, as deep as the drift that's left once it's been divided by fade.
  var from = 0
  while from < order.size {
    var to = from, least = 99, most = 0
    while to < order.size {
      end = min(to + pack_size, order.size)
      for rank in order[to..end] {
        (least, most) = (min(least, sorted[rank].fade()), max(most, sorted[rank].fade()))
      }

      to = end
      depth = times[order[to - 1]] - times[order[from]]
      drift = (most - least) * sorted[order[from]].seconds() / drift_divisor
      if depth * (to - from) >= drift * pack_size { break }
    }

    order[from..to].sort_by_int(rank => sorted[rank].fade())
    from = to
  }

  order
}

fn pack_of(course: Course, sorted: [Forecast], ranks: [i32]) -> Pack {
  var pack = Pack {
    filled: u64.max_value() >> (pack_size - ranks.size),
    first_rank: ranks.min() else panic("a pack isn't empty"),
    last_rank: ranks.max() else panic("a pack isn't empty"),
  }

  for lane in 0..pack_size {
    rank = ranks[min(lane, ranks.size - 1)]
    pace = Pace.new(course, sorted[rank].unnamed_runner(), 0)
    pack.final_rates[lane] = pace.final_rate
    pack.tirings[lane] = pace.tiring
    pack.seconds[lane] = F32(pace.finish)
    pack.ranks[lane] = rank
    pack.least_tiring = min(pack.least_tiring, pace.tiring)
    pack.most_tiring = max(pack.most_tiring, pace.tiring)
    pack.most_final_rate = max(pack.most_final_rate, pace.final_rate)
    pack.grace = min(pack.grace, 0.9 * pace.final_rate / pace.tiring)
  }

  pack.least_seconds = i32(sorted[pack.first_rank].seconds())
  pack.most_seconds = i32(sorted[pack.last_rank].seconds())
  pack
}
