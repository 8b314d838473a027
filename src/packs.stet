// The field in packs of 64 runners, who stay near each other for the whole race.
import cpu/simd512
import ./forecasts { Forecast }
import ./radix
import ./waves { is_ascending }

pub const pack_size = 64

pub type Lanes = [F32; pack_size]

// What no plan changes about the runners. The last pack repeats a runner to fill its spare lanes.
pub data Pack {
  final_rates: Lanes = [0.0; pack_size],
  tirings: Lanes = [0.0; pack_size],
  // A bit for each lane that isn't spare.
  filled: u64,
  first_rank: i32,
  last_rank: i32,
  least_seconds: i32 = 0,
  most_seconds: i32 = 0,
  least_tiring: F32 = F32.infinity(),
  most_tiring: F32 = 0.0,
  most_final_rate: F32 = 0.0,
  // For this many seconds after a runner finishes, the formula leaves them no steps to run. Later
  // it may turn back up.
  grace: F32 = F32.infinity(),
  ranks: [i32; pack_size] = [0; pack_size],
}

pub type Packs {
  pub readonly list: List<Pack>,
  // The runners by rank, which is fastest first.
  pub readonly field: List<Forecast>,
  // Each rank's place in the entry list.
  pub readonly entries: ProofOnly<List<Int>>,
}
  claim is_ascending(forecasts.times_of(@field))

// `steps` is the effort of the whole course.
pub fn Packs.new(steps: F64, take field: List<Forecast>) -> Packs {
  entries = radix.sort(edit field, runner => runner.seconds())
  order = running_order(field)
  list = List.filled_by(order.size.ceil_div(pack_size), index => {
    pack_of(steps, field, order.chunk_up_to(index, pack_size))
  })

  Packs { list, field, entries }
}

// These two were found by measuring, and only affect the speed.
const typical_runners_per_minute = 900
const drift_divisor = 2200

// Returns the ranks, in an order that keeps each pack short on the road.
fn running_order(sorted: [Forecast]) -> List<i32> {
  // About when each runner passes the average meter of the course. More fade means a quicker
  // opening, and so an earlier time.
  times = List.filled_by(sorted.size, rank => {
    (seconds, fade) = (sorted[rank].seconds(), sorted[rank].fade())
    queueing = rank * 60 / typical_runners_per_minute
    i32(queueing + seconds * (200 - fade * 4 / 3) / (400 - 2 * fade))
  })

  var order = List.filled_by(sorted.size, rank => i32(rank))
  _ = radix.sort(edit order, rank => times[rank])

  // Runners with the same time still drift apart if their fades differ. So take a band of packs at
  // a time, as deep as the drift that's left once it's been divided by fade.
  var from = 0
  while from < order.size {
    var to = from, least = 99, most = 0
    while to < order.size {
      end = min(to + pack_size, order.size)
      for rank in order[to..end] {
        (least, most) = (min(least, sorted[rank].fade()), max(most, sorted[rank].fade()))
      }

      to = end
      depth = times[order[to - 1]] - times[order[from]]
      drift = (most - least) * sorted[order[from]].seconds() / drift_divisor
      if depth * (to - from) >= drift * pack_size { break }
    }

    order[from..to].sort_by_int(rank => sorted[rank].fade())
    from = to
  }

  order
}

simd fn pack_of(steps: F64, sorted: [Forecast], ranks: [i32]) -> Pack {
  simd512.enable()
  first_rank = ranks.min() else panic("a pack isn't empty")
  last_rank = ranks.max() else panic("a pack isn't empty")
  var pack = Pack {
    filled: u64.max_value() >> (pack_size - ranks.size),
    first_rank,
    last_rank,
    least_seconds: i32(sorted[first_rank].seconds()),
    most_seconds: i32(sorted[last_rank].seconds()),
  }

  var times: Lanes = [0.0; pack_size], fades: Lanes = [0.0; pack_size]
  for lane in 0..pack_size {
    rank = ranks[min(lane, ranks.size - 1)]
    pack.ranks[lane] = rank
    (times[lane], fades[lane]) = (F32(sorted[rank].seconds()), F32(sorted[rank].fade()))
  }

  // These have to round exactly as in `Pace.new`.
  for lane in 0..pack_size {
    (seconds, fade) = (F64(times[lane]), F64(fades[lane]))
    mean_rate = steps / seconds
    swing = mean_rate * fade / (200.0 - fade)
    pack.final_rates[lane] = F32(mean_rate - swing)
    pack.tirings[lane] = F32(swing / seconds)
  }

  for tiring in pack.tirings { pack.least_tiring = min(pack.least_tiring, tiring) }
  for tiring in pack.tirings { pack.most_tiring = max(pack.most_tiring, tiring) }
  for rate in pack.final_rates { pack.most_final_rate = max(pack.most_final_rate, rate) }
  for lane in 0..pack_size {
    pack.grace = min(pack.grace, 0.9 * pack.final_rates[lane] / pack.tirings[lane])
  }

  pack
}
