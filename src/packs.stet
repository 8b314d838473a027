// The field in packs of 64 runners, who stay near each other for the whole race.
part proofs/packs

import cpu/simd512
import ./course { is_effort }
import ./forecasts { Forecast }
import ./formula { are_rates, final_rate_of, rates_cross_the_line, steps_with, tiring_of }
import ./radix
import ./waves { is_ascending }

pub const pack_size = 64

pub type Lanes = [F32; pack_size]

// What no plan changes about the runners. The last pack repeats a runner to fill its spare lanes.
pub data Pack {
  final_rates: Lanes = [0.0; pack_size],
  tirings: Lanes = [0.0; pack_size],
  // A bit for each lane that isn't spare.
  filled: u64,
  first_rank: i32,
  last_rank: i32,
  least_seconds: i32 = 0,
  most_seconds: i32 = 0,
  least_tiring: F32 = 0.0,
  most_tiring: F32 = 0.0,
  most_final_rate: F32 = 0.0,
  // For this many seconds after a runner finishes, the formula leaves them no steps to run. Later
  // it may turn back up.
  grace: F32 = 0.0,
  ranks: [i32; pack_size] = [0; pack_size],
}

// The pack's extremes cover all of its lanes.
pub spec fn Pack.is_bounded(self) -> Bool {
  0.0 <= @least_tiring
    and are_rates(@most_final_rate, @most_tiring)
    and every lane in 0..pack_size {
      are_rates(@final_rates[lane], @tirings[lane])
        and @final_rates[lane] <= @most_final_rate
        and @least_tiring <= @tirings[lane] <= @most_tiring
        and is_grace(@final_rates[lane], @tirings[lane], @grace)
    }
}

pub spec fn is_grace(final_rate: F32, tiring: F32, grace: F32) -> Bool {
  opaque
  every left in -4_000_000..=0 {
    if F32(left) >= -grace { steps_with(final_rate, tiring, left) <= 0.0 }
  }
}

// Each lane has the rates that `Pace.new` gives the runner of its rank.
pub spec fn Pack.is_from(self, steps: F64, field: [Forecast]) -> Bool {
  0 <= @first_rank <= @last_rank < field.size
    and @least_seconds == field[@first_rank].seconds()
    and @most_seconds == field[@last_rank].seconds()
    and every lane, rank in @ranks {
      @first_rank <= rank <= @last_rank
        and identical(
          @final_rates[lane],
          final_rate_of(steps, field[rank].seconds(), field[rank].fade()),
        )
        and identical(@tirings[lane], tiring_of(steps, field[rank].seconds(), field[rank].fade()))
    }
}

// How many of `lanes` have the runner of this rank.
pub spec fn Pack.times_in(self, lanes: u64, rank: Int) -> Int {
  opaque
  range_list(0, pack_size).count(lane => has_bit(lanes, lane) and @ranks[lane] == rank)
}

pub type Packs {
  // The effort of the whole course.
  pub readonly steps: F64,
  pub readonly list: List<Pack>,
  // The runners by rank, which is fastest first.
  pub readonly field: List<Forecast>,
  // Each rank's index among the runners that `Packs.new` was given, which are in order of bib.
  pub readonly sources: ProofOnly<List<Int>>,
}
  claim is_ascending(forecasts.times_of(@field))
  claim is_effort(@steps) and @field.size < 1 << 31
  claim every pack in @list { pack.is_from(@steps, @field) and pack.is_bounded() }
  claim every rank in 0..@field.size { @list.sum(pack => pack.times_in(pack.filled, rank)) == 1 }

// The field is `entries`, fastest first and with ties in the order that they had.
pub spec fn Packs.are_of(self, entries: [Forecast]) -> Bool {
  radix.is_rearranged(@field, entries, @sources) and every j in 0..@field.size {
    every i in 0..j {
      @field[i].seconds() < @field[j].seconds() or @sources[i] < @sources[j]
    }
  }
}

pub fn Packs.new(steps: F64, take field: List<Forecast>) -> Packs {
  require field.size < 1 << 31
  proved require is_effort(steps)
  claim identical(result.steps, steps) and result.are_of(old field)

  sources = radix.sort(edit field, runner => runner.seconds())
  order = running_order(field)
  list = List.filled_by(order.size.ceil_div(pack_size), index => {
    pack_of(steps, field, order.chunk_up_to(index, pack_size))
  })

  prove every rank in 0..field.size { list.sum(pack => pack.times_in(pack.filled, rank)) == 1 } by {
    packs_have_order(list, order, list.size, rank)
  }

  Packs { steps, list, field, sources }
}

// These two were found by measuring, and only affect the speed.
const typical_runners_per_minute = 900
const drift_divisor = 2200

// Returns the ranks, in an order that keeps each pack short on the road.
fn running_order(sorted: [Forecast]) -> List<i32> {
  claim result.size == sorted.size and every rank in result { 0 <= rank < sorted.size }
  claim every rank in 0..sorted.size { result.count(each => each == rank) == 1 }

  // About when each runner passes the average meter of the course. More fade means a quicker
  // opening, and so an earlier time.
  times = List.filled_by(sorted.size, rank => {
    (seconds, fade) = (sorted[rank].seconds(), sorted[rank].fade())
    queueing = rank * 60 / typical_runners_per_minute
    i32(queueing + seconds * (200 - fade * 4 / 3) / (400 - 2 * fade))
  })

  var order = List.filled_by(sorted.size, rank => i32(rank))
  spec ranks = order
  sources = radix.sort(edit order, rank => times[rank])
  proof order_is_sources(order, sources)
  spec by_time = order

  // Runners with the same time still drift apart if their fades differ. So take a band of packs at
  // a time, as deep as the drift that's left once it's been divided by fade.
  var from = 0
  while from < order.size {
    invariant is_permutation(order, by_time)

    var to = from, least = 99, most = 0
    while to < order.size {
      end = min(to + pack_size, order.size)
      for rank in order[to..end] {
        (least, most) = (min(least, sorted[rank].fade()), max(most, sorted[rank].fade()))
      }

      to = end
      depth = times[order[to - 1]] - times[order[from]]
      drift = (most - least) * sorted[order[from]].seconds() / drift_divisor
      if depth * (to - from) >= drift * pack_size { break }
    }

    order[from..to].sort_by_int(rank => sorted[rank].fade())
    from = to
  }

  order
}

simd fn pack_of(steps: F64, sorted: [Forecast], ranks: [i32]) -> Pack {
  proved require is_effort(steps) and ranks.size <= pack_size
  claim result.is_from(steps, sorted) and result.is_bounded() and result.has_ranks(ranks)

  simd512.enable()
  first_rank = ranks.min() else panic("a pack isn't empty")
  last_rank = ranks.max() else panic("a pack isn't empty")
  var pack = Pack {
    filled: u64.max_value() >> (pack_size - ranks.size),
    first_rank,
    last_rank,
    least_seconds: i32(sorted[first_rank].seconds()),
    most_seconds: i32(sorted[last_rank].seconds()),
  }

  var times = [i32(0); pack_size], fades = [i32(0); pack_size]
  for lane in 0..pack_size {
    rank = ranks[min(lane, ranks.size - 1)]
    pack.ranks[lane] = rank
    (times[lane], fades[lane]) = (i32(sorted[rank].seconds()), i32(sorted[rank].fade()))
  }

  for lane in 0..pack_size {
    invariant every done in 0..lane {
      identical(pack.final_rates[done], final_rate_of(steps, times[done], fades[done]))
        and identical(pack.tirings[done], tiring_of(steps, times[done], fades[done]))
    }

    seconds = F64(times[lane])
    mean_rate = steps / seconds
    swing = mean_rate * F64(fades[lane]) / F64(200 - fades[lane])
    pack.final_rates[lane] = F32(mean_rate - swing)
    pack.tirings[lane] = F32(swing / seconds)
    prove identical(pack.final_rates[lane], final_rate_of(steps, times[lane], fades[lane]))
  }

  prove every lane in 0..pack_size { are_rates(pack.final_rates[lane], pack.tirings[lane]) } by {
    rates_cross_the_line(steps, times[lane], fades[lane])
  }

  pack.find_extremes()
  pack
}

inline fn Pack.find_extremes(edit self) {
  proved require every lane in 0..pack_size { are_rates(@final_rates[lane], @tirings[lane]) }
  claim @is_bounded()

  var least_tiring: F32 = 1e9, most_tiring: F32 = 0.0, most_rate: F32 = 1e-9
  for lane in 0..pack_size {
    invariant 0.0 <= least_tiring and are_rates(most_rate, most_tiring)
    invariant every done in 0..lane {
      least_tiring <= @tirings[done] <= most_tiring and @final_rates[done] <= most_rate
    }

    least_tiring = min(least_tiring, @tirings[lane])
    most_tiring = max(most_tiring, @tirings[lane])
    most_rate = max(most_rate, @final_rates[lane])
  }

  var grace: F32 = 1e30
  for lane in 0..pack_size {
    invariant not grace.is_nan()
    invariant every done in 0..lane { grace <= grace_of(@final_rates[done], @tirings[done]) }

    grace = min(grace, grace_of(@final_rates[lane], @tirings[lane]))
  }

  prove every lane in 0..pack_size { is_grace(@final_rates[lane], @tirings[lane], grace) } by {
    grace_holds(@final_rates[lane], @tirings[lane], grace)
  }

  (@least_tiring, @most_tiring, @most_final_rate) = (least_tiring, most_tiring, most_rate)
  @grace = grace
}

// A runner with no fade has no tiring to divide by.
inline fn grace_of(final_rate: F32, tiring: F32) -> F32 { 0.9 * final_rate / max(tiring, 1e-20) }
