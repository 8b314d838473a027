// Why the margin for rounding is enough, and a window has all of its squad.
part of windows

spec fn is_bare(steps: F32) -> Bool { -max_bare_steps <= steps <= max_bare_steps }

proof fn formula_is_bare(final_rate: F32, tiring: F32, left: Int) {
  require are_rates(final_rate, tiring), -4_000_000 <= left <= 4_000_000
  claim is_bare(steps_with(final_rate, tiring, left))
}

spec fn spread_so_far(
  pack: Pack,
  squad: Squad,
  now: Int,
  lows: [F32; 16],
  highs: [F32; 16],
  lanes: Int,
) -> Bool {
  (every k in 0..16 { is_bare(lows[k]) and is_bare(highs[k]) }) and every lane in 0..pack_size {
    if lane < lanes and has_bit(squad.members, lane) {
      lows[lane % 16] <= squad.bare_steps(pack, lane, now) <= highs[lane % 16]
    }
  }
}

spec fn fences(pack: Pack, squad: Squad, now: Int, low: F32, high: F32) -> Bool {
  not low.is_nan() and not high.is_nan() and every lane in 0..pack_size {
    if has_bit(squad.members, lane) { low <= squad.bare_steps(pack, lane, now) <= high }
  }
}

spec fn spans(cells: Cells, low: F32, high: F32, first: Int, cuts: Int) -> Bool {
  first <= cells.ends.size
    and cells.limit(first + cuts) <= low
    and (first == 0 or high < cells.limit(first - 1))
}

// One runner's own parabola is within their own margin of the formula.
proof fn runner_is_fenced(final_rate: F32, tiring: F32, left: Int, seconds: Int) {
  require are_rates(final_rate, tiring),
    -1_000_000 <= left <= 1_000_000,
    0 <= seconds <= span_seconds

  spec parabola = along(
    steps_with(final_rate, tiring, left),
    steps_with(final_rate, tiring, left - span_seconds),
    tiring,
    seconds,
  )
  spec margin = margin_for(final_rate, tiring, left.abs() + span_seconds)
  claim parabola - margin <= steps_with(final_rate, tiring, left - seconds) <= parabola + margin

  unfold steps_with(final_rate, tiring, left)
  unfold steps_with(final_rate, tiring, left - span_seconds)
  unfold steps_with(final_rate, tiring, left - seconds)
  if left >= 0 {
    fenced_before_finish(final_rate, tiring, left, seconds)
  } else {
    fenced_after_finish(final_rate, tiring, left, seconds)
  }
}

spec fn bare(final_rate: F32, tiring: F32, left: Int) -> F32 {
  F32(left) * (final_rate + tiring * F32(left))
}

proof fn fenced_before_finish(final_rate: F32, tiring: F32, left: Int, seconds: Int) {
  require 1e-9 <= final_rate <= 1e9,
    0.0 <= tiring <= 1e9,
    0 <= left <= 1_000_000,
    0 <= seconds <= span_seconds

  spec parabola = along(
    bare(final_rate, tiring, left),
    bare(final_rate, tiring, left - span_seconds),
    tiring,
    seconds,
  )
  spec margin = margin_for(final_rate, tiring, left + span_seconds)
  claim parabola - margin <= bare(final_rate, tiring, left - seconds)
  claim bare(final_rate, tiring, left - seconds) <= parabola + margin
}

proof fn fenced_after_finish(final_rate: F32, tiring: F32, left: Int, seconds: Int) {
  require 1e-9 <= final_rate <= 1e9,
    0.0 <= tiring <= 1e9,
    -1_000_000 <= left <= 0,
    0 <= seconds <= span_seconds

  spec parabola = along(
    bare(final_rate, tiring, left),
    bare(final_rate, tiring, left - span_seconds),
    tiring,
    seconds,
  )
  spec margin = margin_for(final_rate, tiring, span_seconds - left)
  claim parabola - margin <= bare(final_rate, tiring, left - seconds)
  claim bare(final_rate, tiring, left - seconds) <= parabola + margin
}

proof fn along_grows(
  before: F32,
  after: F32,
  tiring: F32,
  higher_before: F32,
  higher_after: F32,
  less_tiring: F32,
  seconds: Int,
) {
  require is_bare(before), is_bare(after), is_bare(higher_before), is_bare(higher_after)
  require before <= higher_before, after <= higher_after, 0.0 <= less_tiring <= tiring <= 1e9
  require 0 <= seconds <= span_seconds
  claim -1e26
    <= along(before, after, tiring, seconds)
    <= along(higher_before, higher_after, less_tiring, seconds)
    <= 1e26

  (gone, to_go) = (F32(seconds), F32(span_seconds - seconds))
  (share, rest) = (gone / F32(span_seconds), to_go / F32(span_seconds))
  prove after * share <= higher_after * share
  prove less_tiring * (gone * to_go) <= tiring * (gone * to_go)
}

proof fn margin_grows(
  final_rate: F32,
  tiring: F32,
  seconds: Int,
  most_rate: F32,
  most_tiring: F32,
  longest: Int,
) {
  require are_rates(final_rate, tiring), are_rates(most_rate, most_tiring)
  require final_rate <= most_rate, tiring <= most_tiring, 0 <= seconds <= longest <= 4_000_000
  claim 0.0
    <= margin_for(final_rate, tiring, seconds)
    <= margin_for(most_rate, most_tiring, longest)
    <= 1e20

  (less, more) = (F32(seconds), F32(longest))
  formula.product_grows(less, more, tiring, most_tiring)
}

proof fn margin_widens(low: F32, high: F32, margin: F32, wider: F32) {
  require -1e26 <= low <= high <= 1e26, 0.0 <= margin <= wider <= 1e20
  claim low - wider <= high - margin and low + margin <= high + wider
}

proof fn squad_is_fenced(
  pack: Pack,
  squad: Squad,
  before: Spread,
  after: Spread,
  longest: Int,
  seconds: Int,
) {
  require squad.is_sound(pack, 0.0), before.covers(pack, squad), after.covers(pack, squad)
  require 0 <= before.at <= 2 * hundred_hours,
    after.at == before.at + span_seconds,
    0 <= seconds <= span_seconds
  require longest == max(squad.latest - before.at, before.at - squad.earliest) + span_seconds

  spec margin = margin_for(pack.most_final_rate, pack.most_tiring, longest)
  spec low = along(before.low, after.low, pack.most_tiring, seconds)
  spec high = along(before.high, after.high, pack.least_tiring, seconds)
  claim fences(pack, squad, before.at + seconds, low - margin, high + margin)

  prove every lane in 0..pack_size {
    if has_bit(squad.members, lane) {
      low - margin <= squad.bare_steps(pack, lane, before.at + seconds) <= high + margin
    }
  } by {
    (rate, tiring, left) =
      (pack.final_rates[lane], pack.tirings[lane], squad.finishes[lane] - before.at)
    (first, last) = (steps_with(rate, tiring, left), steps_with(rate, tiring, left - span_seconds))
    prove before.low <= first <= before.high and after.low <= last <= after.high
    runner_is_fenced(rate, tiring, left, seconds)
    along_grows(before.low, after.low, pack.most_tiring, first, last, tiring, seconds)
    along_grows(first, last, tiring, before.high, after.high, pack.least_tiring, seconds)
    margin_grows(
      rate,
      tiring,
      left.abs() + span_seconds,
      pack.most_final_rate,
      pack.most_tiring,
      longest,
    )
    own_margin = margin_for(rate, tiring, left.abs() + span_seconds)
    margin_widens(low, along(first, last, tiring, seconds), own_margin, margin)
    margin_widens(along(first, last, tiring, seconds), high, own_margin, margin)
  }
}

proof fn finisher_has_no_steps(pack: Pack, squad: Squad, start_line: F32, lane: Int, now: Int) {
  require squad.is_sound(pack, start_line),
    0 <= lane < pack_size,
    has_bit(squad.members, lane),
    0 <= now <= 1_000_000
  claim 0.0 <= squad.steps(pack, lane, now) <= max_bare_steps
  claim if squad.finishes[lane] >= now {
    squad.steps(pack, lane, now) == squad.bare_steps(pack, lane, now)
  } else {
    squad.steps(pack, lane, now) == 0.0
      and if F32(squad.earliest - now) >= -pack.grace { squad.bare_steps(pack, lane, now) <= 0.0 }
  }

  left = squad.finishes[lane] - now
  steps_grow(pack.final_rates[lane], pack.tirings[lane], max(left, 0), max(left, 0))
  prove F32(squad.earliest - now) <= F32(left)
}

proof fn fence_is_window(
  cells: Cells,
  pack: Pack,
  squad: Squad,
  now: Int,
  low: F32,
  high: F32,
  first: Size,
  cuts: Size,
) {
  require squad.is_sound(pack, cells.limits[0]), 0 <= now <= 1_000_000
  require F32(squad.earliest - now) >= -pack.grace
  require fences(pack, squad, now, low, high), spans(cells, low, high, first, cuts)
  claim is_window(cells, pack, squad, now, first, cuts)

  prove every lane in 0..pack_size {
    if has_bit(squad.members, lane) {
      cells.limit(first + cuts) <= squad.steps(pack, lane, now) < cells.limit(first - 1)
        and (squad.finishes[lane] >= now or squad.bare_steps(pack, lane, now) <= 0.0)
    }
  } by {
    finisher_has_no_steps(pack, squad, cells.limits[0], lane, now)
  }
}
