// The cells that a squad may be in, at each minute of a short span.
part proofs/windows

import masks
import ./cells { Cells, bucket_has_cell }
import ./formula { are_rates, steps_grow, steps_with }
import ./packs { Pack, is_grace, pack_size }
import ./squads { Squad, absent }
import ./times { hundred_hours }

// A plan is followed this many minutes at a time, so that the counts stay in the cache.
pub const span = 32
const span_seconds = span * 60

// The second at which a span opens. No runner finishes after the last of these.
pub type Opening = i32 where 0 <= it <= 2 * hundred_hours

pub type ByMinute = [F32; span]

// The seconds from a span's opening to each of its minutes.
pub const elapsed: [i32; span] = elapsed_table()

fn elapsed_table() -> [i32; span] {
  claim every minute in 0..span { result[minute] == minute * 60 }

  var table = [i32(0); span]
  for minute in 0..span { table[minute] = i32(minute * 60) }
  table
}

// The formula stays far within this, even for a lane that's absent.
const max_bare_steps: F32 = 1e25

// The fewest and the most steps that the formula gives any of a squad's members, at one second.
pub data Spread { at: i32, low: F32, high: F32 }

pub spec fn Spread.covers(self, pack: Pack, squad: Squad) -> Bool {
  is_bare(@low) and is_bare(@high) and every lane in 0..pack_size {
    if has_bit(squad.members, lane) { @low <= squad.bare_steps(pack, lane, @at) <= @high }
  }
}

// The fewest and the most steps that anyone has left, at each minute.
pub data Ends { fronts: ByMinute, rears: ByMinute }

pub spec fn Ends.cover(self, pack: Pack, squad: Squad, lanes: u64, opening: Int) -> Bool {
  every minute in 0..span {
    every lane in 0..pack_size {
      if has_bit(lanes, lane) {
        @fronts[minute] <= squad.steps(pack, lane, opening + minute * 60) <= @rears[minute]
      }
    }
  }
}

pub spec fn Ends.are_numbers(self) -> Bool {
  every minute in 0..span { not @fronts[minute].is_nan() and @rears[minute] >= 0.0 }
}

pub data Windows {
  // The first cell that a runner may be in, and how many cuts they may be beyond it.
  firsts: [u32; span] = [0; span],
  cuts: [u32; span] = [0; span],
  // Whether one of them may be ahead of the front or behind the rear.
  may_pass_ends: Bool = false,
  // A bit for each minute at which the bare formula can't put a finisher back on the course.
  sound: u32 = 0,
}

pub inline fn Windows.no_wider_than(self, cuts: Int) -> u32 {
  masks.bitmask_x32(minute => @cuts[minute] <= u32(cuts))
}

pub spec fn Windows.hold(self, cells: Cells, pack: Pack, squad: Squad, opening: Int) -> Bool {
  every minute in 0..span {
    @firsts[minute] <= cells.ends.size
      and if has_bit32(@sound, minute) {
        is_window(cells, pack, squad, opening + minute * 60, @firsts[minute], @cuts[minute])
      }
  }
}

// Every member is in the window, and the bare formula doesn't put any of them back on the course.
pub spec fn is_window(
  cells: Cells,
  pack: Pack,
  squad: Squad,
  now: Int,
  first: Int,
  cuts: Int,
) -> Bool {
  opaque
  every lane in 0..pack_size {
    if has_bit(squad.members, lane) {
      cells.limit(first + cuts) <= squad.steps(pack, lane, now) < cells.limit(first - 1)
        and (squad.finishes[lane] >= now or squad.bare_steps(pack, lane, now) <= 0.0)
    }
  }
}

// `kept` is the squad's spread at some second, or has -1 for that.
pub inline fn Windows.find(
  edit self,
  cells: Cells,
  pack: Pack,
  squad: Squad,
  edit kept: Spread,
  opening: Opening,
  ends: Ends,
) {
  proved require squad.is_sound(pack, cells.limits[0]) and ends.are_numbers()
  proved require kept.at == -1 or kept.covers(pack, squad)
  claim kept.covers(pack, squad)
  claim @hold(cells, pack, squad, opening)
  claim @may_pass_ends or ends.cover(pack, squad, squad.members, opening)

  before = if kept.at == opening { kept } else { spread(pack, squad, opening) }
  after = spread(pack, squad, opening + span_seconds)
  kept = after

  (lows, highs) = fence(pack, squad, opening, before, after)
  until_earliest = squad.earliest - opening
  sound = masks.bitmask_x32(minute => F32(until_earliest -% elapsed[minute]) >= -pack.grace)
  prove every minute in 0..span {
    has_bit32(sound, minute) == (F32(squad.earliest - opening - minute * 60) >= -pack.grace)
  }

  // Where the formula isn't sound, it may hide the first runner to finish.
  beyond = masks.bitmask_x32(
    minute => (lows[minute] < ends.fronts[minute]) | (highs[minute] > ends.rears[minute])
  )
  unfinished = masks.bitmask_x32(minute => ends.fronts[minute] > 0.0)
  @may_pass_ends = beyond | (unfinished & ~sound) != 0
  @sound = sound
  prove @may_pass_ends or every minute in 0..span {
    not has_bit32(beyond, minute)
      and (has_bit32(sound, minute) or not has_bit32(unfinished, minute))
  }

  prove every minute in 0..span {
    every lane in 0..pack_size {
      if not @may_pass_ends and has_bit(squad.members, lane) {
        ends.fronts[minute] <= squad.steps(pack, lane, opening + minute * 60) <= ends.rears[minute]
      }
    }
  } by {
    finisher_has_no_steps(pack, squad, cells.limits[0], lane, opening + minute * 60)
  }

  (@firsts, @cuts) = cells_between(cells, lows, highs)
  prove every minute in 0..span {
    if has_bit32(sound, minute) {
      is_window(cells, pack, squad, opening + minute * 60, @firsts[minute], @cuts[minute])
    }
  } by {
    fence_is_window(
      cells,
      pack,
      squad,
      opening + minute * 60,
      lows[minute],
      highs[minute],
      @firsts[minute],
      @cuts[minute],
    )
  }
}

// A runner's steps left are a parabola in time. That's the straight line between its values at the
// two ends of the span, less a bow that depends only on their tiring. So the squad's extremes at
// those two moments, and the extremes of its tiring, fence in every runner at every minute.
inline fn fence(
  pack: Pack,
  squad: Squad,
  opening: Opening,
  before: Spread,
  after: Spread,
) -> (ByMinute, ByMinute) {
  proved require squad.is_sound(pack, 0.0)
  proved require before.at == opening and before.covers(pack, squad)
  proved require after.at == opening + span_seconds and after.covers(pack, squad)
  claim every minute in 0..span {
    fences(pack, squad, opening + minute * 60, result.0[minute], result.1[minute])
  }

  longest = max(squad.latest - opening, opening - squad.earliest) + span_seconds
  margin = margin_for(pack.most_final_rate, pack.most_tiring, longest)
  var lows: ByMinute = [0.0; span], highs: ByMinute = [0.0; span]
  for minute in 0..span {
    lows[minute] = along(before.low, after.low, pack.most_tiring, minute * 60) - margin
    highs[minute] = along(before.high, after.high, pack.least_tiring, minute * 60) + margin
    proof squad_is_fenced(pack, squad, before, after, longest, minute * 60)
  }

  (lows, highs)
}

// The parabola's value `seconds` into the span.
inline fn along(before: F32, after: F32, tiring: F32, seconds: Int) -> F32 {
  (gone, to_go) = (F32(seconds), F32(span_seconds - seconds))
  before * (to_go / F32(span_seconds))
    + after * (gone / F32(span_seconds))
    - tiring * (gone * to_go)
}

// No term of the formula or of `along` is above the steps that `longest` seconds give, and all of
// their roundings together come to less than 32 parts in 2^24 of that.
inline fn margin_for(final_rate: F32, tiring: F32, longest: Int) -> F32 {
  F32(longest) * (final_rate + tiring * F32(longest)) / 524_288.0
}

// Returns each minute's first cell, and the cuts from there to its last.
inline fn cells_between(
  cells: Cells,
  lows: ByMinute,
  highs: ByMinute,
) -> ([u32; span], [u32; span]) {
  proved require every minute in 0..span {
    not lows[minute].is_nan() and not highs[minute].is_nan()
  }

  claim every minute in 0..span {
    spans(cells, lows[minute], highs[minute], result.0[minute], result.1[minute])
  }

  var low_buckets = [i32(0); span], high_buckets = [i32(0); span]
  for minute in 0..span { low_buckets[minute] = cells.bucket(lows[minute]) }
  for minute in 0..span { high_buckets[minute] = cells.bucket(highs[minute]) + 1 }
  var firsts = [u32(0); span], lasts = [u32(0); span], cuts = [u32(0); span]
  for minute in 0..span { firsts[minute] = cells.by_bucket[high_buckets[minute]] }
  for minute in 0..span { lasts[minute] = cells.by_bucket[low_buckets[minute]] }
  for minute in 0..span { cuts[minute] = lasts[minute] -% firsts[minute] }
  prove every minute in 0..span {
    spans(cells, lows[minute], highs[minute], firsts[minute], cuts[minute])
  } by {
    bucket_has_cell(cells, lows[minute])
    bucket_has_cell(cells, highs[minute])
  }

  (firsts, cuts)
}

// This uses the bare formula, even before a lane's start or after its finish.
inline fn spread(pack: Pack, squad: Squad, now: i32) -> Spread {
  proved require squad.is_sound(pack, 0.0) and 0 <= now <= 1_000_000
  claim result.at == now and result.covers(pack, squad)

  prove every lane in 0..pack_size { is_bare(squad.bare_steps(pack, lane, now)) } by {
    formula_is_bare(pack.final_rates[lane], pack.tirings[lane], squad.finishes[lane] - now)
  }

  var lows = [max_bare_steps; 16], highs = [-max_bare_steps; 16]
  for quarter in 0..4 {
    invariant spread_so_far(pack, squad, now, lows, highs, 16 * quarter)

    for k in 0..16 {
      invariant spread_so_far(pack, squad, now, lows, highs, 16 * quarter + k)

      lane = 16 * quarter + k
      left = F32(squad.finishes[lane] -% now)
      steps = left * (pack.final_rates[lane] + pack.tirings[lane] * left)
      prove steps == squad.bare_steps(pack, lane, now)

      lows[k] = lesser(steps, lows[k])
      highs[k] = if squad.finishes[lane] == absent { highs[k] } else { greater(steps, highs[k]) }
    }
  }

  fold<8>(edit lows, edit highs)
  fold<4>(edit lows, edit highs)
  fold<2>(edit lows, edit highs)
  fold<1>(edit lows, edit highs)
  Spread { at: now, low: lows[0], high: highs[0] }
}

// Folds the first `2 * width` lanes into the first `width`.
inline fn fold<width>(edit lows: [F32; 16], edit highs: [F32; 16]) {
  proved require every k in 0..16 { is_bare(lows[k]) and is_bare(highs[k]) }
  claim every k in 0..16 { is_bare(lows[k]) and is_bare(highs[k]) }
  claim every k in 0..2 * width {
    lows[k % width] <= (old lows)[k] and (old highs)[k] <= highs[k % width]
  }

  (low, high) = (copy lows, copy highs)
  for k in 0..16 { lows[k] = lesser(low[k], low[k ^ width]) }
  for k in 0..16 { highs[k] = greater(high[k], high[k ^ width]) }
}

// These take a third as long as `min` and `max`.
pub inline fn lesser(a: F32, b: F32) -> F32 {
  if a < b { a } else { b }
}

pub inline fn greater(a: F32, b: F32) -> F32 {
  if a > b { a } else { b }
}
