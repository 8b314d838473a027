// The cells that a squad may be in, at each minute of a short span.
import masks
import ./cells { Cells }
import ./packs { Pack }
import ./squads { Squad, absent }

// A plan is followed this many minutes at a time, so that the counts stay in the cache.
pub const span = 32

pub type ByMinute = [F32; span]

// The seconds from a span's opening to each of its minutes.
pub const elapsed: [i32; span] = elapsed_table()

fn elapsed_table() -> [i32; span] {
  var table = [i32(0); span]
  for minute in 0..span { table[minute] = i32(minute * 60) }
  table
}

// The fewest and the most steps that the formula gives any of a squad's members, at one second.
pub data Spread { at: i32, low: F32, high: F32 }

// The fewest and the most steps that anyone has left, at each minute.
pub data Ends { fronts: ByMinute, rears: ByMinute }

pub data Windows {
  // The first cell that a runner may be in, and how many cuts they may be beyond it.
  firsts: [u32; span] = [0; span],
  cuts: [u32; span] = [0; span],
  // Whether one of them may be ahead of the front or behind the rear.
  may_pass_ends: Bool = false,
  // A bit for each minute at which the bare formula can't put a finisher back on the course.
  sound: u32 = 0,
}

pub inline fn Windows.no_wider_than(self, cuts: Int) -> u32 {
  masks.bitmask_x32(minute => @cuts[minute] <= u32(cuts))
}

// A runner's steps left are a parabola in time. That's the straight line between its values at the
// two ends of the span, less a bow that depends only on their tiring. So the squad's extremes at
// those two moments, and the extremes of its tiring, fence in every runner at every minute.
pub inline fn Windows.find(
  edit self,
  cells: Cells,
  pack: Pack,
  squad: Squad,
  edit kept: Spread,
  opening: i32,
  ends: Ends,
) {
  length = F32(span * 60)
  before = if kept.at == opening { kept } else { spread(pack, squad, opening) }
  after = spread(pack, squad, opening + span * 60)
  kept = after

  // No term here or in the formula is above `largest`, and all of their roundings together come to
  // less than 32 parts in 2^24 of it.
  longest = F32(Int(squad.latest - opening).abs() + (squad.latest - squad.earliest)) + length
  largest = longest * (pack.most_final_rate + pack.most_tiring * longest)
  margin = largest / 524_288.0

  var lows: ByMinute = [0.0; span], highs: ByMinute = [0.0; span]
  for minute in 0..span {
    share = F32(elapsed[minute]) / length
    bow = F32(elapsed[minute]) * (length - F32(elapsed[minute]))
    lows[minute] = before.low - margin + (after.low - before.low) * share - pack.most_tiring * bow
    highs[minute] =
      before.high + margin + (after.high - before.high) * share - pack.least_tiring * bow
  }

  @may_pass_ends = masks.bitmask_x32(
    minute => (lows[minute] < ends.fronts[minute]) | (highs[minute] > ends.rears[minute])
  ) != 0
  sound_for = F32(squad.earliest - opening) + pack.grace
  @sound = masks.bitmask_x32(minute => F32(elapsed[minute]) <= sound_for)

  var low_buckets = [i32(0); span], high_buckets = [i32(0); span]
  for minute in 0..span { low_buckets[minute] = cells.bucket(lows[minute]) }
  for minute in 0..span { high_buckets[minute] = cells.bucket(highs[minute]) + 1 }
  var firsts = [u32(0); span], lasts = [u32(0); span]
  for minute in 0..span { firsts[minute] = cells.by_bucket[high_buckets[minute]] }
  for minute in 0..span { lasts[minute] = cells.by_bucket[low_buckets[minute]] }
  for minute in 0..span { @cuts[minute] = lasts[minute] -% firsts[minute] }
  @firsts = firsts
}

// This uses the bare formula, even before a lane's start or after its finish.
inline fn spread(pack: Pack, squad: Squad, now: i32) -> Spread {
  var lows = [F32.infinity(); 16], highs = [-F32.infinity(); 16]
  for quarter in 0..4 {
    for k in 0..16 {
      lane = 16 * quarter + k
      left = F32(squad.finishes[lane] -% now)
      steps = left * (pack.final_rates[lane] + pack.tirings[lane] * left)
      lows[k] = lesser(steps, lows[k])
      highs[k] = if squad.finishes[lane] == absent { highs[k] } else { greater(steps, highs[k]) }
    }
  }

  for width in [8, 4, 2, 1] {
    (low, high) = (copy lows, copy highs)
    for k in 0..16 { lows[k] = lesser(low[k], low[k ^ width]) }
    for k in 0..16 { highs[k] = greater(high[k], high[k ^ width]) }
  }

  Spread { at: now, low: lows[0], high: highs[0] }
}

// These take a third as long as `min` and `max`.
pub inline fn lesser(a: F32, b: F32) -> F32 {
  if a < b { a } else { b }
}

pub inline fn greater(a: F32, b: F32) -> F32 {
  if a > b { a } else { b }
}
