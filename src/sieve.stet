// The hot loop, which places a whole squad at once and counts it with no lookup for each runner.
//
// The squad's steps left are compared with each of the few cuts in its window. That gives a mask of
// the runners who've passed each cut, and those in a cell are in one mask but not the next.
import masks
import cpu/simd512
import ./packs { Lanes, Pack, pack_size }
import ./squads { Seconds, Squad }
import ./windows { Windows, elapsed, span }

// A window is added to the counts this many cells at a time, so a row of those needs some to spare.
const group_size = 8

// A window of up to 10 cuts has a loop that's unrolled for it. Above 63, lookups are quicker.
const max_unrolled_cuts = 10
const max_cuts = 63

// A minute's row has a mask for each cut, and then zeros.
const row_size = 8 * (max_cuts + 1 + group_size)

// The masks are bytes since they're stored 16 bits at a time, and loaded 64 at a time.
pub type Sieve { rows: [u8; span * row_size] }

pub fn Sieve.new() -> Sieve { Sieve { rows: [0; span * row_size] } }

// A bit for each minute that has masks, and for those of them with more than a group of cells.
pub data Sifted { all: u32, wide: u32 }

// A squad's paces, which stay in registers.
data Paces { lefts: Seconds, final_rates: Lanes, tirings: Lanes }

// Finds the masks for those of `minutes` whose windows aren't too wide.
pub simd fn Sieve.sift(
  edit self,
  limits: [F32],
  pack: Pack,
  squad: Squad,
  opening: i32,
  windows: Windows,
  minutes: u32,
) -> Sifted {
  simd512.enable()
  var lefts: Seconds = [0; pack_size]
  var rates: Lanes = [0.0; pack_size]
  var tirings: Lanes = [0.0; pack_size]
  for lane in 0..pack_size { lefts[lane] = squad.finishes[lane] -% opening }
  for lane in 0..pack_size { rates[lane] = pack.final_rates[lane] }
  for lane in 0..pack_size { tirings[lane] = pack.tirings[lane] }
  paces = Paces { lefts, final_rates: rates, tirings }

  // Taking the minutes in order of width spares a branch that can't be predicted in each.
  var up_to = [u32(0); max_unrolled_cuts + 1]
  for cuts in 2..=max_unrolled_cuts { up_to[cuts] = minutes & windows.no_wider_than(cuts) }
  @sift_unrolled<2>(limits, paces, windows, up_to[2])
  @sift_unrolled<3>(limits, paces, windows, up_to[3] ^ up_to[2])
  @sift_unrolled<4>(limits, paces, windows, up_to[4] ^ up_to[3])
  @sift_unrolled<5>(limits, paces, windows, up_to[5] ^ up_to[4])
  @sift_unrolled<6>(limits, paces, windows, up_to[6] ^ up_to[5])
  @sift_unrolled<7>(limits, paces, windows, up_to[7] ^ up_to[6])
  @sift_unrolled<8>(limits, paces, windows, up_to[8] ^ up_to[7])
  @sift_unrolled<10>(limits, paces, windows, up_to[10] ^ up_to[8])

  all = minutes & windows.no_wider_than(max_cuts)
  var rest = all ^ up_to[10]
  while rest != 0 {
    minute = rest.trailing_zeros()
    rest &= rest - 1
    steps = paces.steps_left(minute)
    first = Int(windows.firsts[minute])
    cuts = Int(windows.cuts[minute])
    edit row = @rows.chunk(minute, row_size)
    for cut, limit in limits[first..first + cuts] { store_mask(edit row, 8 * cut, steps, limit) }
    for k in 0..group_size { row.store_le64(8 * (cuts + k), 0) }
  }

  Sifted { all, wide: all ^ up_to[group_size - 1] }
}

inline fn Sieve.sift_unrolled<cuts>(
  edit self,
  limits: [F32],
  paces: Paces,
  windows: Windows,
  minutes: u32,
) {
  var rest = minutes
  while rest != 0 {
    minute = rest.trailing_zeros()
    rest &= rest - 1
    steps = paces.steps_left(minute)
    row = minute * row_size
    last_group = cuts / group_size * group_size
    for k in 0..group_size { @rows.store_le64(row + 8 * (last_group + k), 0) }

    first = Int(windows.firsts[minute])
    window = limits[first..first + cuts]
    for cut in 0..cuts { store_mask(edit @rows, row + 8 * cut, steps, window[cut]) }
  }
}

inline fn Paces.steps_left(self, minute: Int) -> Lanes {
  var steps: Lanes = [0.0; pack_size]
  for lane in 0..pack_size {
    left = F32(@lefts[lane] -% elapsed[minute])
    steps[lane] = left * (@final_rates[lane] + @tirings[lane] * left)
  }

  steps
}

// Storing each vector's 16 bits is quicker than joining them first.
inline fn store_mask(edit bytes: [u8], at: Int, steps: Lanes, limit: F32) {
  for vector in 0..4 {
    bytes.store_le16(at + 2 * vector, masks.bitmask_x16(k => steps[16 * vector + k] < limit))
  }
}

// This is a pass of its own, since a wide load has to wait for narrow stores that are recent.
pub inline fn Sieve.add_to(
  self,
  edit counts: [u32],
  width: Size,
  squad: Squad,
  windows: Windows,
  sifted: Sifted,
) {
  everyone = [u32(squad.members.count_ones()); group_size]
  if sifted.all == u32.max_value() {
    for minute in 0..span {
      add_cells(edit counts, minute * width + windows.firsts[minute], everyone, @passed(minute, 0))
    }
  } else {
    var rest = sifted.all
    while rest != 0 {
      minute = rest.trailing_zeros()
      rest &= rest - 1
      add_cells(edit counts, minute * width + windows.firsts[minute], everyone, @passed(minute, 0))
    }
  }

  var rest = sifted.wide
  while rest != 0 {
    minute = rest.trailing_zeros()
    rest &= rest - 1
    var before = @passed(minute, 0)
    for cut in group_size..=Int(windows.cuts[minute]) by group_size {
      passed = @passed(minute, cut)
      add_cells(edit counts, minute * width + windows.firsts[minute] + cut, before, passed)
      before = passed
    }
  }
}

type Group = [u32; group_size]

// How many runners have passed each cut from `first` on.
inline fn Sieve.passed(self, minute: Int, first: Int) -> Group {
  row = @rows[minute * row_size + 8 * first..][..8 * group_size]
  var passed: Group = [0; group_size]
  for k in 0..group_size { passed[k] = u32(row.load_le64(8 * k).count_ones()) }
  passed
}

// Nothing wraps. Fewer pass each cut than the one before, and a count is at most the size of the
// field, whose ranks are i32s.
inline fn add_cells(edit counts: [u32], first: Int, before: Group, passed: Group) {
  edit cells = counts[first..first + group_size]
  var entered: Group = [0; group_size]
  for k in 0..group_size {
    entered[k] = if k == 0 { before[group_size - 1] } else { passed[k - 1] }
  }

  for k in 0..group_size { cells[k] +%= entered[k] -% passed[k] }
}
