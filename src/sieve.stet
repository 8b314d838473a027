// The hot loop, which places a whole squad at once and counts it with no lookup for each runner.
//
// The squad's steps left are compared with each of the few cuts in its window. That gives a mask of
// the runners who've passed each cut, and those in a cell are in one mask but not the next.
import hint
import masks
import cpu/simd512
import ./packs { Lanes, Pack, pack_size }
import ./squads { Squad }
import ./windows { Windows, elapsed, span }

// A window is added to the counts this many cells at a time, so a row needs that many to spare.
const spare_cells = 8

// A window of up to 7 cuts has a loop that's unrolled for it. Above 62, lookups are quicker.
const max_narrow_cuts = 7
const max_cuts = 62

// A row has a mask of the squad's members, then a mask for each cut, and then zeros.
const narrow_row = 8 * 16
const wide_row = 8 * (max_cuts + 10)

// The masks are bytes since they're stored 16 bits at a time, and loaded 64 at a time.
pub type Sieve { narrow: [u8; span * narrow_row], wide: [u8; span * wide_row] }

pub fn Sieve.new() -> Sieve {
  Sieve { narrow: [0; span * narrow_row], wide: [0; span * wide_row] }
}

// A bit for each minute whose window is narrow, and for each whose window is wide.
pub data Sifted { narrow: u32, wide: u32 }

// A squad's paces, which stay in registers. A lane that isn't a member never passes a cut.
data Paces { lefts: Lanes, final_rates: Lanes, tirings: Lanes }

// Finds the masks for those of `minutes` whose windows aren't too wide.
pub simd fn Sieve.sift(
  edit self,
  limits: [F32],
  pack: Pack,
  squad: Squad,
  opening: F32,
  windows: Windows,
  minutes: u32,
) -> Sifted {
  hint.no_inline()
  simd512.enable()
  var lefts: Lanes = [0.0; pack_size]
  var rates: Lanes = [0.0; pack_size]
  var tirings: Lanes = [0.0; pack_size]
  for lane in 0..pack_size {
    is_member = (squad.members >> lane) & 1 == 1
    lefts[lane] = if is_member { squad.finishes[lane] - opening } else { F32.infinity() }
  }

  for lane in 0..pack_size { rates[lane] = pack.final_rates[lane] }
  for lane in 0..pack_size { tirings[lane] = pack.tirings[lane] }
  paces = Paces { lefts, final_rates: rates, tirings }

  // Taking the minutes in order of width spares a branch that can't be predicted in each.
  var up_to = [u32(0); max_narrow_cuts + 1]
  for cuts in 2..=max_narrow_cuts { up_to[cuts] = minutes & windows.no_wider_than(cuts) }
  @sift_narrow<2>(limits, paces, squad.members, windows, up_to[2])
  @sift_narrow<3>(limits, paces, squad.members, windows, up_to[3] ^ up_to[2])
  @sift_narrow<4>(limits, paces, squad.members, windows, up_to[4] ^ up_to[3])
  @sift_narrow<5>(limits, paces, squad.members, windows, up_to[5] ^ up_to[4])
  @sift_narrow<6>(limits, paces, squad.members, windows, up_to[6] ^ up_to[5])
  @sift_narrow<7>(limits, paces, squad.members, windows, up_to[7] ^ up_to[6])

  wide = minutes & windows.no_wider_than(max_cuts) & ~up_to[7]
  var rest = wide
  while rest != 0 {
    minute = rest.trailing_zeros()
    rest &= rest - 1
    steps = paces.steps_left(minute)
    first = Int(windows.firsts[minute])
    cuts = Int(windows.cuts[minute])
    edit row = @wide.chunk(minute, wide_row)
    row.store_le64(0, squad.members)
    for cut, limit in limits[first..first + cuts] {
      store_mask(edit row, 8 + 8 * cut, steps, limit)
    }

    for k in 0..8 { row.store_le64(8 + 8 * cuts + 8 * k, 0) }
  }

  Sifted { narrow: up_to[7], wide }
}

inline fn Sieve.sift_narrow<cuts>(
  edit self,
  limits: [F32],
  paces: Paces,
  members: u64,
  windows: Windows,
  minutes: u32,
) {
  var rest = minutes
  while rest != 0 {
    minute = rest.trailing_zeros()
    rest &= rest - 1
    steps = paces.steps_left(minute)
    row = minute * narrow_row
    for k in 0..8 {
      @narrow.store_le64(row + 8 * k, if k == 0 { members } else { 0 })
    }

    first = Int(windows.firsts[minute])
    window = limits[first..first + cuts]
    for cut in 0..cuts {
      store_mask(edit @narrow, row + 8 + 8 * cut, steps, window[cut])
    }
  }
}

inline fn Paces.steps_left(self, minute: Int) -> Lanes {
  var steps: Lanes = [0.0; pack_size]
  for lane in 0..pack_size {
    left = @lefts[lane] - elapsed[minute]
    steps[lane] = left * (@final_rates[lane] + @tirings[lane] * left)
  }

  steps
}

// Storing each vector's 16 bits is quicker than joining them first.
inline fn store_mask(edit bytes: [u8], at: Int, steps: Lanes, limit: F32) {
  for vector in 0..4 {
    bytes.store_le16(at + 2 * vector, masks.bitmask_x16(k => steps[16 * vector + k] < limit))
  }
}

// This is a pass of its own, since a wide load has to wait for narrow stores that are recent.
pub inline fn Sieve.add_to(
  self,
  edit counts: [u32],
  width: Size,
  windows: Windows,
  sifted: Sifted,
) {
  var rest = sifted.narrow
  while rest != 0 {
    minute = rest.trailing_zeros()
    rest &= rest - 1
    add_cells(edit counts, minute * width + windows.firsts[minute], @narrow, minute * narrow_row)
  }

  rest = sifted.wide
  while rest != 0 {
    minute = rest.trailing_zeros()
    rest &= rest - 1
    for cell in 0..=Int(windows.cuts[minute]) by spare_cells {
      first = minute * width + windows.firsts[minute] + cell
      add_cells(edit counts, first, @wide, minute * wide_row + 8 * cell)
    }
  }
}

// A count can't wrap, since it's at most the size of the field, whose ranks are i32s.
inline fn add_cells(edit counts: [u32], first: Int, bytes: [u8], at: Int) {
  edit cells = counts[first..first + spare_cells]
  row = bytes[at..at + 8 * spare_cells + 8]
  var runners = [u32(0); spare_cells]
  for k in 0..spare_cells {
    runners[k] = u32((row.load_le64(8 * k) & ~row.load_le64(8 * k + 8)).count_ones())
  }

  for k in 0..spare_cells { cells[k] +%= runners[k] }
}
