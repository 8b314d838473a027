// The hot loop, which places a whole squad at once and counts it with no lookup for each runner.
//
// The squad's steps left are compared with each of the few cuts in its window. That gives a mask of
// the runners who've passed each cut, and those in a cell are in one mask but not the next.
part proofs/sieve

import masks
import cpu/simd512
import ./cells { Cells }
import ./formula { steps_grow, steps_with }
import ./packs { Lanes, Pack, pack_size }
import ./squads { Seconds, Squad }
import ./times
import ./windows { Opening, Windows, elapsed, is_window, span }

// A window is added to the counts this many cells at a time, so a row of those needs some to spare.
const group_size = 8

// A window of up to 10 cuts has a loop that's unrolled for it. Above 63, lookups are quicker.
const max_unrolled_cuts = 10
const max_cuts = 63

// A minute's row has a mask for each cut, and then zeros.
const row_masks = max_cuts + 1 + group_size
const row_size = 8 * row_masks

// The masks are bytes since they're stored 16 bits at a time, and loaded 64 at a time.
type Row = [u8; row_size]

pub type Sieve { rows: [Row; span] }

pub fn Sieve.new() -> Sieve { Sieve { rows: [[0; row_size]; span] } }

// A bit for each minute that has masks, and for those of them with more than a group of cells.
pub data Sifted { all: u32, wide: u32 }

// A squad's paces, which stay in registers.
data Paces { lefts: Seconds, final_rates: Lanes, tirings: Lanes }

// One squad in one span, which is what the claims here are about.
pub spec data Scene { cells: Cells, pack: Pack, squad: Squad, opening: Opening }

pub spec fn Scene.passed(self, minute: Int, cut: Int) -> Int {
  @squad.passed(@pack, @opening + minute * 60, @cells.limit(cut))
}

pub spec fn Scene.in_cell(self, minute: Int, cell: Int) -> Int {
  @passed(minute, cell - 1) - @passed(minute, cell)
}

pub spec fn Sieve.has(self, scene: Scene, windows: Windows, sifted: Sifted) -> Bool {
  every minute in 0..span {
    has_bit32(sifted.wide, minute)
        == (has_bit32(sifted.all, minute) and windows.cuts[minute] >= group_size)
      and if has_bit32(sifted.all, minute) { is_row(@rows[minute], scene, windows, minute) }
  }
}

// At each of `minutes`, the squad's runners have been added to the counts of their own cells. A
// count may wrap here, and the tally shows that none does.
pub spec fn Scene.is_added(self, counts: [u32], before: [u32], width: Size, minutes: u32) -> Bool {
  counts.size == span * width and before.size == span * width and every minute in 0..span {
    @is_added_up_to(
      row_of(counts, width, minute),
      row_of(before, width, minute),
      minute,
      if has_bit32(minutes, minute) { width } else { 0 },
    )
  }
}

pub spec fn Scene.is_added_up_to(self, row: [u32], before: [u32], minute: Int, end: Int) -> Bool {
  row.size == before.size and every cell, count in row {
    count == (before[cell] + if cell < end { @in_cell(minute, cell) } else { 0 }) % (1 << 32)
  }
}

pub spec fn row_of(counts: [u32], width: Size, minute: Int) -> [u32] {
  require counts.size == span * width, 0 <= minute < span
  claim result.size == width

  counts[minute * width..minute * width + width]
}

// Finds the masks for those of `minutes` whose windows aren't too wide.
pub simd fn Sieve.sift(
  edit self,
  cells: Cells,
  pack: Pack,
  squad: Squad,
  opening: Opening,
  windows: Windows,
  minutes: u32,
) -> Sifted {
  spec scene = Scene { cells, pack, squad, opening }
  proved require can_sift(scene, windows, minutes)
  claim @has(scene, windows, result)
  claim every minute in 0..span {
    if has_bit32(result.all, minute) { has_bit32(minutes, minute) }
  }

  simd512.enable()
  limits = cells.limits[..]
  var lefts: Seconds = [0; pack_size]
  var rates: Lanes = [0.0; pack_size]
  var tirings: Lanes = [0.0; pack_size]
  for lane in 0..pack_size { lefts[lane] = squad.finishes[lane] -% opening }
  for lane in 0..pack_size { rates[lane] = pack.final_rates[lane] }
  for lane in 0..pack_size { tirings[lane] = pack.tirings[lane] }
  paces = Paces { lefts, final_rates: rates, tirings }

  // Taking the minutes in order of width spares a branch that can't be predicted in each.
  var done = u32(0)
  @sift_unrolled<2>(limits, paces, windows, minutes, edit done, proof_only(scene))
  @sift_unrolled<3>(limits, paces, windows, minutes, edit done, proof_only(scene))
  @sift_unrolled<4>(limits, paces, windows, minutes, edit done, proof_only(scene))
  @sift_unrolled<5>(limits, paces, windows, minutes, edit done, proof_only(scene))
  @sift_unrolled<6>(limits, paces, windows, minutes, edit done, proof_only(scene))
  @sift_unrolled<7>(limits, paces, windows, minutes, edit done, proof_only(scene))
  @sift_unrolled<8>(limits, paces, windows, minutes, edit done, proof_only(scene))
  @sift_unrolled<max_unrolled_cuts>(limits, paces, windows, minutes, edit done, proof_only(scene))

  all = minutes & windows.no_wider_than(max_cuts)

  var rest = all & ~done
  while rest != 0 {
    invariant every minute in 0..span {
      if has_bit32(rest, minute) {
        has_bit32(all, minute)
      } else if has_bit32(all, minute) {
        is_row(@rows[minute], scene, windows, minute)
      }
    }

    minute = take_minute(edit rest)
    sift_wide(edit @rows[minute], limits, paces, windows, minute, proof_only(scene))
  }

  Sifted { all, wide: all & ~windows.no_wider_than(group_size - 1) }
}

pub inline fn take_minute(edit minutes: u32) -> Int {
  proved require minutes != 0
  claim 0 <= result < span and has_bit32(old minutes, result)
  claim every minute in 0..span {
    has_bit32(minutes, minute) == (has_bit32(old minutes, minute) and minute != result)
  }

  minute = minutes.trailing_zeros()
  minutes &= minutes - 1
  minute
}

// Sifts those of `minutes` that have up to `cuts` cuts, and aren't yet done.
inline fn Sieve.sift_unrolled<cuts>(
  edit self,
  limits: [F32],
  paces: Paces,
  windows: Windows,
  minutes: u32,
  edit done: u32,
  scene: ProofOnly<Scene>,
) {
  proved require can_sift(scene, windows, minutes)
    and paces.are_of(scene)
    and identical(limits, scene.cells.limits)
  proved require @has_rows(scene, windows, done)
  claim @has_rows(scene, windows, done)

  narrow = minutes & windows.no_wider_than(cuts)

  var rest = narrow & ~done
  while rest != 0 {
    invariant every minute in 0..span {
      if has_bit32(rest, minute) {
        has_bit32(narrow, minute)
      } else if has_bit32(narrow, minute) {
        is_row(@rows[minute], scene, windows, minute)
      }
    }

    minute = take_minute(edit rest)
    sift_narrow<cuts>(edit @rows[minute], limits, paces, windows, minute, scene)
  }

  done = narrow
}

inline fn sift_narrow<cuts>(
  edit row: Row,
  limits: [F32],
  paces: Paces,
  windows: Windows,
  minute: Int,
  scene: ProofOnly<Scene>,
) {
  proved require can_sift_at(scene, windows, minute) and windows.cuts[minute] <= cuts
  proved require paces.are_of(scene) and identical(limits, scene.cells.limits)
  claim is_row(row, scene, windows, minute)

  steps = paces.steps_left(minute, scene)
  last_group = cuts / group_size * group_size
  clear_group(edit row, last_group)

  first = Int(windows.firsts[minute])
  window = limits[first..first + cuts]
  for cut in 0..cuts {
    store_mask(edit row, cut, steps, window[cut])
    proof bare_steps_pass(scene, windows, minute, steps, first + cut)
  }

  proof row_is_whole(row, scene, windows, minute, cuts)
}

inline fn sift_wide(
  edit row: Row,
  limits: [F32],
  paces: Paces,
  windows: Windows,
  minute: Int,
  scene: ProofOnly<Scene>,
) {
  proved require can_sift_at(scene, windows, minute) and windows.cuts[minute] <= max_cuts
  proved require paces.are_of(scene) and identical(limits, scene.cells.limits)
  claim is_row(row, scene, windows, minute)

  steps = paces.steps_left(minute, scene)
  first = Int(windows.firsts[minute])
  cuts = Int(windows.cuts[minute])
  for cut, limit in limits[first..first + cuts] {
    store_mask(edit row, cut, steps, limit)
    proof bare_steps_pass(scene, windows, minute, steps, first + cut)
  }

  clear_group(edit row, cuts)
  proof row_is_whole(row, scene, windows, minute, cuts)
}

inline fn Paces.steps_left(self, minute: Int, scene: ProofOnly<Scene>) -> Lanes {
  proved require @are_of(scene) and 0 <= minute < span
  claim are_bare_steps(result, scene, minute)

  var steps: Lanes = [0.0; pack_size]
  for lane in 0..pack_size {
    left = F32(@lefts[lane] -% elapsed[minute])
    steps[lane] = left * (@final_rates[lane] + @tirings[lane] * left)
  }

  steps
}

// Storing each vector's 16 bits is quicker than joining them first.
inline fn store_mask(edit row: Row, cut: Int, steps: Lanes, limit: F32) {
  proved require 0 <= cut < row_masks
  claim ones_at(row, cut) == range_list(0, pack_size).count(lane => steps[lane] < limit)
  claim every other in 0..row_masks {
    other == cut or ones_at(row, other) == ones_at(old row, other)
  }

  for vector in 0..4 {
    invariant every at in 0..row_size { 8 * cut <= at < 8 * cut + 8 or row[at] == (old row)[at] }
    invariant every lane in 0..16 * vector {
      has_bit(row[8 * cut + lane / 8], lane % 8) == (steps[lane] < limit)
    }

    bits = masks.bitmask_x16(k => steps[16 * vector + k] < limit)
    row.store_le16(8 * cut + 2 * vector, bits)
  }

  proof mask_has_lanes(row, cut, steps, limit)
}

inline fn clear_group(edit row: Row, first: Int) {
  proved require 0 <= first <= row_masks - group_size
  claim every cut in 0..row_masks {
    ones_at(row, cut) == if first <= cut < first + group_size { 0 } else { ones_at(old row, cut) }
  }

  for k in 0..group_size {
    invariant every at in 0..row_size {
      row[at] == if 8 * first <= at < 8 * (first + k) { 0 } else { (old row)[at] }
    }

    row.store_le64(8 * (first + k), 0)
  }

  proof other_masks_stay(row, old row, first, first + group_size)
  prove every cut in first..first + group_size { ones_at(row, cut) == 0 }
}

// This is a pass of its own, since a wide load has to wait for narrow stores that are recent.
pub inline fn Sieve.add_to(
  self,
  edit counts: [u32],
  width: Size,
  squad: Squad,
  windows: Windows,
  sifted: Sifted,
  scene: ProofOnly<Scene>,
) {
  proved require @has(scene, windows, sifted) and squad.members == scene.squad.members
  proved require counts.size == span * width and width >= scene.cells.limits.size + group_size
  claim scene.is_added(counts, old counts, width, sifted.all)

  // How many of each minute's cells have been added to.
  spec var ends = range_list(0, span).map(_ => 0)
  everyone = [u32(squad.members.count_ones()); group_size]

  // Both branches add each sifted minute's first group. Usually every minute has been sifted, and
  // then counting through them is a little quicker than picking each one out of the mask.
  if sifted.all == u32.max_value() {
    for minute in 0..span {
      invariant are_added(scene, counts, old counts, width, ends)
      invariant every each in 0..span {
        ends[each] == if each < minute { windows.firsts[each] + group_size } else { 0 }
      }

      _ = @add_group(
        edit counts,
        width,
        windows,
        minute,
        0,
        everyone,
        scene,
        proof_only(old counts),
        proof_only(ends),
      )
      spec ends = ends.with_item_at(minute, windows.firsts[minute] + group_size)
    }
  } else {
    var rest = sifted.all
    while rest != 0 {
      invariant every each in 0..span {
        ends[each]
            == if has_bit32(sifted.all, each) and not has_bit32(rest, each) {
              windows.firsts[each] + group_size
            } else {
              0
            }
          and if has_bit32(rest, each) { has_bit32(sifted.all, each) }
      }

      minute = take_minute(edit rest)
      _ = @add_group(
        edit counts,
        width,
        windows,
        minute,
        0,
        everyone,
        scene,
        proof_only(old counts),
        proof_only(ends),
      )
      spec ends = ends.with_item_at(minute, windows.firsts[minute] + group_size)
    }
  }

  var rest = sifted.wide
  while rest != 0 {
    invariant every each in 0..span {
      if has_bit32(rest, each) {
        has_bit32(sifted.wide, each) and ends[each] == windows.firsts[each] + group_size
      } else if has_bit32(sifted.all, each) {
        ends[each] > windows.firsts[each] + windows.cuts[each]
      } else {
        ends[each] == 0
      }
    }

    minute = take_minute(edit rest)
    spec others = ends
    var before = @passed(minute, 0)
    for group in 1..Int(windows.cuts[minute]) / group_size + 1 {
      invariant ends == others.with_item_at(minute, windows.firsts[minute] + group * group_size)

      before = @add_group(
        edit counts,
        width,
        windows,
        minute,
        group,
        before,
        scene,
        proof_only(old counts),
        proof_only(ends),
      )
      spec ends = ends.with_item_at(minute, windows.firsts[minute] + (group + 1) * group_size)
    }
  }

  prove every minute in 0..span {
    scene.is_added_up_to(
      row_of(counts, width, minute),
      row_of(old counts, width, minute),
      minute,
      if has_bit32(sifted.all, minute) { width } else { 0 },
    )
  } by {
    if has_bit32(sifted.all, minute) { none_outside_row(@rows[minute], scene, windows, minute) }
  }
}

type Group = [u32; group_size]

// How many runners have passed each of a group's cuts.
inline fn Sieve.passed(self, minute: Int, group: Int) -> Group {
  proved require 0 <= minute < span and 0 <= group < row_masks / group_size
  claim every k in 0..group_size { result[k] == ones_at(@rows[minute], group * group_size + k) }

  bytes = @rows[minute][8 * group_size * group..][..8 * group_size]
  var passed: Group = [0; group_size]
  for k in 0..group_size { passed[k] = u32(bytes.load_le64(8 * k).count_ones()) }

  passed
}

// Adds a group of a minute's cells to the counts, and returns how many have passed each. The last
// of `before` is how many have entered the group.
inline fn Sieve.add_group(
  self,
  edit counts: [u32],
  width: Size,
  windows: Windows,
  minute: Int,
  group: Int,
  before: Group,
  scene: ProofOnly<Scene>,
  original: ProofOnly<List<u32>>,
  ends: ProofOnly<List<Int>>,
) -> Group {
  proved require 0 <= minute < span and is_row(@rows[minute], scene, windows, minute)
  spec first = windows.firsts[minute] + group * group_size
  proved require 0 <= group <= windows.cuts[minute] / group_size
    and width >= scene.cells.limits.size + group_size
  proved require are_added(scene, counts, original, width, ends)
  proved require if group == 0 {
    ends[minute] == 0 and before[group_size - 1] == scene.squad.members.count_ones()
  } else {
    ends[minute] == first
      and before[group_size - 1] == ones_at(@rows[minute], group * group_size - 1)
  }

  claim are_added(scene, counts, original, width, ends.with_item_at(minute, first + group_size))
  claim result[group_size - 1] == ones_at(@rows[minute], group * group_size + group_size - 1)

  passed = @passed(minute, group)
  add_cells(
    edit counts,
    minute * width + windows.firsts[minute] + group * group_size,
    before,
    passed,
  )
  proof none_outside_row(@rows[minute], scene, windows, minute)
  proof rows_are_apart(counts, old counts, width, minute, first, first + group_size)

  proof group_is_added(
    scene,
    row_of(counts, width, minute),
    row_of(old counts, width, minute),
    row_of(original, width, minute),
    minute,
    ends[minute],
    first,
  )
  passed
}

inline fn add_cells(edit counts: [u32], first: Int, before: Group, passed: Group) {
  claim counts.size == old counts.size and 0 <= first <= counts.size - group_size
  claim every at in 0..counts.size {
    first <= at < first + group_size or counts[at] == (old counts)[at]
  }

  claim every k in 0..group_size {
    counts[first + k]
      == (
        (old counts)[first + k] + (if k == 0 { before[group_size - 1] } else { passed[k - 1] })
          - passed[k] + (1 << 32)
      ) % (1 << 32)
  }

  edit cells = counts[first..first + group_size]
  var entered: Group = [0; group_size]
  for k in 0..group_size {
    entered[k] = if k == 0 { before[group_size - 1] } else { passed[k - 1] }
  }

  for k in 0..group_size { cells[k] +%= entered[k] -% passed[k] }
}
