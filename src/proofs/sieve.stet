// Why the sieve's masks count each of a squad's runners in their own cell.
part of sieve

spec fn can_sift_at(scene: Scene, windows: Windows, minute: Int) -> Bool {
  0 <= minute < span
    and scene.squad.is_sound(scene.pack, scene.cells.limits[0])
    and is_window(
      scene.cells,
      scene.pack,
      scene.squad,
      scene.opening + minute * 60,
      windows.firsts[minute],
      windows.cuts[minute],
    )
}

pub spec fn can_sift(scene: Scene, windows: Windows, minutes: u32) -> Bool {
  scene.squad.is_sound(scene.pack, scene.cells.limits[0]) and every minute in 0..span {
    if has_bit32(minutes, minute) { can_sift_at(scene, windows, minute) }
  }
}

spec fn Paces.are_of(self, scene: Scene) -> Bool {
  every lane, left in @lefts {
    -1_000_000 <= left <= 2_000_000
      and left == scene.squad.finishes[lane] - scene.opening
      and identical(@final_rates[lane], scene.pack.final_rates[lane])
      and identical(@tirings[lane], scene.pack.tirings[lane])
  }
}

spec fn are_bare_steps(steps: Lanes, scene: Scene, minute: Int) -> Bool {
  every lane in 0..pack_size {
    identical(steps[lane], scene.squad.bare_steps(scene.pack, lane, scene.opening + minute * 60))
  }
}

spec fn ones_at(row: Row, cut: Int) -> Int {
  opaque
  if 0 <= cut < row_masks { row.load_le64(8 * cut).count_ones() } else { 0 }
}

// The row has a mask for each cut in the window's groups, and no runner is outside the window.
spec fn is_row(row: Row, scene: Scene, windows: Windows, minute: Int) -> Bool {
  opaque

  require 0 <= minute < span

  (first, cuts) = (Int(windows.firsts[minute]), Int(windows.cuts[minute]))
  can_sift_at(scene, windows, minute)
    and cuts <= max_cuts
    and first + cuts <= scene.cells.limits.size
    and scene.passed(minute, first - 1) == scene.squad.members.count_ones()
    and every cut in 0..(cuts / group_size + 1) * group_size {
      ones_at(row, cut) == scene.passed(minute, first + cut)
    }
}

spec fn Sieve.has_rows(self, scene: Scene, windows: Windows, minutes: u32) -> Bool {
  every minute in 0..span {
    if has_bit32(minutes, minute) { is_row(@rows[minute], scene, windows, minute) }
  }
}

spec fn are_added(scene: Scene, counts: [u32], before: [u32], width: Size, ends: [Int]) -> Bool {
  counts.size == span * width
    and before.size == span * width
    and ends.size == span
    and every minute, end in ends {
      scene.is_added_up_to(
        row_of(counts, width, minute),
        row_of(before, width, minute),
        minute,
        end,
      )
    }
}

pub proof fn ones_are_lanes(mask: u64) {
  claim mask.count_ones() == range_list(0, pack_size).count(lane => has_bit(mask, lane))
}

proof fn mask_has_lanes(row: Row, cut: Int, steps: Lanes, limit: F32) {
  require 0 <= cut < row_masks
  require every lane in 0..pack_size {
    has_bit(row[8 * cut + lane / 8], lane % 8) == (steps[lane] < limit)
  }

  claim ones_at(row, cut) == range_list(0, pack_size).count(lane => steps[lane] < limit)

  mask = row.load_le64(8 * cut)
  loaded_word_has_bytes(row, 8 * cut)

  prove every lane in 0..pack_size { has_bit(mask, lane) == (steps[lane] < limit) }
  ones_are_lanes(mask)
  unfold ones_at(row, cut)
}

proof fn other_masks_stay(row: Row, before: Row, from: Int, to: Int) {
  require every at in 0..row_size { 8 * from <= at < 8 * to or row[at] == before[at] }
  claim every cut in 0..row_masks {
    from <= cut < to or ones_at(row, cut) == ones_at(before, cut)
  }
}

// Nobody is counted by a lane that's absent, or by the formula's going below zero.
proof fn bare_steps_pass(scene: Scene, windows: Windows, minute: Int, steps: Lanes, cut: Int) {
  require can_sift_at(scene, windows, minute), are_bare_steps(steps, scene, minute)
  require 0 <= cut < scene.cells.limits.size

  spec limit = scene.cells.limits[cut]
  claim range_list(0, pack_size).count(lane => steps[lane] < limit) == scene.passed(minute, cut)

  (pack, squad, now) = (scene.pack, scene.squad, scene.opening + minute * 60)
  unfold is_window(scene.cells, pack, squad, now, windows.firsts[minute], windows.cuts[minute])
  prove every lane in 0..pack_size {
    (steps[lane] < limit)
      == (has_bit(squad.members, lane) and squad.steps(pack, lane, now) < scene.cells.limit(cut))
  } by {
    if has_bit(squad.members, lane) {
      steps_grow(pack.final_rates[lane], pack.tirings[lane], 0, 0)
    } else {
      steps_grow(
        pack.final_rates[lane],
        pack.tirings[lane],
        times.hundred_hours,
        squad.finishes[lane] - now,
      )
    }
  }

  unfold squad.passed(pack, now, scene.cells.limit(cut))
}

proof fn none_outside_window(scene: Scene, windows: Windows, minute: Int, cut: Int) {
  require can_sift_at(scene, windows, minute)
  claim if cut < windows.firsts[minute] {
    scene.passed(minute, cut) == scene.squad.members.count_ones()
  }

  claim if cut >= windows.firsts[minute] + windows.cuts[minute] { scene.passed(minute, cut) == 0 }

  now = scene.opening + minute * 60
  unfold scene.squad.passed(scene.pack, now, scene.cells.limit(cut))
  ones_are_lanes(scene.squad.members)
  if cut < windows.firsts[minute] {
    prove scene.cells.limit(windows.firsts[minute] - 1) <= scene.cells.limit(cut)
  } else if cut >= windows.firsts[minute] + windows.cuts[minute] {
    prove scene.cells.limit(cut) <= scene.cells.limit(windows.firsts[minute] + windows.cuts[minute])
  }
}

proof fn row_is_whole(row: Row, scene: Scene, windows: Windows, minute: Int, cuts: Int) {
  require can_sift_at(scene, windows, minute), windows.cuts[minute] <= cuts <= max_cuts

  spec first = Int(windows.firsts[minute])

  require first + cuts <= scene.cells.limits.size
  require every cut in 0..cuts { ones_at(row, cut) == scene.passed(minute, first + cut) }
  require every cut in cuts..(cuts / group_size + 1) * group_size { ones_at(row, cut) == 0 }

  claim is_row(row, scene, windows, minute)

  none_outside_window(scene, windows, minute, first - 1)
  prove every cut in cuts..(cuts / group_size + 1) * group_size {
    scene.passed(minute, first + cut) == 0
  } by {
    none_outside_window(scene, windows, minute, first + cut)
  }
}

proof fn none_outside_row(row: Row, scene: Scene, windows: Windows, minute: Int) {
  require 0 <= minute < span, is_row(row, scene, windows, minute)
  claim every cell: Int {
    if cell < windows.firsts[minute] or cell > windows.firsts[minute] + windows.cuts[minute] {
      scene.in_cell(minute, cell) == 0
    }
  } by {
    none_outside_window(scene, windows, minute, cell - 1)
    none_outside_window(scene, windows, minute, cell)
  }
}

// An edit to some cells of one row leaves the other rows alone.
pub proof fn rows_are_apart(
  counts: [u32],
  before: [u32],
  width: Size,
  minute: Int,
  from: Int,
  to: Int,
) {
  require counts.size == span * width,
    before.size == span * width,
    0 <= minute < span,
    0 <= from <= to <= width
  require every at in 0..counts.size {
    minute * width + from <= at < minute * width + to or counts[at] == before[at]
  }

  claim every other in 0..span {
    other == minute or row_of(counts, width, other) == row_of(before, width, other)
  }

  claim every cell in 0..width {
    from <= cell < to or row_of(counts, width, minute)[cell] == row_of(before, width, minute)[cell]
  }
}

pub proof fn in_cell_is_count(scene: Scene, minute: Int, cell: Int) {
  claim 0 <= scene.in_cell(minute, cell) <= pack_size

  prove scene.cells.limit(cell) <= scene.cells.limit(cell - 1)
}

proof fn group_is_added(
  scene: Scene,
  row: [u32],
  before: [u32],
  original: [u32],
  minute: Int,
  end: Int,
  first: Int,
) {
  require scene.is_added_up_to(before, original, minute, end), row.size == before.size
  require 0 <= end <= first <= row.size - group_size,
    every cell in end..first { scene.in_cell(minute, cell) == 0 }
  require every cell in 0..row.size {
    first <= cell < first + group_size or row[cell] == before[cell]
  }

  require every k in 0..group_size {
    row[first + k] == (before[first + k] + scene.in_cell(minute, first + k) + (1 << 32)) % (1 << 32)
  }

  claim scene.is_added_up_to(row, original, minute, first + group_size)
}
