// Applies the cut-offs in order of time, to a whole squad at once.
part of sweep

// `rears` has the most steps that anyone has left, at each minute from `first` on. Afterward, it
// leaves out those who have been moved by then.
fn Sweeper.apply_cutoffs(
  self,
  race: Race,
  lineup: Lineup,
  last_start: Int,
  first: Int,
  edit rears: [F32],
) -> List<CutoffOutcome> {
  minutes = race.cutoffs.map(cutoff => Int(cutoff.minute(last_start)))
  var outcomes = List.filled(minutes.size, CutoffOutcome { at: 0, moved: 0, promised: 0 })

  // For each squad, a bit for each member who hasn't been moved.
  var on_road = lineup.squads.map(squad => squad.members)
  order = earliest_first(minutes)
  for turn, cutoff in order {
    outcomes[cutoff] = @move_stragglers(edit on_road, lineup, cutoff, minutes[cutoff])

    // A cut-off may come before the first start, or after the last finish.
    from = max(minutes[cutoff] - first, 0)
    to = if turn + 1 < order.size {
      min(minutes[order[turn + 1]] - first, rears.size)
    } else {
      rears.size
    }

    if from < to {
      find_rears(edit rears[from..to], first + from, @packs.list, lineup, on_road)
    }
  }

  outcomes
}

// Returns the indexes of `minutes`. In a tie, the first listed comes first.
fn earliest_first(minutes: [Int]) -> List<Int> {
  var order = List.filled_by(minutes.size, index => index)
  order.sort_by(index => (minutes[index], index))
  order
}

simd fn Sweeper.move_stragglers(
  self,
  edit on_road: [u64],
  lineup: Lineup,
  cutoff: Int,
  minute: Int,
) -> CutoffOutcome {
  simd512.enable()
  (limit, promised_ranks) = (@cutoff_limits[cutoff], @promised_ranks)
  var moved = 0, promised = 0
  for index, squad in lineup.squads {
    pack = @packs.list[squad.pack]
    steps = steps_at(pack, squad, minute)
    stragglers = on_road[index] & ~masks.bitmask_x64(lane => steps[lane] < limit)
    if stragglers == 0 { continue }

    on_road[index] &= ~stragglers
    moved += stragglers.count_ones()
    wronged = stragglers & masks.bitmask_x64(lane => pack.ranks[lane] < promised_ranks)
    promised += wronged.count_ones()
  }

  CutoffOutcome { at: Minute(minute), moved, promised }
}

// Finds the most steps that anyone who's `on_road` has left, at each minute from `first` on.
simd fn find_rears(edit rears: [F32], first: Int, packs: [Pack], lineup: Lineup, on_road: [u64]) {
  simd512.enable()
  rears.fill(0.0)

  // The last to start are usually at the rear, so in this order few others move it back.
  for index, squad in reverse lineup.squads {
    if on_road[index] == 0 { continue }

    pack = packs[squad.pack]
    for minute in 0..min(lineup.stays[index].to - first, rears.size) {
      steps = steps_at(pack, squad, first + minute)
      rears[minute] = furthest_back(rears[minute], steps, on_road[index])
    }
  }
}

inline fn furthest_back(rear: F32, steps: Lanes, lanes: u64) -> F32 {
  var most = rear, behind = lanes & masks.bitmask_x64(lane => steps[lane] > rear)
  while behind != 0 {
    most = greater(steps[masks.first_set_bit(behind)], most)
    behind = masks.clear_first_set_bit(behind)
  }

  most
}

inline fn steps_at(pack: Pack, squad: Squad, minute: Int) -> Lanes {
  now = i32(minute * 60)
  var steps: Lanes = [0.0; pack_size]
  for lane in 0..pack_size {
    left = F32(max(squad.finishes[lane] -% now, 0))
    steps[lane] = left * (pack.final_rates[lane] + pack.tirings[lane] * left)
  }

  steps
}
