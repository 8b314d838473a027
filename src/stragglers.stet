// Applies the cut-offs in order of time, to a whole squad at once.
part of sweep

fn Sweeper.apply_cutoffs(self, race: Race, lineup: Lineup, last_start: Int) -> List<CutoffOutcome> {
  minutes = race.cutoffs.map(cutoff => Int(cutoff.minute(last_start)))
  var outcomes = List.filled(minutes.size, CutoffOutcome { at: 0, moved: 0, promised: 0 })

  // For each squad, a bit for each member who hasn't been moved.
  var on_road = lineup.squads.map(squad => squad.members)
  for cutoff in earliest_first(minutes) {
    outcomes[cutoff] = @move_stragglers(edit on_road, lineup, cutoff, minutes[cutoff])
  }

  outcomes
}

// Returns the indexes of `minutes`. In a tie, the first listed comes first.
fn earliest_first(minutes: [Int]) -> List<Int> {
  var order = List.filled_by(minutes.size, index => index)
  order.sort_by(index => (minutes[index], index))
  order
}

simd fn Sweeper.move_stragglers(
  self,
  edit on_road: [u64],
  lineup: Lineup,
  cutoff: Int,
  minute: Int,
) -> CutoffOutcome {
  simd512.enable()
  (limit, promised_ranks) = (@cutoff_limits[cutoff], @promised_ranks)
  var moved = 0, promised = 0
  for index, squad in lineup.squads {
    pack = @packs.list[squad.pack]
    steps = steps_at(pack, squad, minute)
    stragglers = on_road[index] & ~masks.bitmask_x64(lane => steps[lane] < limit)
    if stragglers == 0 { continue }

    on_road[index] &= ~stragglers
    moved += stragglers.count_ones()
    wronged = stragglers & masks.bitmask_x64(lane => pack.ranks[lane] < promised_ranks)
    promised += wronged.count_ones()
  }

  CutoffOutcome { at: Minute(minute), moved, promised }
}

inline fn steps_at(pack: Pack, squad: Squad, minute: Int) -> Lanes {
  now = i32(minute * 60)
  var steps: Lanes = [0.0; pack_size]
  for lane in 0..pack_size {
    left = F32(max(squad.finishes[lane] -% now, 0))
    steps[lane] = left * (pack.final_rates[lane] + pack.tirings[lane] * left)
  }

  steps
}
