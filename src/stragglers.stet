// Applies the cut-offs in order of time, to a whole squad at once.
part of sweep

// `rears` has the most steps that anyone has left, at each minute from the schedule's first on.
// Afterward, it leaves out those who have been moved by then.
fn Sweeper.apply_cutoffs(
  self,
  race: Race,
  schedule: Schedule,
  edit rears: [F32],
) -> List<CutoffOutcome> {
  spec runners = schedule.roll.runners
  proved require @has_schedule(race, schedule) and schedule.first + rears.size <= last_minute
  proved require are_early_rears(runners, race.cutoffs, rears, schedule.first)
  claim are_cutoff_outcomes(result, race, runners)
  claim are_unmoved_rears(runners, race.cutoffs, rears, schedule.first, last_minute)

  Schedule { lineup, first, last_start, roll, .. } = schedule
  minutes = race.cutoffs.map(cutoff => Int(cutoff.minute(last_start)))
  var outcomes = List.filled(minutes.size, CutoffOutcome { at: 0, moved: 0, promised: 0 })

  // For each squad, a bit for each member who hasn't been moved.
  var on_road = lineup.squads.map(squad => squad.members)
  order = earliest_first(minutes)
  prove every index, cutoff in race.cutoffs {
    roll.runners.minute_of(cutoff) >= minute_of_turn(minutes, order, 0)
  } by {
    prove order.has(index)
  }

  for turn, cutoff in order {
    invariant are_unmoved_rears(
      roll.runners,
      race.cutoffs,
      rears,
      first,
      minute_of_turn(minutes, order, turn),
    )

    invariant outcomes.size == minutes.size and every done in 0..turn {
      roll.runners.are_cut_off(race, order[done], outcomes[order[done]])
    }

    proof turn_comes(roll, on_road, race.cutoffs, minutes, order, turn)
    outcomes[cutoff] =
      @move_stragglers(edit on_road, lineup, cutoff, minutes[cutoff], proof_only(race), roll)

    // A cut-off may come before the first start, or after the last finish.
    from = max(minutes[cutoff] - first, 0)
    to = if turn + 1 < order.size {
      min(minutes[order[turn + 1]] - first, rears.size)
    } else {
      rears.size
    }

    if from >= to { continue }

    find_rears(edit rears[from..to], first + from, @packs.list, lineup, on_road, roll)
    prove every index in from..to {
      is_unmoved_rear(roll.runners, race.cutoffs, first + index, rears[index])
    } by {
      turn_has_rear(roll, on_road, race.cutoffs, minutes, order, turn, first + index, rears[index])
    }
  }

  outcomes
}

// Returns the indexes of `minutes`. In a tie, the first listed comes first.
fn earliest_first(minutes: [Int]) -> List<Int> {
  claim is_earliest_first(result, minutes)

  var order = List.filled_by(minutes.size, index => index)
  order.sort_by(index => (minutes[index], index))
  order
}

simd fn Sweeper.move_stragglers(
  self,
  edit on_road: [u64],
  lineup: Lineup,
  cutoff: Int,
  minute: Int,
  race: ProofOnly<Race>,
  roll: ProofOnly<Roll>,
) -> CutoffOutcome {
  spec cutoffs = race.cutoffs
  spec runners = roll.runners
  proved require @has_roll(roll, race, lineup) and 0 <= cutoff < cutoffs.size
  proved require minute == runners.minute_of(cutoffs[cutoff]) and 0 <= minute <= last_minute
  proved require roll.are_on_road(on_road, cutoffs, minute, cutoff)
  claim roll.are_on_road(on_road, cutoffs, minute, cutoff + 1)
  claim runners.are_cut_off(race, cutoff, result)

  simd512.enable()
  (limit, promised_ranks) = (@cutoff_limits[cutoff], @promised_ranks)
  var moved = 0, promised = 0
  for index, squad in lineup.squads {
    invariant on_road.size == lineup.squads.size and every each, mask in on_road {
      roll.is_on_road(mask, each, cutoffs, minute, if each < index { cutoff + 1 } else { cutoff })
    }

    // The counts are right for the squads so far.
    invariant roll.has_counts(race, cutoff, index, moved, promised)

    pack = @packs.list[squad.pack]
    steps = steps_at(pack, squad, minute)
    safe = masks.bitmask_x64(lane => steps[lane] < limit)
    within_limit = masks.bitmask_x64(lane => pack.ranks[lane] < promised_ranks)
    stragglers = on_road[index] & ~safe
    proof {
      steps_are_of_roll(roll, index, minute, steps)
      stragglers_are_moved(roll, cutoffs, cutoff, limit, index, on_road[index], safe)
      ranks_are_promised(roll, race, promised_ranks, index)
      squad_is_counted(roll, race, cutoff, index, moved, promised, stragglers, within_limit)
    }

    on_road[index] &= safe
    moved += stragglers.count_ones()
    promised += (stragglers & within_limit).count_ones()
  }

  proof all_are_counted(roll, race, cutoff, CutoffOutcome { at: Minute(minute), moved, promised })
  CutoffOutcome { at: Minute(minute), moved, promised }
}

// Finds the most steps that anyone who's `on_road` has left, at each minute from `first` on.
simd fn find_rears(
  edit rears: [F32],
  first: Int,
  packs: [Pack],
  lineup: Lineup,
  on_road: [u64],
  roll: ProofOnly<Roll>,
) {
  proved require roll.is_sound()
    and identical(packs, roll.packs.list)
    and identical(lineup, roll.lineup)
  proved require roll.are_members(on_road) and 0 <= first and first + rears.size <= last_minute
  claim every minute, rear in rears { roll.is_rear(on_road, 0, first + minute, rear) }

  simd512.enable()
  rears.fill(0.0)

  // The last to start are usually at the rear, so in this order few others move it back.
  for index, squad in reverse lineup.squads {
    invariant every minute, rear in rears { roll.is_rear(on_road, index, first + minute, rear) }

    // By this minute, they've all been moved or have finished.
    gone = if on_road[index] == 0 { 0 } else { lineup.stays[index].to - first }
    prove every minute, rear in rears {
      if minute >= gone { roll.is_rear(on_road, index, first + minute, rear) }
    } by {
      rear_stays(roll, on_road, index, first + minute, rear)
    }

    pack = packs[squad.pack]
    for minute in 0..min(gone, rears.size) {
      invariant every each, rear in rears {
        roll.is_rear(
          on_road,
          if minute <= each < gone { index + 1 } else { index },
          first + each,
          rear,
        )
      }

      (steps, before) = (steps_at(pack, squad, first + minute), rears[minute])
      rears[minute] = furthest_back(before, steps, on_road[index])
      proof rear_moves_back(roll, on_road, index, first + minute, steps, before, rears[minute])
    }
  }
}

inline fn furthest_back(rear: F32, steps: Lanes, lanes: u64) -> F32 {
  proved require rear >= 0.0
  claim is_furthest_back(result, rear, steps, lanes)

  var most = rear, behind = lanes & masks.bitmask_x64(lane => steps[lane] > rear)
  while behind != 0 {
    invariant every lane in 0..pack_size {
      if has_bit(behind, lane) {
        has_bit(lanes, lane)
      } else {
        not (has_bit(lanes, lane) and steps[lane] > most)
      }
    }

    invariant most == rear
      or any lane in 0..pack_size { has_bit(lanes, lane) and steps[lane] == most }

    most = greater(steps[masks.first_set_bit(behind)], most)
    behind = masks.clear_first_set_bit(behind)
  }

  most
}

inline fn steps_at(pack: Pack, squad: Squad, minute: Int) -> Lanes {
  proved require 0 <= minute <= last_minute and every finish in squad.finishes { finish >= 0 }
  claim every lane, steps in result { identical(steps, squad.steps(pack, lane, minute * 60)) }

  now = i32(minute * 60)
  var steps: Lanes = [0.0; pack_size]
  for lane in 0..pack_size {
    left = F32(max(squad.finishes[lane] -% now, 0))
    steps[lane] = left * (pack.final_rates[lane] + pack.tirings[lane] * left)
  }

  steps
}
