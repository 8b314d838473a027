// Why the rear of the lanes that are left on the road says when a road with a sidewalk is clear.
part of sweep

// The rear is short of a meter's limit just if a runner who hasn't been moved is short of it.
spec fn is_unmoved_rear(runners: Runners, cutoffs: [Cutoff], minute: Int, rear: F32) -> Bool {
  opaque
  every meter in 0..=runners.course.length {
    every limit: F32 {
      if is_limit(runners.course, meter, limit) {
        (rear >= limit) == runners.are_awaited(meter, cutoffs, minute)
      }
    }
  }
}

// The most steps that are left to a lane that's `on_road`, in the squads from `from` on.
spec fn Roll.is_rear(self, on_road: [u64], from: Int, minute: Int, rear: F32) -> Bool {
  opaque

  claim if result { rear >= 0.0 }

  rear >= 0.0
    and (every squad, mask in on_road {
      every lane in 0..pack_size {
        if squad >= from and has_bit(mask, lane) { @steps(squad, lane, minute) <= rear }
      }
    })
    and (rear == 0.0 or any squad, mask in on_road {
      any lane in 0..pack_size { has_bit(mask, lane) and @steps(squad, lane, minute) == rear }
    })
}

spec fn Roll.are_members(self, on_road: [u64]) -> Bool {
  opaque

  claim if result { on_road.size == @lineup.squads.size }

  on_road.size == @lineup.squads.size and every squad, mask in on_road {
    every lane in 0..pack_size {
      if has_bit(mask, lane) { @has(squad, lane) }
    }
  }
}

spec fn is_furthest_back(most: F32, rear: F32, steps: Lanes, lanes: u64) -> Bool {
  most >= rear
    and (every lane in 0..pack_size { not (has_bit(lanes, lane) and steps[lane] > most) })
    and (most == rear or any lane in 0..pack_size { has_bit(lanes, lane) and steps[lane] == most })
}

proof fn steps_run_out(roll: Roll, index: Int, lane: Int, minute: Int) {
  require roll.is_sound(), roll.has(index, lane), minute >= 0
  claim roll.steps(index, lane, minute) >= 0.0
  claim if minute >= roll.lineup.stays[index].to { roll.steps(index, lane, minute) == 0.0 }

  squad = roll.lineup.squads[index]
  (pack, left) = (roll.packs.list[squad.pack], max(squad.finishes[lane] - minute * 60, 0))
  steps_grow(pack.final_rates[lane], pack.tirings[lane], left, left)
}

proof fn rear_stays(roll: Roll, on_road: [u64], squad: Int, minute: Int, rear: F32) {
  require roll.is_sound(), roll.are_members(on_road), 0 <= squad < on_road.size, minute >= 0
  require roll.is_rear(on_road, squad + 1, minute, rear)
  require on_road[squad] == 0 or minute >= roll.lineup.stays[squad].to
  claim roll.is_rear(on_road, squad, minute, rear)

  prove every lane in 0..pack_size {
    if has_bit(on_road[squad], lane) { roll.steps(squad, lane, minute) <= rear }
  } by {
    steps_run_out(roll, squad, lane, minute)
  }
}

proof fn rear_moves_back(
  roll: Roll,
  on_road: [u64],
  squad: Int,
  minute: Int,
  steps: Lanes,
  rear: F32,
  most: F32,
) {
  require roll.is_sound(), roll.are_members(on_road), 0 <= squad < on_road.size, minute >= 0
  require roll.is_rear(on_road, squad + 1, minute, rear)
  require is_furthest_back(most, rear, steps, on_road[squad])
  require every lane in 0..pack_size {
    if roll.has(squad, lane) { identical(steps[lane], roll.steps(squad, lane, minute)) }
  }

  claim roll.is_rear(on_road, squad, minute, most)

  prove every lane in 0..pack_size {
    if has_bit(on_road[squad], lane) {
      identical(steps[lane], roll.steps(squad, lane, minute))
        and roll.steps(squad, lane, minute) <= most
    }
  } by {
    steps_run_out(roll, squad, lane, minute)
  }
}

proof fn runner_has_lane(roll: Roll, runner: Int) {
  require roll.is_sound(), 0 <= runner < roll.runners.paces.size
  claim any squad in 0..roll.lineup.squads.size {
    any lane in 0..pack_size { roll.has(squad, lane) and roll.runner(squad, lane) == runner }
  }

  roll_counts_runners(roll, each => each == runner)
  prove range_list(0, roll.runners.paces.size)[runner] == runner
  prove roll.count(roll.lineup.squads.size, each => each == runner) > 0
  prove every index, squad in roll.lineup.squads {
    if members_where(squad, roll.packs.list, rank => roll.source(rank) == runner) > 0 {
      any lane in 0..pack_size { roll.has(index, lane) and roll.runner(index, lane) == runner }
    }
  } by {
    prove every lane in 0..pack_size {
      roll.runner(index, lane) == roll.source(roll.rank(index, lane))
    }
  }
}

// Those who are on the road after one cut-off's turn stay there until the next one's minute.
proof fn rear_is_unmoved(
  roll: Roll,
  on_road: [u64],
  cutoffs: [Cutoff],
  since: Int,
  index: Int,
  minute: Int,
  rear: F32,
) {
  spec runners = roll.runners

  require roll.is_sound(), roll.are_on_road(on_road, cutoffs, since, index)
  require 0 <= minute <= last_minute, roll.is_rear(on_road, 0, minute, rear)
  require every other, cutoff in cutoffs {
    comes_before(runners.minute_of(cutoff), other, since, index)
      == (runners.minute_of(cutoff) <= minute)
  }

  claim is_unmoved_rear(runners, cutoffs, minute, rear)

  prove every meter in 0..=runners.course.length {
    every limit: F32 {
      if is_limit(runners.course, meter, limit) {
        (rear >= limit) == runners.are_awaited(meter, cutoffs, minute)
      }
    }
  } by {
    rear_decides(roll, on_road, cutoffs, minute, rear, meter, limit)
  }
}

proof fn rear_decides(
  roll: Roll,
  on_road: [u64],
  cutoffs: [Cutoff],
  minute: Int,
  rear: F32,
  meter: Int,
  limit: F32,
) {
  spec runners = roll.runners

  require roll.is_sound(),
    on_road.size == roll.lineup.squads.size,
    is_limit(runners.course, meter, limit)
  require 0 <= minute <= last_minute, roll.is_rear(on_road, 0, minute, rear)
  require every squad, mask in on_road {
    every lane in 0..pack_size {
      has_bit(mask, lane)
        == (roll.has(squad, lane)
          and not runners.is_moved(roll.runner(squad, lane), cutoffs, minute))
    }
  }

  claim (rear >= limit) == runners.are_awaited(meter, cutoffs, minute)

  prove every squad, mask in on_road {
    every lane in 0..pack_size {
      if has_bit(mask, lane) {
        runners.is_short_of(roll.runner(squad, lane), meter, minute)
          == not (roll.steps(squad, lane, minute) < limit)
      }
    }
  } by {
    lane_is_runner(roll, squad, lane, meter, limit, minute)
  }

  prove every runner in 0..runners.paces.size {
    if runners.is_short_of(runner, meter, minute)
        and not runners.is_moved(runner, cutoffs, minute) {
      rear >= limit
    }
  } by {
    runner_has_lane(roll, runner)
  }
}

// The rears from the minute `first` on are right for the minutes before `until`.
spec fn are_unmoved_rears(
  runners: Runners,
  cutoffs: [Cutoff],
  rears: [F32],
  first: Int,
  until: Int,
) -> Bool {
  every index, rear in rears {
    if first + index < until { is_unmoved_rear(runners, cutoffs, first + index, rear) }
  }
}

// Before any cut-off, the rear of the whole field will do.
spec fn are_early_rears(runners: Runners, cutoffs: [Cutoff], rears: [F32], first: Int) -> Bool {
  opaque
  every index, rear in rears {
    if every cutoff in cutoffs { runners.minute_of(cutoff) > first + index } {
      is_unmoved_rear(runners, cutoffs, first + index, rear)
    }
  }
}

proof fn everyone_is_awaited(runners: Runners, cutoffs: [Cutoff], meter: Int, minute: Int) {
  require every cutoff in cutoffs { runners.minute_of(cutoff) > minute }
  claim runners.are_awaited(meter, cutoffs, minute)
    == (runners.reached(meter, minute) < runners.paces.size)
}

proof fn ends_are_early_rears(
  run: Run,
  runners: Runners,
  cutoffs: [Cutoff],
  fronts: [F32],
  rears: [F32],
  first: Int,
) {
  require is_run_of(run, runners), has_ends(run, fronts, rears, first)
  require 0 <= first, first + fronts.size <= last_minute
  claim are_early_rears(runners, cutoffs, rears, first)

  prove every index, rear in rears {
    if every cutoff in cutoffs { runners.minute_of(cutoff) > first + index } {
      is_unmoved_rear(runners, cutoffs, first + index, rear)
    }
  } by {
    prove every meter in 0..=runners.course.length {
      every limit: F32 {
        if is_limit(runners.course, meter, limit) {
          (rear >= limit) == runners.are_awaited(meter, cutoffs, first + index)
        }
      }
    } by {
      ends_are_runners(run, runners, fronts, rears, first, meter, limit)
      everyone_is_awaited(runners, cutoffs, meter, first + index)
    }
  }
}

// The minute of a turn. The one after the last never comes.
spec fn minute_of_turn(minutes: [Int], order: [Int], turn: Int) -> Int {
  if 0 <= turn < order.size and 0 <= order[turn] < minutes.size {
    minutes[order[turn]]
  } else {
    last_minute
  }
}

proof fn turn_has_rear(
  roll: Roll,
  on_road: [u64],
  cutoffs: [Cutoff],
  minutes: [Int],
  order: [Int],
  turn: Int,
  minute: Int,
  rear: F32,
) {
  require roll.is_sound(), are_minutes(minutes, roll.runners, cutoffs)
  require is_earliest_first(order, minutes), 0 <= turn < order.size
  require roll.are_on_road(on_road, cutoffs, minutes[order[turn]], order[turn] + 1)
  require minutes[order[turn]] <= minute < minute_of_turn(minutes, order, turn + 1)
  require roll.is_rear(on_road, 0, minute, rear)
  claim is_unmoved_rear(roll.runners, cutoffs, minute, rear)

  rear_is_unmoved(roll, on_road, cutoffs, minutes[order[turn]], order[turn] + 1, minute, rear)
}
