// Why the lanes that a cut-off takes off the road are the runners that it moves.
part of sweep

// One plan's runners, and the lanes that they're in.
spec data Roll { runners: Runners, packs: Packs, starts: List<Int>, lineup: Lineup }

spec fn Roll.is_sound(self) -> Bool {
  opaque

  claim if result {
    @lineup.stays.size == @lineup.squads.size and every squad in @lineup.squads {
      squad.pack < @packs.list.size and every finish in squad.finishes { finish >= 0 }
    }
  }

  has_ranked_paces(@runners, @packs, @starts)
    and @lineup.is_of(@packs, @starts)
    and @lineup.is_sound(@packs.list, start_line_of(@packs.steps))
}

spec fn Roll.has(self, squad: Int, lane: Int) -> Bool {
  0 <= squad < @lineup.squads.size
    and 0 <= lane < pack_size
    and @lineup.squads[squad].pack < @packs.list.size
    and has_bit(@lineup.squads[squad].members, lane)
}

spec fn Roll.rank(self, squad: Int, lane: Int) -> Int {
  if @has(squad, lane) { @packs.list[@lineup.squads[squad].pack].ranks[lane] } else { -1 }
}

spec fn Roll.source(self, rank: Int) -> Int {
  opaque
  if 0 <= rank < @packs.sources.size { @packs.sources[rank] } else { -1 }
}

spec fn Roll.runner(self, squad: Int, lane: Int) -> Int {
  opaque
  @source(@rank(squad, lane))
}

spec fn Roll.steps(self, squad: Int, lane: Int, minute: Int) -> F32 {
  opaque
  if not @has(squad, lane) { return 0.0 }
  @lineup.squads[squad].steps(@packs.list[@lineup.squads[squad].pack], lane, minute * 60)
}

proof fn steps_are_of_roll(roll: Roll, index: Int, minute: Int, steps: Lanes) {
  require roll.is_sound(), 0 <= index < roll.lineup.squads.size

  spec squad = roll.lineup.squads[index]

  require every lane in 0..pack_size {
    identical(steps[lane], squad.steps(roll.packs.list[squad.pack], lane, minute * 60))
  }

  claim every lane in 0..pack_size {
    if roll.has(index, lane) { identical(steps[lane], roll.steps(index, lane, minute)) }
  }
}

proof fn lane_is_runner(roll: Roll, squad: Int, lane: Int, meter: Int, limit: F32, minute: Int) {
  require roll.is_sound(), roll.has(squad, lane)
  require is_limit(roll.runners.course, meter, limit), 0 <= minute <= last_minute
  claim roll.runners.is_short_of(roll.runner(squad, lane), meter, minute)
    == not (roll.steps(squad, lane, minute) < limit)

  lane_has_plain_position(
    roll.runners,
    roll.packs,
    roll.starts,
    roll.lineup.squads[squad],
    lane,
    meter,
    limit,
    minute,
  )
}

// How many runners of the first `squads` squads pass a test.
spec fn Roll.count(self, squads: Int, f: fn(Int) -> Bool) -> Int {
  require 0 <= squads <= @lineup.squads.size

  @lineup.squads[..squads].sum(squad => members_where(squad, @packs.list, rank => f(@source(rank))))
}

proof fn mask_counts_runners(roll: Roll, squad: Int, mask: u64, f: fn(Int) -> Bool) {
  require roll.is_sound(), 0 <= squad < roll.lineup.squads.size
  require every lane in 0..pack_size {
    has_bit(mask, lane) == (roll.has(squad, lane) and f(roll.runner(squad, lane)))
  }

  claim roll.count(squad + 1, f) == roll.count(squad, f) + mask.count_ones()

  ones_are_lanes(mask)
  prove every lane in 0..pack_size {
    roll.runner(squad, lane) == roll.source(roll.rank(squad, lane))
  }

  prove mask.count_ones()
    == members_where(roll.lineup.squads[squad], roll.packs.list, rank => f(roll.source(rank)))
}

proof fn roll_counts_runners(roll: Roll, f: fn(Int) -> Bool) {
  require roll.is_sound()
  claim roll.count(roll.lineup.squads.size, f) == range_list(0, roll.runners.paces.size).count(f)

  lanes_count_runners(roll.lineup, roll.packs, roll.starts, rank => f(roll.source(rank)))
  count_by_source(roll.packs.sources, rank => f(roll.source(rank)), f)
}

// The mask has those of a squad who are still on the road when it's the turn of the cut-off with
// this minute and index.
spec fn Roll.is_on_road(
  self,
  mask: u64,
  squad: Int,
  cutoffs: [Cutoff],
  minute: Int,
  index: Int,
) -> Bool {
  opaque
  every lane in 0..pack_size {
    has_bit(mask, lane)
      == (@has(squad, lane)
        and not @runners.is_moved_before(@runner(squad, lane), cutoffs, minute, index))
  }
}

spec fn Roll.are_on_road(self, on_road: [u64], cutoffs: [Cutoff], minute: Int, index: Int) -> Bool {
  on_road.size == @lineup.squads.size
    and every squad, mask in on_road { @is_on_road(mask, squad, cutoffs, minute, index) }
}

// Just the ranks below `promised_ranks` are promised the road.
spec fn Roll.promises(self, race: Race, promised_ranks: Int) -> Bool {
  opaque
  every rank, source in @packs.sources {
    (rank < promised_ranks) == @runners.is_promised(source, race)
  }
}

spec fn Sweeper.has_roll(self, roll: Roll, race: Race, lineup: Lineup) -> Bool {
  roll.is_sound()
    and identical(roll.packs, @packs)
    and identical(roll.lineup, lineup)
    and roll.promises(race, @promised_ranks)
    and are_cutoff_limits(@cutoff_limits, race, roll.runners.course)
}

proof fn stragglers_are_moved(
  roll: Roll,
  cutoffs: [Cutoff],
  cutoff: Int,
  limit: F32,
  squad: Int,
  on_road: u64,
  safe: u64,
) {
  require roll.is_sound(), 0 <= cutoff < cutoffs.size

  spec minute = roll.runners.minute_of(cutoffs[cutoff])

  require is_limit(roll.runners.course, cutoffs[cutoff].at, limit), 0 <= minute <= last_minute
  require roll.is_on_road(on_road, squad, cutoffs, minute, cutoff)
  require every lane in 0..pack_size {
    if roll.has(squad, lane) {
      has_bit(safe, lane) == (roll.steps(squad, lane, minute) < limit)
    }
  }

  claim roll.is_on_road(on_road & safe, squad, cutoffs, minute, cutoff + 1)
  claim every lane in 0..pack_size {
    has_bit(on_road & ~safe, lane)
      == (roll.has(squad, lane)
        and roll.runners.is_moved_by(roll.runner(squad, lane), cutoffs, cutoff))
  }

  runners = roll.runners
  prove every lane in 0..pack_size {
    if roll.has(squad, lane) {
      has_bit(safe, lane) == not runners.misses(roll.runner(squad, lane), cutoffs[cutoff])
    }
  } by {
    lane_is_runner(roll, squad, lane, cutoffs[cutoff].at, limit, minute)
  }
}

proof fn ranks_are_promised(roll: Roll, race: Race, promised_ranks: Int, squad: Int) {
  require roll.is_sound(), roll.promises(race, promised_ranks)
  claim every lane in 0..pack_size {
    if roll.has(squad, lane) {
      (roll.rank(squad, lane) < promised_ranks)
        == roll.runners.is_promised(roll.runner(squad, lane), race)
    }
  }
}

// These are a cut-off's counts for the first `squads` squads.
spec fn Roll.has_counts(
  self,
  race: Race,
  cutoff: Int,
  squads: Int,
  moved: Int,
  promised: Int,
) -> Bool {
  opaque
  0 <= squads <= @lineup.squads.size
    and moved == @count(squads, runner => @runners.is_moved_by(runner, race.cutoffs, cutoff))
    and promised == @count(squads, runner => @is_wronged(runner, race, cutoff))
}

spec fn Roll.is_wronged(self, runner: Int, race: Race, cutoff: Int) -> Bool {
  @runners.is_moved_by(runner, race.cutoffs, cutoff) and @runners.is_promised(runner, race)
}

proof fn squad_is_counted(
  roll: Roll,
  race: Race,
  cutoff: Int,
  squad: Int,
  moved: Int,
  promised: Int,
  stragglers: u64,
  within_limit: u64,
) {
  require roll.is_sound(), 0 <= squad < roll.lineup.squads.size
  require roll.has_counts(race, cutoff, squad, moved, promised)
  require every lane in 0..pack_size {
    has_bit(stragglers, lane)
      == (roll.has(squad, lane)
        and roll.runners.is_moved_by(roll.runner(squad, lane), race.cutoffs, cutoff))
  }

  require every lane in 0..pack_size {
    if roll.has(squad, lane) {
      has_bit(within_limit, lane) == roll.runners.is_promised(roll.runner(squad, lane), race)
    }
  }

  spec wronged = stragglers & within_limit
  claim roll.has_counts(
    race,
    cutoff,
    squad + 1,
    moved + stragglers.count_ones(),
    promised + wronged.count_ones(),
  )

  mask_counts_runners(
    roll,
    squad,
    stragglers,
    runner => roll.runners.is_moved_by(runner, race.cutoffs, cutoff),
  )
  mask_counts_runners(roll, squad, wronged, runner => roll.is_wronged(runner, race, cutoff))
}

proof fn all_are_counted(roll: Roll, race: Race, cutoff: Int, outcome: CutoffOutcome) {
  require roll.is_sound(), 0 <= cutoff < race.cutoffs.size
  require Int(outcome.at) == roll.runners.minute_of(race.cutoffs[cutoff])
  require roll.has_counts(race, cutoff, roll.lineup.squads.size, outcome.moved, outcome.promised)
  claim roll.runners.are_cut_off(race, cutoff, outcome)

  roll_counts_runners(roll, runner => roll.runners.is_moved_by(runner, race.cutoffs, cutoff))
  roll_counts_runners(roll, runner => roll.is_wronged(runner, race, cutoff))
}

// `order` has each index of `minutes` once, earliest first.
spec fn is_earliest_first(order: [Int], minutes: [Int]) -> Bool {
  (every index in order { 0 <= index < minutes.size })
    and (every index in 0..minutes.size { order.has(index) })
    and every later in 0..order.size {
      every turn in 0..later {
        comes_before(minutes[order[turn]], order[turn], minutes[order[later]], order[later])
      }
    }
}

spec fn are_minutes(minutes: [Int], runners: Runners, cutoffs: [Cutoff]) -> Bool {
  minutes.size == cutoffs.size and every index, minute in minutes {
    minute == runners.minute_of(cutoffs[index]) and 0 <= minute <= last_minute
  }
}

// Nobody is moved before the first turn, or between one turn and the next.
proof fn turn_comes(
  roll: Roll,
  on_road: [u64],
  cutoffs: [Cutoff],
  minutes: [Int],
  order: [Int],
  turn: Int,
) {
  require roll.is_sound(), are_minutes(minutes, roll.runners, cutoffs)
  require is_earliest_first(order, minutes), 0 <= turn < order.size
  require if turn == 0 {
    on_road == roll.lineup.squads.map(squad => squad.members)
  } else {
    roll.are_on_road(on_road, cutoffs, minutes[order[turn - 1]], order[turn - 1] + 1)
  }

  claim roll.are_on_road(on_road, cutoffs, minutes[order[turn]], order[turn])
}

proof fn last_rank_starts_last(runners: Runners, packs: Packs, starts: [Int], last: Int) {
  require has_ranked_paces(runners, packs, starts)
  require starts.has(last), every start in starts { start <= last }
  claim last == runners.last_start()
}
