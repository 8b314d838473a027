// Why a tally counts each runner once, in their own cell, and finds the front and the rear.
part of tally

spec fn Tally.has_shape_of(self, run: Run) -> Bool {
  @start_line == run.cells.limits[0]
    and @finish_cell == run.cells.ends.size
    and @width >= run.cells.size() + stride
    and @counts.size == span * @width
    and @peaks.size == @width
    and @spreads.size == run.lineup.squads.size
    and every index, spread in @spreads { spread.at == -1 or run.has_spread(index, spread) }
}

spec fn Run.has_squad(self, index: Int) -> Bool {
  0 <= index < @lineup.squads.size and @lineup.squads[index].pack < @packs.size
}

spec fn Run.has_spread(self, index: Int, spread: Spread) -> Bool {
  @has_squad(index) and spread.covers(@packs[@lineup.squads[index].pack], @lineup.squads[index])
}

spec fn Tally.is_trimmed(self) -> Bool {
  @from % stride == 0
    and is_zero_outside(@counts, @width, @from, @to)
    and every cell, peak in @peaks { @from <= cell < @to or peak == 0 }
}

spec fn is_zero_outside(counts: [u32], width: Size, from: Int, to: Int) -> Bool {
  counts.size == span * width and every minute in 0..span {
    every cell, count in row_of(counts, width, minute) { from <= cell < to or count == 0 }
  }
}

spec fn Tally.has_peaks(self) -> Bool {
  every cell, peak in @peaks { is_peak(@counts, @width, cell, peak, span) }
}

// `peak` is the most that the cell has in its first `minutes` minutes.
spec fn is_peak(counts: [u32], width: Size, cell: Int, peak: Int, minutes: Int) -> Bool {
  counts.size == span * width
    and 0 <= cell < width
    and minutes <= span
    and (every minute in 0..minutes { row_of(counts, width, minute)[cell] <= peak })
    and (peak == 0 or any minute in 0..minutes { row_of(counts, width, minute)[cell] == peak })
}

spec fn Run.has_row(self, now: Int, row: [u32]) -> Bool {
  opaque
  every cell, count in row {
    count
      == if 0 < cell < @cells.ends.size {
        @passed_cut(now, cell - 1) - @passed_cut(now, cell)
      } else {
        0
      }
  }
}

spec fn Run.squad_passed(self, index: Int, now: Int, limit: F32) -> Int {
  if @has_squad(index) {
    @lineup.squads[index].passed(@packs[@lineup.squads[index].pack], now, limit)
  } else {
    0
  }
}

// How many of the first `squads` squads' runners have passed a limit.
spec fn Run.passed_among(self, squads: Int, now: Int, limit: F32) -> Int {
  opaque
  if squads <= 0 {
    0
  } else {
    @passed_among(squads - 1, now, limit) + @squad_passed(squads - 1, now, limit)
  }
}

proof fn steps_are_finite(pack: Pack, squad: Squad, start_line: F32, lane: Int, now: Int) {
  require squad.is_sound(pack, start_line), 0 <= lane < pack_size, -60 <= now
  claim 0.0 <= squad.steps(pack, lane, now) < F32.infinity()

  left = max(squad.finishes[lane] - now, 0)
  steps_grow(pack.final_rates[lane], pack.tirings[lane], left, left)
}

proof fn squad_passed_is_count(squad: Squad, pack: Pack, now: Int, limit: F32) {
  claim 0 <= squad.passed(pack, now, limit) <= squad.members.count_ones()
  claim (squad.passed(pack, now, limit) == 0) == every lane in 0..pack_size {
    not (has_bit(squad.members, lane) and squad.steps(pack, lane, now) < limit)
  }

  claim (squad.passed(pack, now, limit) == squad.members.count_ones())
    == every lane in 0..pack_size {
      not has_bit(squad.members, lane) or squad.steps(pack, lane, now) < limit
    }

  lanes = range_list(0, pack_size)
  ones_are_lanes(squad.members)
  unfold squad.passed(pack, now, limit)
  prove every lane in 0..pack_size { lanes[lane] == lane }
  prove squad.members.count_ones()
    == squad.passed(pack, now, limit) + lanes.count(
      lane => has_bit(squad.members, lane) and not (squad.steps(pack, lane, now) < limit)
    )
  count_range(lanes, lane => has_bit(squad.members, lane) and squad.steps(pack, lane, now) < limit)
  count_range(
    lanes,
    lane => has_bit(squad.members, lane) and not (squad.steps(pack, lane, now) < limit),
  )
}

// A run has none past a limit if none of its squads has, and all of them if each has.
proof fn passed_is_count(run: Run, squads: Int, now: Int, limit: F32) {
  require run.is_sound(), 0 <= squads <= run.lineup.squads.size

  spec passed = run.passed_among(squads, now, limit)
  spec size = run.lineup.squads[..squads].sum(squad => squad.members.count_ones())
  claim 0 <= passed <= size
  claim (passed == 0) == every index in 0..squads { run.squad_passed(index, now, limit) == 0 }
  claim (passed == size) == every index in 0..squads {
    run.squad_passed(index, now, limit) == run.lineup.squads[index].members.count_ones()
  }

  decreases squads

  if squads > 0 {
    passed_is_count(run, squads - 1, now, limit)
    squad = run.lineup.squads[squads - 1]
    squad_passed_is_count(squad, run.packs[squad.pack], now, limit)
  }
}

proof fn run_passed_is_count(run: Run, now: Int, limit: F32) {
  require run.is_sound()

  spec squads = run.lineup.squads
  claim run.passed(now, limit) == run.passed_among(squads.size, now, limit)
  claim 0 <= run.passed(now, limit) <= run.size()
  claim (run.passed(now, limit) == 0)
    == every index in 0..squads.size { run.squad_passed(index, now, limit) == 0 }
  claim (run.passed(now, limit) == run.size()) == every index in 0..squads.size {
    run.squad_passed(index, now, limit) == squads[index].members.count_ones()
  }

  passed_is_count(run, squads.size, now, limit)
}

// More runners have passed a higher limit, or at a later time.
proof fn passed_grows(run: Run, squads: Int, now: Int, later: Int, limit: F32, higher: F32) {
  require run.is_sound(), 0 <= squads <= run.lineup.squads.size, 0 <= now <= later, limit <= higher
  claim run.passed_among(squads, now, limit) <= run.passed_among(squads, later, higher)
  decreases squads

  unfold run.passed_among(squads, now, limit)
  unfold run.passed_among(squads, later, higher)
  if squads > 0 {
    passed_grows(run, squads - 1, now, later, limit, higher)
    squad = run.lineup.squads[squads - 1]
    pack = run.packs[squad.pack]
    prove every lane in 0..pack_size {
      squad.steps(pack, lane, later) <= squad.steps(pack, lane, now)
    } by {
      steps_grow(
        pack.final_rates[lane],
        pack.tirings[lane],
        max(squad.finishes[lane] - later, 0),
        max(squad.finishes[lane] - now, 0),
      )
    }

    unfold squad.passed(pack, now, limit)
    unfold squad.passed(pack, later, higher)
  }
}

// The roster.

spec fn gone_by(stays: [Stay], minute: Int) -> Int {
  stays.sum(stay => if stay.to <= minute { Int(stay.runners) } else { 0 })
}

spec fn Run.visited(self, visits: [Visit], opening: Int, minute: Int, cut: Int) -> Int {
  visits.sum(visit => if has_bit32(visit.minutes, minute) {
    @squad_passed(visit.squad, opening + minute * 60, @cells.limit(cut))
  } else {
    0
  })
}

spec fn is_idle(stay: Stay, first_minute: Int) -> Bool {
  max(stay.from - first_minute, 0) >= min(stay.to - first_minute, span)
}

// Of the first `squads` squads, each runner who has passed a cut is either visited or gone.
spec fn Run.are_visits(self, visits: [Visit], squads: Int, first_minute: Int) -> Bool {
  opaque

  claim if squads == 0 and visits.size == 0 { result } by {
    prove every minute in 0..span {
      every cut in 0..@cells.ends.size {
        @passed_among(0, first_minute * 60 + minute * 60, @cells.limit(cut)) == 0
      }
    } by {
      unfold @passed_among(0, first_minute * 60 + minute * 60, @cells.limit(cut))
    }
  }

  0 <= squads <= @lineup.stays.size
    and (every visit in visits { visit.squad < squads })
    and (every index in 0..squads {
      is_idle(@lineup.stays[index], first_minute) or any visit in visits { visit.squad == index }
    })
    and every minute in 0..span {
      every cut in 0..@cells.ends.size {
        @visited(visits, first_minute * 60, minute, cut)
            + gone_by(@lineup.stays[..squads], first_minute + minute)
          == @passed_among(squads, first_minute * 60 + minute * 60, @cells.limit(cut))
      }
    }
}

spec fn are_extremes(stays: [Stay], first_gone: Int, last_due: Int) -> Bool {
  (every stay in stays { first_gone <= stay.to and stay.from <= last_due })
    and (first_gone == i32.max_value() or any stay in stays { stay.to == first_gone })
    and (last_due == 0 or any stay in stays { stay.from == last_due })
}

spec fn Roster.is_of(self, run: Run, first_minute: Int) -> Bool {
  run.are_visits(@visits, run.lineup.stays.size, first_minute)
    and (every visit in @visits { visit.squad < run.lineup.squads.size })
    and are_extremes(run.lineup.stays, @first_gone, @last_due)
    and every minute in 0..span {
      @gone[minute] == gone_by(run.lineup.stays, first_minute + minute)
    }
}

spec fn Roster.has_idle_ends(self, ends: Ends, first_minute: Int, start_line: F32) -> Bool {
  every minute in 0..span {
    ends.fronts[minute] <= (if first_minute + minute >= @first_gone { 0.0 } else { start_line })
      and ends.rears[minute] >= if first_minute + minute < @last_due { F32.infinity() } else { 0.0 }
  }
}

// Outside its stay, a whole squad is waiting or has finished.
proof fn squad_is_idle(run: Run, index: Int, minute: Int) {
  require run.is_sound(), 0 <= index < run.lineup.squads.size, minute >= -1

  spec squad = run.lineup.squads[index]
  spec pack = run.packs[squad.pack]
  spec stay = run.lineup.stays[index]
  claim every lane in 0..pack_size {
    if has_bit(squad.members, lane) {
      (minute >= stay.from or squad.steps(pack, lane, minute * 60) >= run.cells.limits[0])
        and (minute < stay.to or squad.steps(pack, lane, minute * 60) == 0.0)
    }
  } by {
    left = max(squad.finishes[lane] - minute * 60, 0)
    steps_grow(pack.final_rates[lane], pack.tirings[lane], left, left)
    if minute < stay.from {
      steps_grow(
        pack.final_rates[lane],
        pack.tirings[lane],
        max(squad.finishes[lane] - (stay.from - 1) * 60, 0),
        left,
      )
    }
  }
}

proof fn idle_squad_passed(run: Run, index: Int, minute: Int, limit: F32) {
  require run.is_sound(),
    0 <= index < run.lineup.squads.size,
    minute >= -1,
    0.0 < limit <= run.cells.limits[0]

  spec stay = run.lineup.stays[index]
  claim if minute < stay.from { run.squad_passed(index, minute * 60, limit) == 0 }
  claim if minute >= stay.to { run.squad_passed(index, minute * 60, limit) == stay.runners }

  squad = run.lineup.squads[index]
  squad_is_idle(run, index, minute)
  squad_passed_is_count(squad, run.packs[squad.pack], minute * 60, limit)
}

proof fn squad_is_skipped(run: Run, visits: [Visit], index: Int, first_minute: Int) {
  require run.is_sound(), 0 <= index < run.lineup.squads.size, first_minute >= 0
  require run.are_visits(visits, index, first_minute),
    is_idle(run.lineup.stays[index], first_minute)
  claim run.are_visits(visits, index + 1, first_minute)

  prove every minute in 0..span {
    every cut in 0..run.cells.ends.size {
      run.visited(visits, first_minute * 60, minute, cut)
          + gone_by(run.lineup.stays[..index + 1], first_minute + minute)
        == run.passed_among(index + 1, first_minute * 60 + minute * 60, run.cells.limit(cut))
    }
  } by {
    idle_squad_passed(run, index, first_minute + minute, run.cells.limit(cut))
    unfold run.passed_among(index + 1, first_minute * 60 + minute * 60, run.cells.limit(cut))
  }
}

proof fn visit_is_added(run: Run, visits: [Visit], index: Int, first_minute: Int, visit: Visit) {
  require run.is_sound(), 0 <= index < run.lineup.squads.size, first_minute >= 0
  require run.are_visits(visits, index, first_minute), visit.squad == index

  spec stay = run.lineup.stays[index]

  require every minute in 0..span {
    has_bit32(visit.minutes, minute) == (stay.from <= first_minute + minute < stay.to)
  }

  claim run.are_visits(visits + [visit], index + 1, first_minute)

  more = visits + [visit]
  unfold run.are_visits(visits, index, first_minute)
  unfold run.are_visits(more, index + 1, first_minute)
  prove every minute in 0..span {
    every cut in 0..run.cells.ends.size {
      run.visited(more, first_minute * 60, minute, cut)
          + gone_by(run.lineup.stays[..index + 1], first_minute + minute)
        == run.passed_among(index + 1, first_minute * 60 + minute * 60, run.cells.limit(cut))
    }
  } by {
    idle_squad_passed(run, index, first_minute + minute, run.cells.limit(cut))
    unfold run.passed_among(index + 1, first_minute * 60 + minute * 60, run.cells.limit(cut))
  }

  prove more[visits.size].squad == index
}

// The counts.

spec fn Run.has_counted(self, counts: [u32], width: Size, visits: [Visit], opening: Int) -> Bool {
  counts.size == span * width and every minute in 0..span {
    @has_counted_row(row_of(counts, width, minute), visits, opening, minute)
  }
}

spec fn Run.has_counted_row(self, row: [u32], visits: [Visit], opening: Int, minute: Int) -> Bool {
  opaque

  claim if visits.size == 0 and row.all(count => count == 0) { result }

  every cell, count in row {
    count
      == (@visited(visits, opening, minute, cell - 1) - @visited(visits, opening, minute, cell))
        % (1 << 32)
  }
}

proof fn visited_falls(run: Run, visits: [Visit], opening: Opening, minute: Int, cell: Int) {
  claim run.visited(visits, opening, minute, cell) <= run.visited(visits, opening, minute, cell - 1)
  claim if cell >= run.cells.ends.size { run.visited(visits, opening, minute, cell) == 0 }
  decreases visits.size

  if visits.last() is some(visit) {
    visited_falls(run, visits[..visits.size - 1], opening, minute, cell)
    if run.has_squad(visit.squad) {
      squad = run.lineup.squads[visit.squad]
      pack = run.packs[squad.pack]
      in_cell_is_count(Scene { cells: run.cells, pack, squad, opening }, minute, cell)
    }
  }
}

proof fn visit_is_counted(
  run: Run,
  counts: [u32],
  before: [u32],
  width: Size,
  visits: [Visit],
  done: Int,
  opening: Opening,
) {
  require 0 <= done < visits.size, run.has_squad(visits[done].squad)

  spec squad = run.lineup.squads[visits[done].squad]
  spec scene = Scene { cells: run.cells, pack: run.packs[squad.pack], squad, opening }

  require run.has_counted(before, width, visits[..done], opening)
  require scene.is_added(counts, before, width, visits[done].minutes)

  claim run.has_counted(counts, width, visits[..done + 1], opening)

  prove every minute in 0..span {
    every cell, count in row_of(counts, width, minute) {
      count
        == (
          run.visited(visits[..done + 1], opening, minute, cell - 1)
            - run.visited(visits[..done + 1], opening, minute, cell)
        ) % (1 << 32)
    }
  } by {
    visited_falls(run, visits[..done], opening, minute, cell)
    in_cell_is_count(scene, minute, cell)
  }
}

// No count is above the size of the field, so none has wrapped.
proof fn counts_dont_wrap(run: Run, roster: Roster, opening: Opening, minute: Int, row: [u32]) {
  require run.is_sound(), opening % 60 == 0, roster.is_of(run, opening / 60), 0 <= minute < span
  require run.has_counted_row(row, roster.visits, opening, minute)

  spec now = opening + minute * 60
  spec finish_cell = run.cells.ends.size
  claim every cell, count in row {
    cell == 0
      or if cell > finish_cell {
        count == 0
      } else if cell == finish_cell {
        count + roster.gone[minute] == run.passed_cut(now, cell - 1)
      } else {
        count == run.passed_cut(now, cell - 1) - run.passed_cut(now, cell)
      }
  } by {
    visited_falls(run, roster.visits, opening, minute, cell)
    visited_falls(run, roster.visits, opening, minute, cell - 1)
    run_passed_is_count(run, now, run.cells.limit(cell - 1))
    run_passed_is_count(run, now, run.cells.limit(cell))
  }
}

// How many of the first `lanes` lanes have a member in this cell.
spec fn lanes_in(cells: Cells, pack: Pack, squad: Squad, now: Int, cell: Int, lanes: Int) -> Int {
  range_list(0, min(lanes, pack_size)).count(
    lane => has_bit(squad.members, lane)
      and squad.steps(pack, lane, now) < cells.limit(cell - 1)
      and not (squad.steps(pack, lane, now) < cells.limit(cell))
  )
}

proof fn no_lanes(cells: Cells, pack: Pack, squad: Squad, now: Int, cell: Int, from: Int, to: Int) {
  require 0 <= from <= to <= pack_size, every lane in from..to { not has_bit(squad.members, lane) }
  claim lanes_in(cells, pack, squad, now, cell, to) == lanes_in(cells, pack, squad, now, cell, from)
  decreases to

  if from < to { no_lanes(cells, pack, squad, now, cell, from, to - 1) }
}

proof fn next_lane(
  cells: Cells,
  pack: Pack,
  squad: Squad,
  now: Int,
  cell: Int,
  from: Int,
  lane: Int,
  found: Int,
) {
  require 0 <= from <= lane < pack_size,
    every each in from..lane { not has_bit(squad.members, each) }
  require has_bit(squad.members, lane),
    cells.has(found, squad.steps(pack, lane, now)),
    squad.steps(pack, lane, now) < F32.infinity(),
    cell >= 0
  claim lanes_in(cells, pack, squad, now, cell, lane + 1)
    == lanes_in(cells, pack, squad, now, cell, from) + Int(cell == found)
}

proof fn all_lanes(cells: Cells, pack: Pack, squad: Squad, now: Int, cell: Int, from: Int) {
  require 0 <= from <= pack_size, every lane in from..pack_size { not has_bit(squad.members, lane) }
  claim lanes_in(cells, pack, squad, now, cell, from)
    == squad.passed(pack, now, cells.limit(cell - 1)) - squad.passed(pack, now, cells.limit(cell))

  no_lanes(cells, pack, squad, now, cell, from, pack_size)
}

// The ends.

// Someone is as far along as `front`, and someone as far back as `rear`.
spec fn Run.reaches_front(self, now: Int, front: F32) -> Bool {
  opaque
  every limit: F32 {
    if 0.0 < limit <= @cells.limits[0] and front < limit { @passed(now, limit) > 0 }
  }
}

spec fn Run.reaches_rear(self, now: Int, rear: F32) -> Bool {
  opaque
  every limit: F32 {
    if 0.0 < limit <= @cells.limits[0] and rear >= limit { @passed(now, limit) < @size() }
  }
}

spec fn Run.reaches(self, ends: Ends, opening: Int) -> Bool {
  ends.are_numbers() and every minute in 0..span {
    @reaches_front(opening + minute * 60, ends.fronts[minute])
      and @reaches_rear(opening + minute * 60, ends.rears[minute])
  }
}

spec fn is_wider(ends: Ends, than: Ends) -> Bool {
  every minute in 0..span {
    ends.fronts[minute] <= than.fronts[minute] and ends.rears[minute] >= than.rears[minute]
  }
}

spec fn Run.is_within(self, index: Int, ends: Ends, opening: Int) -> Bool {
  opaque
  @has_squad(index)
    and ends.cover(
      @packs[@lineup.squads[index].pack],
      @lineup.squads[index],
      @lineup.squads[index].members,
      opening,
    )
}

spec fn Run.has_windows(self, index: Int, windows: Windows, ends: Ends, opening: Int) -> Bool {
  opaque
  @has_squad(index)
    and windows.hold(@cells, @packs[@lineup.squads[index].pack], @lineup.squads[index], opening)
    and (windows.may_pass_ends or @is_within(index, ends, opening))
}

proof fn stays_within(run: Run, index: Int, ends: Ends, wider: Ends, opening: Int) {
  require run.is_within(index, ends, opening), is_wider(wider, ends)
  claim run.is_within(index, wider, opening)
}

proof fn runner_is_reached(run: Run, index: Int, lane: Int, now: Int) {
  require run.is_sound(), 0 <= index < run.lineup.squads.size, now >= 0

  spec squad = run.lineup.squads[index]
  spec pack = run.packs[squad.pack]

  require has_bit(squad.members, lane)

  spec steps = squad.steps(pack, lane, now)
  claim steps >= 0.0 and run.reaches_front(now, steps) and run.reaches_rear(now, steps)

  steps_are_finite(pack, squad, run.cells.limits[0], lane, now)
  prove every limit: F32 {
    if steps < limit { run.passed(now, limit) > 0 } else { run.passed(now, limit) < run.size() }
  } by {
    squad_passed_is_count(squad, pack, now, limit)
    run_passed_is_count(run, now, limit)
  }
}

proof fn ends_may_be_infinite(run: Run, now: Int, front: F32, rear: F32) {
  claim if run.reaches_front(now, front) and front <= 0.0 {
    run.reaches_front(now, -F32.infinity())
  }

  claim if run.reaches_rear(now, rear) and rear >= run.cells.limits[0] {
    run.reaches_rear(now, F32.infinity())
  }
}

proof fn idle_ends_are_reached(
  run: Run,
  first_gone: Int,
  last_due: Int,
  minute: Int,
  front: F32,
  rear: F32,
) {
  require run.is_sound(),
    are_extremes(run.lineup.stays, first_gone, last_due),
    0 <= minute <= 20_000
  require minute >= first_gone or front == run.cells.limits[0], minute < last_due or rear == 0.0
  claim run.reaches_front(minute * 60, front) and run.reaches_rear(minute * 60, rear)

  prove every index, stay in run.lineup.stays {
    every limit: F32 {
      if 0.0 < limit <= run.cells.limits[0] {
        (minute < stay.to or run.passed(minute * 60, limit) > 0)
          and (minute >= stay.from or run.passed(minute * 60, limit) < run.size())
      }
    }
  } by {
    idle_squad_passed(run, index, minute, limit)
    run_passed_is_count(run, minute * 60, limit)
    prove run.lineup.squads[index].members.count_ones() > 0
  }
}

proof fn squad_is_between_ends(
  run: Run,
  roster: Roster,
  first_minute: Int,
  idle: Ends,
  ends: Ends,
  index: Int,
) {
  require run.is_sound(),
    roster.is_of(run, first_minute),
    first_minute >= 0,
    0 <= index < run.lineup.squads.size
  require roster.has_idle_ends(idle, first_minute, run.cells.limits[0]), is_wider(ends, idle)
  require every visit in roster.visits { run.is_within(visit.squad, ends, first_minute * 60) }
  claim run.is_within(index, ends, first_minute * 60)

  squad = run.lineup.squads[index]
  pack = run.packs[squad.pack]
  if is_idle(run.lineup.stays[index], first_minute) {
    prove every minute in 0..span {
      every lane in 0..pack_size {
        if has_bit(squad.members, lane) {
          ends.fronts[minute]
            <= squad.steps(pack, lane, first_minute * 60 + minute * 60)
            <= ends.rears[minute]
        }
      }
    } by {
      squad_is_idle(run, index, first_minute + minute)
    }

    unfold run.is_within(index, ends, first_minute * 60)
  }
}

proof fn ends_are_exact(run: Run, roster: Roster, first_minute: Int, idle: Ends, ends: Ends) {
  require run.is_sound(), roster.is_of(run, first_minute), first_minute >= 0
  require roster.has_idle_ends(idle, first_minute, run.cells.limits[0]), is_wider(ends, idle)
  require every visit in roster.visits { run.is_within(visit.squad, ends, first_minute * 60) }
  require run.reaches(ends, first_minute * 60)
  claim every minute in 0..span {
    run.has_ends(first_minute * 60 + minute * 60, ends.fronts[minute], ends.rears[minute])
  } by {
    minute_has_ends(run, ends, first_minute * 60, minute)
  }

  prove every index in 0..run.lineup.squads.size {
    run.is_within(index, ends, first_minute * 60)
  } by {
    squad_is_between_ends(run, roster, first_minute, idle, ends, index)
  }
}

proof fn minute_has_ends(run: Run, ends: Ends, opening: Int, minute: Int) {
  require run.is_sound(), run.reaches(ends, opening), 0 <= minute < span
  require every index in 0..run.lineup.squads.size { run.is_within(index, ends, opening) }

  spec now = opening + minute * 60
  claim run.has_ends(now, ends.fronts[minute], ends.rears[minute])

  (front, rear) = (ends.fronts[minute], ends.rears[minute])
  unfold run.reaches_rear(now, rear)
  prove every limit: F32 {
    if 0.0 < limit <= run.cells.limits[0] {
      (front >= limit) == (run.passed(now, limit) == 0)
        and (rear >= limit) == (run.passed(now, limit) < run.size())
    }
  } by {
    run_passed_is_count(run, now, limit)
    prove every index, squad in run.lineup.squads {
      (front < limit or run.squad_passed(index, now, limit) == 0)
        and (rear >= limit or run.squad_passed(index, now, limit) == squad.members.count_ones())
    } by {
      unfold run.is_within(index, ends, opening)
      squad_passed_is_count(squad, run.packs[squad.pack], now, limit)
    }
  }
}

// No cell behind the span's first rear or ahead of its last front has anyone in it.
proof fn none_beyond_ends(
  run: Run,
  opening: Opening,
  ends: Ends,
  minute: Int,
  cell: Int,
  rear_cell: Int,
  front_cell: Int,
) {
  require run.is_sound(), 0 <= minute < span, ends.are_numbers()
  require every each in 0..span {
    run.has_ends(opening + each * 60, ends.fronts[each], ends.rears[each])
  }

  require run.cells.has(rear_cell, ends.rears[0]), run.cells.has(front_cell, ends.fronts[span - 1])

  spec now = opening + minute * 60
  claim if 0 < cell < run.cells.ends.size and (cell < rear_cell or cell > front_cell) {
    run.passed_cut(now, cell - 1) == run.passed_cut(now, cell)
  } by {
    (last, squads) = (opening + (span - 1) * 60, run.lineup.squads.size)
    (start, end) = (run.cells.limit(cell - 1), run.cells.limit(cell))
    run_passed_is_count(run, now, start)
    run_passed_is_count(run, now, end)
    passed_grows(run, squads, now, now, end, start)
    if cell < rear_cell {
      unfold run.has_ends(opening, ends.fronts[0], ends.rears[0])
      run_passed_is_count(run, opening, end)
      passed_grows(run, squads, opening, now, end, end)
    } else {
      unfold run.has_ends(last, ends.fronts[span - 1], ends.rears[span - 1])
      run_passed_is_count(run, last, start)
      passed_grows(run, squads, now, last, start, start)
    }
  }
}

pub proof fn all_have_finished(run: Run, minute: Int, limit: F32) {
  require run.is_sound(), minute >= 0, 0.0 < limit <= run.cells.limits[0]
  require every stay in run.lineup.stays { stay.to <= minute }
  claim run.passed(minute * 60, limit) == run.size()

  run_passed_is_count(run, minute * 60, limit)
  prove every index, squad in run.lineup.squads {
    run.squad_passed(index, minute * 60, limit) == squad.members.count_ones()
  } by {
    idle_squad_passed(run, index, minute, limit)
  }
}

// Sums of cells.

proof fn wrapped_sums_add(sums: [u32], a: [u32], b: [u32]) {
  require a.size == sums.size,
    b.size == sums.size,
    every k, sum in sums { sum == (a[k] + b[k]) % (1 << 32) }
  claim sums.sum() % (1 << 32) == (a.sum() + b.sum()) % (1 << 32)
  decreases sums.size

  if sums.size > 0 {
    wrapped_sums_add(sums[..sums.size - 1], a[..sums.size - 1], b[..sums.size - 1])
  }
}

proof fn row_adds_up(run: Run, now: Int, row: [u32], first: Int, end: Int) {
  require run.has_row(now, row), 0 < first <= end <= run.cells.ends.size <= row.size
  claim row[first..end].sum() == run.passed_cut(now, first - 1) - run.passed_cut(now, end - 1)
  decreases end

  if first < end { row_adds_up(run, now, row, first, end - 1) }
}

proof fn cells_add_up(tally: Tally, first: Int, end: Int) {
  require tally.is_exact(tally.run), 0 < first <= end <= tally.finish_cell

  spec from = max(first, tally.from)
  spec to = min(end, tally.to)
  claim every minute in 0..span {
    0 <= tally.in_cells(first, end, minute) < 1 << 31
      and tally.in_cells(first, end, minute)
        == row_of(tally.counts, tally.width, minute)[first..end].sum()
      and tally.in_cells(first, end, minute)
        == if from < to { row_of(tally.counts, tally.width, minute)[from..to].sum() } else { 0 }
  } by {
    (now, row) = (tally.opening + minute * 60, row_of(tally.counts, tally.width, minute))
    row_adds_up(tally.run, now, row, first, end)
    run_passed_is_count(tally.run, now, tally.run.cells.limit(first - 1))
    run_passed_is_count(tally.run, now, tally.run.cells.limit(end - 1))
    if from < to {
      prove row[first..end].sum()
        == row[first..from].sum() + row[from..to].sum() + row[to..end].sum()
    }
  }
}
