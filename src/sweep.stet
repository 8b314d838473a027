// Follows a plan from its first start to its last finish, and keeps only what a comparison reports.
part stragglers, proofs/sweep, proofs/crowds, proofs/stragglers, proofs/rears

import masks
import cpu/simd512
import ./cells { Cells, has_edges, is_limit, limit_at, limit_decides }
import ./course { Course, is_effort }
import ./crowding { ComfortLimit, Density, Stretch, edges_rise }
import ./cutoffs { Cutoff }
import ./figures {
  Runners, are_cutoff_outcomes, comes_before, each_has_cleared, road_stays_clear, area_of,
  density_of, last_minute, room_in, second_at,
}
import ./forecasts { Forecast }
import ./formula {
  final_rate_of, rates_cross_the_line, start_line_of, steps_grow, steps_with, tiring_of,
}
import ./outcomes { CutoffOutcome, StretchOutcome, WaterPeak }
import ./pace { Pace }
import ./packs { Lanes, Pack, Packs, pack_size }
import ./race { Race, Road, WaterTable }
import ./roads { Closure }
import ./sieve { ones_are_lanes }
import ./squads { Lineup, Squad, is_a_finish, lanes_count_runners, line_up, members_where }
import ./tally { Counts, Run, Tally, all_have_finished }
import ./times { Minute, hundred_hours }
import ./waves { Plan, Release, count_by_source, last_start_of, release_all, sorting_keeps_starts }
import ./windows { greater, span }

// A water table cuts a block into more than one cell. `area` is in hundredths of a square meter,
// and `room` is how many runners are comfortable on it.
data Block { first_cell: Int, end_cell: Int, area: Int, room: Int }

// The limits, in steps left, at a road's two ends.
data RoadLimits { from: F32, to: F32 }

// All that the plans have in common.
pub type Sweeper {
  cells: Cells,
  packs: Packs,
  // Each stretch's blocks.
  blocks: List<List<Block>>,
  // The cell that begins at each water table.
  table_cells: List<Int>,
  road_limits: List<RoadLimits>,
  // The limit at each cut-off's meter.
  cutoff_limits: List<F32>,
  // The runners of the ranks below this are promised the road.
  promised_ranks: i32,
  pub readonly course: ProofOnly<Course>,
  pub readonly entries: ProofOnly<List<Forecast>>,
}

pub spec fn Sweeper.is_for(self, race: Race) -> Bool {
  opaque
  race.is_laid_out()
    and @course.length == race.length
    and @cells.are_on(@course)
    and are_road_limits(@road_limits, race, @course)
    and are_cutoff_limits(@cutoff_limits, race, @course)
    and are_promised(@packs.field, race, @promised_ranks)
    and identical(@packs.steps, @course.steps)
    and @packs.are_of(@entries)
    and are_tables(@table_cells, @cells, race.water_tables)
    and @blocks.size == race.stretches.size
    and every index, stretch in race.stretches {
      are_blocks(@blocks[index], @cells, stretch, race.comfortable_density)
    }
}

spec fn are_road_limits(limits: [RoadLimits], race: Race, course: Course) -> Bool {
  limits.size == race.roads.size and every index, road in race.roads {
    is_limit(course, road.from, limits[index].from) and is_limit(course, road.to, limits[index].to)
  }
}

spec fn are_cutoff_limits(limits: [F32], race: Race, course: Course) -> Bool {
  limits.size == race.cutoffs.size
    and every index, cutoff in race.cutoffs { is_limit(course, cutoff.at, limits[index]) }
}

spec fn are_promised(field: [Forecast], race: Race, ranks: Int) -> Bool {
  opaque
  every rank, runner in field {
    (rank < ranks) == (race.time_limit is some(limit) and runner.seconds() <= limit.seconds)
  }
}

// The runners that the plain version has under `plan`.
pub spec fn Sweeper.runners(self, plan: Plan) -> Runners { plain_runners(@course, plan, @entries) }

pub data Findings {
  last_finish: Minute,
  stretches: List<StretchOutcome>,
  water_peaks: List<WaterPeak>,
  closures: List<Closure>,
  cutoffs: List<CutoffOutcome>,
}

pub spec fn Findings.are_of(self, race: Race, runners: Runners) -> Bool {
  opaque

  claim if result { @closures.size == race.roads.size }

  @closures.size == race.roads.size
    and (every index, road in race.roads { runners.need(road, race.cutoffs, @closures[index]) })
    and are_cutoff_outcomes(@cutoffs, race, runners)
    and runners.last_finish_at(Int(@last_finish))
    and are_crowds(@stretches, race, runners, last_minute)
    and are_water_peaks(@water_peaks, race.water_tables, runners, last_minute)
}

pub spec fn are_crowds(
  outcomes: [StretchOutcome],
  race: Race,
  runners: Runners,
  until: Int,
) -> Bool {
  outcomes.size == race.stretches.size and every index, stretch in race.stretches {
    runners.crowd(stretch, race.comfortable_density, outcomes[index], until)
  }
}

pub spec fn are_water_peaks(
  peaks: [WaterPeak],
  tables: [WaterTable],
  runners: Runners,
  until: Int,
) -> Bool {
  peaks.size == tables.size
    and every index, table in tables { runners.drink(table.at, peaks[index], until) }
}

pub fn Sweeper.new(race: Race, take field: List<Forecast>) -> Sweeper {
  proved require race.is_laid_out()
  claim result.is_for(race) and identical(result.entries, old field)
  claim if Course.new(race.length, race.hills) returns course { identical(result.course, course) }

  Survey { steps, cells, road_limits, cutoff_limits, course } = survey(race)
  blocks = race.stretches.map(stretch => blocks_of(cells, stretch, race.comfortable_density))
  table_cells = race.water_tables.map(table => cells.starting_at(table.at))
  proof tables_are_in_order(table_cells, cells, race.water_tables)
  packs = Packs.new(steps, field)
  Sweeper {
    promised_ranks: count_promised(packs, race),
    packs,
    blocks,
    table_cells,
    road_limits,
    cutoff_limits,
    cells,
    course,
    entries: proof_only(old field),
  }
}

fn count_promised(packs: Packs, race: Race) -> i32 {
  claim are_promised(packs.field, race, result)

  i32(packs.field.partition_point(runner => race.promises_road(runner.seconds())))
}

fn blocks_of(cells: Cells, stretch: Stretch, limit: ComfortLimit) -> List<Block> {
  claim if has_edges(cells.ends, stretch) { are_blocks(result, cells, stretch, limit) }

  edges = stretch.block_edges()
  blocks = List.filled_by(edges.size - 1, i => {
    area = (edges[i + 1] - edges[i]) * stretch.width.units
    Block {
      first_cell: cells.starting_at(edges[i]),
      end_cell: cells.starting_at(edges[i + 1]),
      area,
      room: area * limit.units / 10_000,
    }
  })

  proof edges_rise(stretch)
  prove every i, block in blocks {
    if has_edges(cells.ends, stretch) { block.is_on(cells, stretch, limit, i) }
  } by {
    prove cells.ends.has(stretch.edge(i)) and cells.ends.has(stretch.edge(i + 1))
    unfold area_of(stretch, i)
  }

  blocks
}

// What a comparison keeps of the course. `steps` is the effort of all of it.
data Survey {
  steps: F64,
  cells: Cells,
  road_limits: List<RoadLimits>,
  cutoff_limits: List<F32>,
  course: ProofOnly<Course>,
}

// The course's table is dropped here, so that the packs can have its memory.
fn survey(race: Race) -> Survey {
  proved require race.is_laid_out()
  claim if Course.new(race.length, race.hills) returns course { identical(result.course, course) }
  claim result.course.length == race.length
    and identical(result.steps, result.course.steps)
    and is_effort(result.steps)
  claim result.cells.are_on(result.course)
    and are_road_limits(result.road_limits, race, result.course)
  claim are_cutoff_limits(result.cutoff_limits, race, result.course)
  claim every stretch in race.stretches { has_edges(result.cells.ends, stretch) }
  claim every table in race.water_tables { result.cells.ends.has(table.at) }

  course = Course.new(race.length, race.hills)
  Survey {
    steps: course.steps,
    road_limits: race.roads.map(road => RoadLimits {
      from: limit_at(course, road.from),
      to: limit_at(course, road.to),
    }),
    cutoff_limits: race.cutoffs.map(cutoff => limit_at(course, cutoff.at)),
    cells: Cells.new(race, course),
    course: proof_only(course),
  }
}

pub fn Sweeper.follow(self, race: Race, plan: Plan) -> Findings {
  spec runners = @runners(plan)
  proved require @is_for(race)
  claim succeeds == plan.starts_in_time(forecasts.times_of(@entries))
  claim if succeeds {
    runners.follow(plan, @entries) and result.are_of(race, runners)
  }

  schedule = @schedule(race, plan)
  Counted { stretches, water_peaks, trail } = @count_minutes(race, schedule)
  var unmoved_rears = copy trail.rears
  cutoffs = @apply_cutoffs(race, schedule, edit unmoved_rears)
  closures = @close_roads(race, schedule, trail, unmoved_rears)
  Findings { last_finish: Minute(schedule.last), stretches, water_peaks, closures, cutoffs }
}

// When the field starts and finishes under one plan.
data Schedule {
  lineup: Lineup,
  // Everyone is waiting up to the minute `first`, and has finished from the minute `last` on.
  first: Int,
  last: Int,
  // The second at which the last runner crosses the start line.
  last_start: Int,
  roll: ProofOnly<Roll>,
}

fn Sweeper.schedule(self, race: Race, plan: Plan) -> Schedule {
  spec runners = @runners(plan)
  proved require @is_for(race)
  claim succeeds == plan.starts_in_time(forecasts.times_of(@entries))
  claim if succeeds {
    @has_schedule(race, result)
      and identical(result.roll.runners, runners)
      and runners.follow(plan, @entries)
      and runners.last_finish_at(result.last)
  }

  spec starts = plan.starts_of(forecasts.times_of(@packs.field))
  proof ranks_keep_starts(plan, @packs, @entries)
  releases = plan.releases(@packs.field)
  lineup = line_up(@packs, releases, proof_only(starts))
  first = releases[0].opened
  last = Int(lineup.stays.map(stay => stay.to).max() else panic("the field isn't empty"))
  last_start = last_start_of(releases, proof_only(starts))

  spec run = @run(lineup)
  spec roll = Roll { runners, packs: @packs, starts, lineup }
  proof {
    starts_are_from(releases, starts)
    ranks_have_paces(@course, plan, @packs, @entries, first)
    run_has_plain_positions(run, runners, @packs, starts)
    race_lasts(run, runners, first, last)
    someone_is_last(runners, @packs, starts, first, last)
    last_rank_starts_last(runners, @packs, starts, last_start)
  }

  prove roll.is_sound() and roll.promises(race, @promised_ranks)
  Schedule { lineup, first, last, last_start, roll: proof_only(roll) }
}

// The fewest and the most steps that anyone has left, at each minute from a schedule's first on.
data Trail { fronts: List<F32>, rears: List<F32> }

data Counted { stretches: List<StretchOutcome>, water_peaks: List<WaterPeak>, trail: Trail }

// Counts the runners at every minute, a span at a time.
fn Sweeper.count_minutes(self, race: Race, schedule: Schedule) -> Counted {
  spec runners = schedule.roll.runners
  proved require @is_for(race) and @has_schedule(race, schedule)
  claim are_crowds(result.stretches, race, runners, last_minute)
  claim are_water_peaks(result.water_peaks, race.water_tables, runners, last_minute)
  claim @has_trail(schedule, result.trail)
  claim are_early_rears(runners, race.cutoffs, result.trail.rears, schedule.first)

  Schedule { lineup, first, last, .. } = schedule
  spec run = @run(lineup)
  uncrowded = StretchOutcome {
    peak_density: 0,
    peak_at: Minute(first),
    crowded_minutes: 0,
    excess: 0,
  }

  var stretches = List.filled(@blocks.size, uncrowded)
  var water_peaks = List.filled(@table_cells.size, WaterPeak { runners: 0, at: Minute(first) })
  var reached = List.filled(@table_cells.size, u32(0)), fronts = List<F32>(), rears = List<F32>()
  var tally = Tally.new(@cells, lineup, proof_only(@packs.list))
  var opening = first
  proof nothing_before(race, runners, uncrowded, first, last)
  while opening <= last {
    // The figures are right for all the minutes before this span.
    invariant are_crowds(stretches, race, runners, opening)
    invariant are_water_peaks(water_peaks, race.water_tables, runners, opening)
    invariant fronts.size == opening - first and has_ends(run, fronts, rears, first)

    tally.count(@cells, @packs.list, lineup, opening)
    @add_stretches(edit stretches, tally, opening, proof_only(race), proof_only(runners))
    add_water(
      edit water_peaks,
      edit reached,
      @table_cells,
      tally,
      opening,
      proof_only(runners),
      proof_only(race.water_tables),
    )
    fronts.extend(tally.ends.fronts)
    rears.extend(tally.ends.rears)
    opening += span
  }

  proof nothing_after(race, runners, stretches, water_peaks, first, last, opening)
  proof ends_are_early_rears(run, runners, race.cutoffs, fronts, rears, first)
  Counted { stretches, water_peaks, trail: Trail { fronts, rears } }
}

// Adds one span's crowds to the figures of every stretch.
inline fn Sweeper.add_stretches(
  self,
  edit stretches: [StretchOutcome],
  tally: Tally,
  opening: Int,
  race: ProofOnly<Race>,
  runners: ProofOnly<Runners>,
) {
  proved require @is_for(race) and identical(tally.run.cells, @cells)
  proved require is_tally_of(tally, runners, opening)
    and are_crowds(stretches, race, runners, opening)
  claim are_crowds(stretches, race, runners, opening + span)

  for index, blocks in @blocks {
    invariant stretches.size == race.stretches.size and every each, stretch in race.stretches {
      runners.crowd(
        stretch,
        race.comfortable_density,
        stretches[each],
        if each < index { opening + span } else { opening },
      )
    }

    spec place = Place { runners, stretch: race.stretches[index], limit: race.comfortable_density }
    proof blocks_have_runners(place, blocks, tally, opening)
    if tally.may_occupy(blocks[0].first_cell, blocks[blocks.size - 1].end_cell) {
      add_crowds(edit stretches[index], blocks, tally, opening, proof_only(place))
    } else {
      proof stretch_is_empty(place, stretches[index], opening, opening + span)
    }
  }
}

// `unmoved_rears` are the trail's rears without the runners who have been moved.
fn Sweeper.close_roads(
  self,
  race: Race,
  schedule: Schedule,
  trail: Trail,
  unmoved_rears: [F32],
) -> List<Closure> {
  spec runners = schedule.roll.runners
  proved require @is_for(race) and @has_schedule(race, schedule) and @has_trail(schedule, trail)
  proved require unmoved_rears.size == trail.rears.size
    and are_unmoved_rears(runners, race.cutoffs, unmoved_rears, schedule.first, last_minute)
  claim result.size == race.roads.size
    and every index, road in race.roads { runners.need(road, race.cutoffs, result[index]) }

  spec run = @run(schedule.lineup)
  traffic: ProofOnly<Traffic> =
    proof_only(Traffic { run, runners, last_finish: schedule.last, cutoffs: race.cutoffs })
  List.filled_by(race.roads.size, index => {
    closure(race.roads[index], @road_limits[index], trail, unmoved_rears, schedule.first, traffic)
  })
}

// The runners that a road has to close for, which is what `closure`'s claim is about.
spec data Traffic { run: Run, runners: Runners, last_finish: Int, cutoffs: List<Cutoff> }

// The lists have each minute from `first` on. Nobody moves backward, so they're in order.
fn closure(
  road: Road,
  limits: RoadLimits,
  trail: Trail,
  unmoved_rears: [F32],
  first: Int,
  traffic: ProofOnly<Traffic>,
) -> Closure {
  spec run = traffic.run
  spec runners = traffic.runners
  spec cutoffs = traffic.cutoffs
  proved require is_run_of(run, runners)
    and runners.paces.size > 0
    and has_ends(run, trail.fronts, trail.rears, first)
  proved require is_limit(runners.course, road.from, limits.from)
    and is_limit(runners.course, road.to, limits.to)
  proved require runs_between(runners, first, traffic.last_finish)
    and 0 <= first
    and traffic.last_finish < first + trail.fronts.size <= last_minute
  proved require unmoved_rears.size == trail.rears.size
    and are_unmoved_rears(runners, cutoffs, unmoved_rears, first, last_minute)
  claim runners.need(road, cutoffs, result)

  Trail { fronts, rears } = trail
  RoadLimits { from, to } = limits
  proof ends_are_runners(run, runners, fronts, rears, first, road.from, from)
  proof ends_are_runners(run, runners, fronts, rears, first, road.to, to)
  awaited = if road.sidewalk { unmoved_rears } else { rears }
  prove every index, rear in awaited {
    (rear >= to) == not runners.have_cleared(road, cutoffs, first + index)
  }

  proof each_has_cleared(runners, road, cutoffs, first + rears.size - 1)
  closes = first + fronts.partition_point(front => front >= from) - 1
  cleared = first + awaited.partition_point(rear => rear >= to)
  proof road_stays_clear(runners, road, cutoffs, cleared, max(cleared, closes))
  Closure { closes: Minute(closes), reopens: Minute(max(cleared, closes) + road.cleanup_minutes) }
}

simd fn add_crowds(
  edit outcome: StretchOutcome,
  blocks: [Block],
  tally: Tally,
  opening: Int,
  place: ProofOnly<Place>,
) {
  proved require place.is_counted(blocks, tally, opening) and place.has(outcome, opening)
  claim place.has(outcome, opening + span)

  simd512.enable()
  var crowded_minutes = u32(0), excess = 0, most = 0, area = 1
  for index, block in blocks {
    invariant excess == range_list(0, span).sum(minute => place.excess(index, opening + minute))
    invariant every minute in 0..span {
      has_bit32(crowded_minutes, minute) == (place.excess(index, opening + minute) > 0)
    }

    peak = tally.peak(block.first_cell, block.end_cell)
    prove every minute in 0..span {
      tally.in_cells(block.first_cell, block.end_cell, minute)
        == place.in_block(index, opening + minute)
    }

    proof denser_block_peaks(place, index, opening, peak, most, area)
    if peak * area > most * block.area { (most, area) = (peak, block.area) }
    proof excess_adds(place, index, opening, block.room)
    if peak <= block.room { continue }

    (runners, room) = (tally.between(block.first_cell, block.end_cell), u32(block.room))
    var over = 0
    for minute in 0..span {
      invariant over == range_list(0, minute)
        .sum(each => max(place.in_block(index, opening + each) - block.room, 0))

      over += max(runners[minute], room) - room
    }

    excess += over
    crowded = masks.bitmask_x32(minute => runners[minute] > room)
    prove every minute in 0..span {
      has_bit32(crowded_minutes | crowded, minute)
        == (has_bit32(crowded_minutes, minute) or runners[minute] > room)
    }

    crowded_minutes |= crowded
  }

  outcome.excess += excess
  outcome.crowded_minutes += crowded_minutes.count_ones()
  proof density_is_least(most, area, outcome.peak_density.units)
  if most * 10_000 > outcome.peak_density.units * area {
    density = (most * 10_000).ceil_div(area)
    prove density == density_of(most, area)
    soonest = first_minute_at(density, blocks, tally, proof_only(opening), place)
    (outcome.peak_density, outcome.peak_at) = (Density.units(density), Minute(opening + soonest))
    proof peak_rises(place, old outcome, opening, density, soonest)
  } else {
    proof peak_stays(place, old outcome, opening, density_of(most, area))
  }

  proof span_adds_crowds(place, old outcome, outcome, opening, crowded_minutes)
}

// A density is rounded up, so fewer runners than at the peak may have reached it sooner, in any of
// the blocks.
inline fn first_minute_at(
  density: Int,
  blocks: [Block],
  tally: Tally,
  opening: ProofOnly<Int>,
  place: ProofOnly<Place>,
) -> Int {
  proved require place.is_counted(blocks, tally, opening) and density > 0
  claim place.is_first_at(density, blocks.size, opening, result)

  var soonest = span
  for index, block in blocks {
    too_few = (density - 1) * block.area / 10_000
    prove every minute in 0..span {
      (place.density(index, opening + minute) >= density)
        == (tally.in_cells(block.first_cell, block.end_cell, minute) > too_few)
    } by {
      density_is_least(place.in_block(index, opening + minute), block.area, density - 1)
    }

    if tally.peak(block.first_cell, block.end_cell) <= too_few { continue }
    column = tally.between(block.first_cell, block.end_cell)
    soonest = min(soonest, column.find_where(runners => runners > too_few) else panic("it peaks"))
  }

  soonest
}

// `reached` has how many runners had reached each table by the minute before.
simd fn add_water(
  edit peaks: [WaterPeak],
  edit reached: [u32],
  cells: [Int],
  tally: Tally,
  opening: Int,
  runners: ProofOnly<Runners>,
  tables: ProofOnly<List<WaterTable>>,
) {
  proved require is_tally_of(tally, runners, opening) and are_tables(cells, tally.run.cells, tables)
  proved require are_water_peaks(peaks, tables, runners, opening)
    and have_reached(reached, tables, runners, opening - 1)
  claim are_water_peaks(peaks, tables, runners, opening + span)
    and have_reached(reached, tables, runners, opening + span - 1)

  simd512.enable()
  var beyond = tally.finished, end = tally.finish_cell
  for table, cell in reverse cells {
    invariant every minute in 0..span {
      beyond[minute] == tally.run.passed_cut(tally.opening + minute * 60, end - 1)
    }

    invariant peaks.size == tables.size
      and reached.size == tables.size
      and every each, peak in peaks {
        runners.drink(tables[each].at, peak, if each < table { opening } else { opening + span })
          and reached[each] == runners.reached(
            tables[each].at,
            if each < table { opening - 1 } else { opening + span - 1 },
          )
      }

    passing = tally.between(cell, end)
    for minute in 0..span { beyond[minute] += passing[minute] }
    end = cell
    spec meter = tables[table].at
    proof cut_is_meter(tally, runners, opening, cell, meter)
    prove every minute in 0..span { beyond[minute] == runners.reached(meter, opening + minute) }

    var demands: Counts = [0; span], most = u32(0)
    for minute in 0..span {
      invariant every done in 0..minute {
        demands[done] == runners.demand(meter, opening + done) and demands[done] <= most
      }

      invariant most == 0 or any done in 0..minute { demands[done] == most }

      demands[minute] = beyond[minute]
        - if minute == 0 { reached[table] } else { beyond[minute - 1] }
      most = max(most, demands[minute])
    }

    reached[table] = beyond[span - 1]
    spec before = peaks[table]
    if most > peaks[table].runners {
      at_most = masks.bitmask_x32(minute => demands[minute] == most)
      soonest = at_most.trailing_zeros()
      peaks[table] = WaterPeak { runners: most, at: Minute(opening + soonest) }
    }

    proof span_adds_water(runners, meter, before, peaks[table], opening, demands)
  }
}
