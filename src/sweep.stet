// Follows a plan from its first start to its last finish, and keeps only what a comparison reports.
part proofs/sweep

import masks
import cpu/simd512
import ./cells { Cells, is_limit, limit_at, limit_decides }
import ./course { Course, is_effort }
import ./crowding { Density }
import ./figures { Runners, second_at }
import ./forecasts { Forecast }
import ./formula { final_rate_of, rates_cross_the_line, start_line_of, tiring_of }
import ./outcomes { StretchOutcome, WaterPeak }
import ./pace { Pace }
import ./packs { Packs, pack_size }
import ./race { Race, Road }
import ./roads { Closure }
import ./sieve { ones_are_lanes }
import ./squads { Squad, lanes_count_runners, line_up, members_where }
import ./tally { Counts, Run, Tally, all_have_finished }
import ./times { Minute, hundred_hours }
import ./waves { Plan, Release, count_by_source, release_all, sorting_keeps_starts }
import ./windows { span }

// A water table cuts a block into more than one cell. `area` is in hundredths of a square meter,
// and `room` is how many runners are comfortable on it.
data Block { first_cell: Int, end_cell: Int, area: Int, room: Int }

// All that the plans have in common.
pub type Sweeper {
  cells: Cells,
  packs: Packs,
  // Each stretch's blocks.
  blocks: List<List<Block>>,
  // The cell that begins at each water table.
  table_cells: List<Int>,
  // The limits, in steps left, at each road's two ends.
  road_limits: List<(F32, F32)>,
  pub readonly course: ProofOnly<Course>,
  pub readonly entries: ProofOnly<List<Forecast>>,
}

pub spec fn Sweeper.is_for(self, race: Race) -> Bool {
  @course.length == race.length
    and @cells.are_on(@course)
    and are_road_limits(@road_limits, race, @course)
    and identical(@packs.steps, @course.steps)
    and @packs.are_of(@entries)
}

spec fn are_road_limits(limits: [(F32, F32)], race: Race, course: Course) -> Bool {
  limits.size == race.roads.size and every index, road in race.roads {
    is_limit(course, road.from, limits[index].0) and is_limit(course, road.to, limits[index].1)
  }
}

// The runners that the plain version has under `plan`.
pub spec fn Sweeper.runners(self, plan: Plan) -> Runners { plain_runners(@course, plan, @entries) }

pub data Findings {
  last_finish: Minute,
  stretches: List<StretchOutcome>,
  water_peaks: List<WaterPeak>,
  closures: List<Closure>,
}

pub spec fn Findings.are_of(self, race: Race, runners: Runners) -> Bool {
  @closures.size == race.roads.size
    and every index, road in race.roads { runners.need(road, @closures[index]) }
}

pub fn Sweeper.new(race: Race, take field: List<Forecast>) -> Sweeper {
  proved require race.is_laid_out()
  claim result.is_for(race) and identical(result.entries, old field)
  claim if Course.new(race.length, race.hills) returns course { identical(result.course, course) }

  (steps, cells, road_limits, course) = survey(race)
  blocks = race.stretches.map(stretch => {
    edges = stretch.block_edges()
    List.filled_by(edges.size - 1, i => {
      area = (edges[i + 1] - edges[i]) * stretch.width.units
      Block {
        first_cell: cells.starting_at(edges[i]),
        end_cell: cells.starting_at(edges[i + 1]),
        area,
        room: area * race.comfortable_density.units / 10_000,
      }
    })
  })

  Sweeper {
    packs: Packs.new(steps, field),
    blocks,
    table_cells: race.water_tables.map(table => cells.starting_at(table.at)),
    road_limits,
    cells,
    course,
    entries: proof_only(old field),
  }
}

// The course's table is dropped here, so that the packs can have its memory.
fn survey(race: Race) -> (F64, Cells, List<(F32, F32)>, ProofOnly<Course>) {
  proved require race.is_laid_out()
  claim if Course.new(race.length, race.hills) returns course { identical(result.3, course) }
  claim result.3.length == race.length
    and identical(result.0, result.3.steps)
    and is_effort(result.0)
  claim result.1.are_on(result.3) and are_road_limits(result.2, race, result.3)

  course = Course.new(race.length, race.hills)
  road_limits = race.roads.map(road => (limit_at(course, road.from), limit_at(course, road.to)))
  (course.steps, Cells.new(race, course), road_limits, proof_only(course))
}

pub fn Sweeper.follow(self, race: Race, plan: Plan) -> Findings {
  spec runners = @runners(plan)
  proved require @is_for(race)
  claim if succeeds {
    runners.follow(plan, @entries) and result.are_of(race, runners)
  }

  spec starts = plan.starts_of(forecasts.times_of(@packs.field))
  releases = plan.releases(@packs.field)
  lineup = line_up(@packs, releases, proof_only(starts))
  first = releases[0].opened
  last = Int(lineup.stays.map(stay => stay.to).max() else panic("the field isn't empty"))

  spec run = Run { cells: @cells, packs: @packs.list, lineup }
  proof {
    starts_are_from(releases, starts)
    ranks_have_paces(@course, plan, @packs, @entries, first)
    run_has_plain_positions(run, runners, @packs, starts)
    prove 0 <= last <= 2 * hundred_hours / 60 and every stay in lineup.stays { stay.to <= last }
    race_lasts(run, runners, first, last)
    prove runners.paces.size > 0 and first < hundred_hours / 60
  }

  uncrowded = StretchOutcome {
    peak_density: 0,
    peak_at: Minute(first),
    crowded_minutes: 0,
    excess: 0,
  }

  var stretches = List.filled(@blocks.size, uncrowded)
  var water_peaks = List.filled(@table_cells.size, WaterPeak { runners: 0, at: Minute(first) })
  var reached = List.filled(@table_cells.size, u32(0)), fronts = List<F32>(), rears = List<F32>()
  var tally = Tally.new(@cells, lineup, proof_only(@packs.list))
  var opening: Int = first
  while opening <= last {
    invariant first <= opening <= max(first, last + span) and tally.is_for(run)
    invariant fronts.size == opening - first and has_ends(run, fronts, rears, first)

    tally.count(@cells, @packs.list, lineup, opening)
    for index, blocks in @blocks {
      if tally.may_occupy(blocks[0].first_cell, blocks[blocks.size - 1].end_cell) {
        add_crowds(edit stretches[index], blocks, tally, opening)
      }
    }

    add_water(edit water_peaks, edit reached, @table_cells, tally, opening)
    fronts.extend(tally.ends.fronts)
    rears.extend(tally.ends.rears)
    opening += span
  }

  known: ProofOnly<(Run, Runners, Int)> = proof_only((run, runners, last))
  closures = List.filled_by(race.roads.size, index => {
    closure(race.roads[index], @road_limits[index], fronts, rears, first, known)
  })

  Findings { last_finish: Minute(last), stretches, water_peaks, closures }
}

// `fronts` and `rears` have each minute from `first` on. Nobody moves backward, so they're in
// order.
fn closure(
  road: Road,
  limits: (F32, F32),
  fronts: [F32],
  rears: [F32],
  first: Int,
  known: ProofOnly<(Run, Runners, Int)>,
) -> Closure {
  spec run = known.0
  spec runners = known.1
  proved require is_run_of(run, runners)
    and runners.paces.size > 0
    and has_ends(run, fronts, rears, first)
  proved require is_limit(runners.course, road.from, limits.0)
    and is_limit(runners.course, road.to, limits.1)
  proved require runs_between(runners, first, known.2)
    and 0 <= first
    and known.2 < first + fronts.size <= last_minute
  claim runners.need(road, result)

  (from, to) = limits
  proof ends_are_runners(run, runners, fronts, rears, first, road.from, from)
  proof ends_are_runners(run, runners, fronts, rears, first, road.to, to)
  proof unfold runs_between(runners, first, known.2)
  reached = first + fronts.partition_point(front => front >= from)
  cleared = first + rears.partition_point(rear => rear >= to)
  Closure { closes: Minute(reached - 1), reopens: Minute(cleared + road.cleanup_minutes) }
}

simd fn add_crowds(edit outcome: StretchOutcome, blocks: [Block], tally: Tally, opening: Int) {
  simd512.enable()
  var crowded_minutes = u32(0), most = 0, area = 1
  for block in blocks {
    peak = tally.peak(block.first_cell, block.end_cell)
    if peak * area > most * block.area { (most, area) = (peak, block.area) }
    if peak <= block.room { continue }

    (runners, room) = (tally.between(block.first_cell, block.end_cell), u32(block.room))
    var excess = 0
    for minute in 0..span { excess += max(runners[minute], room) - room }
    outcome.excess += excess
    crowded_minutes |= masks.bitmask_x32(minute => runners[minute] > room)
  }

  outcome.crowded_minutes += crowded_minutes.count_ones()
  if most * 10_000 <= outcome.peak_density.units * area { return }

  // A density is rounded up, so fewer runners may have reached it sooner, in any of the blocks.
  density = (most * 10_000).ceil_div(area)
  var soonest = span
  for block in blocks {
    too_few = (density - 1) * block.area / 10_000
    if tally.peak(block.first_cell, block.end_cell) <= too_few { continue }
    column = tally.between(block.first_cell, block.end_cell)
    soonest = min(soonest, column.find_where(runners => runners > too_few) else panic("it peaks"))
  }

  (outcome.peak_density, outcome.peak_at) = (Density.units(density), Minute(opening + soonest))
}

// `reached` has how many runners had reached each table by the minute before.
simd fn add_water(
  edit peaks: [WaterPeak],
  edit reached: [u32],
  tables: [Int],
  tally: Tally,
  opening: Int,
) {
  simd512.enable()
  var beyond = tally.finished, end = tally.finish_cell
  for table, cell in reverse tables {
    passing = tally.between(cell, end)
    for minute in 0..span { beyond[minute] += passing[minute] }
    end = cell

    var demands: Counts = [0; span], most = u32(0)
    for minute in 0..span {
      demands[minute] = beyond[minute]
        - if minute == 0 { reached[table] } else { beyond[minute - 1] }
      most = max(most, demands[minute])
    }

    reached[table] = beyond[span - 1]
    if most > peaks[table].runners {
      soonest = masks.bitmask_x32(minute => demands[minute] == most).trailing_zeros()
      peaks[table] = WaterPeak { runners: most, at: Minute(opening + soonest) }
    }
  }
}
