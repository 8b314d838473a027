// Follows a plan from its first start to its last finish, and keeps only what a comparison reports.
import masks
import cpu/simd512
import ./cells { Cells, limit_at }
import ./course { Course, is_effort }
import ./crowding { Density }
import ./forecasts { Forecast }
import ./outcomes { StretchOutcome, WaterPeak }
import ./packs { Packs }
import ./race { Race }
import ./roads { Closure }
import ./squads { line_up }
import ./tally { Counts, Tally }
import ./times { Minute }
import ./waves { Plan }
import ./windows { span }

// A water table cuts a block into more than one cell. `area` is in hundredths of a square meter,
// and `room` is how many runners are comfortable on it.
data Block { first_cell: Int, end_cell: Int, area: Int, room: Int }

// All that the plans have in common.
pub type Sweeper {
  cells: Cells,
  packs: Packs,
  // Each stretch's blocks.
  blocks: List<List<Block>>,
  // The cell that begins at each water table.
  table_cells: List<Int>,
  // The limits, in steps left, at each road's two ends.
  road_limits: List<(F32, F32)>,
}

pub data Findings {
  last_finish: Minute,
  stretches: List<StretchOutcome>,
  water_peaks: List<WaterPeak>,
  closures: List<Closure>,
}

pub fn Sweeper.new(race: Race, take field: List<Forecast>) -> Sweeper {
  proved require race.is_laid_out()

  (steps, cells, road_limits) = survey(race)
  blocks = race.stretches.map(stretch => {
    edges = stretch.block_edges()
    List.filled_by(edges.size - 1, i => {
      area = (edges[i + 1] - edges[i]) * stretch.width.units
      Block {
        first_cell: cells.starting_at(edges[i]),
        end_cell: cells.starting_at(edges[i + 1]),
        area,
        room: area * race.comfortable_density.units / 10_000,
      }
    })
  })

  Sweeper {
    packs: Packs.new(steps, field),
    blocks,
    table_cells: race.water_tables.map(table => cells.starting_at(table.at)),
    road_limits,
    cells,
  }
}

// The course's table is dropped here, so that the packs can have its memory.
fn survey(race: Race) -> (F64, Cells, List<(F32, F32)>) {
  proved require race.is_laid_out()
  claim is_effort(result.0)

  course = Course.new(race.length, race.hills)
  road_limits = race.roads.map(road => (limit_at(course, road.from), limit_at(course, road.to)))
  (course.steps, Cells.new(race, course), road_limits)
}

pub fn Sweeper.follow(self, race: Race, plan: Plan) -> Findings {
  releases = plan.releases(@packs.field)
  lineup = line_up(@packs, releases, proof_only(plan.starts_of(forecasts.times_of(@packs.field))))
  first = releases[0].opened
  last = Int(lineup.stays.map(stay => stay.to).max() else panic("the field isn't empty"))

  uncrowded = StretchOutcome {
    peak_density: 0,
    peak_at: Minute(first),
    crowded_minutes: 0,
    excess: 0,
  }

  var stretches = List.filled(@blocks.size, uncrowded)
  var water_peaks = List.filled(@table_cells.size, WaterPeak { runners: 0, at: Minute(first) })
  var reached = List.filled(@table_cells.size, u32(0)), fronts = List<F32>(), rears = List<F32>()
  var tally = Tally.new(@cells, lineup, proof_only(@packs.list))
  for opening in first..=last by span {
    tally.count(@cells, @packs.list, lineup, opening)
    for index, blocks in @blocks {
      if tally.may_occupy(blocks[0].first_cell, blocks[blocks.size - 1].end_cell) {
        add_crowds(edit stretches[index], blocks, tally, opening)
      }
    }

    add_water(edit water_peaks, edit reached, @table_cells, tally, opening)
    fronts.extend(tally.ends.fronts)
    rears.extend(tally.ends.rears)
  }

  // Nobody moves backward, so the fronts and the rears are in order.
  closures = List.filled_by(race.roads.size, index => {
    (from, to) = @road_limits[index]
    cleared = first + rears.partition_point(rear => rear >= to)
    Closure {
      closes: Minute(first + fronts.partition_point(front => front >= from) - 1),
      reopens: Minute(cleared + race.roads[index].cleanup_minutes),
    }
  })

  Findings { last_finish: Minute(last), stretches, water_peaks, closures }
}

simd fn add_crowds(edit outcome: StretchOutcome, blocks: [Block], tally: Tally, opening: Int) {
  simd512.enable()
  var crowded_minutes = u32(0), most = 0, area = 1
  for block in blocks {
    peak = tally.peak(block.first_cell, block.end_cell)
    if peak * area > most * block.area { (most, area) = (peak, block.area) }
    if peak <= block.room { continue }

    (runners, room) = (tally.between(block.first_cell, block.end_cell), u32(block.room))
    var excess = 0
    for minute in 0..span { excess += max(runners[minute], room) - room }
    outcome.excess += excess
    crowded_minutes |= masks.bitmask_x32(minute => runners[minute] > room)
  }

  outcome.crowded_minutes += crowded_minutes.count_ones()
  if most * 10_000 <= outcome.peak_density.units * area { return }

  // A density is rounded up, so fewer runners may have reached it sooner, in any of the blocks.
  density = (most * 10_000).ceil_div(area)
  var soonest = span
  for block in blocks {
    too_few = (density - 1) * block.area / 10_000
    if tally.peak(block.first_cell, block.end_cell) <= too_few { continue }
    column = tally.between(block.first_cell, block.end_cell)
    soonest = min(soonest, column.find_where(runners => runners > too_few) else panic("it peaks"))
  }

  (outcome.peak_density, outcome.peak_at) = (Density.units(density), Minute(opening + soonest))
}

// `reached` has how many runners had reached each table by the minute before.
simd fn add_water(
  edit peaks: [WaterPeak],
  edit reached: [u32],
  tables: [Int],
  tally: Tally,
  opening: Int,
) {
  simd512.enable()
  var beyond = tally.finished, end = tally.finish_cell
  for table, cell in reverse tables {
    passing = tally.between(cell, end)
    for minute in 0..span { beyond[minute] += passing[minute] }
    end = cell

    var demands: Counts = [0; span], most = u32(0)
    for minute in 0..span {
      demands[minute] = beyond[minute]
        - if minute == 0 { reached[table] } else { beyond[minute - 1] }
      most = max(most, demands[minute])
    }

    reached[table] = beyond[span - 1]
    if most > peaks[table].runners {
      soonest = masks.bitmask_x32(minute => demands[minute] == most).trailing_zeros()
      peaks[table] = WaterPeak { runners: most, at: Minute(opening + soonest) }
    }
  }
}
