// Why adding up a span at a time gives the figures that figures.stet defines.
part of sweep

spec fn Block.is_on(self, cells: Cells, stretch: Stretch, limit: ComfortLimit, index: Int) -> Bool {
  cells.begins(@first_cell, stretch.edge(index))
    and cells.begins(@end_cell, stretch.edge(index + 1))
    and @area == area_of(stretch, index)
    and @area > 0
    and @room == room_in(stretch, index, limit)
}

spec fn are_blocks(blocks: [Block], cells: Cells, stretch: Stretch, limit: ComfortLimit) -> Bool {
  blocks.size == stretch.blocks()
    and every index, block in blocks { block.is_on(cells, stretch, limit, index) }
}

spec fn are_tables(table_cells: [Int], cells: Cells, tables: [WaterTable]) -> Bool {
  table_cells.size == tables.size and every index, cell in table_cells {
    cells.begins(cell, tables[index].at)
      and every earlier in 0..index { table_cells[earlier] <= cell }
  }
}

proof fn tables_are_in_order(table_cells: [Int], cells: Cells, tables: [WaterTable]) {
  require table_cells.size == tables.size,
    every index, cell in table_cells { cells.begins(cell, tables[index].at) }
  require every index in 1..tables.size { tables[index - 1].at <= tables[index].at }
  claim are_tables(table_cells, cells, tables)
}

spec fn have_reached(reached: [u32], tables: [WaterTable], runners: Runners, minute: Int) -> Bool {
  reached.size == tables.size
    and every index, table in tables { reached[index] == runners.reached(table.at, minute) }
}

spec fn is_tally_of(tally: Tally, runners: Runners, opening: Int) -> Bool {
  tally.is_exact(tally.run) and is_run_of(tally.run, runners) and tally.opening == opening * 60
}

proof fn cut_is_meter(tally: Tally, runners: Runners, opening: Int, cell: Int, meter: Int) {
  require is_tally_of(tally, runners, opening), tally.run.cells.begins(cell, meter)
  claim every minute in 0..span {
    tally.run.passed_cut(tally.opening + minute * 60, cell - 1)
      == runners.reached(meter, opening + minute)
  }
}

// One stretch under one plan.
spec data Place { runners: Runners, stretch: Stretch, limit: ComfortLimit }

spec fn Place.in_block(self, block: Int, minute: Int) -> Int {
  @runners.in_block(@stretch, block, minute)
}

spec fn Place.density(self, block: Int, minute: Int) -> Int {
  @runners.density(@stretch, block, minute)
}

spec fn Place.excess(self, blocks: Int, minute: Int) -> Int {
  @runners.excess(@stretch, @limit, blocks, minute)
}

spec fn Place.has(self, outcome: StretchOutcome, until: Int) -> Bool {
  @runners.crowd(@stretch, @limit, outcome, until)
}

// The tally has each block's runners in that block's cells.
spec fn Place.is_counted(self, blocks: [Block], tally: Tally, opening: Int) -> Bool {
  opening >= 0
    and tally.is_exact(tally.run)
    and blocks.size == @stretch.blocks()
    and every index, block in blocks {
      0 < block.first_cell <= block.end_cell <= tally.finish_cell
        and block.area == area_of(@stretch, index)
        and block.area > 0
        and block.room == room_in(@stretch, index, @limit)
        and every minute in 0..span {
          tally.in_cells(block.first_cell, block.end_cell, minute)
            == @in_block(index, opening + minute)
        }
    }
}

proof fn block_is_between(runners: Runners, stretch: Stretch, block: Int, minute: Int) {
  require 0 <= block < stretch.blocks()
  claim runners.in_block(stretch, block, minute)
    == runners.reached(stretch.edge(block), minute)
      - runners.reached(stretch.edge(block + 1), minute)
  claim runners.in_block(stretch, block, minute)
    <= runners.reached(stretch.from, minute) - runners.reached(stretch.to, minute)
}

proof fn blocks_have_runners(place: Place, blocks: [Block], tally: Tally, opening: Int) {
  require is_tally_of(tally, place.runners, opening),
    are_blocks(blocks, tally.run.cells, place.stretch, place.limit)

  spec first = blocks[0].first_cell
  spec end = blocks[blocks.size - 1].end_cell
  claim place.is_counted(blocks, tally, opening)
  claim 0 < first <= end <= tally.finish_cell
  claim every minute in opening..opening + span {
    tally.in_cells(first, end, minute - opening)
      == place.runners.reached(place.stretch.from, minute)
        - place.runners.reached(place.stretch.to, minute)
  }

  cut_is_meter(tally, place.runners, opening, first, place.stretch.from)
  cut_is_meter(tally, place.runners, opening, end, place.stretch.to)
  prove every index, block in blocks {
    every minute in 0..span {
      tally.in_cells(block.first_cell, block.end_cell, minute)
        == place.in_block(index, opening + minute)
    }
  } by {
    cut_is_meter(tally, place.runners, opening, block.first_cell, place.stretch.edge(index))
    cut_is_meter(tally, place.runners, opening, block.end_cell, place.stretch.edge(index + 1))
    block_is_between(place.runners, place.stretch, index, opening + minute)
  }
}

proof fn no_excess(place: Place, blocks: Int, minute: Int) {
  require blocks >= 0, every block in 0..blocks { place.in_block(block, minute) == 0 }
  claim place.excess(blocks, minute) == 0
  decreases blocks

  if blocks > 0 { no_excess(place, blocks - 1, minute) }
}

// Minutes with nobody on a stretch don't change its figures.
proof fn stretch_is_empty(place: Place, outcome: StretchOutcome, from: Int, to: Int) {
  require 0 <= from <= to, place.has(outcome, from)
  require every minute in from..to {
    place.runners.reached(place.stretch.from, minute)
      == place.runners.reached(place.stretch.to, minute)
  }

  claim place.has(outcome, to)
  decreases to

  if from < to {
    stretch_is_empty(place, outcome, from, to - 1)
    prove every block in 0..place.stretch.blocks() { place.in_block(block, to - 1) == 0 } by {
      block_is_between(place.runners, place.stretch, block, to - 1)
    }

    no_excess(place, place.stretch.blocks(), to - 1)
    unfold place.runners.crowd(place.stretch, place.limit, outcome, to)
  }
}

proof fn nothing_before(
  race: Race,
  runners: Runners,
  uncrowded: StretchOutcome,
  first: Int,
  last: Int,
) {
  require race.is_laid_out(),
    runners.course.length == race.length,
    runs_between(runners, first, last),
    0 <= first <= last_minute
  require uncrowded.excess == 0, uncrowded.crowded_minutes == 0, uncrowded.peak_density == 0
  claim every stretch in race.stretches {
    runners.crowd(stretch, race.comfortable_density, uncrowded, first)
  } by {
    stretch_is_empty(
      Place { runners, stretch, limit: race.comfortable_density },
      uncrowded,
      0,
      first,
    )
  }

  claim every table in race.water_tables {
    runners.drink(table.at, WaterPeak { runners: 0, at: Minute(first) }, first)
      and runners.reached(table.at, first - 1) == 0
  }
}

proof fn nothing_after(
  race: Race,
  runners: Runners,
  stretches: [StretchOutcome],
  peaks: [WaterPeak],
  first: Int,
  last: Int,
  until: Int,
) {
  require race.is_laid_out(),
    runners.course.length == race.length,
    runs_between(runners, first, last),
    0 <= last < until <= last_minute
  require are_crowds(stretches, race, runners, until),
    are_water_peaks(peaks, race.water_tables, runners, until)
  claim are_crowds(stretches, race, runners, last_minute)
    and are_water_peaks(peaks, race.water_tables, runners, last_minute)

  prove every index, stretch in race.stretches {
    runners.crowd(stretch, race.comfortable_density, stretches[index], last_minute)
  } by {
    stretch_is_empty(
      Place { runners, stretch, limit: race.comfortable_density },
      stretches[index],
      until,
      last_minute,
    )
  }
}

proof fn excess_adds(place: Place, block: Int, opening: Int, room: Int) {
  require block >= 0, room == room_in(place.stretch, block, place.limit)
  claim every minute in 0..span {
    place.excess(block + 1, opening + minute)
      == place.excess(block, opening + minute)
        + max(place.in_block(block, opening + minute) - room, 0)
  }

  claim range_list(0, span).sum(minute => place.excess(block + 1, opening + minute))
    == range_list(0, span).sum(minute => place.excess(block, opening + minute))
      + range_list(0, span).sum(minute => max(place.in_block(block, opening + minute) - room, 0))
}

// `density` is the highest of the first `blocks` blocks, in the span that opens then.
spec fn Place.peaks_at(self, density: Int, blocks: Int, opening: Int) -> Bool {
  opaque

  claim if blocks == 0 and density == 0 { result }

  (every block in 0..blocks {
    every minute in opening..opening + span { @density(block, minute) <= density }
  })
    and (density == 0 or any block in 0..blocks {
      any minute in opening..opening + span { @density(block, minute) == density }
    })
}

// None of the first `blocks` blocks is as dense as this before the span's minute `soonest`, and one
// is then.
spec fn Place.is_first_at(self, density: Int, blocks: Int, opening: Int, soonest: Int) -> Bool {
  0 <= soonest <= span
    and (every block in 0..blocks {
      every minute in 0..soonest { @density(block, opening + minute) < density }
    })
    and (soonest == span
      or any block in 0..blocks { @density(block, opening + soonest) >= density })
}

proof fn density_is_least(runners: Int, area: Int, density: Int) {
  require runners >= 0, area > 0
  claim density_of(runners, area) >= 0
  claim (density_of(runners, area) <= density) == (runners * 10_000 <= density * area)
  claim if density >= 0 {
    (density_of(runners, area) <= density) == (runners <= density * area / 10_000)
  }
}

proof fn density_grows(fewer: Int, area: Int, more: Int, other_area: Int) {
  require fewer >= 0, more >= 0, area > 0, other_area > 0, fewer * other_area <= more * area
  claim density_of(fewer, area) <= density_of(more, other_area)

  density = density_of(more, other_area)
  prove more * 10_000 * area <= density * other_area * area
}

proof fn denser_block_peaks(
  place: Place,
  block: Int,
  opening: Int,
  peak: Int,
  most: Int,
  area: Int,
) {
  spec its_area = area_of(place.stretch, block)

  require block >= 0,
    its_area > 0,
    area > 0,
    most >= 0,
    peak >= 0,
    place.peaks_at(density_of(most, area), block, opening)
  require every minute in 0..span { place.in_block(block, opening + minute) <= peak }
  require peak == 0 or any minute in 0..span { place.in_block(block, opening + minute) == peak }

  spec density = if peak * area > most * its_area {
    density_of(peak, its_area)
  } else {
    density_of(most, area)
  }

  claim place.peaks_at(density, block + 1, opening)

  if peak * area > most * its_area {
    density_grows(most, area, peak, its_area)
  } else {
    density_grows(peak, its_area, most, area)
  }

  prove every minute in opening..opening + span {
    place.density(block, minute) <= density_of(peak, its_area)
  }
}

proof fn peak_stays(place: Place, outcome: StretchOutcome, opening: Int, density: Int) {
  spec peak = outcome.peak_density.units

  require place.has(outcome, opening),
    place.peaks_at(density, place.stretch.blocks(), opening),
    density <= peak

  claim place.runners.peak_at(place.stretch, peak, Int(outcome.peak_at), opening + span)
}

proof fn peak_rises(
  place: Place,
  outcome: StretchOutcome,
  opening: Int,
  density: Int,
  soonest: Int,
) {
  spec peak = outcome.peak_density.units
  spec blocks = place.stretch.blocks()

  require opening >= 0,
    place.has(outcome, opening),
    place.peaks_at(density, blocks, opening),
    density > peak
  require place.is_first_at(density, blocks, opening, soonest)

  claim place.runners.peak_at(place.stretch, density, opening + soonest, opening + span)
}

proof fn minutes_add(place: Place, opening: Int, minutes: Int) {
  require opening >= 0, minutes >= 0

  spec blocks = place.stretch.blocks()
  claim range_list(0, opening + minutes).sum(minute => place.excess(blocks, minute))
    == range_list(0, opening).sum(minute => place.excess(blocks, minute))
      + range_list(0, minutes).sum(minute => place.excess(blocks, opening + minute))
  claim range_list(0, opening + minutes).count(minute => place.excess(blocks, minute) > 0)
    == range_list(0, opening).count(minute => place.excess(blocks, minute) > 0)
      + range_list(0, minutes).count(minute => place.excess(blocks, opening + minute) > 0)

  decreases minutes

  if minutes > 0 { minutes_add(place, opening, minutes - 1) }
}

proof fn span_adds_crowds(
  place: Place,
  before: StretchOutcome,
  after: StretchOutcome,
  opening: Int,
  crowded: u32,
) {
  spec blocks = place.stretch.blocks()

  require opening >= 0, place.has(before, opening)
  require every minute in 0..span {
    has_bit32(crowded, minute) == (place.excess(blocks, opening + minute) > 0)
  }

  require after.excess
    == before.excess + range_list(0, span).sum(minute => place.excess(blocks, opening + minute))
  require after.crowded_minutes == before.crowded_minutes + crowded.count_ones()
  require place.runners.peak_at(
    place.stretch,
    after.peak_density.units,
    Int(after.peak_at),
    opening + span,
  )

  claim place.has(after, opening + span)

  ones_are_minutes(crowded)
  minutes_add(place, opening, span)
  unfold place.runners.crowd(place.stretch, place.limit, before, opening)
  unfold place.runners.crowd(place.stretch, place.limit, after, opening + span)
}

proof fn ones_are_minutes(mask: u32) {
  claim mask.count_ones() == range_list(0, span).count(minute => has_bit32(mask, minute))
}

proof fn span_adds_water(
  runners: Runners,
  meter: Int,
  before: WaterPeak,
  after: WaterPeak,
  opening: Int,
  demands: Counts,
) {
  spec soonest = Int(after.at) - opening

  require opening >= 0, runners.drink(meter, before, opening)
  require every minute in 0..span {
    demands[minute] == runners.demand(meter, opening + minute) and demands[minute] <= after.runners
  }

  require after == before
    or after.runners > before.runners
      and 0 <= soonest < span
      and demands[soonest] == after.runners
      and every minute in 0..soonest { demands[minute] < after.runners }

  claim runners.drink(meter, after, opening + span)
}
