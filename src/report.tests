import sim
import ./crowding { Density, Stretch }
import ./cutoffs { Cutoff }
import ./fixtures { bare_race, cutoff_at }
import ./outcomes { CutoffOutcome, StretchOutcome, WaterPeak }
import ./race { WaterTable }
import ./times { Minute }

// The plain version makes a Text of every cell, and leaves the layout to the library.
fn plain_render(race: Race, field_size: Int, comparison: Comparison) -> Text {
  outcomes = comparison.outcomes
  stretches = race.stretches.map(
    stretch => "{stretch.name} ({stretch.width.text().without_trailing_zeros()} m)"
  )
  tables = race.water_tables.map(table => table.name)
  roads = race.roads.map(road => road.name)
  cutoffs: List<Text> = race.cutoffs.map(cutoff => cutoff.name)
  runners = "{field_size.with_commas()} {if field_size == 1 { "runner" } else { "runners" }}"
  sections = [
    line("{race.name}: {runners} over {race.length.with_commas()} m"),
    plain_side_by_side("Peak runners per m²", stretches, outcomes, plain_peak_density_cell),
    plain_side_by_side(
      "Minutes over {race.comfortable_density} per m²",
      stretches,
      outcomes,
      plain_crowded_minutes_cell,
    ),
    plain_side_by_side("Water: peak runners a minute", tables, outcomes, plain_water_cell),
    plain_side_by_side("Roads close and reopen", roads, outcomes, plain_closure_cell),
    plain_side_by_side("Moved to the sidewalk", cutoffs, outcomes, plain_cutoff_cell),
    summary(race, outcomes),
    outcomes
      .map(
        outcome => plain_breaches(race.roads, outcome)
          + plain_broken_promises(race.cutoffs, outcome)
      )
      .join(""),
    verdict(race, comparison),
  ]

  sections.filter(section => not section.is_empty()).join("\n")
}

// A table with a row for each place, and a column for each plan.
fn plain_side_by_side(
  title: Str,
  places: [Text],
  outcomes: [Outcome],
  cell: fn(Outcome, Int) -> Text,
) -> Text {
  if places.is_empty() { return "" }

  var rows: List<List<Text>> = [[title] + outcomes.map(outcome => outcome.plan)]
  for index, place in places {
    rows.push([place] + outcomes.map(outcome => cell(outcome, index)))
  }

  unicode.format_table(rows, [unicode.Align.left] + List.filled(outcomes.size, unicode.Align.right))
}

fn plain_peak_density_cell(outcome: Outcome, index: Int) -> Text {
  stretch = outcome.stretches[index]
  if stretch.peak_density == 0 { "0.00" } else { "{stretch.peak_density} at {stretch.peak_at}" }
}

fn plain_crowded_minutes_cell(outcome: Outcome, index: Int) -> Text {
  "{outcome.stretches[index].crowded_minutes}"
}

fn plain_water_cell(outcome: Outcome, index: Int) -> Text {
  peak = outcome.water_peaks[index]
  "{peak.runners.with_commas()} at {peak.at}"
}

fn plain_closure_cell(outcome: Outcome, index: Int) -> Text {
  closure = outcome.closures[index]
  "{closure.closes}-{closure.reopens}"
}

fn plain_cutoff_cell(outcome: Outcome, index: Int) -> Text {
  cutoff = outcome.cutoffs[index]
  "{cutoff.moved.with_commas()} at {cutoff.at}"
}

fn plain_breaches(roads: [Road], outcome: Outcome) -> Text {
  var text = ""
  for index, road in roads {
    Closure { closes, reopens } = outcome.closures[index]
    ruled_out = "{outcome.plan} is ruled out: {road.name}"
    if closes < road.permit_from {
      text += line(
        "{ruled_out} must close at {closes}, and its permit begins at {road.permit_from}."
      )
    }

    if reopens > road.permit_until {
      text += line("{ruled_out} reopens at {reopens}, and its permit ends at {road.permit_until}.")
    }
  }

  text
}

fn plain_broken_promises(cutoffs: [Cutoff], outcome: Outcome) -> Text {
  var text = ""
  for index, found in outcome.cutoffs {
    ruled_out = "{outcome.plan} is ruled out: {cutoffs[index].name}"
    if found.promised > 0 {
      text += line(
        "{ruled_out} moves {found.promised.with_commas()} who would finish within the time limit."
      )
    }
  }

  text
}

fn any_name() -> Text {
  sim.one_of(["", " ", "A", "end  ", "a\tb\n", "\u{200e}", "\u{301}東京 🇯🇵", "wide ".repeat(7)])
}

fn any_number() -> Int { Sim.below(sim.one_of([1, 10, 101, 1001, 1_000_000_000_000])) }

fn any_minute() -> Minute { Minute(Sim.below(sim.one_of([60, 1440, 18_000]))) }

test "the report is the plain version's" (places: u8, plans: u8) {
  race = Race {
    ..bare_race(),
    name: any_name(),
    stretches: List.filled_by(places % 3, _ => Stretch {
      name: any_name(),
      from: 0,
      to: 1,
      width: 1.5,
    }),
    water_tables: List.filled_by(places / 3 % 3, _ => WaterTable { name: any_name(), at: 0 }),
    roads: List.filled_by(places / 9 % 3, _ => Road {
      name: any_name(),
      from: 0,
      to: 1,
      permit_from: any_minute(),
      permit_until: any_minute(),
    }),
    cutoffs: List.filled_by(places / 27 % 3, _ => Cutoff {
      ..cutoff_at(1, 0),
      name: "({any_name()})",
    }),
  }

  outcomes = List.filled_by(1 + plans % 3, _ => Outcome {
    plan: any_name(),
    excess: any_number(),
    peak_density: Density.units(any_number()),
    last_finish: any_minute(),
    stretches: race.stretches.map(_ => StretchOutcome {
      peak_density: Density.units(any_number()),
      peak_at: any_minute(),
      crowded_minutes: Sim.below(12_000),
      excess: 0,
    }),
    water_peaks: race.water_tables.map(_ => WaterPeak { runners: any_number(), at: any_minute() }),
    closures: race.roads.map(_ => Closure { closes: any_minute(), reopens: any_minute() }),
    cutoffs: race.cutoffs.map(_ => CutoffOutcome {
      at: any_minute(),
      moved: any_number(),
      promised: any_number(),
    }),
    keeps_permits: false,
  })

  comparison = Comparison { outcomes, recommended: if plans < 128 { 0 } else { none } }
  var written = List<u8>()
  write(race, 1000, comparison, piece => written.extend(piece))
  expect written.utf8() == plain_render(race, 1000, comparison)[..]
}
