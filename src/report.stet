// The comparison, as text for a person to read.
import printf { replace_control_chars }
import unicode
import ./outcomes { Comparison, Outcome }
import ./race { Race, Road }
import ./roads { Closure }

pub fn render(race: Race, field_size: Int, comparison: Comparison) -> Text {
  outcomes = comparison.outcomes
  stretches = race.stretches.map(
    stretch => "{stretch.name} ({stretch.width.text().without_trailing_zeros()} m)"
  )
  tables = race.water_tables.map(table => table.name)
  roads = race.roads.map(road => road.name)
  runners = "{field_size.with_commas()} {if field_size == 1 { "runner" } else { "runners" }}"
  sections = [
    line("{race.name}: {runners} over {race.length.with_commas()} m"),
    side_by_side("Peak runners per m²", stretches, outcomes, peak_density_cell),
    side_by_side(
      "Minutes over {race.comfortable_density} per m²",
      stretches,
      outcomes,
      crowded_minutes_cell,
    ),
    side_by_side("Water: peak runners a minute", tables, outcomes, water_cell),
    side_by_side("Roads close and reopen", roads, outcomes, closure_cell),
    summary(outcomes),
    outcomes.map(outcome => breaches(race.roads, outcome)).join(""),
    verdict(comparison),
  ]

  sections.filter(section => not section.is_empty()).join("\n")
}

// Names come from a file, so they mustn't be able to move the cursor or start a line.
fn line(text: Str) -> Text { "{replace_control_chars(text)}\n" }

// A table with a row for each place, and a column for each plan.
fn side_by_side(
  title: Str,
  places: [Text],
  outcomes: [Outcome],
  cell: fn(Outcome, Int) -> Text,
) -> Text {
  if places.is_empty() { return "" }

  var rows: List<List<Text>> = [[title] + outcomes.map(outcome => outcome.plan)]
  for index, place in places {
    rows.push([place] + outcomes.map(outcome => cell(outcome, index)))
  }

  unicode.format_table(rows, [unicode.Align.left] + List.filled(outcomes.size, unicode.Align.right))
}

fn peak_density_cell(outcome: Outcome, index: Int) -> Text {
  stretch = outcome.stretches[index]
  if stretch.peak_density == 0 { "0.00" } else { "{stretch.peak_density} at {stretch.peak_at}" }
}

fn crowded_minutes_cell(outcome: Outcome, index: Int) -> Text {
  "{outcome.stretches[index].crowded_minutes}"
}

fn water_cell(outcome: Outcome, index: Int) -> Text {
  peak = outcome.water_peaks[index]
  "{peak.runners.with_commas()} at {peak.at}"
}

fn closure_cell(outcome: Outcome, index: Int) -> Text {
  closure = outcome.closures[index]
  "{closure.closes}-{closure.reopens}"
}

fn summary(outcomes: [Outcome]) -> Text {
  var rows: List<List<Text>> = [
    ["Plan", "Excess runner-minutes", "Peak per m²", "Last finish", "Permits"],
  ]
  for outcome in outcomes {
    rows.push([
      outcome.plan,
      outcome.excess.with_commas(),
      "{outcome.peak_density}",
      "{outcome.last_finish}",
      if outcome.keeps_permits { "kept" } else { "BROKEN" },
    ])
  }

  unicode.format_table(rows, [:left, :right, :right, :right])
}

fn breaches(roads: [Road], outcome: Outcome) -> Text {
  var text = ""
  for index, road in roads {
    Closure { closes, reopens } = outcome.closures[index]
    ruled_out = "{outcome.plan} is ruled out: {road.name}"
    if closes < road.permit_from {
      text += line(
        "{ruled_out} must close at {closes}, and its permit begins at {road.permit_from}."
      )
    }

    if reopens > road.permit_until {
      text += line("{ruled_out} reopens at {reopens}, and its permit ends at {road.permit_until}.")
    }
  }

  text
}

fn verdict(comparison: Comparison) -> Text {
  best =
    comparison.recommended else return line("No plan is recommended: each one breaks a permit.")
  line("Recommended: {comparison.outcomes[best].plan}")
}
