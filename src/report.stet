// The comparison, as text for a person to read.
import printf { replace_control_chars }
import unicode
import ./cutoffs { Cutoff }
import ./grid { Pen }
import ./outcomes { Comparison, Outcome }
import ./race { Race, Road }
import ./roads { Closure }

// Passes the report to `add` a piece at a time, since it can be larger than all else in memory.
pub fn write<E>(race: Race, field_size: Int, comparison: Comparison, add: fn([u8]) fails E) {
  outcomes = comparison.outcomes
  runners = "{field_size.with_commas()} {if field_size == 1 { "runner" } else { "runners" }}"
  add(line("{race.name}: {runners} over {race.length.with_commas()} m"))

  plans = outcomes.map(outcome => grid.label(outcome.plan))
  stretches = race.stretches.map(
    stretch => grid.label("{stretch.name} ({stretch.width.text().without_trailing_zeros()} m)")
  )
  tables = race.water_tables.map(table => grid.label(table.name))
  roads = race.roads.map(road => grid.label(road.name))
  cutoffs = race.cutoffs.map(cutoff => grid.label(cutoff.name))
  crowded = "Minutes over {race.comfortable_density} per m²"
  grid.write("Peak runners per m²", stretches, plans, outcomes, peak_density_cell, add)
  grid.write(crowded, stretches, plans, outcomes, crowded_minutes_cell, add)
  grid.write("Water: peak runners a minute", tables, plans, outcomes, water_cell, add)
  grid.write("Roads close and reopen", roads, plans, outcomes, closure_cell, add)
  grid.write("Moved to the sidewalk", cutoffs, plans, outcomes, cutoff_cell, add)
  add("\n{summary(race, outcomes)}\n")

  var any_breach = false
  for outcome in outcomes {
    text = breaches(race.roads, outcome) + broken_promises(race.cutoffs, outcome)
    add(text)
    any_breach = any_breach or not text.is_empty()
  }

  if any_breach { add("\n") }
  add(verdict(race, comparison))
}

// Names come from a file, so they mustn't be able to move the cursor or start a line.
fn line(text: Str) -> Text { "{replace_control_chars(text)}\n" }

// A cell is written from right to left.
fn peak_density_cell(edit pen: Pen, outcome: Outcome, index: Int) {
  stretch = outcome.stretches[index]
  if stretch.peak_density != 0 {
    pen.minute(stretch.peak_at)
    pen.text(" at ")
  }

  pen.hundredths(stretch.peak_density.units)
}

fn crowded_minutes_cell(edit pen: Pen, outcome: Outcome, index: Int) {
  pen.number(outcome.stretches[index].crowded_minutes)
}

fn water_cell(edit pen: Pen, outcome: Outcome, index: Int) {
  peak = outcome.water_peaks[index]
  pen.minute(peak.at)
  pen.text(" at ")
  pen.with_commas(peak.runners)
}

fn closure_cell(edit pen: Pen, outcome: Outcome, index: Int) {
  closure = outcome.closures[index]
  pen.minute(closure.reopens)
  pen.text("-")
  pen.minute(closure.closes)
}

fn cutoff_cell(edit pen: Pen, outcome: Outcome, index: Int) {
  cutoff = outcome.cutoffs[index]
  pen.minute(cutoff.at)
  pen.text(" at ")
  pen.with_commas(cutoff.moved)
}

fn summary(race: Race, outcomes: [Outcome]) -> Text {
  var titles: List<Text> = ["Plan", "Excess runner-minutes", "Peak per m²", "Last finish"]
  var alignments: List<unicode.Align> = [:left, :right, :right, :right]
  if race.has_cutoffs() {
    titles += ["Moved", "Permits", "Time limit"]
    alignments.push(:right)
  } else {
    titles.push("Permits")
  }

  unicode.format_table([titles] + outcomes.map(outcome => summary_row(race, outcome)), alignments)
}

fn summary_row(race: Race, outcome: Outcome) -> List<Text> {
  figures: List<Text> = [
    outcome.plan,
    outcome.excess.with_commas(),
    "{outcome.peak_density}",
    "{outcome.last_finish}",
  ]
  permits = kept_or_broken(outcome.keeps_permits)
  if not race.has_cutoffs() { return figures + [permits] }
  figures + [outcome.moved().with_commas(), permits, kept_or_broken(outcome.keeps_time_limit())]
}

fn kept_or_broken(is_kept: Bool) -> Text {
  if is_kept { "kept" } else { "BROKEN" }
}

fn breaches(roads: [Road], outcome: Outcome) -> Text {
  var text = ""
  for index, road in roads {
    if outcome.closures[index].is_permitted(road) { continue }

    Closure { closes, reopens } = outcome.closures[index]
    ruled_out = "{outcome.plan} is ruled out: {road.name}"
    if closes < road.permit_from {
      text += line(
        "{ruled_out} must close at {closes}, and its permit begins at {road.permit_from}."
      )
    }

    if reopens > road.permit_until {
      text += line("{ruled_out} reopens at {reopens}, and its permit ends at {road.permit_until}.")
    }
  }

  text
}

fn broken_promises(cutoffs: [Cutoff], outcome: Outcome) -> Text {
  var text = ""
  for index, cutoff in cutoffs {
    promised = outcome.cutoffs[index].promised
    if promised == 0 { continue }

    moves = "{cutoff.name} moves {promised.with_commas()}"
    text += line("{outcome.plan} is ruled out: {moves} who would finish within the time limit.")
  }

  text
}

fn verdict(race: Race, comparison: Comparison) -> Text {
  rules = if race.has_cutoffs() { "a permit or the time limit" } else { "a permit" }
  best = comparison.recommended else return line("No plan is recommended: each one breaks {rules}.")
  recommended = "Recommended: {comparison.outcomes[best].plan}"
  announced = race.announced_plan() else return line(recommended)
  if best == announced { return line("{recommended} (as announced)") }
  line("{recommended} (instead of {race.plans[announced].name})")
}
