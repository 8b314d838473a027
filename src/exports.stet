// The CSV that the commands print.
import csv
import ./course { Length, Position, behind_line }
import ./race { Race }
import ./runners { Runner }
import ./timeline { Timeline }

pub fn timeline_csv(race: Race, timeline: Timeline) -> Text {
  var writer = csv.Writer.for_people(',', line_ending: :lf)
  for title in ["time", "waiting", "running", "finished"] { writer.write_cell(title) }
  for stretch in race.stretches { writer.write_cell("density: {stretch.name}") }
  for table in race.water_tables { writer.write_cell("water: {table.name}") }
  writer.end_row()

  for index, snapshot in timeline.snapshots {
    heads = snapshot.heads
    writer.write_cell("{snapshot.minute}")
    for count in [heads.waiting, heads.running, heads.finished] { writer.write_cell("{count}") }
    for crowd in snapshot.crowds { writer.write_cell("{crowd.density}") }
    for table in 0..race.water_tables.size {
      writer.write_cell("{timeline.water_demand(index, table)}")
    }

    writer.end_row()
  }

  writer.take_text()
}

pub fn positions_csv(runners: [Runner], positions: [Position], length: Length) -> Text {
  require positions.size == runners.size

  var writer = csv.Writer.for_people(',', line_ending: :lf)
  writer.write_row(["bib", "state", "meter"])
  for i, position in positions {
    if position == behind_line {
      writer.write_row([runners[i].bib, "waiting", "0"])
    } else {
      state = if position == length { "finished" } else { "running" }
      writer.write_row([runners[i].bib, state, "{position}"])
    }
  }

  writer.take_text()
}
