// The CSV that the commands print.
import csv
import ./course { behind_line }
import ./cutoffs { find_moves }
import ./race { Race }
import ./start_list { StartList }
import ./timeline { Timeline }
import ./times { Minute }

pub fn timeline_csv(race: Race, timeline: Timeline) -> Text {
  var writer = csv.Writer.for_people(',', line_ending: :lf)
  for title in ["time", "waiting", "running", "finished"] { writer.write_cell(title) }
  if race.has_cutoffs() { writer.write_cell("moved") }
  for stretch in race.stretches { writer.write_cell("density: {stretch.name}") }
  for table in race.water_tables { writer.write_cell("water: {table.name}") }
  writer.end_row()

  for index, snapshot in timeline.snapshots {
    heads = snapshot.heads
    writer.write_cell("{snapshot.minute}")
    for count in [heads.waiting, heads.running, heads.finished] { writer.write_cell("{count}") }
    if race.has_cutoffs() { writer.write_cell("{snapshot.moved}") }
    for crowd in snapshot.crowds { writer.write_cell("{crowd.density}") }
    for table in 0..race.water_tables.size {
      writer.write_cell("{timeline.water_demand(index, table)}")
    }

    writer.end_row()
  }

  writer.take_text()
}

// The rows are in the order of the entry list.
pub fn positions_csv(race: Race, start_list: StartList, at: Minute) -> Text {
  var writer = csv.Writer.for_people(',', line_ending: :lf)
  for title in ["bib", "state", "meter"] { writer.write_cell(title) }
  if race.has_cutoffs() { writer.write_cell("moved_by") }
  writer.end_row()

  moves = find_moves(race.cutoffs, start_list.field)
  positions = start_list.field.positions(at.first_second())
  for index, rank in start_list.ranks {
    position = positions[rank]
    writer.write_cell(start_list.listed[index].bib)
    if position == behind_line {
      writer.write_cell("waiting")
      writer.write_cell("0")
    } else {
      writer.write_cell(if position == race.length { "finished" } else { "running" })
      writer.write_cell("{position}")
    }

    if moves[rank] is some(move) and move.minute <= at {
      writer.write_cell(race.cutoffs[move.cutoff].name)
    } else if race.has_cutoffs() {
      writer.write_cell("")
    }

    writer.end_row()
  }

  writer.take_text()
}
