// The CSV that the commands print.
import csv
import ./course { Length, Position, behind_line }
import ./runners { Runner }

pub fn positions_csv(runners: [Runner], positions: [Position], length: Length) -> Text {
  require positions.size == runners.size

  var writer = csv.Writer.for_people(',', line_ending: :lf)
  writer.write_row(["bib", "state", "meter"])
  for i, position in positions {
    if position == behind_line {
      writer.write_row([runners[i].bib, "waiting", "0"])
    } else {
      state = if position == length { "finished" } else { "running" }
      writer.write_row([runners[i].bib, state, "{position}"])
    }
  }

  writer.take_text()
}
