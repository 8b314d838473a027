// The entry list, which is a CSV file with a row for each runner.
import csv
import system
import ./times { FinishTime }

// The percentage of their opening speed that a runner has lost by the finish.
pub type Fade = Int where 0 <= it <= 99

pub const default_fade = 10

pub data Runner { bib: Text, finish: FinishTime, fade: Fade }

data Row { bib: Text where not it.is_empty(), "can't be blank", finish: FinishTime, fade: Fade? }

Row is csv.Csv

pub type EntryError = no_runners | repeated_bib(bib: Text, line: Int) | misnamed_fade(heading: Text)

pub EntryError is Shown {
  fn text(self) -> LogLine {
    match self {
      :no_runners => "there are no runners"
      :repeated_bib(bib, line) => "bib: {bib} is listed twice, on line {line}"
      // A plain LogLine would escape any quotes or backslashes in the heading.
      :misnamed_fade(heading) => system.unquoted_line(
        "a column is headed \"{heading}\", but the fade column must be headed `fade`"
      )
    }
  }
}

// A heading may be in either case, and have spaces around it.
pub fn column_name(heading: Str) -> Text { heading.trim().lower_ascii() }

// Without this, a column such as `fade %` would be ignored, and everyone would get the default.
// A list without its bibs or its finishes has a worse fault, which reading its rows will find.
pub fn check_fade_heading(headings: [Text]) {
  names = headings.map(column_name)
  if names.has("fade") or not names.has("bib") or not names.has("finish") { return }
  near = headings.first_where(heading => column_name(heading).contains("fade")) else return
  fail EntryError.misnamed_fade(near)
}

pub fn parse(text: Str) -> List<Runner> {
  var header = csv.reader(text, ',')
  _ = header.next()
  check_fade_heading(header.row)
  read_rows(text) catch csv.ParseError { kind: :duplicate_column, .. } {
    read_rows(number_other_columns(text, header))
  }
}

// The library refuses any heading that's repeated, even of a column that isn't read. So this puts
// a number before each of those, and leaves every row on its line.
fn number_other_columns(text: Str, header: csv.Reader) -> Text {
  var changes = List<csv.Change>()
  own_names = csv.column_names<Row>()
  for column, heading in header.row {
    if own_names.has(column_name(heading)) { continue }
    changes.push(:set(header.row_number, column, "{column + 1}: {heading}"))
  }

  csv.with_changes(text, csv.Writer.for_programs(','), changes) catch csv.MissingRow { .. } {
    panic("the header was just read")
  }
}

fn read_rows(text: Str) -> List<Runner> {
  var reader = csv.named_reader(text, ','), runners = List<Runner>(), bibs = Set<Text>()
  reader.rename_columns(column_name)
  while reader.next() {
    row = reader.decode<Row>(csv.RecordOptions { allow_missing: ["fade"], trim_cells: true })
    if bibs.has(row.bib) { fail EntryError.repeated_bib(row.bib, reader.line) }
    bibs.add(row.bib)
    runners.push(Runner { bib: row.bib, finish: row.finish, fade: row.fade else default_fade })
  }

  if runners.is_empty() { fail EntryError.no_runners }
  runners
}
