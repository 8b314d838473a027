import sim
import ./fixtures { any_bibs, any_cell, any_order, any_runners, refusal_of }
import ./sample

fn expect_as_plain(text: Str) {
  quick = parse_usual(text) else return
  expect quick == plain_parse(text)
}

test "the usual lists are read without the plain version" {
  text = each(
    sample.entry_list(300, 1),
    "\u{feff}Name, Fade ,Finish,Bib\r\n\"Doe, \"\"A\"\"\nnn\",25, 3:00 ,A1\r\n\r\nBo,,14:00:01,7",
    "\"bib\",\"finish\"\n\"é\",\"12:59\"\n2,99:59:00\n\n",
  )
  expect parse_usual(text) == plain_parse(text)
}

// Each column is its heading and then its cells.
fn csv_of(columns: [List<Text>]) -> Text {
  var writer = csv.Writer.for_programs(',', line_ending: sim.one_of([csv.LineEnding.lf, :crlf]))
  for row in 0..columns[0].size { writer.write_row(columns.map(column => column[row])) }
  writer.take_text()
}

test "other columns change nothing, whatever they're called or hold" (others: u8, odd: Text) {
  field = any_runners(1 + Sim.below(3), 20_000)
  var columns: List<List<Text>> = [
    [" Bib"] + field.map(runner => runner.bib),
    ["FINISH"] + field.map(runner => "{runner.finish}"),
    ["fade "] + field.map(runner => "{runner.fade}"),
  ]
  texts: List<Text> = [
    "",
    " ",
    "Phone",
    " phone",
    "1",
    "4:00",
    "old bib",
    "a,\"b\"",
    "two\nlines",
    "é{odd}",
  ]
  for _ in 0..others % 8 {
    other = List.filled_by(1 + field.size, _ => sim.one_of(texts))
    columns.insert(Sim.below(columns.size + 1), other)
  }

  text = csv_of(columns)
  expect runners.parse(text) == field
  expect parse(text) == of_runners(field)
}

// A heading that has the word in any mix of capitals, and other text on one side or both.
fn any_near_fade() -> Text {
  word = ["f", "a", "d", "e"].map(letter => sim.one_of([letter.upper_ascii(), letter])).join("")
  (before, after) =
    sim.one_of([("", " %"), (" ", "s "), ("é_", ""), ("un", "d"), ("\"", "\", a\\b")])
  "{before}{word}{after}"
}

test "the default fade is only given if no heading has that word" (others: u8, has_fade: Bool) {
  var columns: List<List<Text>> = [["bib", "1"], ["finish", "3:00"]], near = List<Text>()
  for _ in 0..others % 5 {
    if Sim.below(3) == 0 {
      near.push(any_near_fade())
      columns.push([near[near.size - 1], "50"])
    } else {
      columns.insert(Sim.below(columns.size + 1), [sim.one_of(["", "fad", "fa de", "a\nb"]), "50"])
    }
  }

  if has_fade {
    columns.insert(Sim.below(columns.size + 1), [sim.one_of(["fade", " FADE "]), "7"])
  }

  text = sim.one_of(["", "\n", "\u{feff}"]) + csv_of(columns)
  if not has_fade and near.first() is some(heading) {
    message = "a column is headed \"{heading}\", but the fade column must be headed `fade`"
    expect refusal_of(() => runners.parse(text)) == message
    expect refusal_of(() => parse(text)) == message
  } else {
    fade = if has_fade { 7 } else { 10 }
    expect runners.parse(text).map(runner => runner.fade) == [fade]
    expect parse(text).map(runner => runner.fade()) == [fade]
  }
}

// Each list is refused as it would be if its headings had another word in place of "fade".
test "a list that lacks a bib or a finish column isn't blamed for its fade heading" (rows: u8) {
  separator = sim.one_of([",", ",", ";", "\t", "|", " "])
  var columns: List<(Str, Str)> = [(sim.one_of(["fade %", "my fade", "fades"]), "5")]
  for column in [(" Bib", "1"), ("FINISH", "3:00"), ("bibs", "1"), ("x", ""), ("x", "")] {
    if Sim.below(2) == 0 { columns.insert(Sim.below(columns.size + 1), column) }
  }

  headings = columns.map(column => column.0)
  if separator == "," and headings.has(" Bib") and headings.has("FINISH") { return }

  row = columns.map(column => column.1).join(separator)
  text = "{headings.join(separator)}\n" + "{row}\n".repeat(rows % 2)
  message = refusal_of(() => runners.parse(text.replace("fade", "wilt"))).replace("wilt", "fade")
  expect message != "accepted"
  expect refusal_of(() => runners.parse(text)) == message
  expect refusal_of(() => parse(text)) == message
}

test "a repeated bib is found however it's written" {
  again = each("7", " 7\t", `"7"`, `" 7 "`)
  expect parse("bib,finish\n7,3:00\n{again},4:00\n") fails runners.EntryError.repeated_bib(_, 3)
}

test "a list with a few bytes changed is read as the plain version reads it" (changes: u8) {
  for _ in 0..40 {
    var bytes = copy sim.one_of([
      "bib,finish,fade\n1,3:00:59,7\n11,0:01,\n12,10:50,99\n",
      "x,fade,finish,bib\r\n\"a,\"\"b\",5,\"0:00:01\",\"1\"\r\n,,2:05,\"1\"\"\"\r\n",
      "finish,bib\n4:00,1\n4:00,11",
    ]).bytes
    for _ in 0..=changes % 3 {
      at = Sim.below(bytes.size)
      byte = sim.one_of(copy "\",\r\n \t\u{c}\u{0}:0169-+.a".bytes)
      match Sim.below(3) {
        0 => bytes[at] = byte
        1 => bytes.insert(at, byte)
        else => _ = bytes.remove(at)
      }
    }

    text = bytes.utf8_lossy()
    trace(text)
    expect_as_plain(text)
  }
}

test "what the quick reader leaves alone is still read, or refused" {
  expect parse("bib,finish,fade\n1,3:00,007\n") == [Forecast.new(FinishTime { seconds: 10_800 }, 7)]
  text = each(
    "bib,finish\n",
    "bib,finish, BIB\n1,3:00,2\n",
    "bib,finish\n ,3:00\n",
    "bib,finish\n1,0:00:00\n",
    "bib,finish\n1,3:60\n",
    "bib,finish\n1,13:00\n",
    "bib,finish\n1,3.00\n",
    "bib,finish,fade\n1,3:00,100\n",
  )
  expect parse_usual(text) is none
  expect parse(text) fails _
}

test "the quick reader puts runners in order of bib, however those are written" (size: u8) {
  bibs = any_bibs(1 + Int(size))
  field = any_runners(bibs.size, 20_000)
  rows = any_order(bibs.size).map(i => "{any_cell(bibs[i])},{field[i].finish},{field[i].fade}\n")
  text = "bib,finish,fade\n{rows.join("")}"
  expect parse_usual(text) == of_runners(field)
  expect plain_parse(text) == of_runners(field)
}

// Splitting rows and cells isn't proved, so this tries every short way to write a second row's bib
// or another column, at the start, in the middle and at the end of a row.
test "every short cell is read as the plain version reads it" {
  set_time_limit(120s)
  (before, after) = each(
    ("bib,finish\n1,3:00\n", ",4:00\n"),
    ("finish,bib\n3:00,\"\"\"\"\n4:00,", ""),
    ("bib,x,finish\n1,", ",3:00"),
    ("bib,finish,fade\n1,3:00,", ""),
    ("", "bib,finish\n1,3:00\n"),
    ("bib,finish,", "\n1,3:00,2\n"),
  )
  var cells: List<Text> = [""]
  for _ in 0..5 {
    cells = cells.flat_map(cell => ["1", ",", "\"", " ", "\r", "\n"].map(next => "{cell}{next}"))
    for cell in cells { expect_as_plain("{before}{cell}{after}") }
  }
}
