// The entry list in order of bib and without the bibs, which is all that a comparison needs, and a
// quick way to read it.
import csv
import ./bibs { order_of }
import ./runners { Fade, Runner, default_fade }
import ./start_list { bib_order }
import ./times {
  FinishTime, hundred_hours, sixtieths, small_number, spelled_finish, thirteen_hours,
}

// A fade is at most 99, so it fits in the low seven bits. A power of two makes unpacking a shift
// and a mask.
const fade_room = 1 << 7

// A runner's expected time and fade, in four bytes.
pub type Forecast { bits: u32 }
  where fade_room <= bits < hundred_hours * fade_room and bits % fade_room <= 99

pub Forecast is Equal

pub fn Forecast.new(finish: FinishTime, fade: Fade) -> Forecast {
  Forecast { bits: u32(finish.seconds * fade_room + fade) }
}

pub fn Forecast.seconds(self) -> Int { @bits / fade_room }

pub fn Forecast.fade(self) -> Fade { @bits % fade_room }

pub fn Forecast.unnamed_runner(self) -> Runner {
  Runner { bib: "", finish: FinishTime { seconds: @seconds() }, fade: @fade() }
}

pub spec fn times_of(field: [Forecast]) -> List<Int> {
  opaque

  claim result.size == field.size
  claim every i, time in result { time == field[i].seconds() }

  field.map(runner => runner.seconds())
}

pub fn of_runners(field: [Runner]) -> List<Forecast> {
  field.map(runner => Forecast.new(runner.finish, runner.fade))
}

pub fn parse(text: Str) -> List<Forecast> {
  tested claim same as plain_parse

  parse_usual(text) else plain_parse(text)
}

// Unlike the other plain versions, this one also runs, for any list that `parse_usual` gives up on.
fn plain_parse(text: Str) -> List<Forecast> {
  field = runners.parse(text)
  of_runners(bib_order(field).map(index => field[index]))
}

// Returns none for any mistake, and for what's rare, so that the plain version decides those.
fn parse_usual(text: Str) -> List<Forecast>? {
  (header, some(body)) = text.cut('\n') else return none
  var reader = csv.named_reader(text[..header.size + 1], ',') catch _ { return none }
  reader.rename_columns(runners.column_name) catch _ { return none }
  runners.check_fade_heading(reader.names) catch _ { return none }
  bib_column = try reader.names.find("bib")
  finish_column = try reader.names.find("finish")
  fade_column = reader.names.find("fade") else -1

  bytes = body.bytes
  most_rows = body.count("\n") + 1
  var forecasts = List<Forecast>(), bibs = List<[u8]>(), at = 0
  var with_quotes = List<(Int, List<u8>)>()
  bibs.reserve(most_rows)
  forecasts.reserve(most_rows)
  while at < bytes.size {
    if bytes[at] is '\r' | '\n' {
      at = try after_line_end(bytes, at)
      continue
    }

    var seconds = 0, fade = default_fade
    for column in 0..reader.names.size {
      if column > 0 {
        if bytes.get(at) != ',' { return none }
        at += 1
      }

      (from, to, next) = try find_cell(bytes, at)
      at = next
      if column == bib_column {
        bib = bytes[from..to]
        if bytes.get(next - 1) == '"' and bib.has('"') {
          with_quotes.push((bibs.size, bib.replace(`""`, `"`)))
        }

        bibs.push(bib)
      } else if column == finish_column {
        seconds = try read_finish(bytes[from..to])
      } else if column == fade_column and from < to {
        fade = try read_small(bytes[from..to])
      }
    }

    forecasts.push(Forecast.new(FinishTime { seconds }, fade))
    if at < bytes.size { at = try after_line_end(bytes, at) }
  }

  if forecasts.is_empty() { return none }

  // A quote that was written twice only counts once toward its bib's length.
  for (row, bib) in with_quotes { bibs[row] = bib }
  (try order_of(bibs)).map(row => forecasts[row])
}

inline fn after_line_end(bytes: [u8], at: Int) -> Int? {
  if bytes[at] == '\n' { return at + 1 }
  if bytes[at] == '\r' and bytes.get(at + 1) == '\n' { at + 2 } else { none }
}

// Returns where the cell at `at` begins and ends, inside any quotes and spaces, and what follows
// it. Doubled quotes stay doubled.
inline fn find_cell(bytes: [u8], at: Int) -> (Int, Int, Int)? {
  var from = at, to = at, next = at
  if bytes.get(at) == '"' {
    while bytes.get(next) == '"' { next += 2 + try bytes[next + 1..].find('"') }
    (from, to) = (at + 1, next - 1)
  } else {
    // Most bytes are above all four of these, so one test passes them.
    while next < bytes.size and (bytes[next] > ',' or bytes[next] is not ',' | '\n' | '\r' | '"') {
      next += 1
    }

    to = next
  }

  while from < to and bytes[from] is ' ' | '\t' { from += 1 }
  while from < to and bytes[to - 1] is ' ' | '\t' { to -= 1 }
  (from, to, next)
}

// Reads a number of one or two digits.
inline fn read_small(cell: [u8]) -> Fade? {
  claim (result else -1) == small_number(cell)

  match cell {
    [ones] if ones.is_digit() => ones - '0'
    [tens, ones] if tens.is_digit() and ones.is_digit() => (tens - '0') * 10 + (ones - '0')
    else => none
  }
}

// `FinishTime.read` is proved to read the same times.
inline fn read_finish(cell: [u8]) -> Int? {
  claim (result else 0) == max(spelled_finish(cell), 0) and result != 0

  if cell.size is not 4 | 5 | 7 | 8 { return none }
  colon = if cell.size is 4 | 7 { 1 } else { 2 }
  var seconds = (try read_small(cell[..colon])) * 3600 + (try read_sixtieths(cell[colon..])) * 60
  has_seconds = cell.size >= "H:MM:SS".size
  if has_seconds { seconds += try read_sixtieths(cell[colon + 3..]) }
  if seconds >= thirteen_hours and not has_seconds { return none }
  if seconds > 0 { seconds } else { none }
}

// Reads a colon and two digits.
inline fn read_sixtieths(text: [u8]) -> Int? {
  require text.size >= 3
  claim (result else -1) == sixtieths(text[..3]) and (result else 0) >= 0

  number = try read_small(text[1..3])
  if text[0] == ':' and number < 60 { number } else { none }
}
