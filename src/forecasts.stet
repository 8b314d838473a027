// The entry list without its bibs, which is all that a comparison needs, and a quick way to read
// it.
import csv
import ./runners { Fade, Runner, default_fade }
import ./times {
  FinishTime, hundred_hours, sixtieths, small_number, spelled_finish, thirteen_hours,
}

// A runner's expected time and fade, in four bytes.
pub type Forecast { bits: u32 } where 128 <= bits < hundred_hours * 128 and bits % 128 <= 99

pub Forecast is Equal

pub fn Forecast.new(finish: FinishTime, fade: Fade) -> Forecast {
  Forecast { bits: u32(finish.seconds * 128 + fade) }
}

pub fn Forecast.seconds(self) -> Int { @bits / 128 }

pub fn Forecast.fade(self) -> Fade { @bits % 128 }

pub fn Forecast.unnamed_runner(self) -> Runner {
  Runner { bib: "", finish: FinishTime { seconds: @seconds() }, fade: @fade() }
}

pub spec fn times_of(field: [Forecast]) -> List<Int> {
  opaque

  claim result.size == field.size
  claim every i, time in result { time == field[i].seconds() }

  field.map(runner => runner.seconds())
}

pub fn of_runners(field: [Runner]) -> List<Forecast> {
  field.map(runner => Forecast.new(runner.finish, runner.fade))
}

pub fn parse(text: Str) -> List<Forecast> {
  tested claim same as plain_parse

  parse_usual(text) else plain_parse(text)
}

fn plain_parse(text: Str) -> List<Forecast> { of_runners(runners.parse(text)) }

// Returns none for any mistake, and for what's rare, so that the plain version decides those.
fn parse_usual(text: Str) -> List<Forecast>? {
  (header, some(body)) = text.cut('\n') else return none
  var reader = csv.named_reader(text[..header.size + 1], ',') catch _ { return none }
  reader.rename_columns(runners.column_name) catch _ { return none }
  runners.check_fade_heading(reader.names) catch _ { return none }
  bib_column = try reader.names.find("bib")
  finish_column = try reader.names.find("finish")
  fade_column = reader.names.find("fade") else -1

  bytes = body.bytes
  most_rows = body.count("\n") + 1
  var forecasts = List<Forecast>(), bibs = Bibs.new(most_rows), at = 0
  forecasts.reserve(most_rows)
  while at < bytes.size {
    if bytes[at] is '\r' | '\n' {
      at = try after_line_end(bytes, at)
      continue
    }

    var seconds = 0, fade = default_fade
    for column in 0..reader.names.size {
      if column > 0 {
        if bytes.get(at) != ',' { return none }
        at += 1
      }

      (from, to, next) = try find_cell(bytes, at)
      at = next
      if column == bib_column {
        if not bibs.add(bytes[from..to]) { return none }
      } else if column == finish_column {
        seconds = try read_finish(bytes[from..to])
      } else if column == fade_column and from < to {
        fade = try read_small(bytes[from..to])
      }
    }

    forecasts.push(Forecast.new(FinishTime { seconds }, fade))
    if at < bytes.size { at = try after_line_end(bytes, at) }
  }

  if forecasts.is_empty() { none } else { forecasts }
}

inline fn after_line_end(bytes: [u8], at: Int) -> Int? {
  if bytes[at] == '\n' { return at + 1 }
  if bytes[at] == '\r' and bytes.get(at + 1) == '\n' { at + 2 } else { none }
}

// Returns where the cell at `at` begins and ends, inside any quotes and spaces, and what follows
// it. Doubled quotes stay doubled, which doesn't change whether two bibs are the same.
inline fn find_cell(bytes: [u8], at: Int) -> (Int, Int, Int)? {
  var from = at, to = at, next = at
  if bytes.get(at) == '"' {
    while bytes.get(next) == '"' { next += 2 + try bytes[next + 1..].find('"') }
    (from, to) = (at + 1, next - 1)
  } else {
    // Most bytes are above all four of these, so one test passes them.
    while next < bytes.size and (bytes[next] > ',' or bytes[next] is not ',' | '\n' | '\r' | '"') {
      next += 1
    }

    to = next
  }

  while from < to and bytes[from] is ' ' | '\t' { from += 1 }
  while from < to and bytes[to - 1] is ' ' | '\t' { to -= 1 }
  (from, to, next)
}

// Reads a number of one or two digits.
inline fn read_small(cell: [u8]) -> Fade? {
  claim (result else -1) == small_number(cell)

  match cell {
    [ones] if ones.is_digit() => ones - '0'
    [tens, ones] if tens.is_digit() and ones.is_digit() => (tens - '0') * 10 + (ones - '0')
    else => none
  }
}

// `FinishTime.read` is proved to read the same times.
inline fn read_finish(cell: [u8]) -> Int? {
  claim (result else 0) == max(spelled_finish(cell), 0) and result != 0

  if cell.size is not 4 | 5 | 7 | 8 { return none }
  colon = if cell.size is 4 | 7 { 1 } else { 2 }
  var seconds = (try read_small(cell[..colon])) * 3600 + (try read_sixtieths(cell[colon..])) * 60
  if cell.size >= 7 { seconds += try read_sixtieths(cell[colon + 3..]) }
  if seconds >= thirteen_hours and cell.size < 7 { return none }
  if seconds > 0 { seconds } else { none }
}

// Reads a colon and two digits.
inline fn read_sixtieths(text: [u8]) -> Int? {
  require text.size >= 3
  claim (result else -1) == sixtieths(text[..3]) and (result else 0) >= 0

  number = try read_small(text[1..3])
  if text[0] == ':' and number < 60 { number } else { none }
}

// A hash table of the bibs so far, which keeps just 32 more bits of each one's hash.
type Bibs { slots: List<u32> }
  claim @slots.size >= max_probes

// Bibs that were chosen to collide go to the plain version, and can't make this slow.
const max_probes = 256

fn Bibs.new(most: Size) -> Bibs { Bibs { slots: List.filled(2 * most + max_probes, 0) } }

// Whether a search for this hash would find it.
spec fn Bibs.has(self, hash: u64) -> Bool {
  home = home_of(hash, @slots.size)
  any at in home..home + max_probes {
    @slots[at] == tag_of(hash) and every earlier in home..at { @slots[earlier] != 0 }
  }
}

// Returns true only if the bib isn't blank, and is certainly new.
inline fn Bibs.add(edit self, bib: [u8]) -> Bool {
  claim if result {
    bib.size > 0 and not (old self).has(hash_of(bib)) and @has(hash_of(bib))
  }

  claim every hash: u64 {
    if (old self).has(hash) { @has(hash) }
  }

  if bib.is_empty() { return false }

  hash = hash_of(bib)
  (home, tag) = (home_of(hash, @slots.size), tag_of(hash))
  for at in home..home + max_probes {
    if @slots[at] == tag { return false }
    if @slots[at] == 0 {
      @slots[at] = tag
      return true
    }
  }

  false
}

inline fn hash_of(bib: [u8]) -> u64 {
  var hash = u64(0xcbf2_9ce4_8422_2325)
  for byte in bib { hash = (hash ^ byte) *% 0x100_0000_01b3 }
  (hash ^ (hash >> 32)) *% 0x9e37_79b9_7f4a_7c15
}

inline fn tag_of(hash: u64) -> u32 { u32.wrap(hash) | 1 }

inline fn home_of(hash: u64, slots: Size) -> Int {
  require slots >= max_probes
  claim 0 <= result <= slots - max_probes

  Int(hash.mul_high(u64(slots - max_probes)))
}
