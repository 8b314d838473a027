// Places every runner at each minute of a short span, and counts them by cell.
part proofs/tally

import masks
import cpu/simd
import cpu/simd512
import ./cells { Cells }
import ./formula { steps_grow, steps_with }
import ./packs { Lanes, Pack, pack_size }
import ./sieve {
  Scene, Sieve, in_cell_is_count, ones_are_lanes, row_of, rows_are_apart, take_minute,
}
import ./squads { Lineup, Squad, Stay }
import ./times { hundred_hours }
import ./windows { Ends, Opening, Spread, Windows, elapsed, greater, lesser, span }

// Rows are read this many cells at a time, and have as many to spare. That's enough for the sieve
// too.
const stride = 16

pub type Counts = [u32; span]

pub type Tally {
  // The second at which the span opens.
  pub readonly opening: Opening = 0,
  start_line: F32,
  width: Size,
  pub readonly finish_cell: Size,
  // A row of cells for each minute. It's zero outside `from..to`, and in the two cells that are off
  // the course.
  counts: List<u32>,
  from: Size = 0,
  to: Size = 0,
  // The most runners that each cell has at any minute.
  peaks: List<u32>,
  pub readonly finished: Counts = [0; span],
  pub readonly ends: Ends = Ends { fronts: [0.0; span], rears: [0.0; span] },
  // One span's end is the next one's opening, so each squad's spread there is kept.
  spreads: List<Spread>,
  sieve: Sieve = Sieve.new(),
  pub readonly run: ProofOnly<Run>,
}

// The runners of one plan on one course, which is what the claims here are about.
pub spec data Run { cells: Cells, packs: List<Pack>, lineup: Lineup }

pub spec fn Run.is_sound(self) -> Bool {
  @lineup.is_sound(@packs, @cells.limits[0]) and @size() < 1 << 31
}

pub spec fn Run.size(self) -> Int { @lineup.squads.sum(squad => squad.members.count_ones()) }

// How many runners have fewer steps left than `limit`.
pub spec fn Run.passed(self, now: Int, limit: F32) -> Int {
  opaque
  @lineup.passed(@packs, now, limit)
}

pub spec fn Run.passed_cut(self, now: Int, cut: Int) -> Int { @passed(now, @cells.limit(cut)) }

// The tally was made for this run, and is ready for another span.
pub spec fn Tally.is_for(self, run: Run) -> Bool {
  identical(@run, run) and @has_shape_of(run) and @is_trimmed()
}

// Each cell on the course has the runners who've passed its start but not its end, and the others
// are left at zero.
pub spec fn Tally.is_exact(self, run: Run) -> Bool {
  run.is_sound() and @is_for(run) and @has_peaks() and every minute in 0..span {
    run.has_row(@opening + minute * 60, row_of(@counts, @width, minute))
      and @finished[minute] == run.passed_cut(@opening + minute * 60, @finish_cell - 1)
      and run.has_ends(@opening + minute * 60, @ends.fronts[minute], @ends.rears[minute])
  }
}

// The front is past a limit when anyone is, and the rear when everyone is.
pub spec fn Run.has_ends(self, now: Int, front: F32, rear: F32) -> Bool {
  opaque
  every limit: F32 {
    if 0.0 < limit <= @cells.limits[0] {
      (front >= limit) == (@passed(now, limit) == 0)
        and (rear >= limit) == (@passed(now, limit) < @size())
    }
  }
}

pub fn Tally.new(cells: Cells, lineup: Lineup, packs: ProofOnly<List<Pack>>) -> Tally {
  claim result.is_for(Run { cells, packs, lineup })

  width = (cells.size() + stride).round_up(stride)
  Tally {
    start_line: cells.limits[0],
    width,
    finish_cell: cells.size() - 1,
    counts: List.filled(span * width, 0),
    peaks: List.filled(width, 0),
    spreads: List.filled(lineup.squads.size, Spread { at: -1, low: 0.0, high: 0.0 }),
    run: proof_only(Run { cells, packs, lineup }),
  }
}

// The runners in the cells `first..end`, at one of the span's minutes.
pub spec fn Tally.in_cells(self, first: Int, end: Int, minute: Int) -> Int {
  @run.passed_cut(@opening + minute * 60, first - 1)
    - @run.passed_cut(@opening + minute * 60, end - 1)
}

// Those who haven't passed the start line, those in the cells and those who have finished add up
// exactly to the field.
pub proof fn counts_add_up(tally: Tally, minute: Int) {
  require tally.is_exact(tally.run), 0 <= minute < span

  spec waiting = tally.run.size() - tally.run.passed_cut(tally.opening + minute * 60, 0)
  spec running = row_of(tally.counts, tally.width, minute)[1..tally.finish_cell].sum()
  claim waiting + running + tally.finished[minute] == tally.run.size()

  cells_add_up(tally, 1, tally.finish_cell)
}

pub fn Tally.may_occupy(self, first: Int, end: Int) -> Bool {
  proved require @is_exact(@run) and 0 < first <= end <= @finish_cell
  claim result or every minute in 0..span { @in_cells(first, end, minute) == 0 }

  proof cells_add_up(self, first, end)
  first < @to and @from < end
}

// `add_columns` does a gather for each cell, while `add_rows` costs the same for up to a stride of
// them. So the first is quicker for just a few cells. This only affects the speed.
const max_gathered_cells = 4

// The runners in the cells `first..end` at each minute. Those cells have to be on the course.
pub simd fn Tally.between(self, first: Int, end: Int) -> Counts {
  proved require @is_exact(@run) and 0 < first <= end <= @finish_cell
  claim every minute in 0..span { result[minute] == @in_cells(first, end, minute) }

  simd512.enable()
  simd.enable_gathers()
  proof cells_add_up(self, first, end)
  (from, to) = (max(first, @from), min(end, @to))
  if to <= from { return [0; span] }
  if to - from <= max_gathered_cells {
    add_columns(@counts, @width, from, to)
  } else {
    add_rows(@counts, @width, from, to)
  }
}

// These two have the same sums. They can't wrap, since they're at most the size of the field.
inline fn add_columns(counts: [u32], width: Size, from: Int, to: Int) -> Counts {
  proved require counts.size == span * width and 0 <= from <= to <= width
  claim every minute in 0..span {
    result[minute] == row_of(counts, width, minute)[from..to].sum() % (1 << 32)
  }

  var runners: Counts = [0; span], indexes = [i32(0); span]
  for minute in 0..span { indexes[minute] = i32(minute) * i32(width) }
  for cell in from..to {
    invariant every minute in 0..span {
      runners[minute] == row_of(counts, width, minute)[from..cell].sum() % (1 << 32)
    }

    column = counts[cell..]
    for minute in 0..span { runners[minute] +%= column[indexes[minute]] }
  }

  runners
}

inline fn add_rows(counts: [u32], width: Size, from: Int, to: Int) -> Counts {
  proved require counts.size == span * width and 0 <= from <= to <= width
  claim every minute in 0..span {
    result[minute] == row_of(counts, width, minute)[from..to].sum() % (1 << 32)
  }

  whole = (to - from) / stride * stride
  var runners: Counts = [0; span], kept = [u32(0); stride]
  kept[..to - from - whole].fill(u32.max_value())
  for minute in 0..span {
    row = counts[minute * width + from..][..whole + stride]
    runners[minute] = add_up(row, whole, kept, proof_only(to - from))
  }

  runners
}

// Adds up the first `size` cells, which are `whole` and then the lanes that are `kept`.
inline fn add_up(row: [u32], whole: Int, kept: [u32; stride], size: ProofOnly<Int>) -> u32 {
  proved require size >= 0 and whole == size / stride * stride and row.size == whole + stride
  proved require every k in 0..stride {
    kept[k] == if whole + k < size { u32.max_value() } else { 0 }
  }

  claim result == row[..size].sum() % (1 << 32)

  tail = row[whole..][..stride]
  var sums = [u32(0); stride]
  for k in 0..stride { sums[k] = tail[k] & kept[k] }

  prove sums[..size - whole] == row[whole..size] and sums[size - whole..].sum() == 0
  for group in 0..whole / stride {
    invariant sums.sum() % (1 << 32)
      == (row[whole..size].sum() + row[..group * stride].sum()) % (1 << 32)

    spec before = sums
    for k in 0..stride { sums[k] +%= row[group * stride + k] }
    proof wrapped_sums_add(sums, before, row[group * stride..group * stride + stride])
    prove row[..group * stride + stride].sum()
      == row[..group * stride].sum() + row[group * stride..group * stride + stride].sum()
  }

  var total = u32(0)
  for k in 0..stride {
    invariant total == sums[..k].sum() % (1 << 32)

    total +%= sums[k]
  }

  total
}

// The most that `between` has at any minute.
pub inline fn Tally.peak(self, first: Int, end: Int) -> Int {
  proved require @is_exact(@run) and 0 < first <= end <= @finish_cell
  claim result >= 0 and every minute in 0..span { 0 <= @in_cells(first, end, minute) <= result }
  claim result == 0 or any minute in 0..span { @in_cells(first, end, minute) == result }

  if end == first + 1 {
    proof cells_add_up(self, first, end)

    return @peaks[first]
  }

  @between(first, end).max() else panic("a span isn't empty")
}

pub fn Tally.count(edit self, cells: Cells, packs: [Pack], lineup: Lineup, first_minute: Int) {
  spec run = Run { cells, packs, lineup }
  proved require run.is_sound() and @is_for(run) and 0 <= first_minute <= 2 * hundred_hours / 60
  claim @opening == first_minute * 60 and @is_exact(run)

  @opening = i32(first_minute * 60)
  @clear()
  roster = call_roster(lineup.stays, first_minute, proof_only(run))
  @ends = roster.ends(first_minute, @start_line, proof_only(run))
  spec idle_ends = @ends

  // The first to finish and the last to start are pacers, which leaves few other runners that could
  // be at an end.
  for pacer in lineup.pacers {
    squad = lineup.squads[pacer.squad]
    @find_ends(packs[squad.pack], squad, pacer.lanes, proof_only(run), proof_only(pacer.squad))
  }

  @count_visits(cells, packs, lineup.squads, roster.visits, proof_only(run))
  proof ends_are_exact(run, roster, first_minute, idle_ends, @ends)
  @add_finished(roster, proof_only(run))

  @from = cells.cell_of(@ends.rears[0]) / stride * stride
  @to = cells.cell_of(@ends.fronts[span - 1]) + 1
  prove every minute in 0..span {
    every cell, count in row_of(@counts, @width, minute) { @from <= cell < @to or count == 0 }
  } by {
    none_beyond_ends(run, @opening, @ends, minute, cell, cells.cell_of(@ends.rears[0]), @to - 1)
  }

  @find_peaks()
}

// A squad that's on the course, and a bit for each minute that it's there.
data Visit { squad: u32, minutes: u32 }

data Roster {
  visits: List<Visit>,
  // The runners who are left out at each minute, since their whole squad has finished.
  gone: Counts,
  // The first minute by which a whole squad has finished, and by which each may have started.
  first_gone: Int,
  last_due: Int,
}

fn call_roster(stays: [Stay], first_minute: Int, run: ProofOnly<Run>) -> Roster {
  proved require run.is_sound()
    and identical(stays, run.lineup.stays)
    and 0 <= first_minute <= 2 * hundred_hours / 60
  claim result.is_of(run, first_minute)

  var gone = u32(0), retired = [u32(0); span], visits = List<Visit>()
  var first_gone = i32.max_value(), last_due = i32(0)
  visits.reserve(stays.size)
  for index, stay in stays {
    invariant every minute in 0..span {
      gone + retired[..minute + 1].sum() == gone_by(stays[..index], first_minute + minute)
    }

    invariant are_extremes(stays[..index], first_gone, last_due)

    (first_gone, last_due) = (min(first_gone, stay.to), max(last_due, stay.from))
    (from, to) = (max(stay.from - first_minute, 0), min(stay.to - first_minute, span))
    if to <= 0 { gone += stay.runners } else if to < span { retired[to] += stay.runners }

    if from < to {
      minutes = u32((1 << to) - (1 << from))
      prove every minute in 0..span { has_bit32(minutes, minute) == (from <= minute < to) }
      visit = Visit { squad: u32(index), minutes }
      proof visit_is_added(run, visits, index, first_minute, visit)
      visits.push(visit)
    } else {
      proof squad_is_skipped(run, visits, index, first_minute)
    }
  }

  spec before = gone
  var gone_at: Counts = [0; span]
  for minute in 0..span {
    invariant gone == before + retired[..minute].sum()
    invariant every done in 0..minute { gone_at[done] == gone_by(stays, first_minute + done) }

    gone += retired[minute]
    gone_at[minute] = gone
  }

  Roster { visits, gone: gone_at, first_gone, last_due }
}

// The ends that allow for the squads that aren't visited.
inline fn Roster.ends(self, first_minute: Int, start_line: F32, run: ProofOnly<Run>) -> Ends {
  proved require run.is_sound() and @is_of(run, first_minute) and start_line == run.cells.limits[0]
  proved require 0 <= first_minute <= 2 * hundred_hours / 60
  claim run.reaches(result, first_minute * 60) and @has_idle_ends(result, first_minute, start_line)

  var ends = Ends { fronts: [start_line; span], rears: [0.0; span] }
  for minute in 0..span {
    if first_minute + minute >= @first_gone { ends.fronts[minute] = -F32.infinity() }
    if first_minute + minute < @last_due { ends.rears[minute] = F32.infinity() }
  }

  prove every minute in 0..span {
    run.reaches_front(first_minute * 60 + minute * 60, ends.fronts[minute])
      and run.reaches_rear(first_minute * 60 + minute * 60, ends.rears[minute])
  } by {
    idle_ends_are_reached(
      run,
      @first_gone,
      @last_due,
      first_minute + minute,
      ends.fronts[minute],
      ends.rears[minute],
    )
  }

  ends
}

// Moves those who have finished out of the last cell, and drops those who are waiting.
fn Tally.add_finished(edit self, roster: Roster, run: ProofOnly<Run>) {
  proved require run.is_sound()
    and @has_shape_of(run)
    and @opening % 60 == 0
    and roster.is_of(run, @opening / 60)
  proved require run.has_counted(@counts, @width, roster.visits, @opening)
  claim @counts.size == old @counts.size
  claim every minute in 0..span {
    run.has_row(@opening + minute * 60, row_of(@counts, @width, minute))
      and @finished[minute] == run.passed_cut(@opening + minute * 60, @finish_cell - 1)
  }

  for minute in 0..span {
    invariant every later in minute..span {
      row_of(@counts, @width, later) == row_of(old @counts, @width, later)
    }

    spec before = @counts
    proof counts_dont_wrap(run, roster, @opening, minute, row_of(before, @width, minute))
    @finished[minute] =
      roster.gone[minute] + replace(edit @counts[minute * @width + @finish_cell], 0)
    @counts[minute * @width] = 0
  }
}

simd fn Tally.clear(edit self) {
  proved require @counts.size == span * @width and @peaks.size == @width and @is_trimmed()
  claim @counts.size == span * @width and @peaks.size == @width
  claim every minute in 0..span { row_of(@counts, @width, minute).all(count => count == 0) }
  claim @peaks.all(peak => peak == 0)

  simd512.enable()
  var first = @from
  while first < @to {
    invariant first % stride == 0 and @counts.size == span * @width and @peaks.size == @width

    @peaks[first..][..stride].copy_from([u32(0); stride])
    clear_columns(edit @counts, @width, first, proof_only(@to))
    first += stride
  }
}

inline fn clear_columns(edit counts: [u32], width: Size, first: Size, to: ProofOnly<Int>) {
  proved require counts.size == span * width
    and first + stride <= width
    and is_zero_outside(counts, width, first, to)
  claim counts.size == span * width and is_zero_outside(counts, width, first + stride, to)

  for minute in 0..span {
    invariant counts.size == span * width and every each in 0..span {
      every cell, count in row_of(counts, width, each) {
        count == 0 or cell < to and cell >= if each < minute { first + stride } else { first }
      }
    }

    counts[minute * width + first..][..stride].copy_from([u32(0); stride])
  }
}

simd fn Tally.find_peaks(edit self) {
  proved require @counts.size == span * @width
    and @peaks.size == @width
    and @peaks.all(peak => peak == 0)
  proved require is_zero_outside(@counts, @width, @from, @to)
  claim @peaks.size == @width and @has_peaks()
  claim every cell, peak in @peaks { @from <= cell < @to or peak == 0 }

  simd512.enable()
  var first = @from
  while first < @to {
    var peaks = [u32(0); stride]
    edit columns = @peaks[first..first + stride]
    for minute in 0..span {
      invariant every k in 0..stride { is_peak(@counts, @width, first + k, peaks[k], minute) }

      cells = @counts[minute * @width + first..][..stride]
      prove every k in 0..stride { cells[k] == row_of(@counts, @width, minute)[first + k] }
      for k in 0..stride { peaks[k] = max(peaks[k], cells[k]) }
    }

    columns.copy_from(peaks)
    first += stride
  }
}

// Finding a squad's windows is one long chain of instructions, so several are found at once.
const batch_size = 16

simd fn Tally.count_visits(
  edit self,
  cells: Cells,
  packs: [Pack],
  squads: [Squad],
  visits: [Visit],
  run: ProofOnly<Run>,
) {
  proved require run.is_sound() and @has_shape_of(run) and run.reaches(@ends, @opening)
  proved require identical(cells, run.cells)
    and identical(packs, run.packs)
    and identical(squads, run.lineup.squads)
  proved require every visit in visits { visit.squad < squads.size }
  proved require every minute in 0..span {
    row_of(@counts, @width, minute).all(count => count == 0)
  }

  claim @has_shape_of(run) and run.has_counted(@counts, @width, visits, @opening)
  claim run.reaches(@ends, @opening) and is_wider(@ends, old @ends)
  claim every visit in visits { run.is_within(visit.squad, @ends, @opening) }

  simd512.enable()
  simd.enable_gathers()
  var windows = [Windows {}; batch_size], first = 0
  while first < visits.size {
    invariant every done in 0..first { run.is_within(visits[done].squad, @ends, @opening) }

    batch = visits[first..min(first + batch_size, visits.size)]
    for index, visit in batch {
      invariant @has_shape_of(run)
      invariant every done in 0..index {
        run.has_windows(batch[done].squad, windows[done], @ends, @opening)
      }

      squad = squads[visit.squad]
      windows[index].find(
        cells,
        packs[squad.pack],
        squad,
        edit @spreads[visit.squad],
        @opening,
        @ends,
      )
    }

    spec batch_ends = @ends
    for index, visit in batch {
      invariant every done in 0..first + index {
        run.is_within(visits[done].squad, @ends, @opening)
      }

      squad = squads[visit.squad]
      pack = packs[squad.pack]
      if windows[index].may_pass_ends {
        @find_ends(pack, squad, squad.members, run, proof_only(Int(visit.squad)))
      } else {
        proof stays_within(run, visit.squad, batch_ends, @ends, @opening)
      }

      spec before = @counts
      @count_squad(cells, pack, squad, windows[index], visit.minutes)
      proof visit_is_counted(run, @counts, before, @width, visits, first + index, @opening)
    }

    first += batch.size
  }
}

inline fn Tally.count_squad(
  edit self,
  cells: Cells,
  pack: Pack,
  squad: Squad,
  windows: Windows,
  minutes: u32,
) {
  spec scene = Scene { cells, pack, squad, opening: old @opening }
  proved require squad.is_sound(pack, cells.limits[0])
    and windows.hold(cells, pack, squad, @opening)
  proved require @counts.size == span * @width and @width >= cells.size() + stride
  claim scene.is_added(@counts, old @counts, @width, minutes)

  sifted = @sieve.sift(cells, pack, squad, @opening, windows, minutes & windows.sound)
  @sieve.add_to(edit @counts, @width, squad, windows, sifted, proof_only(scene))
  missed = minutes & ~sifted.all

  spec between = @counts
  if missed != 0 { @count_singly(cells, pack, squad, missed) }
  prove every minute in 0..span {
    scene.is_added_up_to(
      row_of(@counts, @width, minute),
      row_of(old @counts, @width, minute),
      minute,
      if has_bit32(minutes, minute) { @width } else { 0 },
    )
  } by {
    if has_bit32(missed, minute) {
      prove row_of(between, @width, minute) == row_of(old @counts, @width, minute)
    }
  }
}

simd fn Tally.find_ends(
  edit self,
  pack: Pack,
  squad: Squad,
  lanes: u64,
  run: ProofOnly<Run>,
  index: ProofOnly<Int>,
) {
  proved require run.is_sound()
    and run.reaches(@ends, @opening)
    and @start_line == run.cells.limits[0]
  proved require 0 <= index < run.lineup.squads.size and identical(squad, run.lineup.squads[index])
  proved require identical(pack, run.packs[squad.pack]) and lanes & squad.members == lanes
  claim run.reaches(@ends, @opening) and is_wider(@ends, old @ends)
  claim @ends.cover(pack, squad, lanes, @opening)

  simd512.enable()
  var rest = lanes, ends = copy @ends
  while rest != 0 {
    invariant run.reaches(ends, @opening) and is_wider(ends, @ends)
    invariant every each in 0..pack_size {
      if has_bit(rest, each) {
        has_bit(lanes, each)
      } else if has_bit(lanes, each) {
        every minute in 0..span {
          ends.fronts[minute]
            <= squad.steps(pack, each, @opening + minute * 60)
            <= ends.rears[minute]
        }
      }
    }

    lane = masks.first_set_bit(rest)
    rest = masks.clear_first_set_bit(rest)
    prove has_bit(squad.members, lane)
    prove every minute in 0..span {
      squad.steps(pack, lane, @opening + minute * 60) >= 0.0
        and run.reaches_front(
          @opening + minute * 60,
          squad.steps(pack, lane, @opening + minute * 60),
        )
        and run.reaches_rear(
          @opening + minute * 60,
          squad.steps(pack, lane, @opening + minute * 60),
        )
    } by {
      runner_is_reached(run, index, lane, @opening + minute * 60)
    }

    at_opening = squad.finishes[lane] - @opening
    (rate, tiring) = (pack.final_rates[lane], pack.tirings[lane])
    spec before = ends
    for minute in 0..span {
      invariant every each in 0..span {
        identical(
          ends.fronts[each],
          if each < minute {
            lesser(before.fronts[each], squad.steps(pack, lane, @opening + each * 60))
          } else {
            before.fronts[each]
          },
        )
          and identical(
            ends.rears[each],
            if each < minute {
              greater(before.rears[each], squad.steps(pack, lane, @opening + each * 60))
            } else {
              before.rears[each]
            },
          )
      }

      left = F32(max(at_opening -% elapsed[minute], 0))
      steps = left * (rate + tiring * left)
      prove identical(steps, squad.steps(pack, lane, @opening + minute * 60)) by {
        unfold steps_with(rate, tiring, max(squad.finishes[lane] - (@opening + minute * 60), 0))
      }

      ends.fronts[minute] = lesser(ends.fronts[minute], steps)
      ends.rears[minute] = greater(ends.rears[minute], steps)
    }
  }

  // Nobody is ahead of a runner who has finished, or behind one who's waiting.
  for minute in 0..span {
    (front, rear) = (ends.fronts[minute], ends.rears[minute])
    @ends.fronts[minute] = if front > 0.0 { front } else { -F32.infinity() }
    @ends.rears[minute] = if rear < @start_line { rear } else { F32.infinity() }
  }

  prove every minute in 0..span {
    run.reaches_front(@opening + minute * 60, @ends.fronts[minute])
      and run.reaches_rear(@opening + minute * 60, @ends.rears[minute])
  } by {
    ends_may_be_infinite(run, @opening + minute * 60, ends.fronts[minute], ends.rears[minute])
  }
}

// Looks up each runner's cell, which is quicker for a squad that's strung out.
simd fn Tally.count_singly(edit self, cells: Cells, pack: Pack, squad: Squad, minutes: u32) {
  spec scene = Scene { cells, pack, squad, opening: old @opening }
  proved require squad.is_sound(pack, cells.limits[0]) and @counts.size == span * @width
  claim scene.is_added(@counts, old @counts, @width, minutes)

  simd512.enable()
  var rest = minutes
  while rest != 0 {
    invariant @counts.size == span * @width and every minute in 0..span {
      if has_bit32(minutes, minute) and not has_bit32(rest, minute) {
        scene.is_added_up_to(
          row_of(@counts, @width, minute),
          row_of(old @counts, @width, minute),
          minute,
          @width,
        )
      } else {
        row_of(@counts, @width, minute) == row_of(old @counts, @width, minute)
          and has_bit32(minutes, minute) == has_bit32(rest, minute)
      }
    }

    minute = take_minute(edit rest)
    look_up_squad(
      edit @counts[minute * @width..minute * @width + @width],
      cells,
      pack,
      squad,
      @opening + elapsed[minute],
    )
  }
}

inline fn look_up_squad(edit row: [u32], cells: Cells, pack: Pack, squad: Squad, now: i32) {
  proved require squad.is_sound(pack, cells.limits[0]) and 0 <= now <= 1_000_000
  claim row.size == old row.size and every cell, count in row {
    count
      == (old row)[cell]
        + squad.passed(pack, now, cells.limit(cell - 1))
        - squad.passed(pack, now, cells.limit(cell))
  }

  var steps: Lanes = [0.0; pack_size], buckets = [i32(0); pack_size]
  for lane in 0..pack_size {
    invariant every done in 0..lane {
      identical(steps[done], squad.steps(pack, done, now))
        and buckets[done] == cells.bucket(steps[done])
    }

    left = F32(max(squad.finishes[lane] -% now, 0))
    steps[lane] = left * (pack.final_rates[lane] + pack.tirings[lane] * left)
    buckets[lane] = cells.bucket(steps[lane])
    proof unfold steps_with(
      pack.final_rates[lane],
      pack.tirings[lane],
      max(squad.finishes[lane] - now, 0),
    )
  }

  var lanes = squad.members
  spec var from = 0
  while lanes != 0 {
    invariant every lane in 0..pack_size {
      has_bit(lanes, lane) == (lane >= from and has_bit(squad.members, lane))
    }

    invariant every cell, count in row {
      count == (old row)[cell] + lanes_in(cells, pack, squad, now, cell, from)
    }

    lane = masks.first_set_bit(lanes)
    lanes = masks.clear_first_set_bit(lanes)
    proof steps_are_finite(pack, squad, cells.limits[0], lane, now)
    found = cells.find(steps[lane], buckets[lane])
    prove every cell in 0..row.size {
      lanes_in(cells, pack, squad, now, cell, lane + 1)
        == lanes_in(cells, pack, squad, now, cell, from) + Int(cell == found)
    } by {
      next_lane(cells, pack, squad, now, cell, from, lane, found)
    }

    row[found] += 1
    spec from = lane + 1
  }

  prove every cell in 0..row.size {
    lanes_in(cells, pack, squad, now, cell, from)
      == squad.passed(pack, now, cells.limit(cell - 1)) - squad.passed(pack, now, cells.limit(cell))
  } by {
    all_lanes(cells, pack, squad, now, cell, from)
  }
}
