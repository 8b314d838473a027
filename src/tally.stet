// Places every runner at each minute of a short span, and counts them by cell.
import masks
import cpu/simd
import cpu/simd512
import ./cells { Cells }
import ./packs { Lanes, Pack, Packs, pack_size }
import ./sieve { Scene, Sieve }
import ./squads { Lineup, Squad }
import ./windows { Ends, Opening, Spread, Windows, elapsed, greater, lesser, span }

// Rows are read this many cells at a time, and have as many to spare. That's enough for the sieve
// too.
const stride = 16

pub type Counts = [u32; span]

pub type Tally {
  // The second at which the span opens.
  opening: Opening = 0,
  start_line: F32,
  width: Size,
  pub readonly finish_cell: Size,
  // A row of cells for each minute. It's zero outside `from..to`, and in the two cells that are off
  // the course.
  counts: List<u32>,
  from: Size = 0,
  to: Size = 0,
  // The most runners that each cell has at any minute.
  peaks: List<u32>,
  pub readonly finished: Counts = [0; span],
  pub readonly ends: Ends = Ends { fronts: [0.0; span], rears: [0.0; span] },
  // One span's end is the next one's opening, so each squad's spread there is kept.
  spreads: List<Spread>,
  sieve: Sieve = Sieve.new(),
}

pub fn Tally.new(cells: Cells, lineup: Lineup) -> Tally {
  width = (cells.size() + stride).round_up(stride)
  Tally {
    start_line: cells.limits[0],
    width,
    finish_cell: cells.size() - 1,
    counts: List.filled(span * width, 0),
    peaks: List.filled(width, 0),
    spreads: List.filled(lineup.squads.size, Spread { at: -1, low: 0.0, high: 0.0 }),
  }
}

pub fn Tally.may_occupy(self, first: Int, end: Int) -> Bool { first < @to and @from < end }

// The runners in the cells `first..end` at each minute. Those cells have to be on the course.
pub simd fn Tally.between(self, first: Int, end: Int) -> Counts {
  simd512.enable()
  simd.enable_gathers()
  var runners: Counts = [0; span]
  (from, to) = (max(first, @from), min(end, @to))
  if to - from <= 4 {
    var indexes = [i32(0); span]
    for minute in 0..span { indexes[minute] = i32(minute) * i32(@width) }
    for cell in from..to {
      column = @counts[cell..]
      for minute in 0..span { runners[minute] +%= column[indexes[minute]] }
    }

    return runners
  }

  // The sums can't wrap, since they're at most the size of the field.
  whole = (to - from) / stride * stride
  var kept = [u32(0); stride]
  kept[..to - from - whole].fill(u32.max_value())
  for minute in 0..span {
    row = @counts[minute * @width + from..][..whole + stride]
    tail = row[whole..][..stride]
    var sums = [u32(0); stride]
    for k in 0..stride { sums[k] = tail[k] & kept[k] }
    for at in 0..whole by stride {
      for k in 0..stride { sums[k] +%= row[at + k] }
    }

    var total = u32(0)
    for k in 0..stride { total +%= sums[k] }
    runners[minute] = total
  }

  runners
}

// The most that `between` has at any minute.
pub inline fn Tally.peak(self, first: Int, end: Int) -> Int {
  if end == first + 1 { return @peaks[first] }
  @between(first, end).max() else panic("a span isn't empty")
}

// A squad that's on the course, and a bit for each minute that it's there.
data Visit { squad: u32, minutes: u32 }

pub fn Tally.count(edit self, cells: Cells, packs: Packs, lineup: Lineup, first_minute: Int) {
  @opening = i32(first_minute * 60)
  @clear()
  @ends = Ends { fronts: [@start_line; span], rears: [0.0; span] }

  // The first to finish and the last to start are pacers, so the ends allow for the squads that
  // aren't visited. They also leave few others that could be at an end.
  for pacer in lineup.pacers {
    squad = lineup.squads[pacer.squad]
    @find_ends(packs.list[squad.pack], squad, pacer.lanes)
  }

  // The runners who are left out from each minute on, since their whole squad has finished.
  var gone = u32(0), retired = [u32(0); span], visits = List<Visit>()
  visits.reserve(lineup.stays.size)
  for index, stay in lineup.stays {
    if stay.to <= first_minute {
      gone += stay.runners
      continue
    }

    (from, to) = (max(stay.from - first_minute, 0), min(stay.to - first_minute, span))
    if to < span { retired[to] += stay.runners }
    if from < to {
      visits.push(Visit { squad: u32(index), minutes: u32((1 << to) - (1 << from)) })
    }
  }

  @count_visits(cells, packs.list, lineup.squads, visits)
  for minute in 0..span {
    gone += retired[minute]
    @finished[minute] = gone + replace(edit @counts[minute * @width + @finish_cell], 0)
    @counts[minute * @width] = 0
  }

  @from = cells.cell_of(@ends.rears[0]) / stride * stride
  @to = cells.cell_of(@ends.fronts[span - 1]) + 1
  @find_peaks()
}

simd fn Tally.clear(edit self) {
  simd512.enable()
  blank = [u32(0); stride]
  for first in @from..@to by stride {
    for minute in 0..span {
      @counts[minute * @width + first..][..stride].copy_from(blank)
    }

    @peaks[first..][..stride].copy_from(blank)
  }
}

simd fn Tally.find_peaks(edit self) {
  simd512.enable()
  for first in @from..@to by stride {
    var peaks = [u32(0); stride]
    for minute in 0..span {
      cells = @counts[minute * @width + first..][..stride]
      for k in 0..stride { peaks[k] = max(peaks[k], cells[k]) }
    }

    @peaks[first..first + stride].copy_from(peaks)
  }
}

// Finding a squad's windows is one long chain of instructions, so several are found at once.
const batch_size = 16

simd fn Tally.count_visits(
  edit self,
  cells: Cells,
  packs: [Pack],
  squads: [Squad],
  visits: [Visit],
) {
  simd512.enable()
  simd.enable_gathers()
  var windows = [Windows {}; batch_size]
  for batch in visits.chunks(batch_size) {
    for index, visit in batch {
      squad = squads[visit.squad]
      pack = packs[squad.pack]
      windows[index].find(cells, pack, squad, edit @spreads[visit.squad], @opening, @ends)
    }

    for index, visit in batch {
      squad = squads[visit.squad]
      pack = packs[squad.pack]
      if windows[index].may_pass_ends { @find_ends(pack, squad, squad.members) }

      minutes = visit.minutes & windows[index].sound
      sifted = @sieve.sift(cells, pack, squad, @opening, windows[index], minutes)
      spec scene = Scene { cells, pack, squad, opening: @opening }
      @sieve.add_to(edit @counts, @width, squad, windows[index], sifted, proof_only(scene))
      missed = visit.minutes & ~sifted.all
      if missed != 0 { @count_singly(cells, pack, squad, missed) }
    }
  }
}

simd fn Tally.find_ends(edit self, pack: Pack, squad: Squad, lanes: u64) {
  simd512.enable()
  var rest = lanes, fronts = @ends.fronts, rears = @ends.rears
  while rest != 0 {
    lane = masks.first_set_bit(rest)
    rest = masks.clear_first_set_bit(rest)
    at_opening = squad.finishes[lane] - @opening
    (rate, tiring) = (pack.final_rates[lane], pack.tirings[lane])
    for minute in 0..span {
      left = F32(max(at_opening -% elapsed[minute], 0))
      steps = left * (rate + tiring * left)
      fronts[minute] = lesser(fronts[minute], steps)
      rears[minute] = greater(rears[minute], steps)
    }
  }

  // Nobody is ahead of a runner who has finished, or behind one who's waiting.
  for edit front in fronts {
    front = if front > 0.0 { front } else { -F32.infinity() }
  }

  for edit rear in rears {
    rear = if rear < @start_line { rear } else { F32.infinity() }
  }

  @ends = Ends { fronts, rears }
}

// Looks up each runner's cell, which is quicker for a squad that's strung out.
simd fn Tally.count_singly(edit self, cells: Cells, pack: Pack, squad: Squad, minutes: u32) {
  simd512.enable()
  var rest = minutes
  while rest != 0 {
    minute = rest.trailing_zeros()
    rest &= rest - 1
    now = @opening + elapsed[minute]
    var steps: Lanes = [0.0; pack_size], buckets = [i32(0); pack_size]
    for lane in 0..pack_size {
      left = F32(max(squad.finishes[lane] -% now, 0))
      steps[lane] = left * (pack.final_rates[lane] + pack.tirings[lane] * left)
      buckets[lane] = cells.bucket(steps[lane])
    }

    edit row = @counts.chunk(minute, @width)
    var lanes = squad.members
    while lanes != 0 {
      lane = masks.first_set_bit(lanes)
      lanes = masks.clear_first_set_bit(lanes)
      row[cells.find(steps[lane], buckets[lane])] += 1
    }
  }
}
