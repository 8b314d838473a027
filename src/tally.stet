// Places every runner at each minute of a short span, and counts them by cell.
import hint
import masks
import cpu/simd
import cpu/simd512
import ./cells { Cells }
import ./packs { Lanes, Pack, Packs, pack_size }
import ./sieve { Sieve, spare_cells }
import ./squads { Squad }
import ./windows { Ends, Windows, elapsed, greater, lesser, span }

pub type Tally {
  // The second at which the span opens.
  opening: F32 = 0.0,
  width: Size,
  // A row of cells for each minute. Those who are waiting aren't all counted.
  counts: List<u32>,
  pub readonly ends: Ends = Ends { fronts: [0.0; span], rears: [0.0; span] },
  sieve: Sieve = Sieve.new(),
}

pub fn Tally.new(cells: Cells) -> Tally {
  width = cells.size() + spare_cells
  Tally { width, counts: List.filled(span * width, 0) }
}

pub fn Tally.row(self, minute: Int) -> [u32] { @counts.chunk(minute, @width) }

// A squad that's on the course, and a bit for each minute that it's there.
data Visit { squad: u32, minutes: u32 }

pub fn Tally.count(edit self, cells: Cells, packs: Packs, squads: [Squad], first_minute: Int) {
  @opening = F32(first_minute * 60)
  @counts.fill(0)
  @ends = Ends { fronts: [cells.limits[0]; span], rears: [0.0; span] }

  // The runners who are left out from each minute on, since their whole squad has finished.
  var retired = [u32(0); span + 1], visits = List<Visit>()
  for index, squad in squads {
    from = (squad.from - first_minute).clamp(0, span)
    to = (squad.to - first_minute).clamp(0, span)
    retired[to] += u32(squad.members.count_ones())
    if from < to {
      visits.push(Visit { squad: u32(index), minutes: u32((1 << to) - (1 << from)) })
    }

    // The first to finish and the last to start are pacers, so the ends allow for the squads that
    // aren't visited. They also leave few others that could be at an end.
    if squad.pacers != 0 { @find_ends(packs.list[squad.pack], squad, squad.pacers) }
  }

  @count_visits(cells, packs.list, squads, visits)
  var finished = u32(0)
  for minute in 0..span {
    finished += retired[minute]
    @counts[minute * @width + cells.size() - 1] += finished
  }
}

// Finding a squad's windows is one long chain of instructions, so several are found at once.
const batch_size = 8

simd fn Tally.count_visits(
  edit self,
  cells: Cells,
  packs: [Pack],
  squads: [Squad],
  visits: [Visit],
) {
  simd512.enable()
  simd.enable_gathers()
  var windows = [Windows {}; batch_size]
  for batch in visits.chunks(batch_size) {
    for index, visit in batch {
      squad = squads[visit.squad]
      windows[index].find(cells, packs[squad.pack], squad, @opening, @ends)
    }

    for index, visit in batch {
      squad = squads[visit.squad]
      pack = packs[squad.pack]
      if windows[index].may_pass_ends { @find_ends(pack, squad, squad.members) }

      minutes = visit.minutes & windows[index].sound
      sifted = @sieve.sift(cells.limits, pack, squad, @opening, windows[index], minutes)
      @sieve.add_to(edit @counts, @width, windows[index], sifted)
      missed = visit.minutes & ~(sifted.narrow | sifted.wide)
      if missed != 0 { @count_singly(cells, pack, squad, missed) }
    }
  }
}

simd fn Tally.find_ends(edit self, pack: Pack, squad: Squad, lanes: u64) {
  hint.no_inline()
  simd512.enable()
  var rest = lanes, fronts = @ends.fronts, rears = @ends.rears
  while rest != 0 {
    lane = masks.first_set_bit(rest)
    rest = masks.clear_first_set_bit(rest)
    at_opening = squad.finishes[lane] - @opening
    (rate, tiring) = (pack.final_rates[lane], pack.tirings[lane])
    for minute in 0..span {
      left = greater(at_opening - elapsed[minute], 0.0)
      steps = left * (rate + tiring * left)
      fronts[minute] = lesser(fronts[minute], steps)
      rears[minute] = greater(rears[minute], steps)
    }
  }

  @ends = Ends { fronts, rears }
}

// Looks up each runner's cell, which is quicker for a squad that's strung out.
simd fn Tally.count_singly(edit self, cells: Cells, pack: Pack, squad: Squad, minutes: u32) {
  hint.no_inline()
  simd512.enable()
  var rest = minutes
  while rest != 0 {
    minute = rest.trailing_zeros()
    rest &= rest - 1
    now = @opening + elapsed[minute]
    var steps: Lanes = [0.0; pack_size], buckets = [u32(0); pack_size]
    for lane in 0..pack_size {
      left = greater(squad.finishes[lane] - now, 0.0)
      steps[lane] = left * (pack.final_rates[lane] + pack.tirings[lane] * left)
      buckets[lane] = cells.bucket(cells.on_course(steps[lane]))
    }

    edit row = @counts.chunk(minute, @width)
    var lanes = squad.members
    while lanes != 0 {
      lane = masks.first_set_bit(lanes)
      lanes = masks.clear_first_set_bit(lanes)
      row[cells.find(steps[lane], buckets[lane])] += 1
    }
  }
}
