// Places every runner at each minute of a short span, and counts them by cell.
import ./cells { Cells }
import ./packs { Lanes, Pack, Packs, Squad, pack_size }

// A plan is followed this many minutes at a time, so that the counts stay in the cache.
pub const span = 32

pub type Tally {
  first_minute: Int = 0,
  width: Size,
  // A row of cells for each minute. Those who are waiting aren't all counted.
  counts: List<u32>,
  // The fewest and the most steps left at each minute, among the squads that are on the course.
  pub readonly fronts: [F32; span] = [0.0; span],
  pub readonly rears: [F32; span] = [0.0; span],
}

pub fn Tally.new(cells: Cells) -> Tally {
  Tally { width: cells.size(), counts: List.filled(span * cells.size(), 0) }
}

pub fn Tally.row(self, minute: Int) -> [u32] { @counts.chunk(minute, @width) }

pub simd fn Tally.count(edit self, cells: Cells, packs: Packs, squads: [Squad], first_minute: Int) {
  @first_minute = first_minute
  @counts.fill(0)
  @fronts = [cells.limits[0]; span]
  @rears = [0.0; span]

  // The runners who are left out from each minute on, since their whole squad has finished.
  var retired = [u32(0); span + 1]
  for squad in squads {
    from = max(squad.from - first_minute, 0)
    to = (squad.to - first_minute).clamp(0, span)
    retired[to] += u32(squad.members.count_ones())
    if from < to {
      @count_singly(cells, packs.list[squad.pack], squad, from, to)
    }
  }

  var finished = u32(0)
  for minute in 0..span {
    finished += retired[minute]
    @counts[(minute + 1) * @width - 1] += finished
  }
}

inline fn Tally.count_singly(
  edit self,
  cells: Cells,
  pack: Pack,
  squad: Squad,
  from: Int,
  to: Int,
) {
  for minute in from..to {
    now = F32((@first_minute + minute) * 60)
    var steps: Lanes = [0.0; pack_size], buckets = [i32(0); pack_size]
    for lane in 0..pack_size {
      left = max(squad.finishes[lane] - now, 0.0)
      steps[lane] = left * (pack.final_rates[lane] + pack.tirings[lane] * left)
      buckets[lane] = cells.bucket(steps[lane])
    }

    for lane in 0..pack_size {
      if (squad.members >> lane) & 1 == 0 { continue }
      @counts[minute * @width + cells.find(steps[lane], buckets[lane])] += 1
      @fronts[minute] = min(@fronts[minute], steps[lane])
      @rears[minute] = max(@rears[minute], steps[lane])
    }
  }
}
