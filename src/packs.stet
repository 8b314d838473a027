// The field in packs of 32 runners, each of which fills two vectors.
import ./course { Course }
import ./pace { Pace }
import ./runners { Runner, fastest_first }
import ./waves { Release }

pub const pack_size = 32

pub type Lanes = [F32; pack_size]

// What no plan changes about the runners. The last pack repeats a runner to fill its spare lanes.
pub data Pack {
  final_rates: Lanes,
  tirings: Lanes,
  ranks: [u32; pack_size],
  // A bit for each lane that isn't spare.
  filled: u32,
  first_rank: u32,
  last_rank: u32,
}

pub type Packs {
  pub readonly list: List<Pack>,
  // Each runner's expected time, by rank.
  pub readonly seconds: List<i32>,
}

pub fn Packs.new(course: Course, runners: [Runner]) -> Packs {
  sorted = fastest_first(runners)
  order = List.filled_by(sorted.size, rank => u32(rank))
  Packs {
    list: order.chunks(pack_size).map(ranks => pack_of(course, sorted, ranks)),
    seconds: sorted.map(runner => i32(runner.finish.seconds)),
  }
}

fn pack_of(course: Course, sorted: [Runner], ranks: [u32]) -> Pack {
  var pack = Pack {
    final_rates: [0.0; pack_size],
    tirings: [0.0; pack_size],
    ranks: [0; pack_size],
    filled: u32((1 << ranks.size) - 1),
    first_rank: ranks.min() else panic("a pack isn't empty"),
    last_rank: ranks.max() else panic("a pack isn't empty"),
  }

  for lane in 0..pack_size {
    rank = ranks[min(lane, ranks.size - 1)]
    pace = Pace.new(course, sorted[rank], 0)
    pack.final_rates[lane] = pace.final_rate
    pack.tirings[lane] = pace.tiring
    pack.ranks[lane] = rank
  }

  pack
}

// The part of a pack that's in one wave of a plan, which is usually all of it.
pub data Squad {
  // The second at which each lane finishes.
  finishes: Lanes,
  pack: u32,
  // A bit for each lane that's in the wave.
  members: u32,
  // They're all waiting before the minute `from`, and have all finished by the minute `to`.
  from: i32,
  to: i32,
}

pub fn Packs.squads(self, releases: [Release]) -> List<Squad> {
  var squads = List<Squad>()
  for release in releases {
    for index, pack in @list {
      if pack.last_rank < release.from or pack.first_rank >= release.to { continue }

      var finishes: Lanes = [0.0; pack_size], members = u32(0)
      for lane, rank in pack.ranks {
        nearest = Int(rank).clamp(release.from, release.to - 1)
        finishes[lane] = F32(release.start(nearest) + @seconds[rank])
        members |= u32(nearest == rank) << lane
      }

      members &= pack.filled
      if members == 0 { continue }

      first = max(Int(pack.first_rank), release.from)
      last = min(Int(pack.last_rank), release.to - 1)
      from = i32(release.start(first) / 60 + 1)
      to = i32((release.start(last) + @seconds[last]).ceil_div(60))
      squads.push(Squad { finishes, pack: u32(index), members, from, to })
    }
  }

  squads
}
