// The packs under one plan.
import masks
import cpu/simd512
import ./packs { Lanes, Packs, pack_size }
import ./waves { Release }

// The part of a pack that's in one wave, which is usually all of it. The other lanes start with the
// nearest runner in the wave, so that they stay close to the squad, and are never counted.
pub data Squad {
  // The second at which each lane finishes, and limits on those.
  finishes: Lanes,
  earliest: i32,
  latest: i32,
  pack: u32,
  // A bit for each lane that's in the wave.
  members: u64,
  // They're all waiting before the minute `from`, and have all finished by the minute `to`.
  from: i32,
  to: i32,
  // The lanes that have the wave's fastest and slowest runners, if they're in this squad.
  pacers: u64,
}

pub simd fn line_up(packs: Packs, releases: [Release]) -> List<Squad> {
  simd512.enable()
  var squads = List<Squad>()
  squads.reserve(packs.list.size + packs.list.size / 8)
  for release in releases {
    (fastest, slowest) = (i32(release.from), i32(release.to - 1))

    // This is `release.start` without a division. The half keeps a quotient clear of whole numbers
    // by far more than F64's rounding.
    interval = 1.0 / F64(release.runners_per_minute)
    head_start = F64((release.ahead - release.from) * 60) + 0.5
    opened = F32(release.opened * 60)
    for index, pack in packs.list {
      if pack.last_rank < fastest or pack.first_rank > slowest { continue }
      members = pack.filled
        & masks.bitmask_x64(lane => (pack.ranks[lane] >= fastest) & (pack.ranks[lane] <= slowest))
      if members == 0 { continue }

      var finishes: Lanes = [0.0; pack_size]
      for lane in 0..pack_size {
        nearest = F64(min(max(pack.ranks[lane], fastest), slowest))
        queueing = ((nearest * 60.0 + head_start) * interval).floor()
        finishes[lane] = opened + F32(queueing) + pack.seconds[lane]
      }

      last = min(pack.last_rank, slowest)
      first_start = release.start(max(pack.first_rank, fastest))
      last_start = release.start(last)
      squads.push(Squad {
        finishes,
        earliest: i32(first_start + packs.seconds[pack.first_rank]),
        latest: i32(last_start + packs.seconds[pack.last_rank]),
        pack: u32(index),
        members,
        from: i32(first_start / 60 + 1),
        to: i32((last_start + packs.seconds[last]).ceil_div(60)),
        pacers: masks.bitmask_x64(
          lane => (pack.ranks[lane] == fastest) | (pack.ranks[lane] == slowest)
        ),
      })
    }
  }

  squads
}
