// The packs under one plan.
import masks
import cpu/simd
import cpu/simd512
import ./packs { Lanes, Packs, pack_size }
import ./waves { Release }

// The part of a pack that's in one wave, which is usually all of it.
pub data Squad {
  // The second at which each member finishes, and limits on those. The other lanes have NaN, which
  // passes no cut and is nobody's front or rear.
  finishes: Lanes,
  earliest: F32,
  latest: F32,
  pack: u32,
  // A bit for each lane that's in the wave.
  members: u64,
  // One span's end is the next one's opening, so this is kept for it.
  spread: Spread = Spread { at: -1.0, low: 0.0, high: 0.0 },
}

// The fewest and the most steps that the formula gives any lane, at one second.
pub data Spread { at: F32, low: F32, high: F32 }

// A squad's runners are all waiting before the minute `from`, and have all finished by `to`.
pub data Stay { from: i32, to: i32, runners: u32 }

// A wave's fastest or slowest runner.
pub data Pacer { squad: Int, lanes: u64 }

// Each span scans the stays, so they're kept apart from their squads.
pub data Lineup { squads: List<Squad> = [], stays: List<Stay> = [], pacers: List<Pacer> = [] }

pub simd fn line_up(packs: Packs, releases: [Release]) -> Lineup {
  simd512.enable()
  simd.enable_gathers()
  var lineup = Lineup {}
  lineup.squads.reserve(packs.list.size + packs.list.size / 8)
  for release in releases {
    (fastest, slowest) = (i32(release.from), i32(release.to - 1))

    // This is `release.start` without a division. The half keeps a quotient clear of whole numbers
    // by far more than F64's rounding.
    interval = 1.0 / F64(release.runners_per_minute)
    head_start = F64((release.ahead - release.from) * 60) + 0.5
    opened = F32(release.opened * 60)
    for index, pack in packs.list {
      if pack.last_rank < fastest or pack.first_rank > slowest { continue }
      var members = pack.filled
      if pack.first_rank <= fastest or pack.last_rank >= slowest {
        members &= masks.bitmask_x64(lane => fastest <= pack.ranks[lane] <= slowest)
        if members == 0 { continue }
        lanes = members
          & masks.bitmask_x64(lane => (pack.ranks[lane] == fastest) | (pack.ranks[lane] == slowest))
        if lanes != 0 {
          lineup.pacers.push(Pacer { squad: lineup.squads.size, lanes })
        }
      }

      var finishes: Lanes = [0.0; pack_size]
      for lane in 0..pack_size {
        finishes[lane] = F32(i32(packs.field[pack.ranks[lane]].seconds()))
      }

      for lane in 0..pack_size {
        queueing = ((F64(pack.ranks[lane]) * 60.0 + head_start) * interval).floor()
        finishes[lane] += opened + F32(queueing)
      }

      for lane in 0..pack_size {
        finishes[lane] = if (members >> lane) & 1 == 1 { finishes[lane] } else { F32.nan() }
      }

      first_start = release.start(max(pack.first_rank, fastest))
      last_start = release.start(min(pack.last_rank, slowest))
      lineup.squads.push(Squad {
        finishes,
        earliest: F32(first_start + pack.least_seconds),
        latest: F32(last_start + pack.most_seconds),
        pack: u32(index),
        members,
      })

      lineup.stays.push(Stay {
        from: i32(first_start / 60 + 1),
        to: i32(
          (last_start + min(Int(pack.most_seconds), packs.field[slowest].seconds())).ceil_div(60)
        ),
        runners: u32(members.count_ones()),
      })
    }
  }

  lineup
}
