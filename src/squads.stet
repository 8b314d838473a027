// The packs under one plan.
part proofs/squads

import masks
import cpu/simd
import cpu/simd512
import ./forecasts
import ./formula { rates_cross_the_line, start_line_of, steps_grow, steps_with }
import ./packs { Pack, Packs, pack_size }
import ./times { hundred_hours }
import ./waves { Release, release_all }

// The finish of a lane that isn't in the wave. It's waiting at any second, and so passes no cut.
pub const absent = 2_000_000

pub type Seconds = [i32; pack_size]

// The part of a pack that's in one wave, which is usually all of it.
pub data Squad {
  // The second at which each member finishes, and limits on those.
  finishes: Seconds,
  earliest: i32,
  latest: i32,
  pack: u32,
  // A bit for each lane that's in the wave.
  members: u64,
}

// A squad's runners are all waiting before the minute `from`, and have all finished by `to`.
pub data Stay { from: i32, to: i32, runners: u32 }

// Some lanes of one squad, which are a wave's fastest or slowest runner.
pub data Pacer { squad: Int, lanes: u64 }

// Each span scans the stays, so they're kept apart from their squads.
pub data Lineup { squads: List<Squad> = [], stays: List<Stay> = [], pacers: List<Pacer> = [] }

// The bare formula, for one lane.
pub spec fn Squad.bare_steps(self, pack: Pack, lane: Int, now: Int) -> F32 {
  require 0 <= lane < pack_size

  steps_with(pack.final_rates[lane], pack.tirings[lane], @finishes[lane] - now)
}

pub spec fn Squad.steps(self, pack: Pack, lane: Int, now: Int) -> F32 {
  require 0 <= lane < pack_size

  steps_with(pack.final_rates[lane], pack.tirings[lane], max(@finishes[lane] - now, 0))
}

// How many members have fewer steps left than `limit`.
pub spec fn Squad.passed(self, pack: Pack, now: Int, limit: F32) -> Int {
  opaque
  range_list(0, pack_size)
    .count(lane => has_bit(@members, lane) and @steps(pack, lane, now) < limit)
}

pub spec fn Lineup.passed(self, packs: [Pack], now: Int, limit: F32) -> Int {
  @squads.sum(squad => if squad.pack < packs.size {
    squad.passed(packs[squad.pack], now, limit)
  } else {
    0
  })
}

pub spec fn Squad.is_sound(self, pack: Pack, start_line: F32) -> Bool {
  pack.is_bounded()
    and @members != 0
    and 0 <= @earliest <= @latest <= 2 * hundred_hours
    and every lane, finish in @finishes {
      steps_with(pack.final_rates[lane], pack.tirings[lane], hundred_hours) >= start_line
        and if has_bit(@members, lane) { @earliest <= finish <= @latest } else { finish == absent }
    }
}

pub spec fn Stay.covers(self, squad: Squad, pack: Pack, start_line: F32) -> Bool {
  1 <= @from <= @to <= 2 * hundred_hours / 60
    and @runners == squad.members.count_ones()
    and every lane, finish in squad.finishes {
      if has_bit(squad.members, lane) {
        finish <= @to * 60 and squad.steps(pack, lane, (@from - 1) * 60) >= start_line
      }
    }
}

// All that counting relies on.
pub spec fn Lineup.is_sound(self, packs: [Pack], start_line: F32) -> Bool {
  @stays.size == @squads.size
    and (every index, squad in @squads {
      squad.pack < packs.size
        and squad.is_sound(packs[squad.pack], start_line)
        and @stays[index].covers(squad, packs[squad.pack], start_line)
    })
    and every pacer in @pacers {
      0 <= pacer.squad < @squads.size and pacer.lanes & @squads[pacer.squad].members == pacer.lanes
    }
}

// Each runner is in exactly one lane, and finishes their expected time after their start.
pub spec fn Lineup.is_of(self, packs: Packs, starts: [Int]) -> Bool {
  (every squad in @squads { squad.is_of(packs, starts) })
    and (every rank in 0..starts.size { times_in(@squads, packs.list, rank) == 1 })
    and every stay in @stays { is_a_finish(stay.to, packs, starts) }
}

// Some runner finishes in the minute that ends then.
pub spec fn is_a_finish(minute: Int, packs: Packs, starts: [Int]) -> Bool {
  opaque
  starts.size == packs.field.size and any rank in 0..starts.size {
    (starts[rank] + packs.field[rank].seconds()).ceil_div(60) == minute
  }
}

pub spec fn Squad.is_of(self, packs: Packs, starts: [Int]) -> Bool {
  @pack < packs.list.size
    and starts.size == packs.field.size
    and every lane, rank in packs.list[@pack].ranks {
      if has_bit(@members, lane) {
        0 <= rank < starts.size and @finishes[lane] == starts[rank] + packs.field[rank].seconds()
      }
    }
}

pub spec fn times_in(squads: [Squad], packs: [Pack], rank: Int) -> Int {
  squads.sum(squad => if squad.pack < packs.size {
    packs[squad.pack].times_in(squad.members, rank)
  } else {
    0
  })
}

// `starts` has each rank's start.
pub simd fn line_up(packs: Packs, releases: [Release], starts: ProofOnly<List<Int>>) -> Lineup {
  spec start_line = start_line_of(packs.steps)
  proved require starts.size == packs.field.size and release_all(releases, starts)
  claim result.is_sound(packs.list, start_line) and result.is_of(packs, starts)

  simd512.enable()
  simd.enable_gathers()
  var lineup = Lineup {}
  lineup.squads.reserve(packs.list.size + packs.list.size / 8)
  for done, release in releases {
    invariant every stay in lineup.stays { is_a_finish(stay.to, packs, starts) }
    invariant every rank in 0..starts.size {
      times_in(lineup.squads, packs.list, rank) == releases[..done].count(each => each.has(rank))
    }

    (fastest, slowest) = (i32(release.from), i32(release.to - 1))
    for index, pack in packs.list {
      invariant lineup.is_sound(packs.list, start_line)
      invariant every squad in lineup.squads { squad.is_of(packs, starts) }
      invariant every rank in 0..starts.size {
        times_in(lineup.squads, packs.list, rank)
          == releases[..done].count(each => each.has(rank))
            + if release.has(rank) {
              packs.list[..index].sum(each => each.times_in(each.filled, rank))
            } else {
              0
            }
      }

      members = members_of(pack, fastest, slowest)
      proof members_have_ranks(pack, members, fastest, slowest)
      if members == 0 { continue }
      if pack.first_rank <= fastest or pack.last_rank >= slowest {
        lanes = members
          & masks.bitmask_x64(lane => (pack.ranks[lane] == fastest) | (pack.ranks[lane] == slowest))
        if lanes != 0 {
          lineup.pacers.push(Pacer { squad: lineup.squads.size, lanes })
        }
      }

      (squad, stay) = squad_of(packs, index, release, members, starts)
      lineup.squads.push(squad)
      lineup.stays.push(stay)
    }
  }

  lineup
}

// The lanes whose ranks are from `fastest` to `slowest`.
inline fn members_of(pack: Pack, fastest: i32, slowest: i32) -> u64 {
  proved require every rank in pack.ranks { pack.first_rank <= rank <= pack.last_rank }
  claim are_members(pack, result, fastest, slowest)

  if pack.last_rank < fastest or pack.first_rank > slowest { return 0 }
  if fastest <= pack.first_rank and pack.last_rank <= slowest { return pack.filled }
  pack.filled & masks.bitmask_x64(lane => fastest <= pack.ranks[lane] <= slowest)
}

inline fn squad_of(
  packs: Packs,
  index: Int,
  release: Release,
  members: u64,
  starts: ProofOnly<List<Int>>,
) -> (Squad, Stay) {
  spec start_line = start_line_of(packs.steps)
  proved require 0 <= index < packs.list.size
    and starts.size == packs.field.size
    and release.follows(starts)
  proved require members != 0
    and are_members(packs.list[index], members, release.from, release.to - 1)
  claim result.0.pack == index and result.0.members == members and result.0.is_of(packs, starts)
  claim result.0.is_sound(packs.list[index], start_line)
  claim result.1.covers(result.0, packs.list[index], start_line)
    and is_a_finish(result.1.to, packs, starts)

  pack = packs.list[index]
  var finishes: Seconds = [0; pack_size]
  for lane in 0..pack_size {
    finishes[lane] = i32(packs.field[pack.ranks[lane]].seconds())
  }

  lane_starts = starts_of(pack.ranks, release, starts)
  for lane in 0..pack_size {
    invariant every each in 0..pack_size {
      finishes[each]
        == if each >= lane {
          packs.field[pack.ranks[each]].seconds()
        } else if has_bit(members, each) {
          starts[pack.ranks[each]] + packs.field[pack.ranks[each]].seconds()
        } else {
          absent
        }
    }

    finishes[lane] = if (members >> lane) & 1 == 1 {
      finishes[lane] +% lane_starts[lane]
    } else {
      absent
    }
  }

  (first, last) =
    (max(Int(pack.first_rank), release.from), min(Int(pack.last_rank), release.to - 1))
  (first_start, last_start) = (release.start(first), release.start(last))
  squad = Squad {
    finishes,
    earliest: i32(first_start + pack.least_seconds),
    latest: i32(last_start + pack.most_seconds),
    pack: u32(index),
    members,
  }

  stay = Stay {
    from: i32(first_start / 60 + 1),
    to: i32((last_start + packs.field[last].seconds()).ceil_div(60)),
    runners: u32(members.count_ones()),
  }

  prove release.from <= first <= last < release.to by {
    prove has_bit(members, masks.first_set_bit(members))
  }

  prove first_start == starts[first] and last_start == starts[last]
  proof starts_grow(release, starts, first, last)
  prove every lane, rank in pack.ranks {
    if has_bit(members, lane) {
      first_start <= starts[rank] <= last_start
        and pack.least_seconds <= packs.field[rank].seconds() <= packs.field[last].seconds()
    }
  } by {
    starts_grow(release, starts, first, rank)
    times_grow(packs, pack.first_rank, rank)
    times_grow(packs, rank, last)
  }

  proof times_grow(packs, last, pack.last_rank)
  prove every lane in 0..pack_size {
    steps_with(pack.final_rates[lane], pack.tirings[lane], hundred_hours) >= start_line
  } by {
    waits(packs, index, lane, hundred_hours)
  }

  prove every lane in 0..pack_size {
    if has_bit(members, lane) { squad.steps(pack, lane, (stay.from - 1) * 60) >= start_line }
  } by {
    waits(packs, index, lane, finishes[lane] - (stay.from - 1) * 60)
  }

  (squad, stay)
}

// This is `release.start` without a division. The half keeps a quotient clear of whole numbers by
// far more than F64's rounding.
inline fn starts_of(
  ranks: [i32; pack_size],
  release: Release,
  starts: ProofOnly<List<Int>>,
) -> Seconds {
  proved require release.follows(starts) and starts.size < 1 << 31
  claim every lane, rank in ranks {
    if release.has(rank) { result[lane] == starts[rank] }
  }

  interval = 1.0 / F64(release.runners_per_minute)
  queue_offset = F64((release.ahead - release.from) * 60) + 0.5
  opened = i32(release.opened * 60)
  var seconds: Seconds = [0; pack_size]
  for lane in 0..pack_size {
    queueing = (F64(ranks[lane]) * 60.0 + queue_offset) * interval
    proof if release.has(ranks[lane]) {
      quotient_is_exact(ranks[lane], release.ahead - release.from, release.runners_per_minute)
    }

    seconds[lane] = opened +% i32(queueing.to_int_clamped(0, hundred_hours))
  }

  seconds
}
