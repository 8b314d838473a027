// Why each runner is in one squad, with their plain start.
part of squads

spec fn are_members(pack: Pack, members: u64, fastest: Int, slowest: Int) -> Bool {
  every lane, rank in pack.ranks {
    has_bit(members, lane) == (has_bit(pack.filled, lane) and fastest <= rank <= slowest)
  }
}

proof fn members_have_ranks(pack: Pack, members: u64, fastest: Int, slowest: Int) {
  require are_members(pack, members, fastest, slowest)
  claim every rank: Int {
    pack.times_in(members, rank)
      == if fastest <= rank <= slowest { pack.times_in(pack.filled, rank) } else { 0 }
  }

  claim if members == 0 {
    every rank: Int { pack.times_in(members, rank) == 0 }
  }
}

proof fn starts_grow(release: Release, starts: [Int], earlier: Int, later: Int) {
  require release.follows(starts), release.from <= earlier <= later < release.to
  claim 0 <= starts[earlier] <= starts[later] < hundred_hours
}

proof fn times_grow(packs: Packs, faster: Int, slower: Int) {
  require 0 <= faster <= slower < packs.field.size
  claim packs.field[faster].seconds() <= packs.field[slower].seconds()
}

// With their whole time or more to go, a runner is behind the start line.
proof fn waits(packs: Packs, index: Int, lane: Int, left: Int) {
  require 0 <= index < packs.list.size, 0 <= lane < pack_size

  spec pack = packs.list[index]

  require 0 <= pack.ranks[lane] < packs.field.size

  spec runner = packs.field[pack.ranks[lane]]

  require runner.seconds() <= left <= 4_000_000

  claim steps_with(pack.final_rates[lane], pack.tirings[lane], left) >= start_line_of(packs.steps)

  rates_cross_the_line(packs.steps, runner.seconds(), runner.fade())
  steps_grow(pack.final_rates[lane], pack.tirings[lane], runner.seconds(), left)
}

proof fn quotient_is_exact(rank: i32, ahead: Int, rate: Int) {
  require rank >= 0, -(1 << 31) <= ahead <= 1 << 31, rank + ahead >= 0, 1 <= rate <= Int.max_value()

  spec whole = (ahead + rank) * 60 / rate

  require whole < hundred_hours

  spec queueing = (F64(rank) * 60.0 + (F64(ahead * 60) + 0.5)) * (1.0 / F64(rate))
  claim queueing.to_int_clamped(0, hundred_hours) == whole

  quotient_is_between(rank, ahead * 60, rate, whole)
}

proof fn quotient_is_between(rank: i32, head: Int, rate: Int, whole: Int) {
  require rank >= 0,
    -(1 << 37) <= head <= 1 << 37,
    1 <= rate <= Int.max_value(),
    0 <= whole < hundred_hours
  require whole * rate <= rank * 60 + head < whole * rate + rate
  claim F64(whole) <= (F64(rank) * 60.0 + (F64(head) + 0.5)) * (1.0 / F64(rate)) < F64(whole + 1)
}

// Counting the squads' lanes is the same as counting the runners, whatever is asked of them.
pub proof fn lanes_count_runners(lineup: Lineup, packs: Packs, starts: [Int], f: fn(Int) -> Bool) {
  require lineup.is_of(packs, starts)
  claim lineup.squads.sum(squad => members_where(squad, packs.list, f))
    == range_list(0, starts.size).count(f)

  squads_count_runners(lineup.squads, packs, starts, f)
}

pub spec fn members_where(squad: Squad, packs: [Pack], f: fn(Int) -> Bool) -> Int {
  if squad.pack >= packs.size { return 0 }
  range_list(0, pack_size)
    .count(lane => has_bit(squad.members, lane) and f(packs[squad.pack].ranks[lane]))
}

proof fn squads_count_runners(squads: [Squad], packs: Packs, starts: [Int], f: fn(Int) -> Bool) {
  require every squad in squads { squad.is_of(packs, starts) }
  claim squads.sum(squad => members_where(squad, packs.list, f))
    == range_list(0, starts.size)
      .sum(rank => if f(rank) { times_in(squads, packs.list, rank) } else { 0 })
  decreases squads.size

  if squads.last() is some(squad) {
    rest = squads[..squads.size - 1]
    pack = packs.list[squad.pack]
    squads_count_runners(rest, packs, starts, f)
    pack_counts_runners(pack, squad.members, pack_size, starts.size, f)
    prove every rank in 0..starts.size {
      times_in(squads, packs.list, rank)
        == times_in(rest, packs.list, rank) + lanes_with(pack, squad.members, pack_size, rank)
    } by {
      unfold pack.times_in(squad.members, rank)
      unfold lanes_with(pack, squad.members, pack_size, rank)
    }
  }
}

spec fn lanes_with(pack: Pack, members: u64, lanes: Int, rank: Int) -> Int {
  opaque
  range_list(0, lanes).count(lane => has_bit(members, lane) and pack.ranks[lane] == rank)
}

proof fn pack_counts_runners(pack: Pack, members: u64, lanes: Int, size: Int, f: fn(Int) -> Bool) {
  require 0 <= lanes <= pack_size,
    every lane, rank in pack.ranks {
      if has_bit(members, lane) { 0 <= rank < size }
    }

  claim range_list(0, lanes).count(lane => has_bit(members, lane) and f(pack.ranks[lane]))
    == range_list(0, size)
      .sum(rank => if f(rank) { lanes_with(pack, members, lanes, rank) } else { 0 })
  decreases lanes

  if lanes > 0 {
    pack_counts_runners(pack, members, lanes - 1, size, f)
    one_more_lane(pack, members, lanes - 1, max(size, 0), f)
  }
}

proof fn one_more_lane(pack: Pack, members: u64, lane: Int, size: Int, f: fn(Int) -> Bool) {
  require 0 <= lane < pack_size, size >= 0
  claim range_list(0, size)
      .sum(rank => if f(rank) { lanes_with(pack, members, lane + 1, rank) } else { 0 })
    == range_list(0, size)
        .sum(rank => if f(rank) { lanes_with(pack, members, lane, rank) } else { 0 })
      + Int(has_bit(members, lane) and 0 <= pack.ranks[lane] < size and f(pack.ranks[lane]))
  decreases size

  if size > 0 {
    one_more_lane(pack, members, lane, size - 1, f)
    prove lanes_with(pack, members, lane + 1, size - 1)
      == lanes_with(pack, members, lane, size - 1)
        + Int(has_bit(members, lane) and pack.ranks[lane] == size - 1)
  }
}
