// Why the packs have each runner once.
part of packs

spec fn Pack.has_ranks(self, ranks: [i32]) -> Bool {
  ranks.size <= pack_size
    and (every lane, rank in ranks { @ranks[lane] == rank })
    and every lane in 0..pack_size { has_bit(@filled, lane) == (lane < ranks.size) }
}

proof fn lanes_have_ranks(pack: Pack, ranks: [i32], lanes: Int, rank: Int) {
  require pack.has_ranks(ranks), 0 <= lanes <= pack_size
  claim range_list(0, lanes).count(lane => has_bit(pack.filled, lane) and pack.ranks[lane] == rank)
    == ranks[..min(lanes, ranks.size)].count(each => each == rank)
  decreases lanes

  if lanes > 0 { lanes_have_ranks(pack, ranks, lanes - 1, rank) }
}

proof fn packs_have_order(list: [Pack], order: [i32], done: Int, rank: Int) {
  require list.size == order.size.ceil_div(pack_size), 0 <= done <= list.size
  require every index, pack in list {
    pack.has_ranks(order[index * pack_size..min(index * pack_size + pack_size, order.size)])
  }

  claim list[..done].sum(pack => pack.times_in(pack.filled, rank))
    == order[..min(done * pack_size, order.size)].count(each => each == rank)
  decreases done

  if done > 0 {
    packs_have_order(list, order, done - 1, rank)
    pack = list[done - 1]
    ranks = order[(done - 1) * pack_size..min(done * pack_size, order.size)]
    lanes_have_ranks(pack, ranks, pack_size, rank)
  }
}

proof fn order_is_sources(order: [i32], sources: [Int]) {
  require order.size == sources.size, every i, rank in order { rank == sources[i] }
  require is_permutation(sources, range_list(0, order.size))
  claim every rank in 0..order.size { order.count(each => each == rank) == 1 } by {
    prove order.count(each => each == rank) == sources.count(each => each == rank)
  }
}

proof fn grace_holds(final_rate: F32, tiring: F32, grace: F32) {
  require are_rates(final_rate, tiring), grace <= grace_of(final_rate, tiring)
  claim is_grace(final_rate, tiring, grace)

  prove every left in -4_000_000..=0 {
    if F32(left) >= -grace { steps_with(final_rate, tiring, left) <= 0.0 }
  } by {
    prove final_rate + tiring * F32(left) >= 0.0
  }
}
