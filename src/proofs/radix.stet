// Why a radix sort loses no item, and keeps ties in order.
part of radix

spec fn below(keys: [Int], digit: Int) -> Int { keys.count(key => key < digit) }

// Where an item is dealt to.
spec fn place_of(keys: [Int], index: Int) -> Int {
  opaque

  require 0 <= index < keys.size
  claim 0 <= result < keys.size by {
    below_next(keys, keys[index])
    prove keys[..index].count(key => key == keys[index]) < keys.count(key => key == keys[index])
  }

  below(keys, keys[index]) + keys[..index].count(key => key == keys[index])
}

proof fn below_next(keys: [Int], digit: Int) {
  claim below(keys, digit + 1) == below(keys, digit) + keys.count(key => key == digit)
}

proof fn places_are_ordered(keys: [Int]) {
  claim every a in 0..keys.size {
    every b in 0..keys.size {
      if keys[a] < keys[b] or keys[a] == keys[b] and a < b { place_of(keys, a) < place_of(keys, b) }
    }
  } by {
    below_next(keys, keys[a])
    if keys[a] < keys[b] {} else {
      prove keys[..a].count(key => key == keys[a]) < keys[..b].count(key => key == keys[a])
    }
  }
}

proof fn every_place_is_taken(keys: [Int], sources: [Int]) {
  require sources.size == keys.size, every i in 0..keys.size { sources[place_of(keys, i)] == i }
  claim every place, source in sources {
    0 <= source < keys.size and place_of(keys, source) == place
  }

  claim is_permutation(sources, range_list(0, keys.size))
  claim every j in 0..keys.size {
    every i in 0..j {
      keys[sources[i]] < keys[sources[j]]
        or keys[sources[i]] == keys[sources[j]] and sources[i] < sources[j]
    }
  }

  places_are_ordered(keys)
  pigeonhole_in_range(
    range_list(0, keys.size),
    i => if 0 <= i < keys.size { place_of(keys, i) } else { 0 },
    0,
    keys.size,
  )

  distinct_indexes(sources)
}

proof fn distinct_indexes(indexes: [Int]) {
  require indexes.all_distinct(index => index), every index in indexes { 0 <= index < indexes.size }
  claim is_permutation(indexes, range_list(0, indexes.size))

  pigeonhole_in_range(indexes, index => index, 0, indexes.size)
  prove every index in 0..indexes.size {
    indexes.count_of(index) == 1 and range_list(0, indexes.size).count_of(index) == 1
  }
}

proof fn rearranged_twice(first: [Int], second: [Int], both: [Int]) {
  require is_permutation(first, range_list(0, first.size)),
    is_permutation(second, range_list(0, first.size))
  require both.size == first.size, second.size == first.size
  require every i, from in second { 0 <= from < first.size and both[i] == first[from] }
  claim is_permutation(both, range_list(0, first.size))

  distinct_indexes(both)
}

proof fn shift_keeps_order(a: Int, b: Int, shift: Int) {
  require 0 <= a <= b, 0 <= shift <= 60
  claim 0 <= a >> shift <= b >> shift
}

proof fn digit_decides(a: Size, b: Size, shift: Int) {
  require 0 <= shift <= 50
  claim if a >> (shift + digit_bits) == b >> (shift + digit_bits) {
    ((a >> shift) % digits == (b >> shift) % digits) == (a >> shift == b >> shift)
      and if (a >> shift) % digits < (b >> shift) % digits { a < b }
  }
}
