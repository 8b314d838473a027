// A stable sort whose only scratch space is one copy of the items. `sort_by_int` takes several
// times that for small items, and set the program's peak of memory.
part proofs/radix

const digit_bits = 10
const digits = 1 << digit_bits

type Digit = Int where 0 <= it < digits

// Returns the index that each item came from, for proofs.
pub inline fn sort<T: Plain>(edit items: List<T>, key: fn(T) -> Size) -> ProofOnly<List<Int>> {
  claim is_rearranged(items, old items, result)
  claim every j in 0..items.size {
    every i in 0..j {
      key(items[i]) < key(items[j]) or key(items[i]) == key(items[j]) and result[i] < result[j]
    }
  }

  var largest = 0
  for done, item in items {
    invariant 0 <= largest <= 1 << 56 and every i in 0..done { key(items[i]) <= largest }

    largest = max(largest, key(item))
  }

  var sorted = copy items, shift = 0
  spec var sources = range_list(0, items.size)
  while largest >> shift > 0 {
    invariant 0 <= shift <= 60 and shift % digit_bits == 0 and 0 <= largest <= 1 << 56
    invariant sorted.size == items.size and is_rearranged(items, old items, sources)

    // The items are in order wherever the digits that are still to come can't tell them apart.
    invariant every j in 0..items.size {
      every i in 0..j {
        if key(items[i]) >> shift == key(items[j]) >> shift {
          key(items[i]) < key(items[j])
            or key(items[i]) == key(items[j]) and sources[i] < sources[j]
        }
      }
    }

    moved = deal(items, edit sorted, item => (key(item) >> shift) % digits)
    spec before = sources
    spec sources = moved.map(from => if 0 <= from < before.size { before[from] } else { 0 })
    proof rearranged_twice(before, moved, sources)
    prove every j in 0..items.size {
      every i in 0..j {
        if key(sorted[i]) >> (shift + digit_bits) == key(sorted[j]) >> (shift + digit_bits) {
          key(sorted[i]) < key(sorted[j])
            or key(sorted[i]) == key(sorted[j]) and sources[i] < sources[j]
        }
      }
    } by {
      digit_decides(key(sorted[i]), key(sorted[j]), shift)
    }

    swap(edit items, edit sorted)
    shift += digit_bits
  }

  prove every item in items { key(item) >> shift == 0 } by {
    shift_keeps_order(key(item), largest, shift)
  }

  proof_only(sources)
}

// `sources` has each index of `before` once, and says where each of `after`'s items came from.
pub spec fn is_rearranged<T: Exact>(after: [T], before: [T], sources: [Int]) -> Bool {
  after.size == before.size
    and sources.size == before.size
    and is_permutation(sources, range_list(0, before.size))
    and every i, source in sources {
      0 <= source < before.size and identical(after[i], before[source])
    }
}

// Copies the items to `sorted` in order of one digit.
inline fn deal<T: Plain>(
  items: [T],
  edit sorted: [T],
  digit: fn(T) -> Digit,
) -> ProofOnly<List<Int>> {
  require sorted.size == items.size
  spec keys = items.map(item => Int(digit(item)))
  claim is_rearranged(sorted, items, result)
  claim every j in 0..items.size {
    every i in 0..j {
      digit(sorted[i]) < digit(sorted[j])
        or digit(sorted[i]) == digit(sorted[j]) and result[i] < result[j]
    }
  }

  var places = [0; digits + 1]
  for done, item in items {
    invariant every d in 0..digits + 1 { places[d] == keys[..done].count(key => key == d - 1) }

    places[digit(item) + 1] += 1
  }

  for next in 0..digits {
    invariant every d in 0..digits + 1 {
      places[d] == if d <= next { below(keys, d) } else { keys.count(key => key == d - 1) }
    }

    proof below_next(keys, next)
    places[next + 1] += places[next]
  }

  proof places_are_ordered(keys)
  spec var sources = range_list(0, items.size)
  for done, item in items {
    invariant sources.size == items.size
    invariant every d in 0..digits {
      places[d] == below(keys, d) + keys[..done].count(key => key == d)
    }

    invariant every i in 0..done {
      identical(sorted[place_of(keys, i)], items[i]) and sources[place_of(keys, i)] == i
    }

    edit place = places[digit(item)]
    prove place == place_of(keys, done)
    sorted[place] = item
    spec sources = sources.with_item_at(place, done)
    place += 1
  }

  proof every_place_is_taken(keys, sources)
  prove every i, source in sources { identical(sorted[i], items[source]) }
  prove every i, source in sources { digit(sorted[i]) == keys[source] } by {
    prove keys[source] == digit(items[source])
    prove identical(sorted[i], items[source])
  }

  proof_only(sources)
}
