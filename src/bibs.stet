// The order of bibs, in which runners with equal times cross the start line.

// The bib with fewer bytes goes first, and bibs of one length go in order of their bytes.
pub inline fn is_before(bib: [u8], other: [u8]) -> Bool { (bib.size, bib) < (other.size, other) }

// Returns the indexes of the bibs in order, or none if a bib is blank or repeated.
pub fn order_of(bibs: [[u8]]) -> List<Int>? {
  claim if result is some(order) { is_order_of(order, bibs) }
  claim if result is not none {
    every j, bib in bibs {
      bib.size > 0 and every i in 0..j { bibs[i] != bib }
    }
  }

  if bibs.any(bib => bib.is_empty()) { return none }
  if are_ascending(bibs) { return List.filled_by(bibs.size, index => index) }
  order = sorted_indexes(bibs)
  if are_ascending(order.map(index => bibs[index])) { order } else { none }
}

spec fn is_order_of(order: [Int], bibs: [[u8]]) -> Bool {
  order.size == bibs.size
    and (every index in order { 0 <= index < bibs.size })
    and (every index in 0..bibs.size { order.has(index) })
    and every j in 0..order.size {
      every i in 0..j { is_before(bibs[order[i]], bibs[order[j]]) }
    }
}

fn are_ascending(bibs: [[u8]]) -> Bool {
  claim if result {
    every j in 0..bibs.size {
      every i in 0..j { is_before(bibs[i], bibs[j]) }
    }
  }

  every i in 1..bibs.size { is_before(bibs[i - 1], bibs[i]) }
}

// An Int has room for this many bytes.
const word_size = 7

data Keyed { key: Int, index: Int }

spec fn has_each_index(order: [Keyed], size: Int) -> Bool {
  order.size == size and every index in 0..size { order.count(bib => bib.index == index) == 1 }
}

// Sorting numbers is several times as quick as comparing bibs. So this sorts by length, and then
// sorts each run that's still tied by its next word.
fn sorted_indexes(bibs: [[u8]]) -> List<Int> {
  claim result.size == bibs.size and every index in result { 0 <= index < bibs.size }
  claim every index in 0..bibs.size { result.has(index) }

  var order = List.filled_by(bibs.size, index => Keyed { key: bibs[index].size, index })
  var unsorted: List<(Int, Int, Int)> = [(0, order.size, 0)]
  while unsorted.pop() is some((start, end, word)) {
    invariant has_each_index(order, bibs.size)

    order[start..end].sort_by_int(bib => bib.key)
    var from = start
    while from < end {
      invariant has_each_index(order, bibs.size)

      var to = from + 1
      while to < end and order[to].key == order[from].key { to += 1 }
      if to - from > 1 and word * word_size < bibs[order[from].index].size {
        for at in from..to { order[at].key = word_of(bibs[order[at].index], word) }

        unsorted.push((from, to, word + 1))
      }

      from = to
    }
  }

  order.map(bib => bib.index)
}

inline fn word_of(bib: [u8], word: Int) -> Int {
  var number = 0
  for byte in bib.chunk_up_to(word, word_size) { number = number * 256 + byte }
  number
}
