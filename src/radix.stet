// A stable sort whose only scratch space is one copy of the items. `sort_by_int` takes several
// times that for small items, and set the program's peak of memory.

const digit_bits = 10
const digits = 1 << digit_bits

pub inline fn sort<T: Plain>(edit items: List<T>, key: fn(T) -> Size) {
  var largest = 0
  for item in items { largest = max(largest, key(item)) }

  var sorted = copy items, shift = 0
  while largest >> shift > 0 {
    var places = [0; digits + 1]
    for item in items { places[(key(item) >> shift) % digits + 1] += 1 }
    for digit in 0..digits { places[digit + 1] += places[digit] }
    for item in items {
      edit place = places[(key(item) >> shift) % digits]
      sorted[place] = item
      place += 1
    }

    swap(edit items, edit sorted)
    shift += digit_bits
  }
}
