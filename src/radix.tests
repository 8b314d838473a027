test "it sorts as the library does, ties included" (items: List<u32>, coarseness: u8) {
  shift = coarseness % 32
  var sorted = copy items
  _ = sort(edit sorted, item => item >> shift)
  expect sorted == items.sorted_by(item => item >> shift)
}
