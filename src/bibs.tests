import sim
import ./fixtures { any_bibs, any_order }

fn sorted(bibs: [Text]) -> List<Text>? {
  order = try order_of(bibs.map(bib => bib.bytes))
  order.map(index => bibs[index])
}

expect sorted(["10", "B", "é", "A", "9", "007"]) == ["9", "A", "B", "10", "é", "007"]

test "bibs are put in order, unless one is repeated" (size: u8) {
  bibs = any_bibs(1 + Int(size))
  var listed = any_order(bibs.size).map(index => bibs[index])
  expect sorted(listed) == bibs

  listed.insert(Sim.below(listed.size + 1), sim.one_of(bibs))
  expect sorted(listed) is none
}

test "each byte of a long bib counts, however high or low it is" {
  at = each(0..22)
  bibs =
    [u8(255), 0, 128].map(byte => List.filled_by(22, i => if i == at { byte } else { u8(255) }))
  expect order_of(bibs.map(bib => bib[..])) == [1, 2, 0]
}
