fn road(from: Int, to: Int) -> Road {
  Road { name: "High Street", from, to, permit_from: 10, permit_until: 20 }
}

test "a closure may fill its permit, but not take a minute more" {
  expect Closure { closes: 10, reopens: 20 }.is_permitted(road(0, 1))
  expect not Closure { closes: 9, reopens: 20 }.is_permitted(road(0, 1))
  expect not Closure { closes: 10, reopens: 21 }.is_permitted(road(0, 1))
}
