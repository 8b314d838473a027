// A 200 m course, with this many runners on each of these meters.
fn course_with(groups: [(Int, Int)]) -> List<u32> {
  var by_meter = List.filled(200, u32(0))
  for (meter, runners) in groups { by_meter[meter] += u32(runners) }
  by_meter
}

fn bridge(from: Meter, to: Meter) -> Stretch { Stretch { name: "Bridge", from, to, width: 2 } }

test "a block at the limit has no excess" {
  expect bridge(10, 60).crowd(course_with([(10, 50)]), 0.5) == Crowd { density: 0.5 }
  expect bridge(10, 60).crowd(course_with([(59, 51)]), 0.5) == Crowd { density: 0.51, excess: 1 }
}

test "runners off the stretch don't count" {
  expect bridge(10, 60).crowd(course_with([(9, 99), (60, 99)]), 0.5) == Crowd {}
}

test "an empty block doesn't make up for a full one" {
  expect bridge(0, 150).crowd(course_with([(0, 80), (149, 60)]), 0.5)
    == Crowd { density: 0.8, excess: 40 }
}

test "51 meters are cut into 25 and 26, and not 50 and 1" {
  expect bridge(0, 51).crowd(course_with([(50, 26)]), 0.5) == Crowd { density: 0.5 }
  expect bridge(10, 61).block_edges() == [10, 35, 61]
}

test "there's an excess exactly when the density is over the limit" (
  groups: List<(u8, u8)>,
  end: u8,
  limit: ComfortLimit,
) {
  by_meter = course_with(groups.map(((meter, runners)) => (Int(meter) % 200, Int(runners))))
  crowd = bridge(0, 1 + Int(end) % 200).crowd(by_meter, limit)
  expect (crowd.excess > 0) == (crowd.density > limit)
}
