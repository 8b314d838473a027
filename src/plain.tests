import ./fixtures { bare_race, cutoff_at, even_runners }

fn road(from: Int, to: Int, cleanup_minutes: Int = 0) -> Road {
  Road { name: "High Street", from, to, permit_from: 10, permit_until: 20, cleanup_minutes }
}

// Two runners, who each take 10 minutes for 1,001 meters.
fn closure_for(road: Road, starts: [Second], cutoffs: [Cutoff] = []) -> Closure {
  field = Field.new(Course.new(1001, []), even_runners([600, 600]), starts)
  plain_closure(
    road,
    Timeline.new(bare_race(1001), field),
    find_moves(cutoffs, field),
    proof_only(cutoffs),
  )
}

test "a closure is rounded outward to whole minutes" {
  expect closure_for(road(250, 450), [0, 0]) == Closure { closes: 2, reopens: 5 }
  expect closure_for(road(0, 1001), [60, 61]) == Closure { closes: 1, reopens: 12 }
}

test "a road stays closed for a runner who hasn't started, and then to clean up" {
  expect closure_for(road(0, 450, 7), [0, 3600]) == Closure { closes: 0, reopens: 72 }
}

test "only a road with a sidewalk stops waiting for a runner who's moved" {
  (sidewalk, minute, reopens) = each((false, 20, 72), (true, 20, 27), (true, 2, 12), (true, 66, 72))
  street = Road { ..road(0, 450, 7), sidewalk }
  cutoffs = [cutoff_at(1001, 67), cutoff_at(100, minute)]
  expect closure_for(street, [0, 3600], cutoffs) == Closure { closes: 0, reopens: Minute(reopens) }
}

test "a road closes even if everyone has been moved, and its cleanup begins then" {
  street = Road { ..road(250, 450, 7), sidewalk: true }
  expect closure_for(street, [600, 660], [cutoff_at(1001, each(0, 11, 12))])
    == Closure { closes: 12, reopens: 19 }
}
