import ./course { Course }
import ./fixtures { cutoff_after, cutoff_at, even_runners }

test "a delay counts from the last start, rounded up to a whole minute" {
  expect [600, 601, 660].map(start => cutoff_after(1, 50).minute(start)) == [60, 61, 61]
  expect cutoff_at(1, 50).minute(601) == 50
}

// The runners cover 128 meters a minute, and start at 0:03 and 0:00.
fn movers(cutoffs: [Cutoff]) -> List<Int?> {
  field = Field.new(Course.new(1024, []), even_runners([480, 480]), [180, 0])
  find_moves(cutoffs, field).map(move => move?.cutoff)
}

test "the earliest cut-off that's missed moves a runner, or in a tie the first listed" {
  expect movers([cutoff_at(1000, 6), cutoff_at(300, 4)]) == [some(1), some(0)]
  expect movers([cutoff_at(300, 4), cutoff_after(1000, 1)]) == [some(0), some(1)]
  expect movers([cutoff_after(1000, 1), cutoff_at(300, 4)]) == [some(0), some(0)]
}

test "a runner who's waiting is moved, and one who has just finished isn't" {
  expect movers([cutoff_after(1, 0)]) == [some(0), none]
  expect movers([cutoff_at(1024, 8)]) == [some(0), none]
  expect movers([cutoff_after(1024, each(8, 5999))]) == [none, none]
}
