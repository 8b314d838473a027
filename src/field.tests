import sim
import ./course { Grade, Hill }
import ./fixtures { any_runners, even_runners }

test "waiting, running and finished runners side by side" {
  field = Field.new(Course.new(1001, []), even_runners([100, 400, 400]), [0, 0, 100])
  expect field.positions(100) == [1001, 250, -1]
}

// The sizes leave every number of runners over after the last full vector.
test "every runner is on the plain version's meter" (size: u8, grade: Grade) {
  course = Course.new(2000, [Hill { from: 500, to: 900, grade }])
  runners = any_runners(size, 900)
  starts: List<Second> = List.filled_by(size, _ => i32(Sim.below(300)))
  now = i32(Sim.below(1200))
  expect Field.new(course, runners, starts).positions(now)
    == List.filled_by(size, i => Pace.new(course, runners[i], starts[i]).position(course, now))
}
