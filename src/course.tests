fn steps_in_a_kilometer(grade: Grade) -> F64 {
  Course.new(1000, [Hill { from: 0, to: 1000, grade }]).steps
}

test "a climb costs more than the same descent saves" {
  expect steps_in_a_kilometer(0) == 2000.0 * (1.0 - rounding_allowance)
  expect steps_in_a_kilometer(5) == 2330.0 * (1.0 - rounding_allowance)
  expect steps_in_a_kilometer(-5) == 1820.0 * (1.0 - rounding_allowance)
}

test "a descent steeper than 10% is no more help" {
  expect steps_in_a_kilometer(-10) == 1640.0 * (1.0 - rounding_allowance)
  expect steps_in_a_kilometer(-100) == 1640.0 * (1.0 - rounding_allowance)
}

test "only a course of up to 100 km has an allowance for rounding" {
  expect Course.new(100_000, []).steps == 200_000.0 * (1.0 - rounding_allowance)
  expect Course.new(100_001, []).steps == 200_002.0
}

test "a steep meter takes more steps than a flat one" {
  expect Course.new(3, []).position_at == [3, 2, 2, 1, 1, 0, 0, -1]
  expect Course.new(3, [Hill { from: 1, to: 2, grade: 30 }]).position_at
    == [3, 2, 2, 1, 1, 1, 1, 0, 0, -1]
}
