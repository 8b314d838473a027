import ./runners

test "a sample is a valid entry list, with a big-city median" {
  times = runners.parse(entry_list(1001, 1)).map(runner => runner.finish.seconds).sorted()
  expect times.size == 1001
  expect 4 * 3600 < times[500] < 4 * 3600 + 40 * 60
}

test "the seed decides the field" {
  expect entry_list(5, 1) == entry_list(5, 1)
  expect entry_list(5, 1) != entry_list(5, 2)
}
