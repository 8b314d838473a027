import sim
import ./course { Grade, Hill, max_length }
import ./crowding { Stretch }
import ./fixtures { bare_race }
import ./pace { Pace }
import ./race { WaterTable }
import ./runners { Fade, Runner }
import ./times { FinishTime }

fn race_of(length: Int, grade: Grade, from: Int, to: Int, table_at: Int) -> Race {
  Race {
    ..bare_race(length),
    hills: [Hill { from: 0, to, grade }],
    stretches: [Stretch { name: "Bridge", from, to, width: 1 }],
    water_tables: [WaterTable { name: "Pump", at: table_at }],
  }
}

// The runner starts at second 1.
fn expect_plain_cell(cells: Cells, course: Course, time: FinishTime, fade: Fade, nows: [Int]) {
  pace = Pace.new(course, Runner { bib: "1", finish: time, fade }, 1)
  for now in nows {
    left = F32(max(pace.finish - now, 0))
    steps_left = left * (pace.final_rate + pace.tiring * left)
    position = pace.position(course, i32(now))
    cell = cells.ends.count(end => position >= end)
    bucket = cells.bucket(steps_left)
    expect cells.find(steps_left, bucket) == cell
    expect cells.by_bucket[bucket + 1] <= cell <= cells.by_bucket[bucket]
  }
}

test "the course is cut at the lines, the blocks and the tables" {
  cells = Cells.new(race_of(300, 0, 100, 200, 170), Course.new(300, []))
  expect cells.ends == [0, 100, 150, 170, 200, 300]
  expect cells.starting_at(150) == 3
}

test "the formula's steps give the cell that has the plain position" (grade: Grade, fade: Fade) {
  length = 1 + Sim.below(300)
  from = Sim.below(length)
  race = race_of(length, grade, from, from + 1 + Sim.below(length - from), Sim.below(length + 1))
  course = Course.new(length, race.hills)
  seconds = 1 + Sim.below(400)
  nows = List.filled_by(seconds + 3, now => now)
  expect_plain_cell(Cells.new(race, course), course, FinishTime { seconds }, fade, nows)
}

test "one second separates waiting, running and finished, at the extremes" {
  // A test may check the Course's claims on each call that's given it, which takes many steps.
  set_time_limit(120s)
  length = each(1, 42_195, max_length)
  race = race_of(length, 100, max(length - 100, 0), length, 1)
  course = Course.new(length, race.hills)
  cells = Cells.new(race, course)
  for seconds in [1, 2, 14_400, 359_998, 359_999] {
    for fade in [0, 1, 37, 99] {
      expect_plain_cell(cells, course, FinishTime { seconds }, fade, [
        0,
        1,
        2,
        seconds,
        seconds + 1,
      ])
    }
  }
}
