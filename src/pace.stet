// The pace formula, for one runner at a time.
//
// A runner's effort per second falls at a steady rate, from the start line to the finish, and adds
// up to the whole course in exactly their expected time. With `left` seconds to go, they have
//
//     left * (final_rate + tiring * left)
//
// steps to go. Counting back from the finish leaves nothing to subtract, so rounding can never make
// that grow as time passes.
import ./course { Course, Position, behind_line }
import ./formula { final_rate_of, tiring_of }
import ./runners { Runner }
import ./times { Second, hundred_hours }

// Steps per second. The limit is above that of the hardest course, run in one second.
pub type Rate = F32 where 0.0 <= it <= 1e9

pub data Pace { start: Second, finish: Second, final_rate: Rate, tiring: Rate }

// `start` is when the runner crosses the start line.
pub fn Pace.new(course: Course, runner: Runner, start: Second) -> Pace {
  require start < hundred_hours
  claim result.start == start and result.finish == start + runner.finish.seconds
  claim identical(
    result.final_rate,
    final_rate_of(course.steps, runner.finish.seconds, runner.fade),
  )
  claim identical(result.tiring, tiring_of(course.steps, runner.finish.seconds, runner.fade))

  seconds = F64(runner.finish.seconds)
  mean_rate = course.steps / seconds

  // The rate opens this far above its mean, and ends this far below it.
  swing = mean_rate * F64(runner.fade) / F64(200 - runner.fade)
  Pace {
    start,
    finish: i32(start + runner.finish.seconds),
    final_rate: F32(mean_rate - swing),
    tiring: F32(swing / seconds),
  }
}

// This is the plain version, which the SIMD loops have to match.
pub fn Pace.position(self, course: Course, now: Second) -> Position {
  claim behind_line <= result <= course.length
  claim (result == behind_line) == (now <= @start)
  claim (result == course.length) == (now > @start and now >= @finish)

  if now <= @start { return behind_line }
  if now >= @finish { return i32(course.length) }

  left = F32(@finish - now)
  steps_left = left * (@final_rate + @tiring * left)

  // Just past the start line, rounding can leave a little more than the whole course to go.
  course.position_at[1 + steps_left.to_int_clamped(0, course.position_at.size - 3)]
}

pub proof fn never_moves_backward(pace: Pace, course: Course, earlier: Second, later: Second) {
  require earlier <= later
  claim pace.position(course, earlier) <= pace.position(course, later)

  if pace.start < earlier and later < pace.finish {
    more = F32(pace.finish - earlier)
    less = F32(pace.finish - later)
    prove 0.0 <= less <= more
    prove 0.0 <= pace.tiring * less <= pace.tiring * more
    prove 0.0 <= pace.final_rate + pace.tiring * less <= pace.final_rate + pace.tiring * more
    prove less * (pace.final_rate + pace.tiring * less)
      <= more * (pace.final_rate + pace.tiring * more)
  }
}
