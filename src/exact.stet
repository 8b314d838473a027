// The pace formula with no rounding, and how near the plain position keeps to it.
//
// Nothing here runs.
part proofs/exact

import ./course { Course, Hill, Length, cost_from, ends_at, rounding_allowance, step_cost }
import ./formula { final_rate_of, steps_with, tiring_of }
import ./pace { Pace }
import ./runners { Runner }
import ./times { Second, hundred_hours }

// Whether a runner is at `meter` or beyond it, `elapsed` seconds after their start.
//
// Their effort falls steadily by the share f. So after the share t of their time, they've made
// (t - f t² / 2) / (1 - f / 2) of the whole effort.
spec fn has_reached(runner: Runner, elapsed: Int, meter: Int, length: Int, hills: [Hill]) -> Bool {
  (seconds, fade) = (runner.finish.seconds, runner.fade)
  whole = cost_from(0, length, hills)
  elapsed >= seconds
    or whole * (elapsed * (200 * seconds - fade * elapsed))
      >= (whole - cost_from(meter, length, hills)) * ((200 - fade) * seconds * seconds)
}

// Nobody is placed short of a meter that they've reached, or more than a meter ahead.
pub proof fn is_never_short(
  length: Length,
  hills: [Hill],
  runner: Runner,
  start: Second,
  now: Second,
  meter: Int,
) {
  require length <= 100_000, 0 < meter <= length, start < hundred_hours, start < now
  claim if Course.new(length, hills) returns course {
    is_shown_there = Pace.new(course, runner, start).position(course, now) >= meter
    (is_shown_there or not has_reached(runner, now - start, meter, length, hills))
      and (not is_shown_there or has_reached(runner, now - start, meter - 1, length, hills))
  }

  if Course.new(length, hills) returns course {
    (seconds, fade) = (runner.finish.seconds, runner.fade)
    left = start + seconds - now
    if left > 0 {
      unfold course.is_over(hills)
      whole = cost_from(0, length, hills)
      (rest, before) = (cost_from(meter, length, hills), cost_from(meter - 1, length, hills))
      cost_decides(runner, left, meter, length, hills)
      cost_decides(runner, left, meter - 1, length, hills)

      pace = Pace.new(course, runner, start)
      last = course.position_at.size - 3
      step_is_near(whole, seconds, fade, left, last)
      step = steps_with(pace.final_rate, pace.tiring, left).to_int_clamped(0, last)

      // The runner's step begins less than the easiest meter before their exact place.
      prove step * step_cost < cost_left(whole, seconds, fade, left) <= step * step_cost + 8200
      prove (pace.position(course, now) >= meter) == (step * step_cost < rest)

      // Even the easiest meter costs more than a step and all of the rounding.
      prove before >= rest + 8200
    }
  }
}
