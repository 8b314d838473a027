// What's true of the pace formula in F32, roundings and all.
//
// `compare` never looks up a runner's meter. It compares the steps that they have left with limits,
// so its proofs are in these terms.
import ./course { is_effort }
import ./pace { Pace }
import ./times { hundred_hours }

// The bare formula, which may be given a time before a runner's start or after their finish.
pub spec fn steps_with(final_rate: F32, tiring: F32, left: Int) -> F32 {
  opaque
  if not (-(1 << 32) <= left <= 1 << 32) { return 0.0 }  // A proof's numbers have no limit.
  F32(left) * (final_rate + tiring * F32(left))
}

pub spec fn steps_left(pace: Pace, now: Int) -> F32 {
  steps_with(pace.final_rate, pace.tiring, max(pace.finish - now, 0))
}

// The rates of a runner who takes `seconds` for a course of `steps`.
pub spec fn final_rate_of(steps: F64, seconds: Int, fade: Int) -> F32 {
  opaque
  F32(steps / F64(seconds) - steps / F64(seconds) * F64(fade) / F64(200 - fade))
}

pub spec fn tiring_of(steps: F64, seconds: Int, fade: Int) -> F32 {
  opaque
  F32(steps / F64(seconds) * F64(fade) / F64(200 - fade) / F64(seconds))
}

// A second's running takes at least 1/360,000 off the whole course, and rounding moves the formula
// by less than half of that. So this lies between everyone who's waiting and everyone who isn't.
pub fn start_line_of(steps: F64) -> F32 { F32(steps * (1.0 - 1.0 / 720_000.0)) }

pub spec fn are_rates(final_rate: F32, tiring: F32) -> Bool {
  1e-9 <= final_rate <= 1e9 and 0.0 <= tiring <= 1e9
}

// The formula has this runner cross the start line `seconds` before they finish.
pub spec fn takes(final_rate: F32, tiring: F32, seconds: Int, start_line: F32) -> Bool {
  are_rates(final_rate, tiring)
    and 0 < seconds < hundred_hours
    and steps_with(final_rate, tiring, seconds - 1) < start_line
    and start_line <= steps_with(final_rate, tiring, seconds)
}

pub proof fn rates_cross_the_line(steps: F64, seconds: Int, fade: Int) {
  require is_effort(steps), 0 < seconds < hundred_hours, 0 <= fade <= 99

  spec final_rate = final_rate_of(steps, seconds, fade)
  spec tiring = tiring_of(steps, seconds, fade)
  claim takes(final_rate, tiring, seconds, start_line_of(steps))
}

pub proof fn steps_grow(final_rate: F32, tiring: F32, less: Int, more: Int) {
  require are_rates(final_rate, tiring), 0 <= less <= more <= 4_000_000
  claim 0.0 <= steps_with(final_rate, tiring, less) <= steps_with(final_rate, tiring, more)
  claim if less == 0 {
    steps_with(final_rate, tiring, less) == 0.0
  } else {
    steps_with(final_rate, tiring, less) >= 1e-10
  }

  unfold steps_with(final_rate, tiring, less)
  unfold steps_with(final_rate, tiring, more)
  prove 0.0 <= F32(less) <= F32(more)
  prove 0.0 <= tiring * F32(less) <= tiring * F32(more)
  prove 0.0 <= final_rate + tiring * F32(less) <= final_rate + tiring * F32(more)
  product_grows(
    F32(less),
    F32(more),
    final_rate + tiring * F32(less),
    final_rate + tiring * F32(more),
  )
}

pub proof fn product_grows(a: F32, more_a: F32, b: F32, more_b: F32) {
  require 0.0 <= a <= more_a <= 1e7, 0.0 <= b <= more_b <= 1e17
  claim 0.0 <= a * b <= more_a * more_b
}
