// Why the allowance outweighs the formula's rounding, and both together are less than a meter.
part of exact

// With `left` seconds to go, a runner has `parts_left` out of `parts` of their effort to make.
spec fn parts_left(seconds: Int, fade: Int, left: Int) -> Int {
  left * ((200 - 2 * fade) * seconds + fade * left)
}

spec fn parts(seconds: Int, fade: Int) -> Int { (200 - fade) * seconds * seconds }

spec fn is_running(seconds: Int, fade: Int, left: Int) -> Bool {
  0 < left < seconds < hundred_hours and 0 <= fade <= 99
}

// That share of a course which costs `whole`, rounded up.
spec fn cost_left(whole: Int, seconds: Int, fade: Int, left: Int) -> Int {
  opaque
  (whole * parts_left(seconds, fade, left)).ceil_div(max(parts(seconds, fade), 1))
}

proof fn parts_fit(seconds: Int, fade: Int, left: Int) {
  require is_running(seconds, fade, left)
  claim 1 <= parts_left(seconds, fade, left) <= parts(seconds, fade) <= 30_000_000_000_000
}

proof fn cost_decides(runner: Runner, left: Int, meter: Int, length: Int, hills: [Hill]) {
  spec seconds = runner.finish.seconds
  spec whole = cost_from(0, length, hills)

  require 0 < left < seconds

  claim has_reached(runner, seconds - left, meter, length, hills)
    == (cost_left(whole, seconds, runner.fade, left) <= cost_from(meter, length, hills))

  // The effort that's been made and the effort that's left add up to the whole.
  (fade, elapsed) = (runner.fade, seconds - left)
  prove elapsed * (200 * seconds - fade * elapsed)
    == parts(seconds, fade) - parts_left(seconds, fade, left)
  ceiling_decides(
    whole,
    parts_left(seconds, fade, left),
    parts(seconds, fade),
    cost_from(meter, length, hills),
  )
}

proof fn ceiling_decides(whole: Int, part: Int, all: Int, rest: Int) {
  require all > 0
  claim ((whole * part).ceil_div(all) <= rest) == (whole * (all - part) >= (whole - rest) * all)
}

// The step that the plain version looks up begins before the exact cost, and not far before it.
proof fn step_is_near(whole: Int, seconds: Int, fade: Int, left: Int, last: Int) {
  require 8200 <= whole <= 4_300_000_000, last == whole.ceil_div(step_cost) - 1
  require is_running(seconds, fade, left)

  spec effort = F64(whole) / F64(step_cost) * (1.0 - rounding_allowance)
  spec steps =
    steps_with(final_rate_of(effort, seconds, fade), tiring_of(effort, seconds, fade), left)
  spec step = steps.to_int_clamped(0, last)
  spec cost = cost_left(whole, seconds, fade, left)
  claim step * step_cost < cost <= step * step_cost + 8200

  (part, all) = (parts_left(seconds, fade, left), parts(seconds, fade))
  parts_fit(seconds, fade, left)
  unfold cost_left(whole, seconds, fade, left)
  prove 0 <= cost * all - whole * part < all
  prove 1 <= cost <= whole
  formula_is_near(effort, seconds, fade, left)
  share_is_near(whole, part, all, cost)
  head_start_outweighs(F64(whole), F64(part), F64(all), F64(steps), cost)
  truncation_is_near(steps, cost, last)
}

proof fn formula_is_near(effort: F64, seconds: Int, fade: Int, left: Int) {
  require 1.0 <= effort <= 1e7, is_running(seconds, fade, left)

  spec steps =
    steps_with(final_rate_of(effort, seconds, fade), tiring_of(effort, seconds, fade), left)
  spec exact = effort * F64(parts_left(seconds, fade, left)) / F64(parts(seconds, fade))
  claim exact * (1.0 - 3.59e-7) <= F64(steps) <= exact * (1.0 + 3.59e-7)

  swing = effort / F64(seconds) * F64(fade) / F64(200 - fade)
  (rate, tiring) = (effort / F64(seconds) - swing, swing / F64(seconds))
  rates_are_near(effort, seconds, fade, left)
  rounds_six_times(rate, tiring, left)
  unfold steps_with(final_rate_of(effort, seconds, fade), tiring_of(effort, seconds, fade), left)
  unfold final_rate_of(effort, seconds, fade)
  unfold tiring_of(effort, seconds, fade)
}

proof fn rates_are_near(effort: F64, seconds: Int, fade: Int, left: Int) {
  require 1.0 <= effort <= 1e7, is_running(seconds, fade, left)

  spec swing = effort / F64(seconds) * F64(fade) / F64(200 - fade)
  spec rate = effort / F64(seconds) - swing
  spec tiring = swing / F64(seconds)
  spec exact = effort * F64(parts_left(seconds, fade, left)) / F64(parts(seconds, fade))
  claim 1e-9 <= rate <= 1e9 and 0.0 <= tiring <= 1e9
  claim F64(left) * (rate + tiring * F64(left)) <= exact * (1.0 + 1e-10)
  claim F64(left) * (rate + tiring * F64(left)) >= exact * (1.0 - 1e-10)
}

proof fn rounds_six_times(rate: F64, tiring: F64, left: Int) {
  require 1e-9 <= rate <= 1e9, 0.0 <= tiring <= 1e9, 0 < left < hundred_hours

  spec steps = F32(left) * (F32(rate) + F32(tiring) * F32(left))
  spec exact = F64(left) * (rate + tiring * F64(left))
  claim exact * (1.0 - 3.58e-7) <= F64(steps) <= exact * (1.0 + 3.58e-7)
}

// The products are too large to convert, so this goes by their difference.
proof fn share_is_near(whole: Int, part: Int, all: Int, cost: Int) {
  require 1 <= cost <= whole <= 4_300_000_000, 1 <= part <= all <= 30_000_000_000_000
  require 0 <= cost * all - whole * part < all

  spec share = F64(whole) * F64(part) / F64(all)
  claim F64(cost) - 1.1 <= share <= F64(cost) * (1.0 + 1e-11)

  prove 0.0 <= F64(cost * all - whole * part) <= F64(all)
}

proof fn head_start_outweighs(whole: F64, part: F64, all: F64, steps: F64, cost: Int) {
  spec exact = whole / F64(step_cost) * (1.0 - rounding_allowance) * part / all

  require 8200.0 <= whole <= 4.3e9, 1.0 <= part <= all <= 3e13, 1 <= cost <= 4_300_000_000
  require exact * (1.0 - 3.59e-7) <= steps <= exact * (1.0 + 3.59e-7)
  require F64(cost) - 1.1 <= whole * part / all <= F64(cost) * (1.0 + 1e-11)

  claim 0.0 <= steps <= 1e6 and F64(cost) - 3100.0 <= steps * 5000.0 <= F64(cost) * (1.0 - 1e-10)
}

proof fn truncation_is_near(steps: F32, cost: Int, last: Int) {
  require 1 <= cost <= (last + 1) * step_cost, 0 <= last <= 1_000_000, 0.0 <= F64(steps) <= 1e6
  require F64(cost) - 3100.0 <= F64(steps) * 5000.0 <= F64(cost) * (1.0 - 1e-10)

  spec step = steps.to_int_clamped(0, last)
  claim step * step_cost < cost <= step * step_cost + 8200
}
