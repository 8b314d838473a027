// Why a limit in steps stands for a meter, and a bucket for a few cells.
part of cells

// How many steps from the finish have a runner at `meter` or beyond it.
spec fn steps_to(course: Course, meter: Int) -> Int {
  opaque
  course.position_at[1..course.position_at.size - 1].count(position => position >= meter)
}

spec fn limit_of(course: Course, meter: Int) -> F32 {
  opaque
  steps = steps_to(course, meter)
  if steps == 0 { F32.smallest_normal() } else { min(F32(steps), start_line_of(course.steps)) }
}

spec fn divides(course: Course, meter: Int, steps: Int) -> Bool {
  0 <= steps <= course.position_at.size - 2 and every step in 1..course.position_at.size - 1 {
    (step <= steps) == (course.position_at[step] >= meter)
  }
}

proof fn steps_to_are(course: Course, meter: Int, steps: Int) {
  require divides(course, meter, steps)
  claim steps == steps_to(course, meter)

  running = course.position_at[1..course.position_at.size - 1]
  prove running[..steps].count(position => position >= meter) == steps
}

proof fn limit_is_exact(course: Course, meter: Int, steps: Int) {
  require 0 <= meter <= course.length, divides(course, meter, steps), steps > 0
  require F32(steps).to_int_clamped(0, max_steps) == steps
  claim is_limit(course, meter, min(F32(steps), start_line_of(course.steps)))

  last = course.position_at.size - 3
  start_line = start_line_of(course.steps)
  prove 0.5 <= start_line <= F32(last + 1)
  prove every left: F32 {
    if 1e-10 <= left < start_line {
      (left < F32(steps)) == (left.to_int_clamped(0, last) < steps)
    }
  } by {
    truncation_decides(left, steps, last)
  }
}

proof fn truncation_decides(left: F32, steps: Int, last: Int) {
  require 0.0 <= left <= 1e7, left < F32(last + 1), 0 < steps <= last + 1 <= max_steps
  require F32(steps).to_int_clamped(0, max_steps) == steps
  claim (left < F32(steps)) == (left.to_int_clamped(0, last) < steps)
}

proof fn limits_fall(course: Course, nearer: Int, further: Int) {
  require nearer <= further
  claim limit_of(course, further) <= limit_of(course, nearer)

  prove 0 <= steps_to(course, further) <= steps_to(course, nearer) <= max_steps
  prove 0.5 <= start_line_of(course.steps) <= 1e7

  unfold limit_of(course, further)
  unfold limit_of(course, nearer)
}

proof fn first_limit_is_start_line(course: Course) {
  claim limit_of(course, 0) == start_line_of(course.steps)
  claim 0.5 <= start_line_of(course.steps) <= 1e7
}

spec fn counts_limits(limits: [F32], cuts: Int, bucket: Int, count: Int) -> Bool {
  0 <= count <= cuts <= limits.size
    and every cut in 0..cuts { (cut < count) == (bucket_of(limits[cut]) >= bucket) }
}

proof fn buckets_grow(less: F32, more: F32) {
  require less <= more
  claim bucket_of(less) <= bucket_of(more)
}
