// The course, cut wherever a block begins or ends and at each water table.
//
// A comparison only has to know how many runners are in each cell. The cuts are kept as steps left
// to run, which is what the pace formula gives, so a runner is never looked up in the hills' table.
part proofs/cells

import ./course { Course, is_effort, max_steps }
import ./crowding { Stretch }
import ./formula { start_line_of, steps_grow, steps_left, steps_with, takes }
import ./pace { Pace }
import ./race { Race }
import ./times { Second }

// A bucket is 8 steps, which is small enough that few have a cut in them.
const buckets_per_step: F32 = 0.125

// Cell 0 has the runners who are waiting, and the last has those who have finished.
pub type Cells {
  // The meter at which each cell ends, apart from the last.
  pub readonly ends: List<Int>,
  // A runner with fewer steps left than `limits[cell]` has passed the end of that cell.
  pub readonly limits: List<F32>,
  // How many limits are in each bucket or above it.
  pub readonly by_bucket: List<u32>,
  top_bucket: i32,
}
  claim @ends.size >= 2 and are_limits(@limits, @ends.size)
  claim every later in 0..@ends.size {
    every cut in 0..later { @ends[cut] < @ends[later] }
  }
  claim @top_bucket == bucket_of(@limits[0]) + 1 and @by_bucket.size == @top_bucket + 2
  claim every bucket, cell in @by_bucket { counts_limits(@limits, @ends.size, bucket, cell) }

// `cuts` limits in order, and then two that nobody passes.
pub spec fn are_limits(limits: [F32], cuts: Int) -> Bool {
  0 < cuts
    and limits.size == cuts + 2
    and (every cut in 0..cuts { 0.0 < limits[cut] <= 1e7 })
    and (every cut in cuts..limits.size { limits[cut] == -F32.infinity() })
    and every later in 0..limits.size {
      every cut in 0..later { limits[later] <= limits[cut] }
    }
}

// The cells are those of this course, from its start line to its finish.
pub spec fn Cells.are_on(self, course: Course) -> Bool {
  @ends[0] == 0
    and @ends[@ends.size - 1] == course.length
    and @limits[0] == start_line_of(course.steps)
    and every cut, meter in @ends { is_limit(course, meter, @limits[cut]) }
}

// Everyone has passed a cut before the first, and nobody has passed one after the last.
pub spec fn Cells.limit(self, cut: Int) -> F32 {
  if cut < 0 { F32.infinity() } else if cut < @ends.size { @limits[cut] } else { -F32.infinity() }
}

pub spec fn Cells.has(self, cell: Int, steps: F32) -> Bool {
  0 <= cell <= @ends.size and every cut, limit in @limits { (steps < limit) == (cut < cell) }
}

pub spec fn is_limit(course: Course, meter: Int, limit: F32) -> Bool {
  opaque

  claim if result {
    0 <= meter <= course.length and 0.0 < limit <= start_line_of(course.steps)
  }

  0 <= meter <= course.length and 0.0 < limit <= start_line_of(course.steps) and every steps: F32 {
    if 1e-10 <= steps < start_line_of(course.steps) {
      (steps < limit)
        == (course.position_at[1 + steps.to_int_clamped(0, course.position_at.size - 3)] >= meter)
    }
  }
}

// A runner has reached `meter` exactly when the pace formula leaves them fewer steps than its
// limit.
pub proof fn limit_decides(course: Course, meter: Int, limit: F32, pace: Pace, now: Second) {
  require is_limit(course, meter, limit)
  require takes(pace.final_rate, pace.tiring, pace.finish - pace.start, start_line_of(course.steps))
  claim (steps_left(pace, now) < limit) == (pace.position(course, now) >= meter)

  (seconds, left) = (pace.finish - pace.start, max(pace.finish - now, 0))
  if now <= pace.start {
    steps_grow(pace.final_rate, pace.tiring, seconds, left)
  } else {
    steps_grow(pace.final_rate, pace.tiring, left, seconds - 1)
    if now < pace.finish {
      unfold is_limit(course, meter, limit)
      unfold steps_with(pace.final_rate, pace.tiring, left)
    }
  }
}

pub fn limit_at(course: Course, meter: Int) -> F32 {
  proved require 0 <= meter <= course.length
  claim is_limit(course, meter, result)
  claim identical(result, limit_of(course, meter))

  running = course.position_at[1..course.position_at.size - 1]
  steps = running.partition_point(position => position >= meter)
  proof steps_to_are(course, meter, steps)
  if steps == 0 { return F32.smallest_normal() }

  // The prover doesn't know that an F32 holds every whole number up to 2^24.
  limit = F32(steps)
  if limit.to_int_clamped(0, max_steps) != steps { panic("a count of steps is exact in F32") }
  proof limit_is_exact(course, meter, steps)
  min(limit, start_line_of(course.steps))
}

pub spec fn has_edges(ends: [Int], stretch: Stretch) -> Bool {
  every block in 0..=stretch.blocks() { ends.has(stretch.edge(block)) }
}

pub fn Cells.new(race: Race, course: Course) -> Cells {
  proved require race.is_laid_out() and course.length == race.length
  claim result.are_on(course)
  claim every stretch in race.stretches { has_edges(result.ends, stretch) }
  claim every table in race.water_tables { result.ends.has(table.at) }

  var ends: List<Int> = [0, race.length]
  for done, stretch in race.stretches {
    invariant every each in 0..done { has_edges(ends, race.stretches[each]) }
    invariant ends.has(0)
      and ends.has(race.length)
      and every end in ends { 0 <= end <= race.length }

    edges = stretch.block_edges()

    ends.append(edges)
  }

  for table in race.water_tables {
    invariant every stretch in race.stretches { has_edges(ends, stretch) }

    ends.push(table.at)
  }

  ends.sort()
  ends.dedup()
  prove every stretch in race.stretches { has_edges(ends, stretch) }
  prove every table in race.water_tables { ends.has(table.at) }
  prove ends.has(0) and ends.has(race.length) and every end in ends { 0 <= end <= race.length }
  prove every later in 0..ends.size {
    every cut in 0..later { ends[cut] < ends[later] }
  }

  prove ends.size >= 2 and ends[0] == 0 and ends[ends.size - 1] == race.length

  var limits = ends.map(meter => limit_at(course, meter))
  prove every cut, meter in ends {
    is_limit(course, meter, limits[cut]) and identical(limits[cut], limit_of(course, meter))
  }

  prove every later in 0..ends.size {
    every cut in 0..later { limits[later] <= limits[cut] }
  } by {
    limits_fall(course, ends[cut], ends[later])
  }

  proof first_limit_is_start_line(course)

  // Nobody passes the last cell. A window's width may be rounded up by two, so it has two limits.
  limits.grow_by(2, -F32.infinity())

  top_bucket = bucket_of(limits[0]) + 1
  Cells { by_bucket: count_by_bucket(limits, ends.size, top_bucket + 2), ends, limits, top_bucket }
}

fn count_by_bucket(limits: [F32], cuts: Size, buckets: Int) -> List<u32> {
  proved require are_limits(limits, cuts) and buckets >= 0
  claim result.size == buckets
  claim every bucket, cell in result { counts_limits(limits, cuts, bucket, cell) }

  prove every later in 0..cuts {
    every cut in 0..later { bucket_of(limits[later]) <= bucket_of(limits[cut]) }
  }

  var by_bucket = List<u32>(), cell = cuts
  for bucket in 0..buckets {
    invariant by_bucket.size == bucket and 0 <= cell <= cuts
    invariant every cut in cell..cuts { bucket_of(limits[cut]) < bucket }

    while cell > 0 and bucket_of(limits[cell - 1]) < bucket {
      invariant 0 <= cell <= cuts and every cut in cell..cuts { bucket_of(limits[cut]) < bucket }

      cell -= 1
    }

    by_bucket.push(u32(cell))
  }

  by_bucket
}

pub fn Cells.size(self) -> Size { @ends.size + 1 }

// The cell that begins at `meter`, which is one of the cuts.
pub fn Cells.starting_at(self, meter: Int) -> Int {
  claim if @ends.has(meter) { @begins(result, meter) }

  @ends.partition_point(end => end <= meter)
}

pub spec fn Cells.begins(self, cell: Int, meter: Int) -> Bool {
  0 < cell <= @ends.size and @ends[cell - 1] == meter
}

inline fn bucket_of(steps_left: F32) -> i32 {
  i32((steps_left * buckets_per_step).to_int_clamped(0, max_steps))
}

// Those who have finished are in the first bucket, and the top one has only those who are waiting.
pub inline fn Cells.bucket(self, steps_left: F32) -> i32 { min(bucket_of(steps_left), @top_bucket) }

// A runner's cell is from `by_bucket[bucket + 1]` to `by_bucket[bucket]`.
pub proof fn bucket_has_cell(cells: Cells, steps: F32) {
  require not steps.is_nan()

  spec bucket = cells.bucket(steps)
  claim 0 <= bucket < cells.by_bucket.size - 1
  claim cells.by_bucket[bucket + 1] <= cells.ends.size
    and cells.by_bucket[bucket] <= cells.ends.size
  claim every cut, limit in cells.limits {
    (cut >= cells.by_bucket[bucket + 1] or steps < limit)
      and (cut < cells.by_bucket[bucket] or steps >= limit)
  } by {
    if limit <= steps { buckets_grow(limit, steps) } else { buckets_grow(steps, limit) }
  }
}

pub inline fn Cells.find(self, steps_left: F32, bucket: Int) -> Int {
  spec is_its_bucket = not steps_left.is_nan() and bucket == @bucket(steps_left)
  claim if is_its_bucket { @has(result, steps_left) }

  proof if is_its_bucket { bucket_has_cell(self, steps_left) }

  // The first step is the only likely one, and takes no branch.
  var cell = Int(@by_bucket[bucket + 1])
  cell += Int(steps_left < @limits[cell])
  while steps_left < @limits[cell] {
    invariant if is_its_bucket {
      0 <= cell <= @ends.size and every cut in 0..cell { steps_left < @limits[cut] }
    }

    cell += 1
  }

  cell
}

pub fn Cells.cell_of(self, steps_left: F32) -> Int {
  claim if not steps_left.is_nan() { @has(result, steps_left) }

  @find(steps_left, @bucket(steps_left))
}
