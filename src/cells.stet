// The course, cut wherever a block begins or ends and at each water table.
//
// A comparison only has to know how many runners are in each cell. The cuts are kept as steps left
// to run, which is what the pace formula gives, so a runner is never looked up in the hills' table.
import ./course { Course, max_steps }
import ./race { Race }

// A bucket is 8 steps, which is small enough that few have a cut in them.
const buckets_per_step: F32 = 0.125

// Cell 0 has the runners who are waiting, and the last has those who have finished.
pub type Cells {
  // The meter at which each cell ends, apart from the last.
  ends: List<Int>,
  // A runner with fewer steps left than `limits[cell]` has passed the end of that cell.
  pub readonly limits: List<F32>,
  // The cell of a runner whose steps left are exactly at the bottom of each bucket.
  pub readonly by_bucket: List<u32>,
  top_bucket: i32,
}

// A runner has reached `meter` exactly when the pace formula leaves them fewer steps than this.
pub fn limit_at(course: Course, meter: Int) -> F32 {
  // A second's running takes at least 1/360,000 off the whole course, and rounding moves the
  // formula by less than a tenth of that. So this lies between everyone who's waiting and everyone
  // who isn't.
  start_line = F32(course.steps * (1.0 - 1.0 / 720_000.0))
  running = course.position_at[1..course.position_at.size - 1]
  steps = running.partition_point(position => position >= meter)
  if steps == 0 { F32.smallest_normal() } else { min(F32(steps), start_line) }
}

pub fn Cells.new(race: Race, course: Course) -> Cells {
  var ends: List<Int> = [0, race.length]
  for stretch in race.stretches { ends.append(stretch.block_edges()) }
  for table in race.water_tables { ends.push(table.at) }
  ends.sort()
  ends.dedup()

  var limits = ends.map(meter => limit_at(course, meter))

  // Nobody passes the last cell. A window's width may be rounded up by two, so it has two limits.
  limits.grow_by(2, -F32.infinity())

  var by_bucket = List<u32>(), cell = ends.size
  while cell > 0 {
    bottom = F32(by_bucket.size) / buckets_per_step
    while cell > 0 and bottom >= limits[cell - 1] { cell -= 1 }
    by_bucket.push(u32(cell))
  }

  by_bucket.push(0)
  Cells { ends, limits, top_bucket: i32(by_bucket.size - 2), by_bucket }
}

pub fn Cells.size(self) -> Size { @ends.size + 1 }

// The cell that begins at `meter`, which is one of the cuts.
pub fn Cells.starting_at(self, meter: Int) -> Int { @ends.partition_point(end => end <= meter) }

// A runner's cell is from `by_bucket[bucket + 1]` to `by_bucket[bucket]`. Those who have finished
// are in the first bucket, and the top one has only those who are waiting.
pub inline fn Cells.bucket(self, steps_left: F32) -> i32 {
  min(i32((steps_left * buckets_per_step).to_int_clamped(0, max_steps)), @top_bucket)
}

pub inline fn Cells.find(self, steps_left: F32, bucket: Int) -> Int {
  // The first step is the only likely one, and takes no branch.
  var cell = Int(@by_bucket[bucket + 1])
  cell += Int(steps_left < @limits[cell])
  while steps_left < @limits[cell] { cell += 1 }
  cell
}

pub fn Cells.cell_of(self, steps_left: F32) -> Int { @find(steps_left, @bucket(steps_left)) }
