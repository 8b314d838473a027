// A course's length and hills, as a table from effort to distance.
//
// Effort is counted in steps, and a step is what it takes to run half a meter on the flat. A pace
// only has to say how many steps a runner has left, and the table says where that puts them. So
// placing a runner costs the same however many hills there are.

// Paces are worked out in F32, which would lose whole meters on a much longer course.
pub const max_length = 1_000_000
pub const max_steps = 1 << 24

// Up to this length, nobody is placed short of a meter that they've reached.
const max_exact_length = 100_000

// A distance from the start line.
pub type Meter = Int where 0 <= it <= max_length
pub type Length = Int where 1 <= it <= max_length

// A slope in percent, which is negative downhill.
pub type Percent = Decimal(1)
pub type Grade = Percent where -100 <= it <= 100

pub data Hill { from: Meter, to: Meter, grade: Grade } where from < to, "must end after it starts"

// Costs are fine enough for every grade's to be a whole number.
const flat_cost = 10_000
pub const step_cost = flat_cost / 2
type Cost = Int where step_cost <= it <= 9 * step_cost

// Each 1% uphill adds 3.3% to the cost of a meter. Each 1% downhill saves 1.8%, until at -10%
// braking uses up any further gain.
fn cost_of_meter(grade: Grade) -> Cost {
  tenths = grade.units
  flat_cost + if tenths >= 0 { 33 * tenths } else { 18 * max(tenths, -100) }
}

// The cost of the course from `meter` to its finish.
pub spec fn cost_from(meter: Int, length: Int, hills: [Hill]) -> Int {
  claim result >= 0
  claim if meter <= length {
    8200 * (length - meter) <= result <= 43_000 * (length - meter)
  }

  if meter >= length { 0 } else { cost_at(meter, hills) + cost_from(meter + 1, length, hills) }
}

spec fn cost_at(meter: Int, hills: [Hill]) -> Int {
  claim 8200 <= result <= 43_000  // These are the costs at -10% and at 100%.

  hill = hills.last() else return flat_cost
  if hill.from <= meter < hill.to { return cost_of_meter(hill.grade) }
  cost_at(meter, hills[..hills.size - 1])
}

// The whole meters that a runner has covered, or `behind_line`. It's the course's length once
// they've finished.
pub type Position = i32

pub const behind_line = -1

pub type Course {
  pub readonly length: Length,
  // The effort of the whole course, less any allowance for rounding.
  pub readonly steps: F64,
  // A runner's position, by the step that they're on, counting back from the finish. The first
  // entry is for those who have finished, and the last for those who are waiting.
  pub readonly position_at: List<Position>,
}
  claim 3 <= @position_at.size <= max_steps
  claim @position_at[0] == @length and @position_at[@position_at.size - 1] == behind_line
  claim every step in 1..@position_at.size - 1 { 0 <= @position_at[step] < @length }
  claim is_descending(@position_at)
  claim is_effort(@steps) and @steps <= F64(@position_at.size - 2) + 1e-7

// From one meter at its easiest to the longest course at its hardest.
pub spec fn is_effort(steps: F64) -> Bool { 1.0 <= steps <= 1e7 }

pub spec fn is_descending(positions: [Position]) -> Bool {
  every i in 0..positions.size {
    every j in 0..i { positions[i] <= positions[j] }
  }
}

// The table and the effort are those of these hills.
pub spec fn Course.is_over(self, hills: [Hill]) -> Bool {
  opaque
  whole = cost_from(0, @length, hills)
  step_cost <= whole <= 43_000 * @length
    and (@length > max_exact_length
      or @steps == F64(whole) / F64(step_cost) * (1.0 - rounding_allowance))
    and @position_at.size == 2 + whole.ceil_div(step_cost)
    and every meter in 0..=@length {
      ends_at(@position_at, meter, cost_from(meter, @length, hills))
    }
}

// The steps that begin less than `cost` from the finish are the ones at `meter` or beyond it.
pub spec fn ends_at(position_at: [Position], meter: Int, cost: Int) -> Bool {
  every step in 0..position_at.size - 1 {
    (position_at[1 + step] >= meter) == (step * step_cost < cost)
  }
}

// The pace formula rounds at most six times in F32, each by one part in 2^24. Taking a little more
// than that off the effort means that a runner always has fewer steps left than they should, as the
// table needs of one who's exactly on a meter. On a longer course it could put them meters ahead.
pub const rounding_allowance = 3.6e-7

// The hills have to lie within the course, which is flat everywhere else.
pub fn Course.new(length: Length, hills: [Hill]) -> Course {
  claim result.length == length and result.is_over(hills)

  var costs: List<Cost> = List.filled(length, flat_cost)
  for done, hill in hills {
    invariant every meter, cost in costs { cost == cost_at(meter, hills[..done]) }

    costs[hill.from..hill.to].fill(cost_of_meter(hill.grade))
  }

  var position_at: List<Position> = [i32(length)], cost_to_finish = 0
  for meter in reverse 0..length {
    invariant step_cost * (length - meter) <= cost_to_finish <= 9 * step_cost * (length - meter)
    invariant position_at.size == 1 + cost_to_finish.ceil_div(step_cost)
    invariant position_at[0] == length and is_descending(position_at)
    invariant cost_to_finish == cost_from(meter, length, hills)
    invariant every step in 1..position_at.size { meter <= position_at[step] < length }
    invariant every later in meter..=length {
      cost_from(later, length, hills) <= cost_to_finish
        and ends_at(position_at, later, cost_from(later, length, hills))
    }

    cost_to_finish += costs[meter]
    position_at.grow_to(1 + cost_to_finish.ceil_div(step_cost), i32(meter))
  }

  position_at.push(behind_line)
  share = if length <= max_exact_length { 1.0 - rounding_allowance } else { 1.0 }
  Course { length, steps: F64(cost_to_finish) / F64(step_cost) * share, position_at }
}
