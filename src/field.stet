// Every runner's pace under one plan, and the SIMD loop that places them all.
import ./course { Course, Position, max_steps }
import ./pace { Pace, Rate, never_moves_backward }
import ./runners { Runner }
import ./times { Minute, Second }

// Each part of a Pace has a list of its own, so that one load fills a vector.
pub type Field {
  pub readonly course: Course,
  starts: List<Second>,
  finishes: List<Second>,
  final_rates: List<Rate>,
  tirings: List<Rate>,
}
  claim @finishes.size == @starts.size
  claim @final_rates.size == @starts.size
  claim @tirings.size == @starts.size

pub fn Field.new(take course: Course, runners: [Runner], starts: [Second]) -> Field {
  require starts.size == runners.size
  claim result.size() == runners.size
  claim every i, runner in runners {
    result.pace(i).start == starts[i] and result.pace(i).finish == starts[i] + runner.finish.seconds
  }

  claim identical(result.course, old course)
  claim every i, runner in runners {
    identical(result.pace(i), Pace.new(result.course, runner, starts[i]))
  }

  paces = List.filled_by(runners.size, i => Pace.new(course, runners[i], starts[i]))
  Field {
    course,
    starts: paces.map(pace => pace.start),
    finishes: paces.map(pace => pace.finish),
    final_rates: paces.map(pace => pace.final_rate),
    tirings: paces.map(pace => pace.tiring),
  }
}

pub fn Field.size(self) -> Size { @starts.size }

// The last minute at which everyone is waiting, and the first at which they've all finished.
pub fn Field.minutes(self) -> (Minute, Minute) {
  require @size() > 0

  first_start = @starts.min() else panic("the field isn't empty")
  last_finish = @finishes.max() else panic("the field isn't empty")
  (Minute(first_start / 60), Minute(last_finish.ceil_div(60)))
}

pub fn Field.last_start(self) -> Second {
  claim every runner in 0..@size() { @pace(runner).start <= result }
  claim any runner in 0..@size() { @pace(runner).start == result }

  @starts.max() else panic("the field isn't empty")
}

pub fn Field.pace(self, runner: Int) -> Pace {
  require 0 <= runner < @size()

  Pace {
    start: @starts[runner],
    finish: @finishes[runner],
    final_rate: @final_rates[runner],
    tiring: @tirings[runner],
  }
}

// Where the plain version puts a runner.
pub spec fn Field.position(self, runner: Int, now: Second) -> Position {
  require 0 <= runner < @size()

  @pace(runner).position(@course, now)
}

pub proof fn nobody_moves_backward(field: Field) {
  claim every runner in 0..field.size() {
    every earlier: Second {
      every later: Second {
        if earlier <= later {
          field.position(runner, earlier) <= field.position(runner, later)
        }
      }
    }
  } by {
    never_moves_backward(field.pace(runner), field.course, earlier, later)
  }
}

pub fn Field.positions(self, now: Second) -> List<Position> {
  claim result.size == @size()
  claim every runner, position in result { position == @position(runner, now) }

  // The list holds steps at first. Looking them up in a second pass measured faster than a gather
  // inside the vector loop.
  var places = List.filled(@size(), i32(0))
  position_at = @course.position_at[..]
  find_steps(
    @starts,
    @finishes,
    @final_rates,
    @tirings,
    i32(position_at.size - 1),
    now,
    edit places,
  )
  for edit place in places { place = position_at[place] }
  places
}

// Works out each runner's index in a course's `position_at`, whose last is `waiting_step`.
simd fn find_steps(
  starts: [Second],
  finishes: [Second],
  final_rates: [Rate],
  tirings: [Rate],
  waiting_step: i32,
  now: Second,
  edit steps: [i32],
) {
  require starts.size == steps.size, finishes.size == steps.size
  require final_rates.size == steps.size, tirings.size == steps.size
  require 2 <= waiting_step < max_steps

  for i in 0..steps.size {
    left = F32(finishes[i] - now)
    steps_left = left * (final_rates[i] + tirings[i] * left)
    running_step = 1 + min(i32(steps_left.to_int_clamped(0, max_steps)), waiting_step - 2)
    steps[i] = if now <= starts[i] {
      waiting_step
    } else if now >= finishes[i] {
      0
    } else {
      running_step
    }
  }
}
