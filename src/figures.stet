// What a comparison's figures mean, in terms of each runner's plain position.
//
// Nothing here runs. `compare` is proved to report what these say.
import ./course { Course }
import ./field { Field }
import ./forecasts { Forecast }
import ./formula { final_rate_of, tiring_of }
import ./pace { Pace, never_moves_backward }
import ./race { Road }
import ./roads { Closure, is_only_used_between }
import ./times { Second, hundred_hours }
import ./waves { Plan }

// A field under one plan, in the entry list's order.
pub spec data Runners { course: Course, paces: List<Pace> }

pub spec fn runners_in(field: Field) -> Runners {
  Runners {
    course: field.course,
    paces: range_list(0, field.size()).map(runner => field.pace(runner)),
  }
}

// These are the paces that `Field.new` would have for the plan's start times.
pub spec fn Runners.follow(self, plan: Plan, entries: [Forecast]) -> Bool {
  @paces.size == entries.size and every runner, pace in @paces {
    pace.start == plan.start_of(forecasts.times_of(entries), runner)
      and pace.finish == pace.start + entries[runner].seconds()
      and identical(
        pace.final_rate,
        final_rate_of(@course.steps, entries[runner].seconds(), entries[runner].fade()),
      )
      and identical(
        pace.tiring,
        tiring_of(@course.steps, entries[runner].seconds(), entries[runner].fade()),
      )
  }
}

// Everyone is waiting at the first Second, and has finished by the last.
pub spec fn second_at(minute: Int) -> Second { i32(max(0, min(minute * 60, 1_000_000))) }

// How many runners are at `meter` or beyond it, as a minute begins.
pub spec fn Runners.reached(self, meter: Int, minute: Int) -> Int {
  opaque

  claim 0 <= result <= @paces.size

  @paces.count(pace => pace.position(@course, second_at(minute)) >= meter)
}

// A road closes at the last whole minute before anyone reaches it, and its cleanup begins at the
// first when everyone has left it.
pub spec fn Runners.need(self, road: Road, closure: Closure) -> Bool {
  cleared = Int(closure.reopens) - road.cleanup_minutes
  @reached(road.from, Int(closure.closes)) == 0
    and @reached(road.from, Int(closure.closes) + 1) > 0
    and @reached(road.to, cleared) == @paces.size
    and @reached(road.to, cleared - 1) < @paces.size
}

// Nobody moves backward, so such a closure covers the seconds between the minutes too.
pub proof fn closure_keeps_road_clear(field: Field, road: Road, closure: Closure) {
  require runners_in(field).need(road, closure)
  claim is_only_used_between(road, field, closure.closes, closure.reopens)

  (closes, cleared) = (Int(closure.closes), Int(closure.reopens) - road.cleanup_minutes)
  runners = runners_in(field)
  unfold runners.reached(road.from, closes)
  unfold runners.reached(road.to, cleared)
  prove every runner in 0..field.size() {
    every now: Second {
      (now > closes * 60 or field.position(runner, now) < road.from)
        and (now < cleared * 60 or field.position(runner, now) >= road.to)
    }
  } by {
    pace = runners.paces[runner]
    prove identical(pace, field.pace(runner))
    prove pace.position(field.course, second_at(closes)) < road.from
    prove pace.position(field.course, second_at(cleared)) >= road.to
    if now <= closes * 60 {
      never_moves_backward(pace, field.course, now, second_at(closes))
    }

    if now >= cleared * 60 {
      never_moves_backward(pace, field.course, second_at(cleared), now)
    }
  }
}
