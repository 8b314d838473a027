// What it means for a road to be closed, and whether its permit allows that. sweep.stet works out
// each road's closure.
import ./cutoffs { Cutoff }
import ./field { Field }
import ./figures { runners_in }
import ./race { Road }
import ./times { Minute, Second }

pub data Closure { closes: Minute, reopens: Minute }

// No runner reaches the road until after `from`, and they've all left it in time to clean up by
// `until`, or have been moved if it has a sidewalk. That covers every second, and not only those
// that have a snapshot.
pub spec fn is_only_used_between(
  road: Road,
  field: Field,
  cutoffs: [Cutoff],
  from: Minute,
  until: Minute,
) -> Bool {
  every runner in 0..field.size() {
    every now: Second {
      (now > Int(from) * 60 or field.position(runner, now) < road.from)
        and (now < (Int(until) - road.cleanup_minutes) * 60
          or field.position(runner, now) >= road.to
          or road.sidewalk and runners_in(field).is_moved(runner, cutoffs, now / 60))
    }
  }
}

pub fn Closure.is_permitted(self, road: Road) -> Bool {
  road.permit_from <= @closes and @reopens <= road.permit_until
}
