// When a road has to be closed, and whether its permit allows that.
import ./cutoffs { Cutoff, Move, are_moves }
import ./field { Field }
import ./figures { runners_in, second_at }
import ./pace { never_moves_backward }
import ./race { Road }
import ./timeline { Timeline }
import ./times { Minute, Second }

pub data Closure { closes: Minute, reopens: Minute }

// No runner reaches the road until after `from`, and they've all left it in time to clean up by
// `until`, or have been moved if it has a sidewalk. That covers every second, and not only those
// that have a snapshot.
pub spec fn is_only_used_between(
  road: Road,
  field: Field,
  cutoffs: [Cutoff],
  from: Minute,
  until: Minute,
) -> Bool {
  every runner in 0..field.size() {
    every now: Second {
      (now > Int(from) * 60 or field.position(runner, now) < road.from)
        and (now < (Int(until) - road.cleanup_minutes) * 60
          or field.position(runner, now) >= road.to
          or road.sidewalk and runners_in(field).is_moved(runner, cutoffs, now / 60))
    }
  }
}

// A gap between two waves doesn't reopen the road, since the rear includes those who are waiting.
pub fn closure(
  road: Road,
  timeline: Timeline,
  moves: [Move?],
  cutoffs: ProofOnly<List<Cutoff>>,
) -> Closure {
  proved require are_moves(moves, runners_in(timeline.field), cutoffs)
  claim is_only_used_between(road, timeline.field, cutoffs, result.closes, result.reopens)

  unreached = timeline.snapshots.last_where(snapshot => snapshot.spread.front < road.from)
    else panic("everyone is waiting in the first snapshot")
  cleared = timeline.snapshots.first_where(snapshot => {
    snapshot.spread.rear >= road.to
      or road.sidewalk
        and snapshot.minute >= unreached.minute
        and are_past_or_moved(timeline.field, moves, road.to, snapshot.minute)
  }) else panic("everyone has finished in the last snapshot")

  spec field = timeline.field
  prove every runner in 0..field.size() {
    every now: Second {
      if now >= Int(cleared.minute) * 60 and field.position(runner, now) < road.to {
        road.sidewalk and runners_in(field).is_moved(runner, cutoffs, now / 60)
      }
    }
  } by {
    never_moves_backward(field.pace(runner), field.course, second_at(Int(cleared.minute)), now)
    prove moves[runner] is some(move) and move.minute <= cleared.minute
  }

  Closure { closes: unreached.minute, reopens: cleared.minute + Minute(road.cleanup_minutes) }
}

fn are_past_or_moved(field: Field, moves: [Move?], meter: Int, minute: Minute) -> Bool {
  every runner in 0..field.size() {
    moves[runner] is some(move) and move.minute <= minute
      or field.pace(runner).position(field.course, minute.first_second()) >= meter
  }
}

pub fn Closure.is_permitted(self, road: Road) -> Bool {
  road.permit_from <= @closes and @reopens <= road.permit_until
}
