// The cut-offs, at which anyone who's too far behind is moved to the sidewalk.
import ./course { Length }
import ./field { Field }
import ./figures { Runners, comes_before, runners_in }
import ./times { Delay, Minute, TimeOfDay }
import ./waves { Name }

pub data Cutoff { name: Name, at: Length, time: TimeOfDay?, after_last_start: Delay? }
  where (time is none) != (after_last_start is none),
    "must have exactly one of `time` and `after_last_start`"

// `last_start` is the second at which the plan's last runner crosses the start line.
pub fn Cutoff.minute(self, last_start: Int) -> Minute {
  delay = @after_last_start else return @time else panic("a cut-off has one or the other")
  Minute(last_start.ceil_div(60) + delay.minutes)
}

// `cutoff` is an index in the race's cut-offs.
pub data Move { cutoff: Int, minute: Minute }

// Each runner has their move, or none if they miss no cut-off.
pub spec fn are_moves(moves: [Move?], runners: Runners, cutoffs: [Cutoff]) -> Bool {
  moves.size == runners.paces.size
    and every runner, move in moves { is_move_of(move, runners, runner, cutoffs) }
}

pub spec fn is_move_of(found: Move?, runners: Runners, runner: Int, cutoffs: [Cutoff]) -> Bool {
  move = found else return every cutoff in cutoffs { not runners.misses(runner, cutoff) }
  0 <= move.cutoff < cutoffs.size
    and Int(move.minute) == runners.minute_of(cutoffs[move.cutoff])
    and runners.is_moved_by(runner, cutoffs, move.cutoff)
}

pub fn find_moves(cutoffs: [Cutoff], field: Field) -> List<Move?> {
  claim are_moves(result, runners_in(field), cutoffs)

  last_start = field.last_start()
  List.filled_by(field.size(), runner => find_move(cutoffs, field, runner, last_start))
}

fn find_move(cutoffs: [Cutoff], field: Field, runner: Int, last_start: Int) -> Move? {
  spec runners = runners_in(field)
  proved require 0 <= runner < field.size() and last_start == runners.last_start()
  claim is_move_of(result, runners, runner, cutoffs)

  var earliest: Move? = none
  for index, cutoff in cutoffs {
    invariant if earliest is some(move) {
      0 <= move.cutoff < index
        and Int(move.minute) == runners.minute_of(cutoffs[move.cutoff])
        and runners.misses(runner, cutoffs[move.cutoff])
    }

    invariant every other in 0..index {
      if runners.misses(runner, cutoffs[other]) {
        earliest is some(move)
          and not comes_before(
            runners.minute_of(cutoffs[other]),
            other,
            Int(move.minute),
            move.cutoff,
          )
      }
    }

    minute = cutoff.minute(last_start)
    prove Int(minute) == runners.minute_of(cutoff)
    if earliest is some(move) and move.minute <= minute { continue }
    if field.pace(runner).position(field.course, minute.first_second()) < cutoff.at {
      earliest = Move { cutoff: index, minute }
    }
  }

  earliest
}
