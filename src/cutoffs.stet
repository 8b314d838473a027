// The cut-offs, at which anyone who's too far behind is moved to the sidewalk.
import ./course { Length }
import ./field { Field }
import ./times { Delay, Minute, TimeOfDay }
import ./waves { Name }

pub data Cutoff { name: Name, at: Length, time: TimeOfDay?, after_last_start: Delay? }
  where (time is none) != (after_last_start is none),
    "must have exactly one of `time` and `after_last_start`"

// `last_start` is the second at which the plan's last runner crosses the start line.
pub fn Cutoff.minute(self, last_start: Int) -> Minute {
  delay = @after_last_start else return @time else panic("a cut-off has one or the other")
  Minute(last_start.ceil_div(60) + delay.minutes)
}

// `cutoff` is an index in the race's cut-offs.
pub data Move { cutoff: Int, minute: Minute }

// Returns each runner's move, or none if they keep the road to the finish.
pub fn find_moves(cutoffs: [Cutoff], field: Field) -> List<Move?> {
  last_start = field.last_start()
  List.filled_by(field.size(), runner => find_move(cutoffs, field, runner, last_start))
}

fn find_move(cutoffs: [Cutoff], field: Field, runner: Int, last_start: Int) -> Move? {
  var earliest: Move? = none
  for index, cutoff in cutoffs {
    minute = cutoff.minute(last_start)
    if earliest is some(move) and move.minute <= minute { continue }
    if field.pace(runner).position(field.course, minute.first_second()) < cutoff.at {
      earliest = Move { cutoff: index, minute }
    }
  }

  earliest
}
