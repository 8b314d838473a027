// The cut-offs, at which anyone who's too far behind is moved to the sidewalk.
import ./course { Length }
import ./times { Delay, TimeOfDay }
import ./waves { Name }

pub data Cutoff { name: Name, at: Length, time: TimeOfDay?, after_last_start: Delay? }
  where (time is none) != (after_last_start is none),
    "must have exactly one of `time` and `after_last_start`"
