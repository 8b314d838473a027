// The times that organizers write, and the seconds that runners are placed by.

// Seconds since midnight on race day. The range has room for the latest start, the slowest finish
// and the minute after that, and an F32 holds all of it exactly.
pub type Second = i32 where 0 <= it <= 1_000_000

// Hours are written with at most two digits, so every written time is less than this.
pub const hundred_hours = 100 * 3600

// Reads H:MM or H:MM:SS, and returns the seconds.
fn read_seconds(text: Str) -> Int? {
  parts = text.split(':').list()
  if parts.size is not 2 | 3 or parts[0].size > 2 { return none }
  hours = try parts[0].parse_digits(10)
  minutes = try read_sixtieths(parts[1])
  seconds = if parts.size == 3 { try read_sixtieths(parts[2]) } else { 0 }
  Int(hours) * 3600 + minutes * 60 + seconds
}

fn read_sixtieths(text: Str) -> Int? {
  number = try text.parse_digits(10)
  if text.size == 2 and number < 60 { Int(number) } else { none }
}

// Minutes since midnight on race day. The hours keep counting, so 25:30 is early on the next day.
pub type Minute = distinct Int

pub Minute is Shown {
  fn text(self) -> Text {
    "{(Int(self) / 60).zero_pad(2)}:{(Int(self) % 60).zero_pad(2)}"
  }
}

pub Minute is FromText {
  misfit = "must be a time of day such as 08:30"

  fn read(text: Str) -> Minute? {
    seconds = try read_seconds(text)
    if seconds % 60 == 0 { Minute(seconds / 60) } else { none }
  }
}

pub fn Minute.first_second(self) -> Second { i32(Int(self) * 60) }

// How long a runner takes from the start line to the finish line.
pub data FinishTime { seconds: Int where 0 < it < hundred_hours }

pub FinishTime is Shown {
  fn text(self) -> Text {
    "{@seconds / 3600}:{(@seconds / 60 % 60).zero_pad(2)}:{(@seconds % 60).zero_pad(2)}"
  }
}

pub FinishTime is FromText {
  misfit = "must be a finish time such as 3:45 or 3:45:30"

  fn read(text: Str) -> FinishTime? {
    seconds = try read_seconds(text)
    if seconds > 0 { FinishTime { seconds } } else { none }
  }
}
