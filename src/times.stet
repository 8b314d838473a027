// The times that organizers write, and the seconds that runners are placed by.

// Seconds since midnight on race day. The range has room for the latest start, the slowest finish
// and the minute after that, and an F32 holds all of it exactly.
pub type Second = i32 where 0 <= it <= 1_000_000

// Hours are written with at most two digits, so every written time is less than this.
pub const hundred_hours = 100 * 3600

// The number that one or two digits spell, or -1.
pub spec fn small_number(text: [u8]) -> Int {
  if not text.all(byte => byte.is_digit()) { return -1 }
  if text.size == 1 {
    text[0] - '0'
  } else if text.size == 2 {
    (text[0] - '0') * 10 + (text[1] - '0')
  } else {
    -1
  }
}

// The number below 60 that a colon and two digits spell, or -1.
pub spec fn sixtieths(text: [u8]) -> Int {
  if text.size == 3 and text[0] == ':' and small_number(text[1..]) < 60 {
    small_number(text[1..])
  } else {
    -1
  }
}

// Where the first colon has to be. Each part after the hours takes three bytes with its colon, so
// the one or two bytes that are left over are the hours.
spec fn first_colon(text: [u8]) -> Int { text.size % 3 }

// Even with two digits for its hours, a time without seconds is shorter than this.
spec fn spells_seconds(text: [u8]) -> Bool { text.size >= "H:MM:SS".size }

// The seconds that H:MM or H:MM:SS spells, with one or two digits for the hours, or -1.
pub spec fn spelled_seconds(text: [u8]) -> Int {
  if text.size is not 4 | 5 | 7 | 8 { return -1 }
  colon = first_colon(text)
  (hours, minutes) = (small_number(text[..colon]), sixtieths(text[colon..colon + 3]))
  seconds = if spells_seconds(text) { sixtieths(text[colon + 3..]) } else { 0 }
  if hours < 0 or minutes < 0 or seconds < 0 { -1 } else { hours * 3600 + minutes * 60 + seconds }
}

// The same for a finish time, which is never zero. With one colon and 13 or more before it, the
// text may well be minutes and seconds, so it spells none.
pub spec fn spelled_finish(text: [u8]) -> Int {
  seconds = spelled_seconds(text)
  if seconds <= 0 or not spells_seconds(text) and small_number(text[..first_colon(text)]) >= 13 {
    -1
  } else {
    seconds
  }
}

// Reads H:MM or H:MM:SS, and returns the seconds.
fn read_seconds(text: Str) -> Int? {
  claim if spelled_seconds(text) >= 0 { result == spelled_seconds(text) }

  proof if spelled_seconds(text) >= 0 { time_has_parts(text) }
  parts = text.split(':').list()
  if parts.size is not 2 | 3 or parts[0].size > 2 { return none }
  hours = try parts[0].parse_digits(10)
  minutes = try read_sixtieths(parts[1])
  seconds = if parts.size == 3 { try read_sixtieths(parts[2]) } else { 0 }
  Int(hours) * 3600 + minutes * 60 + seconds
}

// Whether a time that `read_seconds` accepts is H:MM:SS. The claims have `spells_seconds` instead,
// so that one slip can't change both.
fn has_seconds(text: Str) -> Bool { text.size >= "H:MM:SS".size }

proof fn time_has_parts(text: [u8]) {
  require spelled_seconds(text) >= 0

  spec colon = first_colon(text)
  spec hours = text[..colon]
  spec minutes = text[colon + 1..colon + 3]
  claim text.parts(':')
    == if spells_seconds(text) { [hours, minutes, text[colon + 4..]] } else { [hours, minutes] }
  claim hours.parse_digits(10) == small_number(hours)

  parts_join(hours, ':', minutes)
  if spells_seconds(text) {
    prove text == hours + [':'] + minutes + [':'] + text[colon + 4..]
    parts_join(hours + [':'] + minutes, ':', text[colon + 4..])
  } else {
    prove text == hours + [':'] + minutes
  }
}

fn read_sixtieths(text: Str) -> Int? {
  claim if text.size == 2 and 0 <= small_number(text) < 60 { result == small_number(text) }

  number = try text.parse_digits(10)
  if text.size == 2 and number < 60 { Int(number) } else { none }
}

// Minutes since midnight on race day. The hours keep counting, so 25:30 is early on the next day.
pub type Minute = distinct Int

pub Minute is Shown {
  fn text(self) -> Text {
    "{(Int(self) / 60).zero_pad(2)}:{(Int(self) % 60).zero_pad(2)}"
  }
}

pub Minute is FromText {
  misfit = "must be a time of day such as 08:30"

  fn read(text: Str) -> Minute? {
    seconds = try read_seconds(text)
    if seconds % 60 == 0 { Minute(seconds / 60) } else { none }
  }
}

pub fn Minute.first_second(self) -> Second { i32(Int(self) * 60) }

// A minute that can be written in a race file.
pub type TimeOfDay = Minute where 0 <= it < Minute(hundred_hours / 60)

// How long after the last start a cut-off comes.
pub data Delay { minutes: Int where 0 <= it < hundred_hours / 60 }

pub Delay is Shown {
  fn text(self) -> Text { "{@minutes / 60}:{(@minutes % 60).zero_pad(2)}" }
}

pub Delay is FromText {
  misfit = "must be hours and minutes such as 2:30"

  fn read(text: Str) -> Delay? {
    seconds = try read_seconds(text)
    if has_seconds(text) { none } else { Delay { minutes: seconds / 60 } }
  }
}

// A finish time this long has to be written with its seconds, since 13:00 may be a 5 km's minutes.
pub const thirteen_hours = 13 * 3600

// How long a runner takes from the start line to the finish line.
pub data FinishTime { seconds: Int where 0 < it < hundred_hours }

pub FinishTime is Shown {
  fn text(self) -> Text {
    "{@seconds / 3600}:{(@seconds / 60 % 60).zero_pad(2)}:{(@seconds % 60).zero_pad(2)}"
  }
}

pub FinishTime is FromText {
  misfit = "must be a finish time such as 3:45 or 3:45:30. "
    + "From 13:00 up, write hours, minutes and seconds, as in 0:35:30 or 13:00:00"

  fn read(text: Str) -> FinishTime? {
    claim if spelled_finish(text) > 0 {
      result is some(time) and time.seconds == spelled_finish(text)
    }

    // Nobody is taken to need 13 hours or more, unless their time has all three parts.
    claim if result is some(time) and time.seconds >= 13 * 3600 { text.bytes.parts(':').size == 3 }

    seconds = try read_seconds(text)
    if seconds >= thirteen_hours and not has_seconds(text) { return none }
    if seconds > 0 { FinishTime { seconds } } else { none }
  }
}
