expect Minute.read("8:05") == Minute(485)
expect Minute.read("25:30") == Minute(1530)
expect Minute.read("8:05:30") is none
expect "{Minute(485)}" == "08:05"

expect FinishTime.read("3:45") == FinishTime { seconds: 13_500 }
expect FinishTime.read("99:59:59") == FinishTime { seconds: 359_999 }
expect FinishTime.read("0:00:00") is none

test "a finish time needs its seconds from 13 hours up, and no other time does" {
  for hours in 0..100 {
    for minutes in [1, 59] {
      (text, total) = ("{hours}:{minutes.zero_pad(2)}", hours * 60 + minutes)
      time = FinishTime { seconds: total * 60 }
      expect FinishTime.read(text) == if hours <= 12 { some(time) } else { none }
      expect FinishTime.read("{text}:00") == time
      expect Minute.read(text) == Minute(total)
      expect Delay.read(text) == Delay { minutes: total }
    }
  }
}

expect Delay.read("0:00") == Delay { minutes: 0 }
expect Delay.read("99:59") == Delay { minutes: 5999 }
expect Delay.read("0:50:00") is none

test "a malformed time is refused" {
  text = each("", "8", ":30", "8:5", "8:60", "8:00:60", "100:00", "-1:00", "1:00:00:00", "8.30")
  expect Minute.read(text) is none
  expect FinishTime.read(text) is none
  expect Delay.read(text) is none
}

test "a finish time reads back as it's printed" (time: FinishTime) {
  expect FinishTime.read("{time}") == time
}
