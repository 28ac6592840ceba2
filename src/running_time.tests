test "minutes and seconds are read" {
  expect RunningTime.read("28:30") == RunningTime { seconds: 1710 }
  expect RunningTime.read("125:00") == RunningTime { seconds: 7500 }
  expect RunningTime.read("0:01") == RunningTime { seconds: 1 }
}

test "a running time that's malformed, zero or too long is refused" {
  text = each("", "28", "28:3", "28:60", "28:", ":30", "-1:30", "0:00", "28.5")
  expect RunningTime.read(text) is none
  expect RunningTime.read("153722867280912931:00") is none
}

test "a running time may begin with hours" {
  expect RunningTime.read("1:05:00") == RunningTime { seconds: 3900 }
  expect RunningTime.read("01:59:59") == RunningTime { seconds: 7199 }
  expect RunningTime.read(each(":30:00", "1::00", "1:30:", "-1:30:00", "1:00:60", "1:00:0")) is none
}

test "the most hours that fit are read, and a second more is refused" {
  expect RunningTime.read("2562047788015215:30:07") == RunningTime { seconds: Int.max_value() }
  expect RunningTime.read("2562047788015215:30:08") is none
}

test "a running time reads back as it's printed" (time: RunningTime) {
  expect RunningTime.read("{time}") == time
}

type Part = Int where 0 <= it <= 120

test "hours are read if the minutes and seconds each have two digits and are below 60" (
  hours: u32,
  minutes: Part,
  seconds: Part,
) {
  parts = [minutes.zero_pad(each(1..=3)), seconds.zero_pad(each(1..=3))]
  total = Int(hours) * 3600 + minutes * 60 + seconds
  is_valid = parts.all(digits => digits.size == 2) and minutes < 60 and seconds < 60 and total > 0
  time = RunningTime.read("{hours}:{parts[0]}:{parts[1]}")
  if is_valid { expect time?.seconds == total } else { expect time is none }
}
