test "minutes and seconds are read" {
  expect RunningTime.read("28:30") == RunningTime { seconds: 1710 }
  expect RunningTime.read("125:00") == RunningTime { seconds: 7500 }
  expect RunningTime.read("0:01") == RunningTime { seconds: 1 }
}

test "anything else is refused" {
  text = each("", "28", "28:3", "28:60", "28:", ":30", "-1:30", "1:05:00", "0:00", "28.5")
  expect RunningTime.read(text) is none
  expect RunningTime.read("153722867280912931:00") is none
}

test "a running time reads back as it's printed" (time: RunningTime) {
  expect RunningTime.read("{time}") == time
}
