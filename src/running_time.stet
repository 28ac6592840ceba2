// How long a work lasts, written as minutes and seconds, such as 28:30 or 125:00.

// This can't be zero, or a work would be performed and take no share.
pub type Seconds = Int where it >= 1

pub data RunningTime { seconds: Seconds }

pub RunningTime is Shown {
  fn text(self) -> Text { "{@seconds / 60}:{(@seconds % 60).zero_pad(2)}" }
}

pub RunningTime is FromText {
  misfit = "must be minutes and seconds, such as 28:30, and more than 0:00"

  fn read(text: Str) -> RunningTime? {
    (minute_digits, some(second_digits)) = text.cut(':') else return none
    minutes = try minute_digits.parse_digits(10)
    seconds = try second_digits.parse_digits(10)
    if second_digits.size != 2 or seconds >= 60 { return none }

    total = try Int.of(i128(minutes) * 60 + seconds)
    RunningTime { seconds: try Seconds.of(total) }
  }
}
