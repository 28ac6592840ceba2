// How long a work lasts, written as minutes and seconds, such as 28:30 or 125:00. It may also be
// entered with hours, as 2:05:00.

// This can't be zero, or a work would be performed and take no share.
pub type Seconds = Int where it >= 1

pub data RunningTime { seconds: Seconds }

pub RunningTime is Shown {
  fn text(self) -> Text { "{@seconds / 60}:{(@seconds % 60).zero_pad(2)}" }
}

// What a refusal says of a running time.
pub const requirement = "must be minutes and seconds, such as 28:30, or hours, minutes and "
  + "seconds, such as 1:30:00, and more than 0:00"

pub RunningTime is FromText {
  misfit = requirement

  fn read(text: Str) -> RunningTime? {
    (start, some(second_digits)) = text.cut_last(':') else return none
    minutes = match start.cut(':') {
      (digits, none) => i128(try digits.parse_digits(10))
      (hours, some(digits)) => i128(try hours.parse_digits(10)) * 60 + try read_sixtieths(digits)
    }

    total = try Int.of(minutes * 60 + try read_sixtieths(second_digits))
    RunningTime { seconds: try Seconds.of(total) }
  }
}

// Reads the minutes or seconds that follow a colon.
fn read_sixtieths(digits: Str) -> Int? {
  number = try digits.parse_digits(10)
  if digits.size == 2 and number < 60 { number } else { none }
}
