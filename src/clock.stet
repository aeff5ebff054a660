// Times within the one day that's simulated.

// Minutes since midnight. The end of the day is 24:00.
pub type Minute = Int where 0 <= it <= 24 * 60

// Reads a time such as 9:30 or 17:05.
pub fn parse(text: Str) -> Minute? {
  (hour_digits, rest) = text.cut(':')
  minute_digits = try rest
  if hour_digits.size > 2 or minute_digits.size != 2 { return none }
  hour = try hour_digits.parse_digits(10)
  minute = try minute_digits.parse_digits(10)
  if minute >= 60 { return none }
  Minute.of(hour * 60 + minute)
}

pub fn show(time: Int) -> Text {
  claim if 0 <= time <= 24 * 60 { parse(result) == time }

  "{(time / 60).zero_pad(2)}:{(time % 60).zero_pad(2)}"
}

test "every time reads back" {
  for time in 0..=24 * 60 { expect parse(show(time)) == time }
}

test "what isn't a time of day is refused" {
  expect parse("9:30") == 570
  expect parse(each("", "9", "9:3", ":30", "24:01", "12:60", "-1:00", "9:30:00", "9:+5")) is none
}
