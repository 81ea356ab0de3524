// Times of day, and the hours that a case covers.

// The minutes since midnight.
pub type Minute = Int where 0 <= it < 24 * 60

pub const day_starts: Minute = 9 * 60
pub const day_ends: Minute = 17 * 60

// Questions are asked, and witnesses found, on the hour and the half hour.
pub const half_hour = 30

pub fn format(time: Minute) -> Text { "{(time / 60).zero_pad(2)}:{(time % 60).zero_pad(2)}" }

// Reads "13:30", "13.30", "1330" or just the hour, "13".
pub fn parse(text: Str) -> Minute? {
  (hour_digits, minute_digits) = split(text)
  if hour_digits.size > 2 or minute_digits.size != 2 { return none }
  hour = try hour_digits.parse_digits(10)
  minute = try minute_digits.parse_digits(10)
  if hour >= 24 or minute >= 60 { return none }
  Minute(hour * 60 + minute)
}

fn split(text: Str) -> (Str, Str) {
  if text.cut(':') is (hour, some(minute)) { return (hour, minute) }
  if text.cut('.') is (hour, some(minute)) { return (hour, minute) }
  if text.size <= 2 { return (text, "00") }
  (text.first_bytes(text.size - 2), text.last_bytes(2))
}

test "a printed time reads back" (time: Minute) { expect parse(format(time)) == time }

test "the other ways to write a time" {
  expect parse(each("9:30", "09.30", "930", "0930")) == 570
  expect parse("13") == 780
}

test "what isn't a time" {
  expect parse(each("", "noon", "24:00", "12:60", "12:5", "-1", ":30", "12:30:00", "1é0")) is none
}
