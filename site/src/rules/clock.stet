// Times of day, in minutes since midnight.
import json { Json }

pub const half_hour = 30
pub const hour = 60
pub const end_of_day = 24 * hour

// It includes `from` and leaves out `until`, so one session may begin as another ends.
pub data Span is Json { from: Int, until: Int }

pub fn Span.length(self) -> Int { @until - @from }

pub fn Span.overlaps(self, other: Span) -> Bool { @from < other.until and other.from < @until }

pub fn Span.covers(self, other: Span) -> Bool { @from <= other.from and other.until <= @until }

pub fn Span.text(self) -> Text { "{time_text(@from)}–{time_text(@until)}" }

pub fn time_text(time: Int) -> Text { "{(time / hour).zero_pad(2)}:{(time % hour).zero_pad(2)}" }

// Every hour and half hour from `from` to `last`, both included.
pub fn half_hours(from: Int, last: Int) -> List<Int> {
  claim every time: Int {
    result.has(time) == (time % 30 == 0 and from <= time <= last)
  }

  var times = List<Int>()
  for step in from.ceil_div(half_hour)..last.floor_div(half_hour) + 1 {
    invariant every time: Int {
      times.has(time) == (time % 30 == 0 and from <= time < step * 30 and time <= last)
    }

    times.push(step * half_hour)
  }

  times
}

// Reads "9", "9:30", "14.00" or "2pm". Nobody practices at night, so "3" is three in the afternoon,
// though "03:00" isn't.
pub fn read_time(text: Str) -> Int? {
  lowered = text.trim().lower_ascii()
  (is_am, is_pm) = (lowered.ends_with("am"), lowered.ends_with("pm"))
  digits =
    (lowered.strip_suffix("am") else lowered.strip_suffix("pm") else lowered).replace(".", ":")
  (hour_digits, minute_digits) = digits.trim().cut(':')
  hours = try hour_digits.parse_digits(10)
  minutes = try (minute_digits else "00").parse_digits(10)
  if hours > 23 or minutes > 59 or (minute_digits else "00").size != 2 { return none }

  if is_am or is_pm {
    if not 1 <= hours <= 12 { return none }
    return (hours % 12 + if is_pm { 12 } else { 0 }) * hour + minutes
  }

  is_afternoon = 1 <= hours <= 6 and hour_digits.size == 1
  (hours + if is_afternoon { 12 } else { 0 }) * hour + minutes
}

expect half_hours(545, 630) == [570, 600, 630]

test "times are read as people write them" {
  written = ["9", "9.30", "3", "03:00", "2 PM", "12pm", "12am", "6:15am"]
  read = written.filter_map(text => read_time(text)).map(time_text)
  expect read == ["09:00", "09:30", "15:00", "03:00", "14:00", "12:00", "00:00", "06:15"]
  expect read_time(each("", "24", "9:60", "9:5", "13pm", "-1", "noonish")) is none
}

test "every time reads back as it's printed" {
  for time in 0..end_of_day { expect read_time(time_text(time)) == time }
}
