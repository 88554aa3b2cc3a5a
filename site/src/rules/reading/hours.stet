// Reads a range of hours, for a wish or a court.
import ../clock { Span, end_of_day, half_hour, hour, read_time }

pub fn read_hours(words: Str) -> Span? {
  if words == "morning" { return Span { from: 0, until: 12 * hour } }
  if words == "afternoon" { return Span { from: 12 * hour, until: end_of_day } }
  if words.strip_prefix("after ") is some(time) {
    return hours_between(try read_time(time), end_of_day)
  }

  if words.strip_prefix("before ") is some(time) { return hours_between(0, try read_time(time)) }
  if words.replace(" to ", "-").cut('-') is (from, some(until)) {
    return read_range(from.trim(), until.trim().lower_ascii())
  }

  start = try read_time(words.strip_prefix("at ") else words)
  hours_between(start, min(start + hour, end_of_day))
}

// The end can settle the start: "7-9pm" is in the evening, and "6-20" begins at dawn.
fn read_range(from: Str, until: Str) -> Span? {
  end = try read_time(until)
  if from.starts_with("0") { return hours_between(try read_time(from), end) }
  for half in ["am", "pm"] {
    if until.ends_with(half) and read_time("{from}{half}") is some(start) and start < end {
      return hours_between(start, end)
    }
  }

  // A leading zero makes `read_time` take a time as it's written.
  is_on_24_hour_clock =
    end >= 13 * hour and read_time("0{until}") == end and not until.ends_with("pm")
  if is_on_24_hour_clock and read_time("0{from}") is some(start) and start >= 5 * hour {
    return hours_between(start, end)
  }

  hours_between(try read_time(from), end)
}

// By themselves, 6 is in the evening and 8 is in the morning, so "6-8" could be either.
pub fn ask_for_am_or_pm(range: Str) -> Text? {
  words = range.trim().lower_ascii()
  if read_hours(words) is not none { return none }
  (from, some(until)) = words.replace(" to ", "-").cut('-') else return none
  morning = try read_range("{from.trim().trim_suffix("pm")}am", until.trim())
  if morning.until >= 13 * hour { return none }
  "“{range.trim()}” could be morning or evening. Add am or pm."
}

// It's none unless there's room for a session.
pub fn hours_between(from: Int, until: Int) -> Span? {
  if until - from >= half_hour { Span { from, until } } else { none }
}
