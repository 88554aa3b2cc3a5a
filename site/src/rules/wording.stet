// The desk's reasons, in sentences that she can read out to a coach.
import ./conditions { Objection }
import ./unplaced { Reason }

pub fn objection_text(objection: Objection) -> Text {
  match objection {
    :outside_hours => "That court isn't open for practice then."
    :wet => "That court is closed for rain then."
    :match_on_court => "There's a match on that court then."
    :court_taken => "That court is taken then."
    :already_begun => "That has already begun, so it can't be changed."
    :already_booked(name) => "{name} already has a session."
    :not_asking(name) => "{name} hasn't asked for a court."
    :too_near_match(name) => "{name} has to be off court half an hour before the match."
    :opponents(a, b) => "{a} and {b} could meet in their next match."
  }
}

pub table reason_text(reason: Reason) -> Str {
  :rained_off           => "Rained off, and no dry slot was left."
  :nothing_open_in_time => "No court is open early enough before the match."
  :all_wet              => "Every court that would do is closed for rain."
  :free_time_has_passed => "The only free slots that would do had already passed."
  :taken_or_wet         => "Every slot that would do was taken or wet."
  :all_taken            => "Every slot that would do was taken."
}

// A change in credit, with a true minus sign.
pub fn signed(credit: Int) -> Text {
  if credit > 0 { "+{credit}" } else if credit < 0 { "−{-credit}" } else { "0" }
}

pub fn ordinal(place: Int) -> Text {
  if place % 100 is 11..=13 { return "{place}th" }
  match place % 10 {
    1 => "{place}st"
    2 => "{place}nd"
    3 => "{place}rd"
    else => "{place}th"
  }
}

expect [1, 2, 3, 4, 12, 21, 111].map(ordinal).join(" ") == "1st 2nd 3rd 4th 12th 21st 111th"
