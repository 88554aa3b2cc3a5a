import ./day { Day }
import ./fixtures { at, court, day_on, describe, game, hit, pinned, span }
import ./requests { Wish }
import ./sessions { Session }

// Cat plays at 11:00, and has this session. Her opponent is resting.
fn morning(session: Session, now: Str) -> Day {
  var day = day_on([court("Center", :match_court, "9-10"), court("Near", :nearby, "8-18")])
  day.schedule.list_matches([game("Cat", "Dee", "11")])
  day.schedule.book(session)
  for name in session.players() { day.wishes[name] = Wish {} }
  day.wishes["Dee"] = Wish { is_resting: true }
  day.schedule.advance(at(now))
  day
}

fn move_to(edit day: Day, start: Str) { day.enter([:listing(game("Cat", "Dee", start))]) }

fn sheet(day: Day) -> List<Text> {
  describe(day.schedule.sessions.sorted_by(it => it.slot.span.from))
}

test "a player picks again once her match is over three hours off, and her partner keeps the court" {
  var day = morning(hit("Cat", "Joy", "Near", "9-10"), "9")
  day.wishes["Cat"] = Wish { hours: span("11-12") }
  move_to(edit day, "13")
  expect sheet(day) == ["Cat & Joy: Near, 09:00–10:00"]
  if each(false, true) {
    move_to(edit day, "13:01")
  } else {
    day.close_courts(["Center"], at("13:01"))
  }

  expect sheet(day) == ["Joy: Near, 09:00–10:00", "Cat: Near, 11:00–11:30"]
  expect day.schedule.washouts.size == 0
}

test "a pin stays through a delay" {
  var day = morning(pinned(hit("Cat", "Joy", "Near", "9-10")), "8")
  move_to(edit day, "17")
  day.schedule.advance(at("10"))
  day.replan()
  expect sheet(day) == ["Cat & Joy: Near, 09:00–10:00"]
}

test "only a match that's put back is a delay" {
  var day = morning(hit("Cat", "Joy", "Near", "9-10"), each("8", "10"))
  day.unlist_match("Cat", "Dee")
  for start in ["17", "17", "16"] { move_to(edit day, start) }
  expect sheet(day) == ["Cat & Joy: Near, 09:00–10:00"]
}
