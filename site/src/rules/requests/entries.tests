// What a new wish or match does to the sheet.
import ../testing/fixtures {
  any_time, at, court, day_on, day_with, describe, game, hit, pinned, span,
}
import ./requests { Wish }

test "a player who rests leaves even a pinned session, and their partner keeps the court" {
  var day = day_with([pinned(hit("Cat", "Eve", "Near", "11-12"))])
  day.schedule.advance(at("8"))
  day.enter([:wish("Cat", Wish { is_resting: true })])
  expect describe(day.schedule.sessions) == ["Eve: Near, 11:00–12:00"]
}

test "a wish can't be changed after the session, to earn credit for it" {
  var day = day_with([hit("Cat", "Eve", "Near", "8-9")])
  day.schedule.advance(at("9"))
  expect day.enter([:wish("Cat", Wish { hours: span("11-13") })]) fails :already_begun
}

test "a match's time that's corrected further down a paste costs nobody a pin" {
  pin = pinned(hit("Cat", "Eve", "Near", "10-11"))
  var day = day_with([pin])
  day.enter([:listing(game("Cat", "Dee", "11")), :listing(game("Dee", "Cat", "13"))])
  expect day.schedule.sessions.has(pin)
  expect day.schedule.conditions.matches == [game("Dee", "Cat", "13")]
}

test "a player who changes her hours on the day isn't put back in the session that she left" {
  var day = day_with([hit("Cat", "Eve", "Near", "9-10")])
  day.schedule.advance(at("8"))
  day.enter([:wish("Cat", Wish { hours: span("11-13") })])
  expect describe(day.schedule.sessions) == ["Eve: Near, 09:00–10:00", "Cat: Near, 11:00–12:00"]
}

test "a new wish on the day doesn't hand a warm-up to someone with more credit" {
  var day = day_on([court("Near", :nearby, "9-9:30")])
  day.opening_credit["Dee"] = 9
  day.enter([:listing(game("Cat", "Dee", "11")), :wish("Dee", Wish { is_resting: true })])
  day.schedule.advance(at("8"))
  day.enter(any_time(["Dee"]) + [:wish("Cat", Wish { wants_left_hander: true })])
  expect describe(day.schedule.sessions) == ["Cat: Near, 09:00–09:30"]
  day.replan()
  expect describe(day.schedule.sessions) == ["Dee: Near, 09:00–09:30"]
}
