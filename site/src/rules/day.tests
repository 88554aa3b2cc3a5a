import ./testing/fixtures {
  any_time, at, court, day_on, day_with, describe, game, hit, names, pinned, small_day, span,
}

test "someone about to face a left-hander warms up with another" {
  var day = small_day()
  day.enter(any_time(names) + [:listing(game("Ada", "Bea", "12"))])
  expect day.schedule.session_of("Ada")?.partner_of("Ada") == "Ivy"
}

test "today's dawn slot buys tomorrow's match court" {
  var day = day_with([hit("Cat", "Eve", "Near", "7-8"), hit("Gil", "Joy", "Near", "9-10")]).next()
  expect day.credit_of("Cat") == 3 and day.credit_of("Gil") == 0
  day.enter(["Gil", "Joy", "Cat", "Eve"].map(name => Entry.wish(name, Wish {
    wants_match_court: true,
  })))

  for name in ["Cat", "Eve"] { expect day.schedule.session_of(name)?.slot.court == "Center" }
  expect day.next().credit_of("Cat") == 0 and day.next().credit_of("Gil") == 1
}

test "rain that chases a pair from court to court credits them once" {
  finished = hit("Cat", "Eve", "Near", "8-9")
  pin = pinned(hit("Dee", "Fay", "Near", "12-13"))
  var day = day_with([finished, pin, hit("Gil", "Joy", "Near", "10-11")])
  day.schedule.advance(at("10"))
  day.close_courts(["Near"], at("12"))
  expect day.statement_of("Gil").hardships == [:rained_off, :distant]

  day.close_courts(["Far"], at("13"))
  day.close_courts(["Near", "Far"], at("12"))
  day.replan()
  expect day.schedule.sessions == [finished, pin]
  expect names.map(name => day.next().credit_of(name)) == [0, 0, 0, 0, 0, 0, 5, 0, 0, 5]
}

test "a player who rests leaves even a pinned session, and their partner keeps the court" {
  var day = day_with([pinned(hit("Cat", "Eve", "Near", "11-12"))])
  day.schedule.advance(at("8"))
  day.enter([:wish("Cat", Wish { is_resting: true })])
  expect describe(day.schedule.sessions) == ["Eve: Near, 11:00–12:00"]
}

test "a wish can't be changed after the session, to earn credit for it" {
  var day = day_with([hit("Cat", "Eve", "Near", "8-9")])
  day.schedule.advance(at("9"))
  expect day.enter([:wish("Cat", Wish { hours: span("11-13") })]) fails :already_begun
}

test "a result doesn't replan the morning before its match, or change what that earned" {
  var day = small_day()
  day.record_result("Cat", "Dee")
  day.enter(any_time(["Cat", "Joy"]) + [:listing(game("Ada", "Bea", "13"))])
  before = copy day
  day.record_result("Bea", "Ada")
  expect day.schedule.sessions == before.schedule.sessions and day.schedule.now == at("13")
  expect day.statement_of("Cat") == before.statement_of("Cat")
}

test "taking back a result unlists the match that it led to" {
  var day = small_day()
  day.record_result("Ada", "Bea")
  day.record_result("Cat", "Dee")
  day.enter([:listing(game("Ada", "Cat", "13"))])
  day.take_back_result("Dee")
  expect day.schedule.conditions.matches.is_empty() and day.schedule.sessions.is_empty()
}

test "a winner's second match of the day leaves the first one listed" {
  var day = small_day()
  day.record_result("Cat", "Dee")
  day.enter([:listing(game("Ada", "Bea", "11"))])
  day.record_result("Ada", "Bea")
  before = day.statement_of("Bea")
  day.enter([:listing(game("Ada", "Cat", "16"))])
  expect day.schedule.conditions.matches.size == 2 and day.statement_of("Bea") == before
}

test "after rain, the one dry slot goes to the two with the most credit" {
  var day = day_with([hit("Cat", "Eve", "Near", "9-10"), hit("Gil", "Joy", "Far", "9-10")])
  for name in ["Eve", "Joy"] { day.opening_credit[name] = 1 }
  day.close_courts(["Near", "Far"], at("13"))
  expect day.schedule.sessions.flat_map(it => it.players()).sorted() == ["Eve", "Joy"]
}

test "nobody gets a match court over someone with more credit and the same wish" (
  credits: [u8; 6],
) {
  askers = ["Bea", "Cat", "Eve", "Gil", "Ivy", "Joy"]
  var day = small_day()
  for i, name in askers { day.opening_credit[name] = credits[i] }
  day.enter(askers.map(name => Entry.wish(name, Wish { wants_match_court: true })))
  winners = askers.filter(name => day.schedule.session_of(name)?.slot.court == "Center")
  expect winners.size == 2
  for loser in askers.filter(name => not winners.has(name)) {
    expect winners.all(winner => day.credit_of(winner) >= day.credit_of(loser))
  }
}

// It's 10:30, and Cat and Ada are half way through their hour.
fn half_way() -> Day {
  var day = day_with([hit("Cat", "Ada", "Near", "10-11")])
  day.wishes["Dee"] = Wish { is_resting: true }
  day.schedule.advance(at("10:30"))
  day
}

test "a session under way stays when a match is brought forward into the rest after it" {
  var day = half_way()
  for start in ["12", each("11:15", "11")] { day.enter([:listing(game("Cat", "Dee", start))]) }
  expect day.schedule.sessions == half_way().schedule.sessions
  for name in ["Cat", "Ada"] { expect not day.statement_of(name).hardships.has(:unplaced) }
}

test "a match can't take the player or the court from a session under way" {
  var day = half_way()
  on_near = Match { ..game("Eve", "Fay", "10:59"), court: "Near" }
  expect day.enter([:listing(each(game("Dee", "Cat", "10:59"), on_near))]) fails :under_way(_)
  expect day == half_way()
  day.enter([:listing(Match { ..on_near, start: at("11") })])
  expect day.schedule.sessions == half_way().schedule.sessions
}

test "a result that would make opponents of a pair on court waits until they finish" {
  var day = half_way()
  expect day.record_result("Cat", "Dee") fails :under_way(_)
  expect day == half_way()
  day.schedule.advance(at("11"))
  day.record_result("Cat", "Dee")
  expect day.schedule.conditions.draw.winner_of("Cat", "Dee") == "Cat"
  expect day.schedule.sessions == half_way().schedule.sessions
}

test "a match's time that's corrected further down a paste costs nobody a pin" {
  pin = pinned(hit("Cat", "Eve", "Near", "10-11"))
  var day = day_with([pin])
  day.enter([:listing(game("Cat", "Dee", "11")), :listing(game("Dee", "Cat", "13"))])
  expect day.schedule.sessions.has(pin)
  expect day.schedule.conditions.matches == [game("Dee", "Cat", "13")]
}

test "a wish for a left-hander doesn't take the only one from a player who is about to face one" {
  var day = small_day()
  day.opening_credit["Gil"] = 1
  day.enter(any_time(["Ada", "Ivy", "Joy"]) + [:wish("Gil", Wish { wants_left_hander: true })])
  expect day.schedule.session_of("Ada")?.partner_of("Ada") == "Ivy"
}

test "a left-hander isn't kept for a player whose match is too early for any warm-up" {
  var day = small_day()
  day.players[3].is_left_handed = true  // Cat faces Dee.
  for place, name in ["Ada", "Ivy", "Joy"] { day.opening_credit[name] = 9 - place }
  day.enter(any_time(["Cat", "Ivy", "Joy"]) + [:listing(game("Ada", "Bea", "7:30"))])
  expect day.schedule.session_of("Cat")?.partner_of("Cat") == "Ivy"
}

test "a player who changes her hours on the day isn't put back in the session that she left" {
  var day = day_with([hit("Cat", "Eve", "Near", "9-10")])
  day.schedule.advance(at("8"))
  day.enter([:wish("Cat", Wish { hours: span("11-13") })])
  expect describe(day.schedule.sessions) == ["Eve: Near, 09:00–10:00", "Cat: Near, 11:00–12:00"]
}

test "a latecomer who faces a left-hander joins the one who is hitting alone" {
  var day = day_with([hit("Gil", none, "Near", "9-10"), hit("Ivy", none, "Near", "10-11")])
  day.schedule.advance(at("8"))
  day.opening_credit["Ada"] = 1
  day.enter(any_time(if each(false, true) { ["Ada", "Cat"] } else { ["Ada"] }))
  expect day.schedule.session_of("Ada")?.partner_of("Ada") == "Ivy"
}

test "a result during the day gets a left-hander for the player who now faces one" {
  var day = small_day()
  day.record_result("Cat", "Dee")
  day.enter([:listing(game("Ada", "Bea", "8"))])
  day.record_result("Bea", "Ada")
  for place, name in ["Cat", "Joy"] { day.opening_credit[name] = 9 - place }
  day.enter(any_time(["Cat", "Gil", "Ivy", "Joy"]))
  expect day.schedule.session_of("Cat")?.partner_of("Cat") == "Ivy"
}

test "a partner who's lost to one of the day's results still earns" {
  var day = small_day()
  day.enter(any_time(["Ada", "Gil"]) + [:wish("Cat", Wish { partner: "Ada" })])
  day.schedule.advance(at("7"))
  day.record_result("Ada", "Bea")
  expect day.statement_of("Cat").hardships.has(:wrong_partner)
}

test "a new wish on the day doesn't hand a warm-up to someone with more credit" {
  var day = day_on([court("Near", :nearby, "9-9:30")])
  day.opening_credit["Dee"] = 9
  day.enter([:listing(game("Cat", "Dee", "11")), :wish("Dee", Wish { is_resting: true })])
  day.schedule.advance(at("8"))
  day.enter(any_time(["Dee"]) + [:wish("Cat", Wish { wants_left_hander: true })])
  expect describe(day.schedule.sessions) == ["Cat: Near, 09:00–09:30"]
  day.replan()
  expect describe(day.schedule.sessions) == ["Dee: Near, 09:00–09:30"]
}
