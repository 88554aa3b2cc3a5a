import ../clock { Span }
import ../day { Day, Entry }
import ../sessions { Session }
import ../booking/moves { Held, Move, after_move }
import ../planning/unplaced { Unplaced, without_second_warm_up }
import ../requests/requests { Wish }
import ../testing/fixtures { any_time, at, court, day_on, game, hit, pinned, sheet, span }

// Cat plays at 11:00, and has this session. Her opponent is resting.
fn morning(session: Session, now: Str) -> Day {
  var day = day_on([court("Center", :match_court, "9-10"), court("Near", :nearby, "8-18")])
  day.schedule.list_matches([game("Cat", "Dee", "11")])
  day.schedule.book(session)
  for name in session.players() { day.wishes[name] = Wish {} }
  day.wishes["Dee"] = Wish { is_resting: true }
  day.schedule.advance(at(now))
  day
}

fn move_to(edit day: Day, start: Str) { day.enter([:listing(game("Cat", "Dee", start))]) }

test "a player picks again once her match is over three hours off, and her partner keeps the court" {
  var day = morning(hit("Cat", "Joy", "Near", "9-10"), "9")
  day.wishes["Cat"] = Wish { hours: span("11-12") }
  move_to(edit day, "13")
  expect sheet(day) == ["Cat & Joy: Near, 09:00–10:00"]
  if each(false, true) {
    move_to(edit day, "13:01")
  } else {
    day.close_courts(["Center"], at("13:01"))
  }

  expect sheet(day) == ["Joy: Near, 09:00–10:00", "Cat: Near, 11:00–11:30"]
  expect day.schedule.washouts.size == 0
}

test "a pin stays through a delay" {
  var day = morning(pinned(hit("Cat", "Joy", "Near", "9-10")), "8")
  move_to(edit day, "17")
  day.schedule.advance(at("10"))
  day.replan()
  expect sheet(day) == ["Cat & Joy: Near, 09:00–10:00"]
}

test "only a match that's put back is a delay" {
  var day = morning(hit("Cat", "Joy", "Near", "9-10"), each("8", "10"))
  day.unlist_match("Cat", "Dee")
  for start in ["17", "17", "16"] { move_to(edit day, start) }
  expect sheet(day) == ["Cat & Joy: Near, 09:00–10:00"]
}

// It's 09:30, and Cat is half way through her hour.
fn delayed() -> Day {
  var day = morning(hit("Cat", "Joy", "Center", "9-10"), "9:30")
  move_to(edit day, "17")
  day
}

fn second_warm_up_time(day: Day) -> Text {
  day.schedule.second_session_of("Cat")?.slot.span.text() else "none"
}

test "a second warm-up follows its match, and goes once that's within three hours of the first" {
  var day = delayed()
  expect sheet(day) == ["Cat & Joy: Center, 09:00–10:00", "Cat again: Near, 14:30–15:00"]
  move_to(edit day, "18")
  expect second_warm_up_time(day) == "14:30–15:00"
  move_to(edit day, "18:01")
  expect second_warm_up_time(day) == "16:30–17:00"
  move_to(edit day, "13:01")
  expect second_warm_up_time(day) == "11:30–12:00"
  if each(false, true) { move_to(edit day, "13") } else { day.unlist_match("Cat", "Dee") }
  expect sheet(day) == ["Cat & Joy: Center, 09:00–10:00"]
    and day.schedule.second_warm_ups.is_empty()
}

test "once a second warm-up has begun it stays, and there's no third" {
  var day = delayed()
  day.schedule.advance(at("14:45"))
  move_to(edit day, "23")
  day.unlist_match("Cat", "Dee")
  day.replan()
  expect day.schedule.sessions == delayed().schedule.sessions
}

test "a second warm-up that's rained off earns nothing, and she's down for it again" {
  var day = delayed()
  day.schedule.advance(at(each("14", "14:45")))
  day.close_courts(["Near"], at("16"))
  expect second_warm_up_time(day) == "16:00–16:30"
    and day.statement_of("Cat") == delayed().statement_of("Cat")
}

test "a pinned second warm-up stays through another delay, until it's unpinned" {
  var day = delayed()
  day.set_pinned("Cat", true)
  move_to(edit day, "20")
  expect second_warm_up_time(day) == "14:30–15:00"
  day.set_pinned("Cat", false)
  expect second_warm_up_time(day) == "17:30–18:00"
}

test "if rain then takes her first session, she has just one, which is her pin if she has one" {
  var day = delayed()
  is_pinned = each(false, true)
  day.set_pinned("Cat", is_pinned)
  day.close_courts(["Center"], at("10"))
  [own] = day.schedule.sessions.filter(it => it.has("Cat")) else panic("she has one")
  expect own.counts_for("Cat") and own.is_pinned == is_pinned and day.schedule.washouts.has("Cat")
  expect not is_pinned or own.slot.span == span("14:30-15")
}

test "a winner gets a second warm-up when her second match is put back" {
  var day = morning(hit("Cat", "Joy", "Center", "9-10"), "10")
  for (winner, loser) in [("Ada", "Bea"), ("Cat", "Dee")] { day.record_result(winner, loser) }
  for start in ["15", "17"] { day.enter([:listing(game("Ada", "Cat", start))]) }
  expect second_warm_up_time(day) == "15:00–15:30"
}

test "a second warm-up shares a half hour with a first, and leaves a practice its hour" {
  var day = delayed()
  day.set_courts([court("Center", :match_court, "9-10"), court("Near", :nearby, "15-16:30")])
  day.enter(
    any_time(["Gil"])
      + [:listing(game("Eve", "Fay", "19")), :wish("Fay", Wish { is_resting: true })]
  )
  day.replan()
  expect day.schedule.second_session_of("Cat") is not none and day.schedule.is_placed("Eve")
  expect day.schedule.session_of("Gil")?.slot.span.length() == 60
}

test "of those who are down for one, a left-hander goes to the player who faces one" {
  var day = day_on([court("Near", :nearby, "8-18")])
  day.players[6].is_left_handed = true
  for place, name in ["Gil", "Cat", "Dee", "Ada"] { day.opening_credit[name] = 9 - place }
  pairs = [("Ada", "Bea"), ("Cat", "Dee"), ("Gil", "Hal")]
  day.enter(pairs.map(((a, b)) => Entry.listing(game(a, b, "11"))))
  day.schedule.advance(at("10:30"))
  day.enter(pairs.map(((a, b)) => Entry.listing(game(a, b, "17"))))
  for (name, left_hander) in [("Ada", "Gil"), ("Hal", "Bea")] {
    expect day.schedule.second_session_of(name)?.partner_of(name) == left_hander
  }
}

test "the desk can move a second warm-up, but only within its hours" {
  move = each(Held.player("Cat"), :session("Cat"))
  for start in ["13:30", "16"] {
    after = after_move(delayed(), move.onto_time("Near", at(start)))
    expect sheet(after)[0] == "Cat & Joy: Center, 09:00–10:00"
    expect after.schedule.second_session_of("Cat") is some(moved)
      and moved.is_pinned
      and moved.slot.span == Span { from: at(start), until: at(start) + 30 }
  }

  expect after_move(delayed(), move.onto_time("Near", at("13"))) fails :unfit_for_second_warm_up(
    "Cat"
  )
  expect after_move(delayed(), move.onto_time("Near", at("16:30"))) fails :too_near_match("Cat")
}

test "the desk can't swap a second warm-up in for someone's first" {
  var day = delayed()
  day.set_courts([court("Center", :match_court, "9-10"), court("Near", :nearby, "15-15:30")])
  day.enter([:listing(game("Eve", "Fay", "19")), :listing(game("Gil", "Hal", "21"))])
  expect without_second_warm_up(day.schedule) == [Unplaced { name: "Cat", reason: :all_taken }]
  holder = day.schedule.sessions[1].host
  expect after_move(
    day,
    each(Move.swap_players("Cat", holder), :swap_players(holder, "Cat")),
  ) fails :costs_first_warm_up(_)
}

test "a second warm-up that's declined stays off the sheet, until another delay" {
  var day = delayed()
  day.set_pinned("Cat", each(false, true))
  day.decline_second_warm_up("Cat")
  for start in ["17", "16"] { move_to(edit day, start) }
  day.replan()
  expect second_warm_up_time(day) == "none" and without_second_warm_up(day.schedule).is_empty()
  move_to(edit day, "17")
  expect second_warm_up_time(day) == "14:30–15:00"
  day.schedule.advance(at("14:45"))
  expect day.decline_second_warm_up("Cat") fails :already_begun
}

test "a second warm-up can find every court shut, though one is open earlier" {
  var day = delayed()
  move_to(edit day, "21:30")
  expect without_second_warm_up(day.schedule)
    == [Unplaced { name: "Cat", reason: :nothing_open_near_match }]
}
