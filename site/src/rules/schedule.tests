import ./testing/fixtures { at, game, hit, pinned, small_conditions }

test "a player or a court can't be booked twice" {
  var schedule = Schedule(small_conditions())
  schedule.book(hit("Ada", "Cat", "Near", "9-10"))
  expect schedule.book(hit("Eve", "Cat", "Far", "9-10")) fails :already_booked("Cat")
  expect schedule.book(hit("Eve", "Eve", "Far", "9-10")) fails :already_booked("Eve")
  expect schedule.book(hit("Eve", "Gil", "Near", "9:30-10:30")) fails :court_taken
  expect schedule.book(hit("Eve", "Gil", "Far", "8:30-9:30")) fails :outside_hours
  schedule.book(hit("Eve", "Gil", "Near", "10-11"))
  expect schedule.sessions.size == 2
}

test "a warm-up ends half an hour before the match" {
  var schedule = Schedule(small_conditions())
  schedule.list_matches([game("Ada", "Bea", "11")])
  expect schedule.book(hit("Cat", "Bea", "Near", "10:30-11")) fails :too_near_match("Bea")
  schedule.book(pinned(hit("Cat", "Bea", "Near", "10-10:30")))

  schedule.list_matches([game("Bea", "Ada", "9:30")])
  expect schedule.sessions == [hit("Cat", none, "Near", "10-10:30")]
  expect schedule.conditions.matches.size == 1
  expect schedule.book(hit("Cat", "Eve", "Center", "9-10")) fails :match_on_court
}

test "results part a pinned pair who have become opponents, unless they've already hit" {
  var schedule = Schedule(small_conditions())
  expect schedule.book(hit("Ada", "Bea", "Near", "9-10")) fails :opponents("Ada", "Bea")
  schedule.book(hit("Eve", "Gil", "Near", "8-9"))
  schedule.book(pinned(hit("Ada", "Cat", "Near", "12-13")))
  schedule.advance(at("9"))

  var draw = schedule.conditions.draw
  draw.record("Ada", "Bea")
  draw.record("Eve", "Fay")
  schedule.set_draw(draw)
  expect schedule.sessions == [hit("Eve", "Gil", "Near", "8-9")]
}

test "the past can't be changed" {
  var schedule = Schedule(small_conditions())
  schedule.book(hit("Ada", "Cat", "Near", "9-10"))
  schedule.advance(at("9:30"))
  schedule.advance(at("8"))
  expect schedule.cancel("Cat") fails :already_begun
  expect schedule.book(hit("Eve", "Gil", "Far", "9-10")) fails :already_begun
  expect schedule.list_matches([game("Ada", "Bea", "9")]) fails :already_begun
}

test "a new plan keeps the pins, and leaves out what clashes with them" {
  var schedule = Schedule(small_conditions())
  pin = pinned(hit("Ada", "Cat", "Near", "9-10"))
  schedule.book(pin)
  schedule.book(hit("Eve", "Gil", "Near", "10-11"))
  schedule.adopt([hit("Ada", "Eve", "Far", "9-10"), hit("Bea", "Gil", "Far", "9-10")])
  expect schedule.sessions == [pin, hit("Bea", "Gil", "Far", "9-10")]
}

test "rain takes a session under way, but not one that's finished or comes after it" {
  var schedule = Schedule(small_conditions())
  (finished, later) = (hit("Ada", "Cat", "Near", "8-9"), hit("Bea", "Dee", "Near", "11-12"))
  for session in [finished, hit("Eve", "Gil", "Near", "9-10"), later] { schedule.book(session) }
  schedule.advance(at("9:30"))
  schedule.close_court("Near", at("11"))
  expect schedule.sessions == [finished, later]
  expect schedule.washouts.keys() == ["Eve", "Gil"]
  expect schedule.book(hit("Eve", "Gil", "Near", "10-11")) fails :wet

  schedule.advance(at("10"))
  schedule.reopen_court("Near")
  schedule.book(hit("Eve", "Gil", "Near", "10-11"))
  schedule.close_court("Near", at("11"))
  expect schedule.washouts.get("Eve") == hit("Eve", "Gil", "Near", "9-10")
}

const for_ada = SecondWarmUp { name: "Ada", opponent: "Bea", first_ends: 8 * 60 }

fn down_for_a_second() -> Schedule {
  var schedule = Schedule(small_conditions())
  schedule.list_matches([game("Ada", "Bea", "12:30")])
  schedule.book(hit("Ada", "Cat", "Near", "7-8"))
  schedule.advance(at("7:30"))
  schedule.put_down(for_ada)
  schedule
}

test "a second warm-up is half an hour, for a player who is down for one, and there's no third" {
  var schedule = down_for_a_second()
  expect schedule.book(hit("Ada", "Eve", "Near", "11-11:30")) fails :already_booked("Ada")
  expect schedule.book(
    schedule.marked(hit("Ada", "Eve", "Near", "11-12"))
  ) fails :unfit_for_second_warm_up("Ada")
  expect schedule.book(
    schedule.marked(hit("Ada", "Eve", "Near", "12-12:30"))
  ) fails :too_near_match("Ada")
  expect schedule.book(schedule.marked(hit("Ada", "Bea", "Near", "11-11:30"))) fails :opponents(
    "Ada",
    "Bea",
  )
  warm_up = schedule.marked(hit("Ada", "Eve", "Near", "11-11:30"))
  schedule.book(warm_up)
  expect schedule.book(schedule.marked(hit("Ada", none, "Far", "10-10:30"))) fails :already_booked(
    "Ada"
  )

  schedule.strike_off("Ada")
  expect schedule.sessions
    == [hit("Ada", "Cat", "Near", "7-8"), hit("Eve", none, "Near", "11-11:30")]
  expect schedule.book(warm_up) fails :no_second_warm_up("Ada")
}

test "rain on a second warm-up is a loss only for a partner whose first session it is" {
  var schedule = down_for_a_second()
  schedule.book(schedule.marked(hit("Ada", "Eve", "Far", "11-11:30")))
  schedule.close_court("Far", at("12"))
  expect schedule.washouts.keys() == ["Eve"] and schedule.second_warm_ups == [for_ada]
}

test "a partner who's left by a match keeps her place on the sheet, and any other goes last" {
  var schedule = Schedule(small_conditions())
  for it in [
    hit("Joy", "Eve", "Near", "11-12"), hit("Cat", "Gil", "Far", "11-12"),
    hit("Ivy", none, "Near", "9-10"),
  ] {
    schedule.book(it)
  }

  schedule.list_matches([game("Ada", "Bea", "11"), game("Cat", "Dee", "12")])
  expect schedule.sessions.map(it => it.host) == ["Joy", "Gil", "Ivy"]
  if each(false, true) { schedule.replace_player("Ada", "Joy") } else { schedule.vacate("Joy") }
  expect schedule.sessions.map(it => it.players()) == [["Gil"], ["Ivy"], ["Eve"]]
}
