import ../conditions { Conditions }
import ../sessions { Court }
import ../requests/requests { Wish }
import ../testing/fixtures { at, court, describe, game, hit, small_conditions, span }

fn on_courts(courts: [Court]) -> Schedule { Schedule(Conditions { ..small_conditions(), courts }) }
fn plain(name: Str) -> Request { Request { name } }
fn asking_center(name: Str) -> Request { Request { name, wish: Wish { wants_match_court: true } } }
fn playing_at(name: Str, time: Str) -> Request { Request { name, match_start: at(time) } }

test "the front of the queue gets the good slot, and the back gets dawn or nothing" {
  schedule = on_courts([court("Near", :nearby, "7-9"), court("Far", :distant, "9-10")])
  queue = ["Ada", "Bea", "Cat", "Dee", "Eve", "Fay", "Gil"].map(name => plain(name))
  expect describe(propose(schedule, queue).sessions) == [
    "Ada & Cat: Near, 08:00–09:00",
    "Bea & Dee: Far, 09:00–10:00",
    "Eve & Gil: Near, 07:00–08:00",
  ]
}

test "both places on a match court go to the first in the queue who asked" {
  queue = [
    plain("Hal"), asking_center("Ada"), plain("Dee"), asking_center("Eve"), asking_center("Gil"),
  ]
  expect describe(propose(Schedule(small_conditions()), queue).sessions)[0]
    == "Ada & Eve: Center, 09:00–10:00"
}

test "a warm-up is half an hour, shortly before the match" {
  var schedule = on_courts([court("Near", :nearby, "8-16")])
  for it in [game("Ada", "Bea", "15"), game("Cat", "Dee", "15")] { schedule.list_matches([it]) }
  queue = [playing_at("Ada", "15"), playing_at("Cat", "15")]
  expect describe(propose(schedule, queue).sessions) == ["Ada & Cat: Near, 12:30–13:00"]
}

test "a partner is someone whom the hour suits too" {
  late = Wish { hours: span("11-13") }
  early = Wish { hours: span("8-10") }
  queue = [Request { name: "Ada", wish: late }, Request { name: "Cat", wish: early }, plain("Eve")]
  expect describe(propose(on_courts([court("Near", :nearby, "7-13")]), queue).sessions)
    == ["Ada & Eve: Near, 11:00–12:00", "Cat: Near, 08:00–09:00"]
}

test "practice gives way to a warm-up, unless it's pinned" {
  is_pinned = each(false, true)
  var schedule = on_courts([court("Near", :nearby, "9-10"), court("Far", :distant, "12-13")])
  schedule.list_matches([game("Ada", "Bea", "11")])
  schedule.book(Session { ..hit("Eve", "Gil", "Near", "9-10"), is_pinned })
  plan = propose(schedule, [plain("Eve"), plain("Gil"), playing_at("Ada", "11")]).sessions
  if is_pinned {
    expect plan == schedule.sessions
  } else {
    expect describe(plan) == ["Ada & Eve: Near, 09:00–10:00", "Gil: Far, 12:00–13:00"]
  }
}

test "a latecomer joins someone who would have hit alone" {
  var schedule = Schedule(small_conditions())
  schedule.book(hit("Ada", none, "Near", "9-10"))
  expect describe(propose(schedule, [plain("Ada"), plain("Cat")]).sessions)
    == ["Ada & Cat: Near, 09:00–10:00"]
}
