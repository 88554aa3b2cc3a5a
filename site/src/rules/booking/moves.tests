import ../planning/vacancies { all_slots }
import ../requests/requests { Wish }
import ../testing/fixtures {
  any_time, at, court, day_on, describe, game, hit, names, pinned, two_pairs,
}
import ../testing/ranges { Who }
import ../testing/tight_days { TightDay }

fn sheet_after(move: Move) -> List<Text> {
  describe(after_move(two_pairs(), move).schedule.sessions)
}

test "swapping sessions moves the credit for dawn too, and pins both" {
  after = after_move(two_pairs(), :swap_sessions("Eve", "Dee"))
  expect describe(after.schedule.sessions)
    == ["Cat & Eve: Near, 09:00–10:00", "Dee & Gil: Near, 07:00–08:00"]
  expect after.schedule.sessions.all(session => session.is_pinned)
  expect effects(two_pairs(), after).map(it => "{it.name} {it.credit}")
    == ["Cat -3", "Dee 3", "Eve -3", "Gil 3"]
}

test "players can be swapped, but not into a pair of opponents" {
  expect sheet_after(:swap_players("Eve", "Gil"))
    == ["Cat & Gil: Near, 07:00–08:00", "Dee & Eve: Near, 09:00–10:00"]
  expect sheet_after(:swap_players("Eve", "Dee")) fails :opponents("Cat", "Dee")
}

test "a session that's moved into a short gap is cut to fit" {
  expect sheet_after(:move_session("Cat", "Near", at("7:30")))[0] == "Cat & Eve: Near, 07:30–08:30"
  expect sheet_after(:move_session("Cat", "Near", at("8:30")))[0] == "Cat & Eve: Near, 08:30–09:00"
}

test "a new pair is made by moving one player, and having another join them" {
  alone = after_move(two_pairs(), :move_player("Cat", "Far", at("11")))
  expect describe(after_move(alone, :join("Gil", "Cat")).schedule.sessions)
    == ["Cat & Gil: Far, 11:00–12:00", "Eve: Near, 07:00–08:00", "Dee: Near, 09:00–10:00"]
}

test "a player without a court can take someone's place" {
  var day = day_on([court("Near", :nearby, "9-10")])
  day.enter(any_time(["Cat", "Eve", "Gil"]))
  [first, _, last] = day.queue() else panic("three asked")
  after = after_move(day, :swap_players(last.name, first.name))
  expect after.statement_of(first.name).hardships == [:unplaced]
    and after.schedule.is_placed(last.name)
}

test "a player who is resting can't be put on the sheet" {
  var day = two_pairs()
  day.enter([:wish("Ada", Wish { is_resting: true })])
  expect after_move(day, :swap_players("Cat", "Ada")) fails :not_asking("Ada")
}

test "a player who's moved out of a pin lands where she's put, though warm-ups are waiting" {
  var day = day_on([court("Near", :nearby, "9-10:30"), court("Far", :distant, "12-13")])
  day.schedule.book(pinned(hit("Joy", none, "Near", "9-10")))
  day.enter(any_time(["Joy"]) + [:listing(game("Cat", "Dee", "10:30"))])
  after = after_move(day, :move_player("Joy", "Near", at("9:30")))
  expect after.schedule.session_of("Joy") == pinned(hit("Joy", none, "Near", "9:30-10:30"))
}

test "whatever is moved out of a pin is pinned where it's put" (tight: TightDay, partner: Who?) {
  set_time_limit(120s)
  var day = tight.planned()
  name = "Joy"
  first_slot = all_slots(day.schedule.conditions.courts)[0]
  day.schedule.adopt([
    Session { slot: first_slot, host: name, guest: partner.map(it => names[it]), is_pinned: true },
  ])
  day.replan()
  if not day.schedule.is_placed(name) { return }
  for slot in all_slots(day.schedule.conditions.courts) {
    for held in [Held.player(name), :session(name)] {
      after = after_move(day, held.onto_time(slot.court, slot.span.from)) catch _ { continue }
      expect after.schedule.session_of(name) is some(moved)
        and moved.is_pinned
        and (moved.slot.court, moved.slot.span.from) == (slot.court, slot.span.from)
    }
  }
}
