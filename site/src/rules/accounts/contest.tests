import ../sessions { Slot }
import ../wording { verdict_text }
import ../booking/moves { after_move }
import ../requests/requests { Wish }
import ../testing/evenings { Evening }
import ../testing/fixtures { any_time, at, court, day_on, game, small_day }
import ./credit { credit_for, slot_hardships }

// Cat has the most credit and then Eve, so they take the good hour, and leave Gil the dawn.
fn contested() -> Day {
  var day = day_on([court("Near", :nearby, "7-9")])
  day.opening_credit["Cat"] = 4
  day.opening_credit["Eve"] = 2
  day.enter(any_time(["Cat", "Eve", "Gil"]))
  day
}

fn verdicts(day: Day, name: Str) -> List<Verdict> { rivals(day, name).map(rival => rival.verdict) }

test "a player with the best slot has no rivals, and one at dawn is told who had more credit" {
  expect verdicts(contested(), "Eve").is_empty()
  expect verdicts(contested(), "Gil") == [:more_credit("Cat")]
}

test "the desk's own hand is owned up to" {
  expect verdicts(after_move(contested(), :swap_sessions("Cat", "Gil")), "Cat") == [:placed_by_desk]
}

test "players who are level are parted by the lot" {
  var day = day_on([court("Near", :nearby, "8-9")])
  day.enter(any_time(["Cat", "Eve", "Gil"]))
  expect verdicts(day, day.queue()[2].name) == [:won_the_lot(day.queue()[0].name)]
}

test "a warm-up beats any amount of credit" {
  var day = day_on([court("Near", :nearby, "9-10")])
  day.opening_credit["Joy"] = 9
  day.enter(
    any_time(["Joy"]) + [:listing(game("Cat", "Dee", "11")), :listing(game("Eve", "Fay", "13"))]
  )
  expect verdicts(day, "Joy") is [:warming_up(_), :warming_up(_)]
}

test "a player who's rained off doesn't displace one who stayed dry" {
  var day = contested()
  day.schedule.advance(at("7"))
  day.close_courts(["Near"], at("8"))
  expect verdicts(day, "Gil") == [:stayed_dry]
}

test "a player whose hour went to two warm-ups is told who they were" {
  var day = small_day()
  for name in ["Cat", "Dee", "Eve", "Fay", "Joy"] {
    day.opening_credit[name] = if name == "Joy" { 0 } else { 1 }
    day.wishes[name] = Wish { wants_match_court: true }
  }

  day.enter([:listing(game("Cat", "Dee", "11")), :listing(game("Eve", "Fay", "12:30"))])
  expect day.statement_of("Joy").hardships.has(:no_match_court)
  expect verdicts(day, "Joy") is [:more_credit(_), :more_credit(_)]
}

fn earns(day: Day, player: Request, slot: Slot) -> Int {
  credit_for(slot_hardships(player, slot.span, day.schedule.conditions.kind_of(slot.court)))
}

test "an account names just those who are in the way of the slot that was wanted" (
  evening: Evening,
) {
  day = evening.planned(1)
  for player in day.queue() {
    conditions = day.schedule.conditions
    slots = free_slots(conditions, 0, []).filter(it => conditions.is_in_time(player.name, it))
    least = slots.map(it => earns(day, player, it)).min() else continue
    wanted = slots.filter(it => earns(day, player, it) == least)
    in_the_way = day.schedule.sessions.filter(
      it => not it.has(player.name) and wanted.any(slot => slot.overlaps(it.slot))
    )

    named = rivals(day, player.name).map(it => it.session)
    if day.schedule.session_of(player.name) is some(own) and wanted.has(own.slot) {
      expect named.is_empty()
    } else if not in_the_way.is_empty() {
      expect named.size == in_the_way.size and in_the_way.all(it => named.has(it))
    }
  }
}

test "a slot isn't put down to the credit of a player who has left it" {
  var day = day_on([court("Near", :nearby, "9-10")])
  for place, name in ["Cat", "Eve", "Gil"] { day.opening_credit[name] = 9 - place }
  day.enter(any_time(["Cat", "Eve", "Gil", "Joy"]))
  day.schedule.advance(at("8"))
  day.enter([:wish("Cat", Wish { is_resting: true })])
  expect day.schedule.sessions[0].players() == ["Eve", "Gil"]
  expect verdicts(day, "Joy").map(it => verdict_text(day, "Joy", it))
    == ["Cat picked it and later dropped out, and a partner keeps the court."]
}
