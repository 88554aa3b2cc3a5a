// Who gets the left-handers, on generated evenings with courts to spare. The checks read only the
// finished sheet, as a coach would.
import ../day { Day }
import ../players { is_left_handed }
import ../requests/requests { Request, Wish }
import ../testing/evenings { Evening }
import ../testing/fixtures { any_time, at, day_with, game, hit, names, small_day }
import ../testing/ranges { Who }

fn partner_of(day: Day, player: Request) -> Request? {
  day.request_of(try day.schedule.session_of(player.name)?.partner_of(player.name))
}

fn is_with_own_choice(day: Day, player: Request) -> Bool {
  partner = partner_of(day, player) else return false
  player.wish.partner == partner.name and partner.wish.partner == player.name
}

// The left-handers on the sheet with whom this player is allowed to hit.
fn on_offer(day: Day, player: Request) -> List<Request> {
  day.queue().filter(it => {
    it.is_left_handed
      and it.name != player.name
      and day.schedule.is_placed(it.name)
      and not day.schedule.conditions.draw.may_meet_next(it.name, player.name)
  })
}

// It goes by the player's match, or else by the draw, as it stands or as it stood this morning.
fn faces_one(day: Day, player: Request) -> Bool {
  if day.schedule.conditions.match_of(player.name) is some(game) {
    return is_left_handed(day.players, game.opponent_of(player.name))
  }

  [day.schedule.conditions.draw, day.schedule.conditions.morning_draw].any(draw => {
    opponents = draw.next_opponents(player.name)
    opponents.size > 0 and opponents.all(it => is_left_handed(day.players, it))
  })
}

fn expect_no_left_hander_to_spare(day: Day) {
  for player in day.queue().filter(it => faces_one(day, it) and day.schedule.is_placed(it.name)) {
    if partner_of(day, player)?.is_left_handed == true or is_with_own_choice(day, player) {
      continue
    }

    // She may be a left-hander herself, who is needed where she is.
    if player.is_left_handed and partner_of(day, player) is some(it) and faces_one(day, it) {
      continue
    }

    for left_hander in on_offer(day, player).filter(it => not is_with_own_choice(day, it)) {
      expect partner_of(day, left_hander) is some(holder)
        and (faces_one(day, holder) or (holder.is_left_handed and faces_one(day, left_hander)))
    }
  }
}

test "a player who faces a left-hander goes without one only if none can be spared" (
  evening: Evening,
) {
  expect_no_left_hander_to_spare(evening.planned(10))
}

test "that's still so when the day is replanned after some results" (
  evening: Evening,
  winners: [Who; 4],
) {
  var day = Evening { ..evening, matches: [none; 4] }.planned(10)
  day.schedule.advance(at("7"))
  for who in winners {
    loser = day.schedule.conditions.draw.next_opponents(names[who]).first() else continue
    day.record_result(names[who], loser)
  }

  day.replan()
  expect_no_left_hander_to_spare(day)
}

test "someone about to face a left-hander warms up with another" {
  var day = small_day()
  day.enter(any_time(names) + [:listing(game("Ada", "Bea", "12"))])
  expect day.schedule.session_of("Ada")?.partner_of("Ada") == "Ivy"
}

test "a wish for a left-hander doesn't take the only one from a player who is about to face one" {
  var day = small_day()
  day.opening_credit["Gil"] = 1
  day.enter(any_time(["Ada", "Ivy", "Joy"]) + [:wish("Gil", Wish { wants_left_hander: true })])
  expect day.schedule.session_of("Ada")?.partner_of("Ada") == "Ivy"
}

test "a left-hander isn't kept for a player whose match is too early for any warm-up" {
  var day = small_day()
  day.players[3].is_left_handed = true  // Cat faces Dee.
  for place, name in ["Ada", "Ivy", "Joy"] { day.opening_credit[name] = 9 - place }
  day.enter(any_time(["Cat", "Ivy", "Joy"]) + [:listing(game("Ada", "Bea", "7:30"))])
  expect day.schedule.session_of("Cat")?.partner_of("Cat") == "Ivy"
}

test "a latecomer who faces a left-hander joins the one who is hitting alone" {
  var day = day_with([hit("Gil", none, "Near", "9-10"), hit("Ivy", none, "Near", "10-11")])
  day.schedule.advance(at("8"))
  day.opening_credit["Ada"] = 1
  day.enter(any_time(if each(false, true) { ["Ada", "Cat"] } else { ["Ada"] }))
  expect day.schedule.session_of("Ada")?.partner_of("Ada") == "Ivy"
}

test "a result during the day gets a left-hander for the player who now faces one" {
  var day = small_day()
  day.record_result("Cat", "Dee")
  day.enter([:listing(game("Ada", "Bea", "8"))])
  day.record_result("Bea", "Ada")
  for place, name in ["Cat", "Joy"] { day.opening_credit[name] = 9 - place }
  day.enter(any_time(["Cat", "Gil", "Ivy", "Joy"]))
  expect day.schedule.session_of("Cat")?.partner_of("Cat") == "Ivy"
}
