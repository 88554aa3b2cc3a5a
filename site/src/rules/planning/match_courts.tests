// Credit wins the match courts, on generated evenings with every kind of wish mixed in. The checks
// read only the finished sheet, as a coach would.
import ../clock { Span }
import ../day { Day, Entry }
import ../sessions { Match, Session }
import ../requests/requests { Request, Wish }
import ../testing/evenings { Credit, Evening }
import ../testing/fixtures {
  at, court, day_on, describe, game, hit, names, pinned, small_day, span,
}
import ../testing/ranges { Who }
import ../testing/tight_days { could_fit, playing }

fn on_center(day: Day) -> List<Session> {
  day.schedule.sessions.filter(it => it.slot.court == "Center")
}

// Those who asked for a match court, and didn't get one.
fn losers(day: Day) -> List<Request> {
  day.queue()
    .filter(it => it.wish.wants_match_court and not on_center(day).any(s => s.has(it.name)))
}

fn players_in(day: Day, session: Session) -> List<Request> {
  session.players().filter_map(name => day.request_of(name))
}

fn is_in_time(player: Request, span: Span) -> Bool {
  span.until + 30 <= (player.match_start else 1440)
}

fn suits(player: Request, span: Span) -> Bool {
  is_in_time(player, span) and player.wish.allows(span) and span.length() >= player.length()
}

fn has_cause(player: Request, other: Request) -> Bool {
  player.wish.partner == other.name
    or (player.needs_left_hander() and other.is_left_handed)
    or (other.faces_left_hander and player.is_left_handed)
}

// The partners who may cost a player a match court: one that they want, or one who is about to face
// a left-hander and needs them. With courts to spare, it has to be the partner that they got. With
// none, a pair that waited for each other may have been parted after all.
fn ties(day: Day, player: Request, has_courts_to_spare: Bool) -> List<Request> {
  day.queue().filter(other => {
    is_partner = day.schedule.session_of(player.name)?.partner_of(player.name) == other.name
    other.name != player.name
      and has_cause(player, other)
      and (is_partner or not has_courts_to_spare)
  })
}

// Each slot that would have suited a loser went to someone who asked, with at least as much credit.
fn expect_slots_to_go_by_credit(day: Day, has_courts_to_spare: Bool) {
  hours = day.schedule.conditions.courts[0].hours
  for loser in losers(day) {
    for from in hours.from..=hours.until - loser.length() by 30 {
      span = Span { from, until: from + loser.length() }
      if not suits(loser, span) { continue }
      if ties(day, loser, has_courts_to_spare).any(it => not is_in_time(it, span)) { continue }
      holders =
        on_center(day).filter(it => it.slot.span.overlaps(span)).flat_map(it => players_in(day, it))
      expect holders.any(it => it.wish.wants_match_court and it.credit >= loser.credit)
    }
  }
}

// So did the place beside them, unless they wanted their partner, or she faces a left-hander.
fn expect_second_places_to_go_by_credit(day: Day, has_courts_to_spare: Bool) {
  for session in on_center(day) {
    players = players_in(day, session)
    (picker, guest) = (players[0], players.get(1))
    if guest is some(it) and has_cause(picker, it) { continue }
    for loser in losers(day) {
      if not suits(loser, session.slot.span)
          or not ties(day, loser, has_courts_to_spare).is_empty() {
        continue
      }

      if day.schedule.conditions.draw.may_meet_next(picker.name, loser.name) { continue }
      expect guest is some(it) and it.wish.wants_match_court and it.credit >= loser.credit
    }
  }
}

test "credit wins the match courts, whoever wants a partner or a left-hander" (evening: Evening) {
  day = evening.planned(10)
  expect_slots_to_go_by_credit(day, true)
  expect_second_places_to_go_by_credit(day, true)
}

// Whether the warm-ups on the sheet wouldn't all fit without the match court.
fn has_forced_warm_up(day: Day) -> Bool {
  var without = day
  without.schedule.set_courts(copy day.schedule.conditions.courts[1..])
  not could_fit(without, playing(day).filter(it => day.schedule.is_placed(it)), [])
}

test "it does on a crowded day too, unless a warm-up has nowhere else to go" (evening: Evening) {
  day = evening.planned(1)
  if has_forced_warm_up(day) { return }
  expect_slots_to_go_by_credit(day, false)
  expect_second_places_to_go_by_credit(day, false)
}

// Ivy, who is left-handed, has the most credit, and then come Joy and Gil. All three want Center.
fn center_after(entries: [Entry], practice_hours: Str = "8-12") -> List<Text> {
  var day = day_on([court("Center", :match_court, "9-10"), court("Near", :nearby, practice_hours)])
  for place, name in ["Ivy", "Joy", "Gil"] {
    day.opening_credit[name] = 9 - place
    day.wishes[name] = Wish { wants_match_court: true }
  }

  day.enter(entries)
  describe(on_center(day))
}

fn plays(first: Str, second: Str, start: Str) -> Entry {
  :listing(Match { ..game(first, second, start), court: "Arena" })
}

test "someone else's wish doesn't cost a player the match court" {
  wish = each(Wish { partner: "Ivy" }, Wish { partner: "Joy" }, Wish { wants_left_hander: true })
  expect center_after([plays("Cat", "Dee", "9:30"), :wish("Cat", wish)])
    == ["Ivy & Joy: Center, 09:00–10:00"]
}

test "nor does a wish for a partner whose match is too early for any warm-up" {
  wish = Wish { wants_match_court: true, partner: "Cat" }
  expect center_after([
    plays("Cat", "Dee", "8:30"),
    :wish("Ivy", wish),
    :wish("Cat", Wish { partner: "Ivy" }),
  ]) == ["Ivy & Joy: Center, 09:00–10:00"]
}

test "nor does a wish for a partner who then leaves for a match court" {
  var day = day_on([court("Center", :match_court, "8-9:30"), court("Near", :nearby, "8-12")])
  for place, name in ["Cat", "Eve", "Ivy"] {
    day.opening_credit[name] = 9 - place
    day.wishes[name] = Wish { wants_match_court: true, wants_left_hander: name == "Eve" }
  }

  day.enter([plays("Cat", "Dee", "9"), plays("Eve", "Fay", "9")])
  expect describe(on_center(day)) == ["Cat & Eve: Center, 08:00–08:30", "Ivy: Center, 08:30–09:30"]
}

test "a player passes it up for a partner whom they asked for, or who faces a left-hander" {
  asked = [
    plays("Cat", "Dee", "9:30"),
    :wish("Ivy", Wish { wants_match_court: true, partner: "Cat" }),
  ]
  expect center_after(asked) == ["Joy & Gil: Center, 09:00–10:00"]
  expect center_after([plays("Ada", "Bea", "9:30")]) == ["Joy & Gil: Center, 09:00–10:00"]
}

test "a warm-up with nowhere else to go takes the match court, whatever the credit" {
  entries = [plays("Cat", "Dee", "10"), :wish("Dee", Wish { is_resting: true })]
  expect center_after(entries, practice_hours: "10-12") == ["Cat & Ivy: Center, 09:00–09:30"]
}

test "nobody is taken from a partner for a match court outside their hours" {
  var day = day_on([court("Center", :match_court, "9-10"), court("Near", :nearby, "10-11")])
  day.enter([
    :wish("Ivy", Wish { wants_match_court: true }),
    :wish("Joy", Wish { wants_match_court: true, hours: span("10-12") }),
    :wish("Gil", Wish { partner: "Joy" }),
  ])

  expect describe(on_center(day)) == ["Ivy: Center, 09:00–10:00"]
  expect day.schedule.session_of("Joy")?.partner_of("Joy") == "Gil"
}

test "a pinned pair that's rained off isn't parted for a match court" {
  var day = day_on([
    court("Center", :match_court, "9-10"), court("Near", :nearby, "8-9"),
    court("Far", :distant, "8-9"),
  ])
  day.schedule.book(pinned(hit("Cat", "Ivy", "Near", "8-9")))
  day.enter([
    plays("Cat", "Dee", "9:30"),
    :wish("Dee", Wish { is_resting: true }),
    :wish("Ivy", Wish { wants_match_court: true }),
  ])

  day.close_courts(["Near"], at("12"))
  expect describe(day.schedule.sessions) == ["Cat & Ivy: Far, 08:00–09:00"]
}

test "a warm-up that takes a match court costs those with the least credit theirs" {
  var day = day_on([court("Center", :match_court, "9-11"), court("Near", :nearby, "10-12")])
  for place, name in ["Ivy", "Joy", "Gil", "Eve"] {
    day.opening_credit[name] = 9 - place
    day.wishes[name] = Wish { wants_match_court: true }
  }

  day.enter([
    plays("Cat", "Dee", "10"),
    :wish("Cat", Wish { partner: "Hal" }),
    :wish("Hal", Wish {}),
  ])
  expect describe(on_center(day))
    == ["Ivy & Joy: Center, 10:00–11:00", "Cat & Hal: Center, 09:00–09:30"]
}

test "what the warm-ups leave of the match courts still goes by credit" (evening: Evening) {
  day = evening.planned(each(0, 1))
  for session in on_center(day) {
    holders = players_in(day, session)
    if holders.any(it => it.is_warm_up()) { continue }
    for loser in losers(day).filter(it => suits(it, session.slot.span)) {
      if ties(day, loser, false).any(it => not is_in_time(it, session.slot.span)) { continue }

      // A warm-up that has been placed doesn't pick again when a slot comes free later.
      own = day.schedule.session_of(loser.name)?.origin
      if own is some(:picked(_, :warm_ups, turn)) and turn < (session.turn() else 0) { continue }
      expect holders.any(it => it.wish.wants_match_court and it.credit >= loser.credit)
    }
  }
}

// Mixed evenings seldom have a wish for the first picker, so these have several. She's Ivy, who is
// left-handed and wants only a match court.
type Angle = no_wish | by_name | as_left_hander | someone_else(Who)
data Angler { angle: Angle, credit: Credit, wants_match_court: Bool }

test "no wish for the picker wins the place beside her, in the evening or on the day" (
  anglers: [Angler; 6],
) {
  var day = day_on([court("Center", :match_court, "9-10"), court("Near", :nearby, "8-16")])
  day.opening_credit["Ivy"] = 12
  var entries = List<Entry>()
  for i, angler in anglers {
    var wish = Wish { wants_match_court: angler.wants_match_court }
    match angler.angle {
      :no_wish => {}
      :by_name => wish.partner = "Ivy"
      :as_left_hander => wish.wants_left_hander = true
      :someone_else(who) => wish.partner = names[2 + (i + 1 + who % 5) % 6]
    }

    day.opening_credit[names[2 + i]] = angler.credit
    entries.push(:wish(names[2 + i], wish))
  }

  day.enter([:wish("Ivy", Wish { wants_match_court: true })])
  day.schedule.advance(each(0, at("8")))
  day.enter(entries)
  guest = players_in(day, on_center(day)[0]).get(1) else return
  if guest.wish.partner == "Ivy" or guest.wish.wants_left_hander {
    expect_second_places_to_go_by_credit(day, true)
  }
}

test "a wish for the picker doesn't win the place by making it too short for anyone else" {
  var day = day_on([court("Center", :match_court, "9-10"), court("Near", :nearby, "8-12")])
  for place, name in ["Cat", "Joy"] {
    day.opening_credit[name] = 9 - place
    day.wishes[name] = Wish { wants_match_court: true }
  }

  day.enter([
    plays("Cat", "Dee", "12"),
    plays("Eve", "Fay", "12"),
    :wish("Eve", Wish { partner: "Cat" }),
  ])
  expect describe(on_center(day)) == ["Cat & Joy: Center, 09:00–10:00"]
}

test "nobody gets a match court over someone with more credit and the same wish" (
  credits: [u8; 6],
) {
  askers = ["Bea", "Cat", "Eve", "Gil", "Ivy", "Joy"]
  var day = small_day()
  for i, name in askers { day.opening_credit[name] = credits[i] }
  day.enter(askers.map(name => Entry.wish(name, Wish { wants_match_court: true })))
  winners = askers.filter(name => day.schedule.session_of(name)?.slot.court == "Center")
  expect winners.size == 2
  for loser in askers.filter(name => not winners.has(name)) {
    expect winners.all(winner => day.credit_of(winner) >= day.credit_of(loser))
  }
}
