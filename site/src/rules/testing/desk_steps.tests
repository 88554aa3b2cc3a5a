// All that the desk can do in a day, as steps for the tests to generate.
import ../clock { Span }
import ../day { Day, Entry }
import ../players { Name }
import ../sessions { Match, Session }
import ../booking/moves { after_move }
import ../reading/setup { change_courts, courts_text }
import ../requests/requests { Wish }
import ./fixtures { any_time, court, day_on, names }
import ./ranges { When, Where, Who }

pub const courts = [
  court("Center", :match_court, "8-9"), court("Near", :nearby, "7-9:30"),
  court("Far", :distant, "9-10:30"),
]

pub data Listing { which: Who, place: Where, when: When, is_quarter_past: Bool, follows: Who? }

pub type Step =
  | wish(Who, from: When?, partner: Who?, wants_match_court: Bool, wants_left_hander: Bool)
  | rest(Who)
  | withdraw(Who)
  | list(Listing, Listing?)
  | unlist(Who)
  | win(Who)
  | take_back(Who)
  | replace(Who, with_first_outsider: Bool)
  | pin(Who, Bool)
  | decline(Who)
  | swap_players(Who, Who)
  | swap_sessions(Who, Who)
  | move_player(Who, Where, When)
  | move_session(Who, Where, When)
  | join(Who, host: Who)
  | rain(Where, Where, until: When)
  | reopen(Where)
  | shorten_hours(Where)
  | tick
  | replan
  | next_day

pub fn time(when: When) -> Int { 420 + 30 * when }

fn rain_ends(day: Day, when: When) -> Int { max(time(when), day.schedule.now + 30) }

// The session is in the closed time, or in the way of a match that the rain has put back.
pub fn rains_on(step: Step, session: Session, day: Day, then: Day) -> Bool {
  :rain(a, b, when) = step else return false
  span = session.slot.span
  is_displaced = then.schedule.conditions.matches.any(
    game => not day.schedule.conditions.matches.has(game) and is_in_way(session, game)
  )

  [a, b].any(place => courts[place].name == session.slot.court)
    and (span.from < rain_ends(day, when) or is_displaced)
    and span.until > day.schedule.now
}

pub fn is_in_way(session: Session, game: Match) -> Bool {
  (span, lost) = (session.slot.span, game.suspension?.minutes_lost else 0)
  game.court == session.slot.court
    and game.start < span.until
    and span.from < game.start + 90 + lost
}

fn entry_for(day: Day, listing: Listing) -> Entry? {
  (first, second) = try day.schedule.conditions.draw.due_matches().get(listing.which % 4)
  start = time(listing.when) + if listing.is_quarter_past { 15 } else { 0 }
  if listing.follows is some(who) and day.schedule.conditions.match_of(names[who]) is some(ahead) {
    return Entry.listing(Match.after(ahead, first, second, start))
  }

  Entry.listing(Match { first, second, court: courts[listing.place].name, start })
}

fn newcomer(day: Day, is_first: Bool) -> Name {
  outsiders = names.filter(name => day.schedule.conditions.draw.entrant(name) is none)
  outsiders[if is_first { 0 } else { 1 }]
}

// Who has this player's line after a step.
pub fn successor(name: Str, day: Day, then: Day) -> Name {
  line = day.schedule.conditions.draw.entrant(name)?.line else return name
  then.schedule.conditions.draw.entrants.first_where(it => it.line == line)?.name
    else panic("no line is left empty")
}

// A session as it should be after a step that leaves it alone. Until it begins, a second warm-up
// is for the match against whoever has the opponent's line.
pub fn as_kept(session: Session, day: Day, then: Day) -> Session {
  if session.slot.span.from < day.schedule.now { return session }
  var kept = copy session
  for edit owed in kept.second_warm_ups { owed.opponent = successor(owed.opponent, day, then) }

  kept
}

fn play(edit day: Day, step: Step) {
  draw = copy day.schedule.conditions.draw
  match step {
    :wish(who, from, partner, wants_match_court, wants_left_hander) => {
      hours = from.map(when => Span { from: time(when), until: time(when) + 90 })
      wish = Wish {
        hours,
        partner: partner.map(it => names[it]),
        wants_match_court,
        wants_left_hander,
      }

      day.enter([:wish(names[who], wish)])
    }
    :rest(who) => day.enter([:wish(names[who], Wish { is_resting: true })])
    :withdraw(who) => day.withdraw_wish(names[who])
    :list(first, second) =>
      day.enter([some(first), second].filter_map(it => entry_for(day, try it)))
    :unlist(who) => {
      game = copy (day.schedule.conditions.match_of(names[who]) else return)
      day.unlist_match(game.first, game.second)
    }
    :win(who) => day.record_result(names[who], draw.next_opponents(names[who]).first() else return)
    :take_back(who) => day.take_back_result(names[who])
    :replace(who, is_first) => day.replace_player(names[who], newcomer(day, is_first))
    :pin(who, is_pinned) => day.set_pinned(names[who], is_pinned)
    :decline(who) => day.decline_second_warm_up(names[who])
    :swap_players(a, b) => day = after_move(day, :swap_players(names[a], names[b]))
    :swap_sessions(a, b) => day = after_move(day, :swap_sessions(names[a], names[b]))
    :move_player(who, place, when) =>
      day = after_move(day, :move_player(names[who], courts[place].name, time(when)))
    :move_session(who, place, when) =>
      day = after_move(day, :move_session(names[who], courts[place].name, time(when)))
    :join(who, host) => day = after_move(day, :join(names[who], names[host]))
    :rain(a, b, when) => day.close_courts([courts[a].name, courts[b].name], rain_ends(day, when))
    :reopen(place) => day.reopen_court(courts[place].name)
    :shorten_hours(place) => {
      var shortened = courts
      shortened[place].hours.until -= 30
      change_courts(edit day, courts_text(shortened))
    }
    :tick => day.schedule.advance(max(420, day.schedule.now) + 30)
    :replan => day.replan()
    :next_day => {
      day = day.next()
      day.enter(any_time(names))
    }
  }
}

// As on the page, a step that's refused changes nothing.
pub fn after(day: Day, step: Step) -> Day {
  var changed = day
  play(edit changed, step) catch _ { return day }
  changed
}

pub fn crowded_day() -> Day {
  var day = day_on(courts)
  day.enter(any_time(names))
  day
}

// Steps alone seldom get as far as a sheet with several pins, and sessions under way.
pub data Morning { pinned: [Who; 3], now: When? }

pub fn Morning.day(self) -> Day {
  var day = crowded_day()
  for who in @pinned { day.set_pinned(names[who], true) }
  if @now is some(when) { day.schedule.advance(time(when % 6)) }
  day
}

// Whether a player's session meets a wish. If she has the partner that she names, she has turned
// down a left-hander.
pub fn has_all_of(wish: Wish, name: Str, day: Day) -> Bool {
  session = day.schedule.session_of(name) else return false
  (span, partner) = (session.slot.span, session.partner_of(name))
  has_company = if wish.partner is some(wanted) {
    partner == wanted
  } else {
    not wish.wants_left_hander or partner == "Bea" or partner == "Ivy"
  }

  has_company
    and (wish.hours?.from else 0) <= span.from
    and span.until <= (wish.hours?.until else 1440)
    and (not wish.wants_match_court or session.slot.court == "Center")
}
