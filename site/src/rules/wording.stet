// What the page says: the desk's reasons, in sentences that she can read out to a coach, her
// entries as they're read back, and the forecast for rain.
import ./clock { Span, end_of_day, time_text }
import ./conditions { Objection }
import ./day { Day, Entry }
import ./players { is_left_handed }
import ./schedule { is_displaced }
import ./sessions { Match, Round, Session }
import ./accounts/contest { Verdict }
import ./booking/moves { effects }
import ./matches/order_of_play { lists }
import ./planning/pairing { hours_agree }
import ./planning/unplaced { Reason }
import ./requests/requests { Request, Wish }

pub fn objection_text(objection: Objection) -> Text {
  match objection {
    :outside_hours => "That court isn't open for practice then."
    :wet => "That court is closed for rain then."
    :match_on_court => "There's a match on that court then."
    :court_taken => "That court is taken then."
    :already_begun => "That has already begun, so it can't be changed."
    :under_way(session) => "{on_court_text(session)}, so that has to wait until then."
    :already_booked(name) => "{name} already has a session."
    :not_asking(name) => "{name} hasn't asked for a court."
    :too_near_match(name) => "{name} has to be off court half an hour before the match."
    :opponents(a, b) => "{a} and {b} could meet in their next match."
    :no_second_warm_up(name) => "{name} is no longer down for a second warm-up."
    :unfit_for_second_warm_up(name) =>
      "A second warm-up for {name} has to be half an hour, and end within three hours of the match."
    :costs_first_warm_up(name) => "A second warm-up can't take the place of {name}’s first."
    :not_due(game) => "The draw doesn't have {game.first} playing {game.second} next."
    :out_of_order => "A match can't follow itself, or one that comes after it."
    :past_midnight(game) => "{game.first} v {game.second} would start at midnight or later."
    :week_over => "The week is over, so the draw stays as it is."
    :not_a_player(name) => "No player is called “{name}”."
    :not_in_draw(name) => "{name} isn't in the draw."
    :already_in_draw(name) => "{name} is already in the draw."
    :has_won(name) => "{name} has already won a match, so can't withdraw."
    :has_lost(name) => "{name} has lost in this draw, so can neither withdraw nor come in."
    :match_begun(game) => "{game.first} v {game.second} was due to start at {time_text(game.start)}, so it's too late to withdraw."
  }
}

// A match that's entered for a time that has passed is told the time.
pub fn listing_objection_text(objection: Objection, day: Day) -> Text {
  if objection == :already_begun { return "It's already {time_text(day.schedule.now)}." }
  objection_text(objection)
}

fn on_court_text(session: Session) -> Text {
  who = if session.guest is some(guest) {
    "{session.host} and {guest} are"
  } else {
    "{session.host} is"
  }

  "{who} hitting on {session.slot.court} until {time_text(session.slot.span.until)}"
}

// This is how the page shows a wish, and it reads back as the same wish.
pub fn wish_text(wish: Wish) -> Text {
  var details = List<Text>()
  if wish.hours is some(hours) { details.push(hours_text(hours)) }
  if wish.wants_match_court { details.push("match court") }
  if wish.partner is some(partner) { details.push("with {partner}") }
  if wish.wants_left_hander { details.push("left-hander") }
  if wish.is_resting { details.push("resting") }
  if details.is_empty() { "any time" } else { details.join(", ") }
}

pub fn hours_text(hours: Span) -> Text {
  if hours.until == end_of_day { return "after {time_text(hours.from)}" }
  if hours.from == 0 { "before {time_text(hours.until)}" } else { hours.text() }
}

pub fn entry_text(entry: Entry) -> Text {
  match entry {
    :listing(game) => {
      place = game.follows.map(it => ", after {it.first} v {it.second}") else ""
      "{time_text(game.start)} {game.court}: {game.first} v {game.second}{place}"
    }
    :wish(name, wish) => "{name}: {wish_text(wish)}"
  }
}

// What a replacement did, given the day as it left it.
pub fn replacement_text(day: Day, leaving: Str, coming: Str) -> Text {
  plays = day.schedule.conditions.match_of(coming)
    .map(it => ", and plays {it.opponent_of(coming)} on {it.court} at {time_text(it.start)}")

  "{coming} takes {leaving}’s line in the draw{plays else ""}. {leaving} is now one of the other players."
}

pub table reason_text(reason: Reason) -> Str {
  :rained_off              => "Rained off, and no dry slot was left."
  :nothing_open            => "No court is open for a whole slot."
  :nothing_open_in_time    => "No court is open early enough before the match."
  :nothing_open_near_match => "No court is open between three hours and half an hour before the match."
  :kept_for_matches        => "Every slot that would do is kept clear for a match."
  :all_wet                 => "Every court that would do is closed for rain."
  :free_time_has_passed    => "Every slot that would do has passed, or is taken or wet."
  :taken_or_wet            => "Every slot that would do was taken or wet."
  :all_taken               => "Every slot that would do was taken."
  :still_free              => "A slot that would do is still free."
}

pub const second_warm_up_text =
  "A second warm-up, since the match was put back. It earns and costs nothing."

pub fn verdict_text(day: Day, name: Str, verdict: Verdict) -> Text {
  (player, credit) = (day.short_name(name), day.credit_of(name))
  match verdict {
    :placed_by_desk => "The desk put them there by hand."
    :pinned_by_desk => "The desk pinned them there."
    :own_session_pinned => "The desk fixed {player}’s session by hand."
    :stayed_dry => "It wasn't free when {player} was rained off."
    :needed_for_warm_up => "It holds a warm-up, and fitting those in comes before any wish."
    :booked_later => "{player} had already been paired and placed when it was taken."
    :left_behind(picker) =>
      "{day.short_name(picker)} picked it and later dropped out, and a partner keeps the court."
    :asked_for_match_court(rival) =>
      "{day.short_name(rival)} asked for a match court, and {player} didn't."
    :warming_up(rival) => "{day.short_name(rival)} had a match, and warm-ups come before practice."
    :more_credit(rival) =>
      "{day.short_name(rival)} had more credit, {day.credit_of(rival)} to {credit}."
    :won_the_lot(rival) =>
      "Both had {credit} credit, and {day.short_name(rival)} won the day’s lot."
    :not_on_offer =>
      "{player} was ahead in the queue, but it was already booked or didn't suit the pair."
  }
}

// How a session came to be on the sheet.
pub fn origin_text(day: Day, session: Session) -> Text {
  :picked(picker, round, _) = session.origin else return "The desk placed this by hand."
  picked =
    "{day.short_name(picker)} picked this {round_text(round)}, with {day.credit_of(picker)} credit."
  if not session.has(picker) {
    return "{picked} {day.short_name(picker)} later dropped out of it."
  }

  if company_text(day, session) is some(company) { "{picked} {company}" } else { picked }
}

table round_text(round: Round) -> Str {
  :match_courts    => "in the round for match courts"
  :warm_ups        => "in the round for warm-ups"
  :second_warm_ups => "in the round for second warm-ups"
  :practice        => "in the round for practice"
}

// Why the player who didn't pick a session is in it.
fn company_text(day: Day, session: Session) -> Text? {
  :picked(name, _, _) = session.origin else return none
  if not session.has(name) { return none }
  (picker, guest) =
    (try request_in(day, session, name), try request_in(day, session, try session.partner_of(name)))
  (host, partner) = (day.short_name(name), day.short_name(guest.name))
  if picker.wish.partner == guest.name { return "{host} asked for {partner}." }
  if guest.wish.partner == name { return "{partner} asked for {host}." }
  if picker.needs_left_hander() and guest.is_left_handed {
    return "{host} needed a left-hander, and {partner} is one."
  }

  if guest.needs_left_hander() and picker.is_left_handed {
    return "{partner} needed a left-hander, and {host} is one."
  }

  "{partner} was the best fit of those waiting."
}

fn request_in(day: Day, session: Session, name: Str) -> Request? {
  request = try day.request_of(name)
  if session.is_second_warm_up_for(name) {
    request.for_second_warm_up(request.match_start)
  } else {
    request
  }
}

// What became of a player's wish for a particular partner, if it wasn't met.
pub fn missed_partner_text(day: Day, name: Str) -> Text? {
  request = try day.request_of(name)
  wanted = try request.wish.partner
  (short, theirs) = (day.short_name(wanted), day.schedule.session_of(wanted))
  if day.schedule.session_of(name)?.has(wanted) == true { return none }
  then = day.schedule.conditions_told_to(name)
  if then.morning_draw.may_meet_next(name, wanted) or then.draw.may_meet_next(name, wanted) {
    return "{short} could be the next opponent, so they can't hit together."
  }

  their_request = day.request_seen_by(name, wanted) else return "{short} didn't ask for a court."
  if their_request.wish.partner != name and not hours_agree(request, their_request) {
    return "{short} isn't free in those hours."
  }

  session = theirs else return "{short} got no court."
  other = session.partner_of(wanted) else return "{short} is hitting alone."
  why = company_text(day, session) else origin_text(day, session)
  "{short} is with {day.short_name(other)}. {why}"
}

pub fn sacrifice_text(day: Day, name: Str) -> Text? {
  lost = try day.sacrifices.get(name)
  company = lost.session.partner_of(name).map(it => "with {day.short_name(it)}") else "alone"
  fate = if lost.was_booked {
    "was given up to fit in another warm-up"
  } else {
    "was barred, because it would have cost a warm-up"
  }

  "{lost.session.slot.text()}, {company}, {fate}."
}

// Why each wish that couldn't be met earns nothing.
pub fn impossible_wish_texts(day: Day, request: Request) -> List<Text> {
  var texts = List<Text>()
  if request.has_impossible_hours {
    slot = if request.is_warm_up() { "a slot in time for the match" } else { "a whole hour’s slot" }
    texts.push("Those hours earn nothing, since no court is open in them for {slot}.")
  }

  if request.has_impossible_partner
      and request.wish.partner is some(wanted)
      and day.schedule.session_of(request.name)?.has(wanted) != true {
    texts.push(
      "Asking for {day.short_name(wanted)} earns nothing, since the morning’s draw ruled it out."
    )
  }

  texts
}

pub fn left_hander_text(day: Day, name: Str) -> Text? {
  if day.request_of(name)?.faces_left_hander != true { return none }
  opponents =
    day.schedule.conditions_for(name).opponents_of(name).map(it => day.short_name(it)).join(" or ")
  partner = day.schedule.session_of(name)?.partner_of(name)
  has_one = partner is some(other) and is_left_handed(day.players, other)
  outcome = if has_one { "and hits with one" } else { "but isn't hitting with one" }
  "Faces a left-hander next ({opponents}), {outcome}."
}

// Why these courts can't be closed for this time.
pub fn rain_problem_text(courts: [Text], span: Span, now: Int) -> Text? {
  if courts.is_empty() { return "Tick the courts that are wet." }
  if span.from < now { return "It's already {time_text(now)}." }
  if span.length() <= 0 { "The courts have to reopen after they close." } else { none }
}

// What rain has done to a match, given the day as it left it.
pub fn delay_text(was: Match, day: Day) -> Text? {
  title = "{was.court}: {day.short_name(was.first)} v {day.short_name(was.second)}"
  game = day.schedule.conditions.match_between(was.first, was.second)
    else return "{title} is taken off, since it couldn't start before midnight."
  if game.start != was.start { return "{title} is put back to {time_text(game.start)}." }
  if game.suspension == was.suspension { return none }
  "{title} is suspended until {time_text((try game.suspension).until)}."
}

pub fn matches_taken_off_text(before: Day, after: Day) -> Text? {
  gone = before.schedule.conditions.matches.filter(
    it => not lists(after.schedule.conditions.matches, it)
  )
  if gone.is_empty() { none } else { gone.filter_map(game => delay_text(game, after)).join(" ") }
}

pub fn losses_text(before: Day, after: Day) -> Text {
  (conditions, now) = (after.schedule.conditions, after.schedule.now)
  lost = before.schedule.sessions.filter(
    it => conditions.is_wet(it.slot) or is_displaced(it, conditions, now)
  )
  players = lost.flat_map(session => session.players())
  placed = players.count(name => after.schedule.current_session_of(name) is not none)
  losses = "{lost.size.with_noun("session is", "sessions are")} lost"
  summary = if lost.is_empty() {
    "No session is lost."
  } else {
    "{losses}, with a new slot for {placed} of {players.size.with_noun("player", "players")}."
  }

  displaced = effects(before, after).count(it => {
    before.schedule.current_session_of(it.name) is some(was)
      and not after.schedule.has_begun(was)
      and not players.has(it.name)
  })

  if displaced == 0 { return summary }
  if lost.is_empty() {
    return "{summary} The delay changes the plans of {displaced.with_noun("player", "players")}."
  }

  "{summary} That changes the plans of {displaced.with_noun("other", "others")}."
}

pub fn second_warm_ups_text(before: Day, after: Day) -> Text? {
  down = after.schedule.second_warm_ups.filter(it => not before.schedule.second_warm_ups.has(it))
  if down.is_empty() { return none }
  placed = down.count(it => after.schedule.second_session_of(it.name) is not none)
  "{down.size.with_noun("player is", "players are")} down for a second warm-up, with a slot for {placed}."
}

// A change in credit, with a true minus sign.
pub fn signed(credit: Int) -> Text {
  if credit > 0 { "+{credit}" } else if credit < 0 { "−{-credit}" } else { "0" }
}

pub fn ordinal(place: Int) -> Text {
  if place % 100 is 11..=13 { return "{place}th" }
  match place % 10 {
    1 => "{place}st"
    2 => "{place}nd"
    3 => "{place}rd"
    else => "{place}th"
  }
}

expect [1, 2, 3, 4, 12, 21, 111].map(ordinal).join(" ") == "1st 2nd 3rd 4th 12th 21st 111th"
