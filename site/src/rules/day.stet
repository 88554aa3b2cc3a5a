// One day at the desk: who wants what, the sheet, and the changes that call for a new plan.
import json { Json }
import ./clock { Span, end_of_day, half_hour }
import ./conditions { Conditions, Objection, rest_before_match }
import ./players { Name, Player, is_left_handed, short_name }
import ./schedule {
  Schedule, is_as_played, is_clear_of_all, is_in_hours, is_in_way_of_match, keeps_the_past,
  pairs_opponents, suits,
}
import ./sessions { Court, Match, Sacrifice, Session, Slot }
import ./accounts/credit { Outing, Statement, balance_due, dawn_ends, statement }
import ./delays/delays {
  drop_lapsed_second_warm_ups, is_still_owed, note_delays, only_rebooks, restart_rained_off,
}
import ./draw/draw { Draw, Entrant }
import ./matches/order_of_play { lists, starts_dry }
import ./planning/planner
import ./requests/requests { Request, Wish, in_queue_order, session_length }

part history/played
part replacing/replacing
part seeding

pub data Day is Json {
  // Monday is 0.
  key number: Size,
  players: List<Player>,
  schedule: Schedule,
  // Credit for missing a left-hander or a partner goes by the draw as it stood when the day began,
  // so that an afternoon's result can't change what the morning earned. Only a replacement changes
  // it, and then not for the sessions that have begun.
  morning_draw: Draw,
  bygone_draws: List<BygoneDraw> = [],
  opening_credit: Map<Name, Int> = Map(),
  wishes: Map<Name, Wish> = Map(),
  sacrifices: Sacrifices = Map(),
  // A session that began before this was played when every unmet wish earned credit, and keeps it.
  old_rules_until: Int = 0,
}

// The morning's draw as it stood until a player was replaced.
pub data BygoneDraw is Json { until: Int, draw: Draw }

pub type Wishes = Map<Name, Wish>
pub type Sacrifices = Map<Name, Sacrifice>

// Something that the desk types or pastes.
pub type Entry = listing(Match) | wish(Name, Wish)

pub fn Day.first(take players: List<Player>, take courts: List<Court>, draw: Draw) -> Day {
  Day { number: 0, players, schedule: Schedule(Conditions { courts, draw }), morning_draw: draw }
}

// A blank sheet for the day after this one.
pub fn Day.next(self) -> Day {
  claim every player in @players {
    result.opening_credit.get(player.name) == @statement_of(player.name).closing()
  }

  claim every player in @players {
    result.opening_credit.get(player.name) is some(credit) and credit == @balance_due(player.name)
  }

  claim every name, _ in result.opening_credit { @players.any(player => player.name == name) }
  claim identical(result, Day {
    ..Day.first(@players, @schedule.conditions.courts, @schedule.conditions.draw),
    number: result.number,
    opening_credit: result.opening_credit,
  })

  claim result.number == @number + 1

  var next = Day.first(@players, @schedule.conditions.courts, @schedule.conditions.draw)
  next.number = @number + 1
  for player in @players {
    next.opening_credit[player.name] = @statement_of(player.name).closing()
  }

  next
}

pub fn Day.credit_of(self, name: Str) -> Int { @opening_credit.get(name) else 0 }

// The match that a player's session is a warm-up for, or was when it began.
fn Day.first_match_of(self, name: Str) -> Match? {
  @schedule.matches_for(name).first_where(it => it.has(name))
}

// The morning's draw, with the replacements that came before a player's session began.
pub fn Day.morning_draw_for(self, name: Str) -> read Draw {
  @morning_draw_at(@schedule.start_for(name) else return @morning_draw)
}

fn Day.morning_draw_at(self, time: Int) -> read Draw {
  if @bygone_draws.first_where(it => time < it.until) is some(then) {
    then.draw
  } else {
    @morning_draw
  }
}

// What a player's explanation goes by: everything as it stood when her session began, if it has.
pub fn Day.conditions_for(self, name: Str) -> Conditions {
  start = @schedule.start_for(name) else return @schedule.conditions
  if start >= @schedule.now { return @schedule.conditions }
  outlook = @schedule.outlook_at(start)
  Conditions {
    courts: @schedule.courts_for(name),
    matches: @schedule.matches_for(name),
    draw: outlook?.draw else @morning_draw_at(start),
    closures: outlook?.closures
      else @schedule.conditions.closures.filter(it => it.span.from <= start),
  }
}

// Another player's wish and match time, as this one's explanation has them. That's by the matches
// as they stood when the first of their two sessions began.
pub fn Day.request_seen_by(self, name: Str, other: Str) -> Request? {
  start = @schedule.start_for(name) else return @request_of(other)
  if start >= @schedule.now or (@schedule.start_for(other) is some(theirs) and theirs <= start) {
    return @request_of(other)
  }

  (wish, game) = (@wishes.get(other), @schedule.matches_for(name).first_where(it => it.has(other)))
  if wish?.is_resting == true or (wish is none and game is none) { return none }
  Request { name: other, wish: wish else Wish {}, match_start: game?.start }
}

pub fn Day.opponents_of(self, name: Str) -> List<Name> {
  game = @first_match_of(name) else return @morning_draw_for(name).next_opponents(name)
  [game.opponent_of(name)]
}

// A player with a match is down for a warm-up without having to ask.
pub fn Day.request_of(self, name: Str) -> Request? {
  claim (result is not none) == @is_in_queue(name)
  claim if result is some(request) { request.name == name and @is_as_asked(request) }
  claim if result is some(request) { request.faces_left_hander == @faces_left_hander(name) }
  claim if result is some(request) { @knows_impossible_wishes(request) }

  if not has_request(name, @wishes, @schedule) { return none }
  wish = @wishes.get(name) else Wish {}
  is_exempt =
    @schedule.sessions.any(it => it.slot.span.from < @old_rules_until and it.counts_for(name))
  Request {
    name,
    wish,
    credit: @credit_of(name),
    is_left_handed: is_left_handed(@players, name),
    faces_left_hander: @are_left_handed(@opponents_of(name)),
    match_start: @first_match_of(name)?.start,
    wants_dawn: wish.hours is some(hours) and @holds_only_dawn(name, hours),
    has_impossible_hours: not is_exempt
      and wish.hours is some(hours)
      and not @could_hit_in(name, hours),
    has_impossible_partner: not is_exempt
      and wish.partner is some(partner)
      and @morning_draw_for(name).may_meet_next(name, partner),
  }
}

// It goes by the opening hours alone, so a slot that's taken, wet or kept for a match counts.
fn Day.could_hit_in(self, name: Str, hours: Span) -> Bool {
  claim result == any from in 0..24 * 60 {
    until = from + if @first_match_of(name) is none { 60 } else { 30 }
    from % 30 == 0
      and hours.from <= from
      and until <= hours.until
      and (if @first_match_of(name) is some(game) { until + 30 <= game.start })
      and any court in @schedule.courts_for(name) {
        court.hours.from <= from and until <= court.hours.until
      }
  }

  (game, courts) = (@first_match_of(name), @schedule.courts_for(name))
  for from in 0..end_of_day by half_hour {
    span = Span { from, until: from + session_length(game is not none) }
    if game is some(it) and span.until + rest_before_match > it.start { break }
    if hours.covers(span) and courts.any(court => court.hours.covers(span)) { return true }
  }

  false
}

fn Day.holds_only_dawn(self, name: Str, hours: Span) -> Bool {
  hours.from < dawn_ends
    and @could_hit_in(name, hours)
    and not @could_hit_in(name, Span { ..hours, from: dawn_ends })
}

fn Day.are_left_handed(self, opponents: [Name]) -> Bool {
  not opponents.is_empty() and opponents.all(it => is_left_handed(@players, it))
}

pub fn has_request(name: Str, wishes: Wishes, schedule: Schedule) -> Bool {
  if wishes.get(name) is some(wish) { return not wish.is_resting }
  schedule.conditions.match_of(name) is not none or schedule.has_hit(name)
}

// Someone who has been on court stays in the queue, even if their match is then taken off.
spec fn Day.is_in_queue(self, name: Str) -> Bool {
  wants_court(name, @wishes, @schedule.conditions.matches)
    or (not @wishes.has(name) and any session in @schedule.sessions {
      session.has(name) and session.slot.span.from < @schedule.now
    })
}

spec fn Day.is_as_asked(self, request: Request) -> Bool {
  name = request.name
  request.wish == (@wishes.get(name) else Wish {})
    and request.credit == (@opening_credit.get(name) else 0)
    and request.match_start == @schedule.matches_for(name).first_where(it => it.has(name))?.start
}

spec fn Day.knows_impossible_wishes(self, request: Request) -> Bool {
  (name, wish) = (request.name, request.wish)
  is_under_old_rules = any session in @schedule.sessions {
    session.counts_for(name) and session.slot.span.from < @old_rules_until
  }

  if is_under_old_rules {
    return not request.has_impossible_hours and not request.has_impossible_partner
  }

  request.has_impossible_hours == (wish.hours is some(hours) and not @could_hit_in(name, hours))
    and request.has_impossible_partner
      == (wish.partner is some(partner) and @morning_draw_for(name).may_meet_next(name, partner))
}

// Today's opponent is left-handed, or else all of those who could be next are.
spec fn Day.faces_left_hander(self, name: Str) -> Bool {
  if @schedule.matches_for(name).first_where(it => it.has(name)) is some(game) {
    return is_left_handed(@players, if game.first == name { game.second } else { game.first })
  }

  next = @morning_draw_for(name).next_opponents(name)
  next.size > 0 and every opponent in next { is_left_handed(@players, opponent) }
}

pub fn Day.has_hit(self, name: Str) -> Bool { @schedule.has_hit(name) }

pub fn Day.queue(self) -> List<Request> {
  // Every player with a wish or a match is in it, with their own wish and credit, and nobody else.
  claim every player in @players {
    if @is_in_queue(player.name) { result.any(it => it.name == player.name) }
  }

  claim every request in result { @is_in_queue(request.name) and @is_as_asked(request) }
  claim every i in 1..result.size { result[i - 1].credit >= result[i].credit }

  in_queue_order(@requests_of(@names()), @number)
}

// The front of the queue is place 1.
pub fn Day.place_of(self, name: Str) -> Int? {
  @queue().find_where(it => it.name == name).map(position => position + 1)
}

pub fn Day.short_name(self, name: Str) -> Text { short_name(@players, name) }

pub fn Day.names(self) -> List<Name> { @players.map(player => player.name) }

fn Day.left_handers_of(self, names: [Name]) -> List<Name> {
  names.filter(name => is_left_handed(@players, name))
}

fn Day.requests_of(self, names: [Name]) -> List<Request> {
  names.filter_map(name => @request_of(name))
}

pub fn Day.statement_of(self, name: Str) -> Statement {
  claim result.closing() == @balance_due(name)
  claim result.hardships.count(it => it == :rained_off)
    == if @schedule.washouts.has(name) { 1 } else { 0 }

  statement(@credit_of(name), @request_of(name), @outing_of(name), @schedule.washouts.has(name))
}

spec fn Day.balance_due(self, name: Str) -> Int {
  opening = @opening_credit.get(name) else 0
  balance_due(opening, @request_of(name), @outing_of(name), @schedule.washouts.has(name))
}

fn Day.outing_of(self, name: Str) -> Outing? {
  // It's the player's own session on the sheet, and not a second warm-up, with that court's kind
  // and that partner's hand.
  claim (result is none) == @schedule.sessions.all(
    it => (it.host != name and it.guest != name) or it.is_second_warm_up_for(name)
  )
  claim if result is some(got) {
    any held in @schedule.sessions {
      (held.host == name or held.guest == name)
        and not held.is_second_warm_up_for(name)
        and got.span == held.slot.span
        and got.court
          == @schedule.courts_for(name).first_where(it => it.name == held.slot.court)?.kind
        and got.partner == if held.host == name { held.guest } else { some(held.host) }
    }
  }

  claim if result is some(got) {
    got.has_left_hander == @players.any(it => got.partner == it.name and it.is_left_handed)
  }

  session = try @schedule.session_of(name)
  partner = session.partner_of(name)
  Outing {
    span: session.slot.span,
    court: @schedule.courts_for(name).first_where(it => it.name == session.slot.court)?.kind,
    partner,
    has_left_hander: partner is some(other) and is_left_handed(@players, other),
  }
}

// Finds places for whoever has none. Nobody else is moved, except to make room for a warm-up. After
// a change that can take sessions off, `holders` has those who had a warm-up before it.
pub fn Day.fill_gaps(edit self, holders: [Name] = []) {
  claim keeps_fixed(old @schedule, @schedule)
  claim keeps_what_was_played(old self, self)

  plan = planner.propose(@schedule, @queue_for_planner(), holders)
  @sacrifices = sacrifices_after(plan, @schedule, @sacrifices)
  @schedule.adopt(plan.sessions)
}

// An earlier sacrifice stays in a player's account until she is given a new session.
fn sacrifices_after(plan: planner.Plan, schedule: Schedule, earlier: Sacrifices) -> Sacrifices {
  var sacrifices = plan.sacrifices
  for name, sacrifice in earlier {
    is_newly_placed = not schedule.is_placed(name) and plan.sessions.any(it => it.has(name))
    if not is_newly_placed and not sacrifices.has(name) { sacrifices[name] = sacrifice }
  }

  sacrifices
}

// A player whom today's results have left facing a left-hander is offered one too.
fn Day.queue_for_planner(self) -> List<Request> {
  draw = @schedule.conditions.draw
  @queue().map(it => Request {
    ..it,
    faces_left_hander: if @schedule.is_down_for_second_warm_up(it.name) {
      @are_left_handed(draw.next_opponents(it.name))
    } else {
      it.faces_left_hander
        or (not it.is_warm_up() and @are_left_handed(draw.next_opponents(it.name)))
    },
  })
}

// Plans afresh, around the pins and the sessions that have begun.
pub fn Day.replan(edit self) {
  claim keeps_fixed(old @schedule, @schedule)
  claim keeps_what_was_played(old self, self)

  @schedule.adopt([])
  @sacrifices = sacrifices_of_placed(@schedule, @sacrifices)
  @fill_gaps()
}

fn sacrifices_of_placed(schedule: Schedule, take sacrifices: Sacrifices) -> Sacrifices {
  sacrifices.retain((name, _) => schedule.is_placed(name))
  sacrifices
}

spec fn keeps_fixed(before: Schedule, after: Schedule) -> Bool {
  after.now == before.now
    and identical(after.washouts, before.washouts)
    and every session in before.sessions {
      if session.is_pinned
          or session.slot.span.from < before.now
          or session.slot.span.until <= before.now {
        after.sessions.has(session)
      }
    }
}

// A player wants a court if they have a wish or a match, unless the wish is to rest.
pub spec fn wants_court(name: Str, wishes: Wishes, matches: [Match]) -> Bool {
  if wishes.get(name) is some(wish) { return not wish.is_resting }
  any game in matches { game.first == name or game.second == name }
}

spec fn is_wanted(session: Session, wishes: Wishes, matches: [Match]) -> Bool {
  wants_court(session.host, wishes, matches)
    and wants_court(session.guest else session.host, wishes, matches)
}

// A pin lapses when one of its players no longer wants a court, or is no longer down for the second
// warm-up that it holds.
spec fn Day.is_live_pin(self, session: Session) -> Bool { is_live_pin(session, @wishes, @schedule) }

spec fn is_live_pin(session: Session, wishes: Wishes, schedule: Schedule) -> Bool {
  session.is_pinned
    and is_wanted(session, wishes, schedule.conditions.matches)
    and is_still_owed(session, schedule)
}

// The evening's sheet is a draft, so any change redoes it. Once the day has begun, people have
// made plans by it.
fn Day.settle(edit self, holders: [Name] = []) {
  claim identical(@wishes, old @wishes)
    and identical(@schedule.conditions, old @schedule.conditions)
  claim keeps_what_was_played(old self, self)
  claim every pin in old @schedule.sessions {
    if @is_live_pin(pin) { @schedule.sessions.has(pin) }
  }

  drop_lapsed_second_warm_ups(edit @schedule)
  vacate_unwanted(edit @schedule, @wishes)
  if @schedule.is_evening_before() {
    @morning_draw = @schedule.conditions.draw
    @replan()
  } else {
    @fill_gaps(holders)
  }
}

fn vacate_unwanted(edit schedule: Schedule, wishes: Wishes) {
  claim identical(schedule.conditions, old schedule.conditions)
  claim schedule.now == old schedule.now
    and schedule.second_warm_ups == old schedule.second_warm_ups
  claim keeps_the_past(old schedule, schedule)
  claim every session in old schedule.sessions {
    if is_wanted(session, wishes, schedule.conditions.matches) { schedule.sessions.has(session) }
  }

  for name in schedule.sessions.flat_map(session => session.players()) {
    if has_request(name, wishes, schedule) { continue }
    schedule.vacate(name) catch _ {
      panic("a player whose session has begun still has a request")
    }
  }
}

pub fn Day.enter(edit self, entries: [Entry]) {
  claim if succeeds { has_wishes(entries, old @wishes, @wishes) }
  claim if succeeds { has_matches(entries, old @schedule, @schedule) }
  claim keeps_what_was_played(old self, self)
  claim every pin in old @schedule.sessions {
    if @is_live_pin(pin) and is_clear_of_all(pin, @schedule.conditions.matches) {
      @schedule.sessions.has(pin)
    }
  }

  holders = @schedule.warm_up_holders()
  note_entries(entries, @left_handers_of(@names()), edit @wishes, edit @schedule)
  @settle(holders)
}

// Nothing that's entered is dropped. Each player is left with their latest wish.
spec fn has_wishes(entries: [Entry], before: Wishes, after: Wishes) -> Bool {
  every name: Name {
    after.get(name) == (latest_wish(entries, name) else before.get(name))
  }
}

// Each match that's entered is listed, and so are those that were before.
spec fn has_matches(entries: [Entry], before: Schedule, after: Schedule) -> Bool {
  has_earlier = every game in before.conditions.matches { lists(after.conditions.matches, game) }
  has_earlier and every entry in entries {
    if entry is :listing(game) { lists(after.conditions.matches, game) }
  }
}

fn note_entries(
  entries: [Entry],
  left_handers: [Name],
  edit wishes: Wishes,
  edit schedule: Schedule,
) {
  claim if succeeds { has_wishes(entries, old wishes, wishes) }
  claim if succeeds { has_matches(entries, old schedule, schedule) }
  claim keeps_the_past(old schedule, schedule)
  claim every pin in old schedule.sessions {
    if pin.is_pinned and is_clear_of_all(pin, schedule.conditions.matches) {
      schedule.sessions.has(pin)
    }
  }

  (listings, earlier, earlier_wishes) = (listings_in(entries), copy schedule, copy wishes)
  if not listings.is_empty() { schedule.list_matches(listings) }
  note_delays(edit schedule, earlier.conditions.matches)
  for index, entry in entries {
    invariant every name: Name {
      wishes.get(name) == (latest_wish(entries[..index], name) else (old wishes).get(name))
    }

    if entry is :wish(name, wish) { set_wish(name, wish, edit wishes, schedule) }
  }

  // A player with a new wish goes back into the queue, unless she's pinned or her session meets it.
  // That goes by the sheet as it stood, so it's no matter if her partner has just left.
  for entry in entries {
    :wish(name, _) = entry else continue
    wish = wishes[name]
    if earlier_wishes.get(name) != wish and not is_met(name, wish, earlier, left_handers) {
      schedule.release(name)
    }
  }
}

pub fn listings_in(entries: [Entry]) -> List<Match> {
  entries.filter_map(entry => if entry is :listing(game) { some(game) } else { none })
}

spec fn latest_wish(entries: [Entry], name: Str) -> Wish? {
  if (try entries.last()) is :wish(who, wish) and who == name { return wish }
  latest_wish(entries[..entries.size - 1], name)
}

fn set_wish(name: Str, wish: Wish, edit wishes: Wishes, schedule: Schedule) {
  if wishes.get(name) == wish { return }
  if schedule.has_hit(name) { fail Objection.already_begun }
  wishes[name] = wish
}

// As for credit, someone who has the partner that she names has turned down a left-hander.
fn is_met(name: Str, wish: Wish, schedule: Schedule, left_handers: [Name]) -> Bool {
  session = schedule.session_of(name) else return false
  partner = session.partner_of(name)
  has_company = if wish.partner is some(wanted) {
    partner == wanted
  } else {
    not wish.wants_left_hander or left_handers.any(it => partner == it)
  }

  not wish.is_resting
    and has_company
    and wish.allows(session.slot.span)
    and (not wish.wants_match_court
      or schedule.conditions.kind_of(session.slot.court) == :match_court)
}

pub fn Day.withdraw_wish(edit self, name: Str) {
  claim keeps_what_was_played(old self, self)
  claim every pin in old @schedule.sessions {
    if @is_live_pin(pin) { @schedule.sessions.has(pin) }
  }

  forget_wish(name, edit @wishes, @schedule)
  @settle()
}

fn forget_wish(name: Str, edit wishes: Wishes, schedule: Schedule) {
  if schedule.has_hit(name) { fail Objection.already_begun }
  wishes.retain((other, _) => other != name)
}

pub fn Day.unlist_match(edit self, a: Str, b: Str) {
  claim keeps_what_was_played(old self, self)
  claim every pin in old @schedule.sessions {
    if @is_live_pin(pin) { @schedule.sessions.has(pin) }
  }

  @schedule.unlist_match(a, b)
  @settle()
}

pub fn Day.record_result(edit self, winner: Str, loser: Str) {
  // The result reaches the draw that the sheet is checked against.
  claim if succeeds {
    @schedule.conditions.draw == with_result(old @schedule.conditions.draw, winner, loser)
  }

  claim keeps_what_was_played(old self, self)
  claim every pin in old @schedule.sessions {
    if @is_live_pin(pin) and not pairs_opponents(pin, @schedule.conditions.draw) {
      @schedule.sessions.has(pin)
    }
  }

  if not @schedule.conditions.draw.is_due(winner, loser) { return }
  holders = @schedule.warm_up_holders()
  note_result(edit @schedule, winner, loser)
  @settle(holders)
}

// A result shows that its match has started, so the clock catches up. Otherwise a desk that hadn't
// touched the clock would see the morning's sessions replanned after they were played.
fn note_result(edit schedule: Schedule, winner: Str, loser: Str) {
  claim if succeeds {
    schedule.conditions.draw == with_result(old schedule.conditions.draw, winner, loser)
  }

  claim parts_only_opponents(old schedule, schedule)

  if schedule.conditions.match_between(winner, loser) is some(game) { schedule.advance(game.start) }
  schedule.set_draw(with_result(schedule.conditions.draw, winner, loser))
}

spec fn parts_only_opponents(before: Schedule, after: Schedule) -> Bool {
  keeps_the_past(before, after) and every session in before.sessions {
    if not pairs_opponents(session, after.conditions.draw) { after.sessions.has(session) }
  }
}

fn with_result(take draw: Draw, winner: Str, loser: Str) -> Draw {
  draw.record(winner, loser)
  draw
}

// This also unlists a match that the result had led to.
pub fn Day.take_back_result(edit self, loser: Str) {
  claim if succeeds {
    starts_dry(@schedule.conditions.matches, @schedule.conditions, @schedule.now)
  }

  claim keeps_what_was_played(old self, self)
  claim every pin in old @schedule.sessions {
    if @is_live_pin(pin)
        and not pairs_opponents(pin, @schedule.conditions.draw)
        and is_clear_of_all(pin, @schedule.conditions.matches) {
      @schedule.sessions.has(pin)
    }
  }

  holders = @schedule.warm_up_holders()
  take_back(edit @schedule, loser)
  catch_up_with_rain(edit @schedule)
  @settle(holders)
}

fn take_back(edit schedule: Schedule, loser: Str) {
  claim parts_only_opponents(old schedule, schedule)

  var draw = schedule.conditions.draw
  draw.take_back(loser)
  for game in copy schedule.conditions.matches {
    is_in_draw =
      draw.is_due(game.first, game.second) or draw.winner_of(game.first, game.second) is not none
    if not is_in_draw { schedule.unlist_match(game.first, game.second) }
  }

  schedule.set_draw(draw)
}

fn catch_up_with_rain(edit schedule: Schedule) {
  claim if succeeds {
    starts_dry(schedule.conditions.matches, schedule.conditions, schedule.now)
  }

  claim keeps_the_past(old schedule, schedule)
    and schedule.conditions.draw == old schedule.conditions.draw
  claim every pin in old schedule.sessions {
    if pin.is_pinned and is_clear_of_all(pin, schedule.conditions.matches) {
      schedule.sessions.has(pin)
    }
  }

  earlier = copy schedule.conditions.matches
  schedule.catch_up_with_rain()
  note_delays(edit schedule, earlier)
}

pub fn Day.set_courts(edit self, take courts: List<Court>) {
  claim keeps_what_was_played(old self, self)
  claim every pin in old @schedule.sessions {
    if @is_live_pin(pin) and is_in_hours(pin, courts) { @schedule.sessions.has(pin) }
  }

  holders = @schedule.warm_up_holders()
  @schedule.set_courts(courts)
  @settle(holders)
}

pub fn Day.set_pinned(edit self, name: Str, is_pinned: Bool) {
  claim keeps_what_was_played(old self, self)
  claim every pin in old @schedule.sessions {
    if pin.is_pinned and not pin.has(name) { @schedule.sessions.has(pin) }
  }

  @schedule.set_pinned(name, is_pinned)
  @fill_gaps()
}

// Takes a player off the list for a second warm-up, until her match is put back again.
pub fn Day.decline_second_warm_up(edit self, name: Str) {
  claim keeps_what_was_played(old self, self)
  claim every pin in old @schedule.sessions {
    if pin.is_pinned and not pin.is_second_warm_up_for(name) { @schedule.sessions.has(pin) }
  }

  @schedule.strike_off(name)
  @fill_gaps()
}

// Closes courts from now until the given time, puts their matches back, and finds what it can for
// those who lose out.
pub fn Day.close_courts(edit self, courts: [Text], until: Int) {
  require until > @schedule.now

  claim starts_dry(@schedule.conditions.matches, @schedule.conditions, @schedule.now)
  claim keeps_dry_sessions(old @schedule, @schedule, @wishes, courts, until)
  claim notes_washouts(old @schedule, @schedule, courts, until)
  claim every session in old @schedule.sessions {
    if old @schedule.has_begun(session)
        and not is_rained_on(session, courts, @schedule.now, until) {
      stands_as_played(session, old self, self)
    }
  }

  claim every session in @schedule.sessions {
    not is_rained_on(session, courts, @schedule.now, until)
  }

  holders = @schedule.warm_up_holders()
  rain_on(edit @schedule, @wishes, courts, until)
  @fill_gaps(holders)
}

spec fn is_rained_on(session: Session, courts: [Text], from: Int, until: Int) -> Bool {
  courts.has(session.slot.court)
    and session.slot.span.from < until
    and session.slot.span.until > from
}

// The rain cuts into the session, or puts a match back into its time.
spec fn is_lost(session: Session, after: Schedule, courts: [Text], until: Int) -> Bool {
  is_rained_on(session, courts, after.now, until) or is_in_way_of_match(session, after)
}

// Pins and sessions that have begun are as they were, unless they're lost to the rain. It starts
// now, so it can't take one that's finished.
spec fn keeps_dry_sessions(
  before: Schedule,
  after: Schedule,
  wishes: Wishes,
  courts: [Text],
  until: Int,
) -> Bool {
  after.now == before.now and every session in before.sessions {
    is_fixed = is_live_pin(session, wishes, after) or session.slot.span.from < before.now
    is_finished = session.slot.span.until <= before.now
    if is_finished or (is_fixed and not is_lost(session, after, courts, until)) {
      after.sessions.has(session)
    }
  }
}

// Everyone whose first session is lost to the rain is noted as having lost it, and nobody else is.
spec fn notes_washouts(before: Schedule, after: Schedule, courts: [Text], until: Int) -> Bool {
  every name: Name {
    has_lost = any session in before.sessions {
      session.counts_for(name) and is_lost(session, after, courts, until)
    }

    after.washouts.has(name) == (before.washouts.has(name) or has_lost)
  }
}

spec fn keeps_dry_past(before: Schedule, after: Schedule, courts: [Text], until: Int) -> Bool {
  every session in before.sessions {
    if before.has_begun(session) and not is_rained_on(session, courts, before.now, until) {
      is_as_played(session, before, after)
    }
  }
}

spec fn are_closed(courts: [Text], until: Int, schedule: Schedule) -> Bool {
  every court in courts {
    schedule.conditions.closures.has(Slot { court, span: Span { from: schedule.now, until } })
  }
}

fn rain_on(edit schedule: Schedule, wishes: Wishes, courts: [Text], until: Int) {
  require until > schedule.now

  claim starts_dry(schedule.conditions.matches, schedule.conditions, schedule.now)
  claim keeps_dry_sessions(old schedule, schedule, wishes, courts, until)
  claim notes_washouts(old schedule, schedule, courts, until)
  claim keeps_dry_past(old schedule, schedule, courts, until)
  claim are_closed(courts, until, schedule)

  earlier = copy schedule.conditions.matches
  close_each(edit schedule, courts, until)
  schedule.put_matches_back()
  prove notes_washouts(old schedule, schedule, courts, until)
  prove keeps_dry_past(old schedule, schedule, courts, until)

  rebook_after_rain(edit schedule, wishes, earlier)
}

fn rebook_after_rain(edit schedule: Schedule, wishes: Wishes, earlier: [Match]) {
  claim only_rebooks(old schedule, schedule)
  claim every pin in old schedule.sessions {
    if is_live_pin(pin, wishes, schedule) { schedule.sessions.has(pin) }
  }

  note_delays(edit schedule, earlier)
  drop_lapsed_second_warm_ups(edit schedule)
  restart_rained_off(edit schedule)
  vacate_unwanted(edit schedule, wishes)
}

// Just the sessions in the closed time have gone, and just their players are noted.
spec fn closes_just(courts: [Text], until: Int, before: Schedule, after: Schedule) -> Bool {
  are_gone = every session: Session {
    after.sessions.has(session)
      == (before.sessions.has(session) and not is_rained_on(session, courts, before.now, until))
  }

  are_gone and every name: Name {
    has_lost = any session in before.sessions {
      session.counts_for(name) and is_rained_on(session, courts, before.now, until)
    }

    after.washouts.has(name) == (before.washouts.has(name) or has_lost)
  }
}

fn close_each(edit schedule: Schedule, courts: [Text], until: Int) {
  require until > schedule.now

  claim schedule.now == old schedule.now
  claim closes_just(courts, until, old schedule, schedule)
  claim keeps_dry_past(old schedule, schedule, courts, until)
  claim are_closed(courts, until, schedule)

  for done, court in courts {
    invariant closes_just(courts[..done], until, old schedule, schedule)

    schedule.close_court(court, until)
  }
}

pub fn Day.reopen_court(edit self, court: Str) {
  claim keeps_fixed(old @schedule, @schedule)
  claim keeps_what_was_played(old self, self)

  @schedule.reopen_court(court)
  @fill_gaps()
}
