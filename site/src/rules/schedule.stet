// One day's sheet. The planner and the desk only propose sessions, and this file decides. No other
// can write a Schedule's fields, so its claims hold whatever they do.
import json { Json }
import ./clock { Span, end_of_day, half_hour }
import ./conditions { Conditions, Objection }
import ./players { Name }
import ./sessions { Court, Match, SecondWarmUp, Session, Slot }
import ./draw/draw { Draw }
import ./matches/order_of_play {
  is_in_order, is_unmoved, lists, order_after_rain, order_with, order_without, starts_dry,
}

// The courts and matches as they stood until the desk changed them.
pub data Bygone is Json { until: Int, courts: List<Court>, matches: List<Match> }

// The draw and the closures as a change left them. A day has none before its first such change.
pub data Outlook is Json { from: Int, draw: Draw, closures: List<Slot> }

pub type Schedule {
  pub readonly conditions: Conditions,
  pub readonly sessions: List<Session> = [],
  // The desk's clock, which stays at 0 through the evening before.
  pub readonly now: Int = 0,
  // The session that each player lost to rain. Only one a day counts, so if the rain follows it to
  // another court, that's still the same loss.
  pub readonly washouts: Map<Name, Session> = Map(),
  // What the sessions that have begun were played under, oldest first.
  bygones: List<Bygone> = [],
  outlooks: List<Outlook> = [],
  // Those who are down for a second warm-up, whether or not it's booked or has been played.
  pub readonly second_warm_ups: List<SecondWarmUp> = [],
}
  // A player has at most one first session and one second warm-up, and no player or court is in two
  // sessions at once.
  // allow(slow-guard): A day has a few dozen sessions.
  claim every later in 0..@sessions.size {
    every earlier in 0..later { are_apart(@sessions[earlier], @sessions[later]) }
  }
  // Nobody is their own partner, and a session takes some time, so one that's finished has begun.
  claim every session in @sessions {
    session.guest != session.host and session.slot.span.from < session.slot.span.until
  }
  // A second warm-up is half an hour.
  claim every session in @sessions {
    session.second_warm_ups.is_empty()
      or session.slot.span.until == i128(session.slot.span.from) + 30
  }
  // A player's session ends before their match starts.
  // allow(slow-guard): A day has a few dozen sessions.
  claim every session in @sessions {
    every game in @conditions.matches {
      if is_before(session, game) { session.slot.span.until <= game.start }
    }
  }
  // One that's still to begin is within its court's hours, and clear of every match.
  // allow(slow-guard): A day has a few dozen sessions.
  claim every session in @sessions {
    if session.slot.span.from >= @now {
      is_in_hours(session, @conditions.courts)
        and every game in @conditions.matches { is_clear_of(session, game) }
    }
  }
  // Nobody is still to hit with a player they could meet next, or on a court that's closed.
  claim every session in @sessions {
    if session.slot.span.until > @now {
      not pairs_opponents(session, @conditions.draw) and not @conditions.is_wet(session.slot)
    }
  }
  // No match starts before the one that it follows ends.
  // allow(slow-guard): A day has a few dozen matches.
  claim every game in @conditions.matches {
    every ahead in @conditions.matches {
      if game.is_behind(ahead) { game.start >= kept_until(ahead) }
    }
  }
  // Only the past is bygone.
  claim every then in @bygones { then.until <= @now }
  // Only rain can take a session that has begun, or note one as lost.
  claim every method except [close_court, put_matches_back] { keeps_the_past(old self, self) }
  // A wet court stays closed until the desk reopens it.
  claim every method except [reopen_court] {
    every closure in old @conditions.closures { @conditions.closures.has(closure) }
  }

pub Schedule is Json

// The clock hasn't gone back, every session that had begun is as it was, and so is the list of
// those who were rained off.
pub spec fn keeps_the_past(before: Schedule, after: Schedule) -> Bool {
  after.now >= before.now
    and identical(after.washouts, before.washouts)
    and every session in before.sessions {
      if session.slot.span.from < before.now { is_as_played(session, before, after) }
    }
}

// The session is still on the sheet, with the matches, courts and draw that it began under.
pub spec fn is_as_played(session: Session, before: Schedule, after: Schedule) -> Bool {
  start = session.slot.span.from
  after.sessions.has(session)
    and after.matches_at(start) == before.matches_at(start)
    and after.courts_at(start) == before.courts_at(start)
    and after.outlook_at(start) == before.outlook_at(start)
}

// This and the next six state the rules for the claims. The code has checks of its own.
fn are_apart(a: Session, b: Session) -> Bool {
  (host, guest) = (a.host, a.guest else a.host)
  is_booked_twice = (b.has(host) and a.is_second_warm_up_for(host) == b.is_second_warm_up_for(host))
    or (b.has(guest) and a.is_second_warm_up_for(guest) == b.is_second_warm_up_for(guest))
  is_shared = b.has(host) or b.has(guest) or a.slot.court == b.slot.court
  is_at_other_time = a.slot.span.until <= b.slot.span.from or b.slot.span.until <= a.slot.span.from
  not is_booked_twice and (not is_shared or is_at_other_time)
}

// One of the match's players is in the session, and not to warm up for some other match.
fn is_before(session: Session, game: Match) -> Bool {
  (session.has(game.first)
      and session.second_warm_ups.all(it => it.name != game.first or it.opponent == game.second))
    or (session.has(game.second)
      and session.second_warm_ups.all(it => it.name != game.second or it.opponent == game.first))
}

pub fn is_in_hours(session: Session, courts: [Court]) -> Bool {
  span = session.slot.span
  courts.any(
    it => it.name == session.slot.court
      and it.hours.from <= span.from
      and span.until <= it.hours.until
  )
}

// The match's players get 30 minutes' rest before it, and its court is kept until it ends.
pub fn is_clear_of(session: Session, game: Match) -> Bool {
  (span, start) = (session.slot.span, i128(game.start))
  (not is_before(session, game) or span.until <= start - 30)
    and (session.slot.court != game.court or span.until <= start or span.from >= kept_until(game))
}

fn kept_until(game: Match) -> i128 {
  i128(game.start) + 90 + (game.suspension?.minutes_lost else 0)
}

pub fn pairs_opponents(session: Session, draw: Draw) -> Bool {
  guest = session.guest else return false
  draw.next_opponents(session.host).has(guest) or draw.next_opponents(guest).has(session.host)
}

// The same rule, read straight off the bracket. It would be false if `next_opponents` missed
// anyone.
pub proof fn nobody_hits_with_a_next_opponent(schedule: Schedule, a: Name, b: Name) {
  spec draw = schedule.conditions.draw
  claim if draw.entrant(a) is some(one)
      and draw.entrant(b) is some(other)
      and draw.could_play_next(one, other) {
    every session in schedule.sessions {
      if session.has(a) and session.has(b) { session.slot.span.until <= schedule.now }
    }
  }
}

pub fn Schedule.new(take conditions: Conditions) -> Schedule {
  require is_in_order(conditions.matches)

  Schedule { conditions }
}

pub fn Schedule.is_evening_before(self) -> Bool { @now == 0 }

pub fn Schedule.has_begun(self, session: Session) -> Bool { session.slot.span.from < @now }

pub fn Schedule.is_finished(self, session: Session) -> Bool { session.slot.span.until <= @now }

// Whether the planner has to leave this session where it is.
pub fn Schedule.is_fixed(self, session: Session) -> Bool {
  session.is_pinned or @has_begun(session) or @is_finished(session)
}

pub fn Schedule.is_placed(self, name: Str) -> Bool {
  @sessions.any(session => session.counts_for(name))
}

pub fn Schedule.has_hit(self, name: Str) -> Bool {
  @sessions.any(session => session.has(name) and @has_begun(session))
}

// A player's first session, which is the one that her account goes by.
pub fn Schedule.session_of(self, name: Str) -> Session? {
  @sessions.first_where(session => session.counts_for(name))
}

pub fn Schedule.second_session_of(self, name: Str) -> Session? {
  @sessions.first_where(session => session.has(name) and session.is_second_warm_up_for(name))
}

pub fn Schedule.second_warm_up_of(self, name: Str) -> SecondWarmUp? {
  @second_warm_ups.first_where(it => it.name == name)
}

pub fn Schedule.is_down_for_second_warm_up(self, name: Str) -> Bool {
  @second_warm_ups.any(it => it.name == name)
}

// A player is down for a second warm-up only once her first session has begun, so from then on
// it's the second that's planned, moved or pinned.
pub fn Schedule.is_current(self, session: Session, name: Str) -> Bool {
  session.has(name) and session.is_second_warm_up_for(name) == @is_down_for_second_warm_up(name)
}

pub fn Schedule.current_session_of(self, name: Str) -> Session? {
  @sessions.first_where(session => @is_current(session, name))
}

// The match that a session warms this player up for. A second warm-up that has begun still names
// the opponent that she had then, who may have been replaced.
pub fn Schedule.match_after(self, session: Session, name: Str) -> Match? {
  if not session.is_second_warm_up_for(name) { return @conditions.match_of(name) }
  @conditions.delayed_match(try @second_warm_up_of(name))
}

// A session that's about to be booked, as the second warm-up of whoever is down for one.
pub fn Schedule.marked(self, session: Session) -> Session {
  Session { ..session, second_warm_ups: @second_warm_ups.filter(it => session.has(it.name)) }
}

// Those who have a match and a first session on the sheet, whether or not it has been played.
pub fn Schedule.warm_up_holders(self) -> List<Name> {
  @sessions
    .flat_map(session => session.players().filter(name => session.counts_for(name)))
    .filter(name => @conditions.match_of(name) is not none)
}

// A player's account goes by the matches and courts as they stood when her session began.
pub fn Schedule.matches_for(self, name: Str) -> [Match] {
  claim @has_hit(name) or result == @conditions.matches

  @matches_at(@start_for(name) else return @conditions.matches)
}

pub fn Schedule.courts_for(self, name: Str) -> [Court] {
  claim @has_hit(name) or result == @conditions.courts

  @courts_at(@start_for(name) else return @conditions.courts)
}

pub fn Schedule.start_for(self, name: Str) -> Int? { @session_of(name)?.slot.span.from }

fn Schedule.matches_at(self, time: Int) -> [Match] {
  if @bygones.first_where(it => time < it.until) is some(then) {
    then.matches
  } else {
    @conditions.matches
  }
}

fn Schedule.courts_at(self, time: Int) -> [Court] {
  if @bygones.first_where(it => time < it.until) is some(then) {
    then.courts
  } else {
    @conditions.courts
  }
}

// This comes before any change to the courts or the matches.
fn Schedule.keep_bygone(edit self) {
  if not @sessions.any(it => @has_begun(it)) or @bygones.any(it => it.until >= @now) { return }
  @bygones.push(Bygone { until: @now, courts: @conditions.courts, matches: @conditions.matches })
}

pub fn Schedule.outlook_at(self, time: Int) -> Outlook? {
  @outlooks.last_where(it => it.from <= time)
}

// This comes after any change to the draw or the closures.
fn Schedule.note_outlook(edit self) {
  if @outlooks.last()?.from == @now { _ = @outlooks.pop() }
  @outlooks.push(Outlook { from: @now, draw: @conditions.draw, closures: @conditions.closures })
}

pub fn Schedule.objection(self, session: Session) -> Objection? {
  if @has_begun(session) { return :already_begun }
  if @conditions.objection(session) is some(objection) { return objection }
  for owed in session.second_warm_ups {
    if not @second_warm_ups.has(owed) { return :no_second_warm_up(owed.name) }
    if session.slot.span.length() != half_hour { return :unfit_for_second_warm_up(owed.name) }
  }

  if @would_book_twice(session.host, session) { return :already_booked(session.host) }
  if session.guest is some(guest) and @would_book_twice(guest, session) {
    return :already_booked(guest)
  }

  if @sessions.any(other => other.slot.overlaps(session.slot)) { :court_taken } else { none }
}

fn Schedule.would_book_twice(self, name: Str, session: Session) -> Bool {
  @sessions.any(other => {
    other.has(name)
      and (other.is_second_warm_up_for(name) == session.is_second_warm_up_for(name)
        or other.slot.span.overlaps(session.slot.span))
  })
}

pub fn Schedule.book(edit self, session: Session) {
  claim succeeds == (old @objection(session) is none)
  claim @sessions == if succeeds { old @sessions + [session] } else { old @sessions }
  claim identical(self, Schedule { ..old self, sessions: @sessions })

  if @objection(session) is some(objection) { fail objection }
  @sessions.push(session)
}

// Takes a player's session off the sheet, unless it has begun.
pub fn Schedule.cancel(edit self, name: Str) {
  session = @current_session_of(name) else return
  if @has_begun(session) { fail Objection.already_begun }
  @sessions = @sessions.filter(it => not @is_current(it, name))
}

// Takes one player out of their session. Their partner keeps the court.
pub fn Schedule.vacate(edit self, name: Str) {
  claim every other in old @sessions { (old self).is_current(other, name) or @sessions.has(other) }

  session = @current_session_of(name) else return
  @cancel(name)
  @book(session.without(name) else return)
}

pub fn Schedule.set_pinned(edit self, name: Str, is_pinned: Bool) {
  claim every other in old @sessions { other.has(name) or @sessions.has(other) }

  session = @current_session_of(name) else return
  @cancel(name)
  @book(Session { ..session, is_pinned })
}

// Sends a player back to the queue to pick again, unless they're pinned.
pub fn Schedule.release(edit self, name: Str) {
  claim every pin in old @sessions { not pin.is_pinned or @sessions.has(pin) }

  if @current_session_of(name)?.is_pinned == false { @vacate(name) }
}

// Puts a player down for a second warm-up, unless she has one on the sheet already.
pub fn Schedule.put_down(edit self, owed: SecondWarmUp) {
  if @second_session_of(owed.name) is not none { return }
  @second_warm_ups.retain(it => it.name != owed.name)
  @second_warm_ups.push(owed)
}

// Takes away a player's second warm-up, unless it has begun.
pub fn Schedule.strike_off(edit self, name: Str) {
  if not @is_down_for_second_warm_up(name) { return }
  @vacate(name)
  @second_warm_ups.retain(it => it.name != name)
}

// Puts a new plan in place of everything that isn't fixed. A proposal that breaks a rule is left
// out.
pub fn Schedule.adopt(edit self, proposals: [Session]) {
  claim every session in old @sessions {
    if (old self).is_fixed(session) { @sessions.has(session) }
  }

  claim identical(self, Schedule { ..old self, sessions: @sessions })

  @sessions = @sessions.filter(session => @is_fixed(session))
  for proposal in proposals {
    @book(proposal) catch _ { continue }
  }
}

// The clock never goes back.
pub fn Schedule.advance(edit self, time: Int) { @now = max(@now, time) }

// Lists matches, or moves those that are listed already, along with their followers. One can't be
// listed in the past, or to start on a wet court.
pub fn Schedule.list_matches(edit self, listings: [Match]) {
  spec order = order_with(old @conditions, listings)

  claim succeeds == (old self).can_list(listings)
  claim if succeeds { @conditions.matches == order } else { identical(self, old self) }
  claim keeps_those_clear_of_matches(old self, self)
  claim keeps_partners(old self, self)

  @check_listings(listings)
  @set_matches(order_with(@conditions, listings))
}

pub fn Schedule.check_listings(self, listings: [Match]) {
  claim succeeds == @can_list(listings)

  matches = order_with(@conditions, listings)
  for game in matches {
    if not lists(listings, game) { continue }
    if game.start < @now { fail Objection.already_begun }
    if @conditions.starts_wet(game) { fail Objection.wet }
  }

  @check_matches(matches)
}

spec fn Schedule.can_list(self, listings: [Match]) -> Bool {
  order = order_with(@conditions, listings)
  has_bad_start = any game in order {
    lists(listings, game) and (game.start < @now or @conditions.starts_wet(game))
  }

  not has_bad_start and @can_take(order)
}

// No match can go ahead of the one that it follows, or be moved to midnight or later, or to a time
// when one of its players or its court is busy with a session that has begun.
fn Schedule.set_matches(edit self, matches: [Match]) {
  claim succeeds == (old self).can_take(matches)
  claim if succeeds { @conditions.matches == matches } else { identical(self, old self) }
  claim keeps_those_clear_of_matches(old self, self)
  claim keeps_partners(old self, self)

  @check_matches(matches)
  conditions = Conditions { ..@conditions, matches }
  @call_away(conditions)
  @set_conditions(conditions)
}

// Takes each player out of a session that's too near her match. Her partner keeps the court.
fn Schedule.call_away(edit self, conditions: Conditions) {
  proved require conditions == Conditions { ..@conditions, matches: conditions.matches }
  claim identical(self, Schedule { ..old self, sessions: @sessions })
  claim every it in @sessions { it.slot.span.from >= @now or old @sessions.has(it) }
  claim every it in old @sessions {
    if it.slot.span.from < @now or conditions.objection(it) is none { @sessions.has(it) }
  }

  claim every it in old @sessions {
    it.slot.span.from < @now
      or (leaves_partner(it, it.host, conditions, @sessions)
        and leaves_partner(it, it.guest else it.host, conditions, @sessions))
  }

  left = without_those_called(@sessions, conditions, @now)
  prove every later in 0..left.size {
    every earlier in 0..later { are_apart(left[earlier], left[later]) }
  }

  prove every it in @sessions {
    it.slot.span.from < @now
      or (leaves_partner(it, it.host, conditions, left)
        and leaves_partner(it, it.guest else it.host, conditions, left))
  } by {
    only_the_match_objects(it, it.host, conditions)
    only_the_match_objects(it, it.guest else it.host, conditions)
  }

  @sessions = left
}

// If the partner of `other` could hit alone, she is left in a session that nothing objects to.
spec fn leaves_partner(
  session: Session,
  other: Name,
  conditions: Conditions,
  left: [Session],
) -> Bool {
  alone = session.without(other) else return true
  not is_clear_of_all(alone, conditions.matches)
    or (left.has(session) and conditions.objection(session) is none)
    or (left.has(alone) and conditions.objection(alone) is none)
}

proof fn only_the_match_objects(session: Session, other: Name, conditions: Conditions) {
  claim if session.has(other)
      and session.guest != session.host
      and session.slot.span.from < session.slot.span.until
      and is_in_hours(session, conditions.courts)
      and not conditions.is_wet(session.slot)
      and not pairs_opponents(session, conditions.draw)
      and session.without(other) is some(alone)
      and is_clear_of_all(alone, conditions.matches) {
    conditions.objection(alone) is none
      and (conditions.objection(session) is none
        or conditions.objection(session) == :too_near_match(other))
  }
}

fn without_those_called(sessions: [Session], conditions: Conditions, now: Int) -> List<Session> {
  claim result.size == sessions.size
    and every i in 0..result.size { is_part_of(result[i], sessions[i]) }

  claim every it in sessions {
    if it.slot.span.from < now or conditions.objection(it) is none { result.has(it) }
  }

  claim every it in result { it.slot.span.from >= now or sessions.has(it) }
  claim every it in sessions {
    if it.slot.span.from >= now
        and conditions.objection(it) is some(:too_near_match(name))
        and it.without(name) is some(alone) {
      result.has(alone)
    }
  }

  sessions.map(it => {
    if it.slot.span.from >= now and conditions.objection(it) is some(:too_near_match(name)) {
      it.without(name) else it
    } else {
      it
    }
  })
}

// It's the same session, or the same slot for just one of its players.
spec fn is_part_of(part: Session, whole: Session) -> Bool {
  part == whole
    or (part.slot == whole.slot
      and part.guest is none
      and whole.has(part.host)
      and (whole.guest == whole.host
        or part.is_second_warm_up_for(part.host) == whole.is_second_warm_up_for(part.host))
      and part.second_warm_ups.size <= whole.second_warm_ups.size)
}

fn Schedule.check_matches(self, matches: [Match]) {
  claim succeeds == @can_take(matches)

  if not is_in_order(matches) { fail Objection.out_of_order }
  for game in matches {
    if not is_unmoved(game, @conditions.matches) { @check_move(game) }
  }
}

pub fn Schedule.check_move(self, game: Match) {
  claim succeeds == (game.start < 24 * 60 and not @is_held_up(game))

  if game.start >= end_of_day { fail Objection.past_midnight(game) }
  if @sessions.first_where(it => @has_begun(it) and holds_up(it, game)) is some(session) {
    fail Objection.under_way(session)
  }
}

spec fn Schedule.can_take(self, matches: [Match]) -> Bool {
  is_in_order(matches) and every game in matches {
    is_unmoved(game, @conditions.matches) or (game.start < 24 * 60 and not @is_held_up(game))
  }
}

spec fn Schedule.is_held_up(self, game: Match) -> Bool {
  any session in @sessions {
    has_player = session.has(game.first) or session.has(game.second)
    is_on_court = session.slot.court == game.court and session.slot.span.from < kept_until(game)
    (has_player or is_on_court)
      and session.slot.span.from < @now
      and session.slot.span.until > game.start
  }
}

pub spec fn is_clear_of_all(session: Session, matches: [Match]) -> Bool {
  every game in matches { is_clear_of(session, game) }
}

spec fn keeps_those_clear_of_matches(before: Schedule, after: Schedule) -> Bool {
  every session in before.sessions {
    if is_clear_of_all(session, after.conditions.matches) { after.sessions.has(session) }
  }
}

spec fn keeps_partners(before: Schedule, after: Schedule) -> Bool {
  every session in before.sessions {
    keeps_court(session, session.host, after)
      and keeps_court(session, session.guest else session.host, after)
  }
}

// If the matches would let the partner of `other` hit alone in their slot, she still has it.
spec fn keeps_court(session: Session, other: Name, after: Schedule) -> Bool {
  alone = session.without(other) else return true
  not is_clear_of_all(alone, after.conditions.matches)
    or after.sessions.has(session)
    or after.sessions.has(alone)
}

fn holds_up(session: Session, game: Match) -> Bool {
  has_player = session.has(game.first) or session.has(game.second)
  (has_player and session.slot.span.until > game.start) or game.slot().overlaps(session.slot)
}

pub fn Schedule.unlist_match(edit self, a: Str, b: Str) {
  @keep_bygone()
  @conditions.matches = order_without(@conditions.matches, a, b)
}

// A result can turn partners into opponents, and then their session goes, even if it was pinned.
// If they're on court already, the result has to wait until they finish.
pub fn Schedule.set_draw(edit self, take draw: Draw) {
  claim fails == any session in old @sessions {
    session.slot.span.from < old @now < session.slot.span.until and pairs_opponents(session, draw)
  }

  claim @conditions.draw == if succeeds { draw } else { old @conditions.draw }
  claim every session in old @sessions {
    if not pairs_opponents(session, @conditions.draw) { @sessions.has(session) }
  }

  @check_draw(draw)
  @conditions.draw = draw
  @sessions = still_possible(@sessions, @conditions, @now)
  @note_outlook()
}

spec fn Schedule.has_opponents_on_court(self, draw: Draw) -> Bool {
  any session in @sessions {
    session.slot.span.from < @now < session.slot.span.until and pairs_opponents(session, draw)
  }
}

fn Schedule.check_draw(self, draw: Draw) {
  claim fails == @has_opponents_on_court(draw)

  for session in @sessions {
    if not @has_begun(session) or @is_finished(session) { continue }
    if session.guest is some(guest) and draw.may_meet_next(session.host, guest) {
      fail Objection.under_way(session)
    }
  }
}

// Gives one player's line and match to another. Like a result or a listing, it has to wait if the
// newcomer is on court with a new opponent, or until after the match starts.
pub fn Schedule.replace_player(edit self, leaving: Str, coming: Str) {
  claim succeeds == (old self).can_replace(leaving, coming)
  claim if fails { identical(self, old self) }
  claim if succeeds {
    @conditions == (old @conditions).with_replacement(leaving, coming)
  }

  claim @now == old @now
  claim if succeeds {
    every session in old @sessions {
      kept = session.with_replacement(leaving, coming)
      if session.slot.span.from >= @now
          and suits(session, @conditions)
          and suits(kept, @conditions) {
        @sessions.has(kept)
      }
    }
  }

  conditions = @conditions.with_replacement(leaving, coming)
  @check_draw(conditions.draw)
  @check_matches(conditions.matches)
  @make_way(coming, conditions)
  @set_conditions(conditions)
  @rename_opponent(leaving, coming)
  @note_outlook()
}

fn Schedule.set_conditions(edit self, conditions: Conditions) {
  proved require @can_take(conditions.matches) and not @has_opponents_on_court(conditions.draw)
  proved require conditions.courts == @conditions.courts
    and conditions.closures == @conditions.closures
  claim @conditions == conditions and @now == old @now
  claim every it in old @sessions { not suits(it, conditions) or @sessions.has(it) }

  @keep_bygone()
  @conditions = conditions
  @sessions = still_possible(@sessions, @conditions, @now)
}

// Whoever is down for a second warm-up before playing `leaving` keeps it for playing `coming`.
fn Schedule.rename_opponent(edit self, leaving: Str, coming: Str) {
  claim @conditions == old @conditions and @now == old @now
  claim every session in old @sessions {
    kept = session.with_replacement(leaving, coming)
    if session.slot.span.from >= @now and suits(kept, @conditions) { @sessions.has(kept) }
  }

  renamed = with_new_opponent(@sessions, @now, leaving, coming)
  prove every later in 0..renamed.size {
    every earlier in 0..later { are_apart(renamed[earlier], renamed[later]) }
  }

  @sessions = still_possible(renamed, @conditions, @now)
  @second_warm_ups = @second_warm_ups.map(it => it.with_replacement(leaving, coming))
}

// A session that has begun is left just as it was.
fn with_new_opponent(sessions: [Session], now: Int, leaving: Str, coming: Str) -> List<Session> {
  claim result.size == sessions.size
    and every i in 0..result.size { is_same_booking(result[i], sessions[i]) }

  claim every it in sessions {
    result.has(if it.slot.span.from < now { it } else { it.with_replacement(leaving, coming) })
  }

  claim every it in result { it.slot.span.from >= now or sessions.has(it) }

  sessions.map(it => if it.slot.span.from < now {
    it
  } else {
    it.with_replacement(leaving, coming)
  })
}

spec fn is_same_booking(a: Session, b: Session) -> Bool {
  a.slot == b.slot
    and a.host == b.host
    and a.guest == b.guest
    and a.second_warm_ups.size == b.second_warm_ups.size
    and every name: Name {
      a.is_second_warm_up_for(name) == b.is_second_warm_up_for(name)
    }
}

pub spec fn Schedule.can_replace(self, leaving: Str, coming: Str) -> Bool {
  conditions = @conditions.with_replacement(leaving, coming)
  @can_take(conditions.matches) and not @has_opponents_on_court(conditions.draw)
}

// No match needs the session's players or its court, and they aren't opponents.
pub spec fn suits(session: Session, conditions: Conditions) -> Bool {
  is_clear_of_all(session, conditions.matches) and not pairs_opponents(session, conditions.draw)
}

// Takes a player out of a session that these conditions would rule out. Her partner keeps the
// court, which may be for a second warm-up.
fn Schedule.make_way(edit self, name: Str, conditions: Conditions) {
  claim identical(self, Schedule { ..old self, sessions: @sessions })
  claim every it in @sessions { it.slot.span.from >= @now or old @sessions.has(it) }
  claim every it in old @sessions { conditions.objection(it) is not none or @sessions.has(it) }

  session = @current_session_of(name) else return
  if @has_begun(session) or conditions.objection(session) is none { return }
  @vacate(name) catch _ { panic("a session that hasn't begun can be left") }
}

pub fn Schedule.set_courts(edit self, take courts: List<Court>) {
  claim every session in old @sessions {
    if is_in_hours(session, courts) { @sessions.has(session) }
  }

  @keep_bygone()
  @conditions.courts = courts
  @sessions = still_possible(@sessions, @conditions, @now)
}

fn still_possible(sessions: [Session], conditions: Conditions, now: Int) -> List<Session> {
  sessions.filter(it => it.slot.span.from < now or conditions.objection(it) is none)
}

// Closes a wet court from now until the given time.
pub fn Schedule.close_court(edit self, court: Str, until: Int) {
  require until > @now

  spec closed = Slot { court, span: Span { from: old @now, until } }

  // Just the sessions that the closure cuts into are lost, and just their players are noted, though
  // not for a second warm-up.
  claim @sessions == (old @sessions).filter(session => not session.slot.overlaps(closed))
  claim every name: Name {
    has_lost =
      (old @sessions).any(session => session.counts_for(name) and session.slot.overlaps(closed))
    @washouts.has(name) == ((old @washouts).has(name) or has_lost)
  }

  claim @now == old @now and @conditions.closures == old @conditions.closures + [closed]

  closure = Slot { court, span: Span { from: @now, until } }
  note_washouts(edit @washouts, @sessions.filter(session => session.slot.overlaps(closure)))
  @sessions.retain(session => not session.slot.overlaps(closure))
  @conditions.closures.push(closure)
  @note_outlook()
}

fn note_washouts(edit washouts: Map<Name, Session>, lost: [Session]) {
  claim every name: Name {
    washouts.has(name) == ((old washouts).has(name) or lost.any(it => it.counts_for(name)))
  }

  for session in lost {
    for name in session.players() {
      if session.counts_for(name) and not washouts.has(name) { washouts[name] = session }
    }
  }
}

// Puts back the matches on the courts that are closed, and takes off any that would then start at
// midnight or later. The sessions in their way are lost to rain.
pub fn Schedule.put_matches_back(edit self) {
  claim starts_dry(@conditions.matches, @conditions, @now)
  claim @now == old @now and @conditions.closures == old @conditions.closures
  claim every session: Session {
    @sessions.has(session)
      == ((old @sessions).has(session) and not is_in_way_of_match(session, self))
  }

  claim every session in old @sessions {
    if session.slot.span.from < @now { is_as_played(session, old self, self) }
  }

  claim every name: Name {
    has_lost = any session in old @sessions {
      session.counts_for(name) and is_in_way_of_match(session, self)
    }

    @washouts.has(name) == ((old @washouts).has(name) or has_lost)
  }

  matches = order_after_rain(@conditions, @now).filter(game => game.start < end_of_day)
  if matches == @conditions.matches { return }
  if not is_in_order(matches) { panic("rain keeps the matches in their order") }

  @keep_bygone()
  @conditions.matches = matches
  (conditions, now) = (@conditions, @now)
  note_washouts(edit @washouts, @sessions.filter(it => is_displaced(it, conditions, now)))
  @sessions.retain(it => not is_displaced(it, conditions, now))
}

pub spec fn is_in_way_of_match(session: Session, schedule: Schedule) -> Bool {
  span = session.slot.span
  span.from >= schedule.now and any game in schedule.conditions.matches {
    game.court == session.slot.court and game.start < span.until and span.from < kept_until(game)
  }
}

pub fn is_displaced(session: Session, conditions: Conditions, now: Int) -> Bool {
  session.slot.span.from >= now and conditions.has_match_in(session.slot)
}

// Rain passes over a match that has a result. If that's taken back while its court is still closed,
// it's moved as if the desk had moved it.
pub fn Schedule.catch_up_with_rain(edit self) {
  claim if succeeds { starts_dry(@conditions.matches, @conditions, @now) }
  claim keeps_those_clear_of_matches(old self, self)

  @set_matches(order_after_rain(@conditions, @now))
}

// Ends a court's closures now.
pub fn Schedule.reopen_court(edit self, court: Str) {
  claim every session in old @sessions { @sessions.has(session) }
  claim every closure in old @conditions.closures {
    closure.court == court or @conditions.closures.has(closure)
  }

  claim every closure in @conditions.closures {
    closure.court != court or closure.span.until <= @now
  }

  @conditions.closures = @conditions.closures.filter_map(it => cut_short(it, court, @now))
  @sessions = still_possible(@sessions, @conditions, @now)
  @note_outlook()
}

fn cut_short(closure: Slot, court: Str, now: Int) -> Slot? {
  if closure.court != court or closure.span.until <= now { return closure }
  if closure.span.from >= now { return none }
  Slot { court, span: Span { from: closure.span.from, until: now } }
}
