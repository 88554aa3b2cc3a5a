// One day's sheet, and the brief's rules for it. The planner and the desk only propose sessions,
// and this module decides. Only this file and its parts can write a Schedule's fields, so its
// claims hold whatever the rest do.
import json { Json }
import ./clock { Span, end_of_day, half_hour }
import ./conditions { Conditions, Objection }
import ./players { Name }
import ./sessions { Court, Match, SecondWarmUp, Session, Slot }
import ./draw/draw { Draw }
import ./history/history { History, Snapshot }
import ./matches/order_of_play {
  is_in_order, is_unmoved, lists, order_after_rain, order_with, order_without, starts_dry,
}

part booking/booking
part booking/making_way
part delays/second_warm_ups
part draw/redrawing
part history/looking_back
part history/older_schedules
part matches/listing
part rain/closures
part replacing/handover

pub type Schedule {
  pub readonly conditions: Conditions,
  pub readonly sessions: List<Session> = [],
  // The desk's clock, which stays at 0 through the evening before.
  pub readonly now: Int = 0,
  // The session that each player lost to rain. Only one a day counts, so if the rain follows it to
  // another court, that's still the same loss.
  pub readonly washouts: Map<Name, Session> = Map(),
  // What the sessions that have begun were played under.
  history: History = History {},
  // Those who are down for a second warm-up, whether or not it's booked or has been played.
  pub readonly second_warm_ups: List<SecondWarmUp> = [],
}
  // A player has at most one first session and one second warm-up, and no player or court is in two
  // sessions at once.
  // allow(slow-guard): A day has a few dozen sessions.
  claim every later in 0..@sessions.size {
    every earlier in 0..later { are_apart(@sessions[earlier], @sessions[later]) }
  }
  // Nobody is their own partner, and a session takes some time, so one that's finished has begun.
  claim every session in @sessions {
    session.guest != session.host and session.slot.span.from < session.slot.span.until
  }
  // A second warm-up is half an hour.
  claim every session in @sessions {
    session.second_warm_ups.is_empty()
      or session.slot.span.until == i128(session.slot.span.from) + 30
  }
  // A player's session ends before their match starts.
  // allow(slow-guard): A day has a few dozen sessions.
  claim every session in @sessions {
    every game in @conditions.matches {
      if is_before(session, game) { session.slot.span.until <= game.start }
    }
  }
  // One that's still to begin is within its court's hours, and clear of every match.
  // allow(slow-guard): A day has a few dozen sessions.
  claim every session in @sessions {
    if session.slot.span.from >= @now {
      is_in_hours(session, @conditions.courts)
        and every game in @conditions.matches { is_clear_of(session, game) }
    }
  }
  // Nobody is still to hit with a player they could meet next, or on a court that's closed.
  claim every session in @sessions {
    if session.slot.span.until > @now {
      not pairs_opponents(session, @conditions.draw) and not @conditions.is_wet(session.slot)
    }
  }
  // No match starts before the one that it follows ends.
  // allow(slow-guard): A day has a few dozen matches.
  claim every game in @conditions.matches {
    every ahead in @conditions.matches {
      if game.is_behind(ahead) { game.start >= kept_until(ahead) }
    }
  }
  // The history begins once the day has, and says nothing of what's to come.
  claim @now <= 0 or not @history.snapshots.is_empty()
  claim every then in @history.snapshots { then.from <= @now }
  // Only rain can take a session that has begun, or note one as lost.
  claim every method except [close_court, put_matches_back] { keeps_the_past(old self, self) }
  // A wet court stays closed until the desk reopens it.
  claim every method except [reopen_court] {
    every closure in old @conditions.closures { @conditions.closures.has(closure) }
  }

pub Schedule is Json

// The clock hasn't gone back, every session that had begun is as it was, and so is the list of
// those who were rained off.
pub spec fn keeps_the_past(before: Schedule, after: Schedule) -> Bool {
  after.now >= before.now
    and identical(after.washouts, before.washouts)
    and every session in before.sessions {
      if session.slot.span.from < before.now { is_as_played(session, before, after) }
    }
}

// The session is still on the sheet, with the conditions that it began under. Nothing has begun on
// the evening before.
pub spec fn is_as_played(session: Session, before: Schedule, after: Schedule) -> Bool {
  start = session.slot.span.from
  after.sessions.has(session)
    and (before.now <= 0 or after.history.at(start) == before.history.at(start))
}

// This and the next six state the rules for the claims. The code has checks of its own.
fn are_apart(a: Session, b: Session) -> Bool {
  (host, guest) = (a.host, a.guest else a.host)
  is_booked_twice = (b.has(host) and a.is_second_warm_up_for(host) == b.is_second_warm_up_for(host))
    or (b.has(guest) and a.is_second_warm_up_for(guest) == b.is_second_warm_up_for(guest))
  is_shared = b.has(host) or b.has(guest) or a.slot.court == b.slot.court
  is_at_other_time = a.slot.span.until <= b.slot.span.from or b.slot.span.until <= a.slot.span.from
  not is_booked_twice and (not is_shared or is_at_other_time)
}

// One of the match's players is in the session, and not to warm up for some other match.
fn is_before(session: Session, game: Match) -> Bool {
  (session.has(game.first)
      and session.second_warm_ups.all(it => it.name != game.first or it.opponent == game.second))
    or (session.has(game.second)
      and session.second_warm_ups.all(it => it.name != game.second or it.opponent == game.first))
}

pub fn is_in_hours(session: Session, courts: [Court]) -> Bool {
  span = session.slot.span
  courts.any(
    it => it.name == session.slot.court
      and it.hours.from <= span.from
      and span.until <= it.hours.until
  )
}

// The match's players get 30 minutes' rest before it, and its court is kept until it ends.
pub fn is_clear_of(session: Session, game: Match) -> Bool {
  (span, start) = (session.slot.span, i128(game.start))
  (not is_before(session, game) or span.until <= start - 30)
    and (session.slot.court != game.court or span.until <= start or span.from >= kept_until(game))
}

fn kept_until(game: Match) -> i128 {
  i128(game.start) + 90 + (game.suspension?.minutes_lost else 0)
}

pub fn pairs_opponents(session: Session, draw: Draw) -> Bool {
  guest = session.guest else return false
  draw.next_opponents(session.host).has(guest) or draw.next_opponents(guest).has(session.host)
}

// The same rule, read straight off the bracket. It would be false if `next_opponents` missed
// anyone.
pub proof fn nobody_hits_with_a_next_opponent(schedule: Schedule, a: Name, b: Name) {
  spec draw = schedule.conditions.draw
  claim if draw.entrant(a) is some(one)
      and draw.entrant(b) is some(other)
      and draw.could_play_next(one, other) {
    every session in schedule.sessions {
      if session.has(a) and session.has(b) { session.slot.span.until <= schedule.now }
    }
  }
}

pub fn Schedule.new(take conditions: Conditions) -> Schedule {
  require is_in_order(conditions.matches)

  Schedule { conditions }
}

pub fn Schedule.is_evening_before(self) -> Bool { @now == 0 }

pub fn Schedule.has_begun(self, session: Session) -> Bool { session.slot.span.from < @now }

pub fn Schedule.is_finished(self, session: Session) -> Bool { session.slot.span.until <= @now }

// Whether the planner has to leave this session where it is.
pub fn Schedule.is_fixed(self, session: Session) -> Bool {
  session.is_pinned or @has_begun(session) or @is_finished(session)
}

pub fn Schedule.is_placed(self, name: Str) -> Bool {
  @sessions.any(session => session.counts_for(name))
}

pub fn Schedule.has_hit(self, name: Str) -> Bool {
  @sessions.any(session => session.has(name) and @has_begun(session))
}

// A player's first session, which is the one that her account goes by.
pub fn Schedule.session_of(self, name: Str) -> Session? {
  @sessions.first_where(session => session.counts_for(name))
}

// Those who have a match and a first session on the sheet, whether or not it has been played.
pub fn Schedule.warm_up_holders(self) -> List<Name> {
  @sessions
    .flat_map(session => session.players().filter(name => session.counts_for(name)))
    .filter(name => @conditions.match_of(name) is not none)
}
