// What a delay does for a match's players.
import ../conditions { stays_warm_for }
import ../schedule { Schedule, keeps_the_past }
import ../sessions { Match, SecondWarmUp, Session }

// Only sessions that are still to begin, and the list of second warm-ups, have changed.
pub spec fn only_rebooks(before: Schedule, after: Schedule) -> Bool {
  identical(after.conditions, before.conditions)
    and after.now == before.now
    and keeps_the_past(before, after)
}

// This comes after any change to the matches' times, and `earlier` has them as they were.
pub fn note_delays(edit schedule: Schedule, earlier: [Match]) {
  claim only_rebooks(old schedule, schedule)
  claim every pin in old schedule.sessions { not pin.is_pinned or schedule.sessions.has(pin) }

  if schedule.is_evening_before() { return }
  for game in copy schedule.conditions.matches {
    if not earlier.any(it => it.is_between(game.first, game.second) and it.start < game.start) {
      continue
    }

    refresh(edit schedule, game.first, game)
    refresh(edit schedule, game.second, game)
  }
}

fn refresh(edit schedule: Schedule, name: Str, game: Match) {
  claim only_rebooks(old schedule, schedule)
  claim every pin in old schedule.sessions { not pin.is_pinned or schedule.sessions.has(pin) }

  session = copy schedule.session_of(name) else return
  first_ends = session.slot.span.until
  if game.start <= first_ends + stays_warm_for { return }
  if schedule.has_begun(session) {
    schedule.put_down(SecondWarmUp { name, opponent: game.opponent_of(name), first_ends })
  } else {
    schedule.release(name) catch _ { panic("a session that hasn't begun can be left") }
  }
}

// Until it begins, a second warm-up goes if its match is taken off, or is brought back to within
// three hours of the first session.
pub fn drop_lapsed_second_warm_ups(edit schedule: Schedule) {
  claim only_rebooks(old schedule, schedule)
  claim keeps_those_still_owed(old schedule, schedule)

  for owed in copy schedule.second_warm_ups {
    has_begun = schedule.second_session_of(owed.name) is some(it) and schedule.has_begun(it)
    if has_begun or is_due(owed, schedule.conditions.matches) { continue }
    schedule.strike_off(owed.name) catch _ { panic("a session that hasn't begun can be left") }
  }
}

// Nobody new is down for a second warm-up, and a session has gone only if it held one that has.
spec fn keeps_those_still_owed(before: Schedule, after: Schedule) -> Bool {
  (every owed in after.second_warm_ups { before.second_warm_ups.has(owed) })
    and every session in before.sessions {
      if is_still_owed(session, after) { after.sessions.has(session) }
    }
}

// Whoever has a second warm-up in this session is still down for it.
pub spec fn is_still_owed(session: Session, schedule: Schedule) -> Bool {
  every owed in session.second_warm_ups { schedule.second_warm_ups.has(owed) }
}

fn is_due(owed: SecondWarmUp, matches: [Match]) -> Bool {
  matches.any(
    it => it.is_between(owed.name, owed.opponent) and it.start > owed.first_ends + stays_warm_for
  )
}

// A player who loses her first session to rain needs another first, and no second. If her second
// warm-up is pinned, it becomes her first.
pub fn restart_rained_off(edit schedule: Schedule) {
  claim only_rebooks(old schedule, schedule)
  claim keeps_those_still_owed(old schedule, schedule)

  for owed in copy schedule.second_warm_ups {
    if schedule.is_placed(owed.name) { continue }
    restart(edit schedule, owed.name) catch _ { panic("a second warm-up comes after the first") }
  }
}

fn restart(edit schedule: Schedule, name: Str) {
  claim only_rebooks(old schedule, schedule)
  claim if succeeds { keeps_those_still_owed(old schedule, schedule) }

  if not schedule.is_down_for_second_warm_up(name) { return }
  pin = copy schedule.second_session_of(name)
  if pin is some(session) and session.is_pinned {
    schedule.cancel(name)
    schedule.strike_off(name)
    schedule.book(schedule.marked(session))
  } else {
    schedule.strike_off(name)
  }
}
