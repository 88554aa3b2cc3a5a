// Closing and reopening wet courts, and what that takes off the sheet.
part of schedule

// Closes a wet court from now until the given time.
pub fn Schedule.close_court(edit self, court: Str, until: Int) {
  require until > @now

  spec closed = Slot { court, span: Span { from: old @now, until } }

  // Just the sessions that the closure cuts into are lost, and just their players are noted, though
  // not for a second warm-up.
  claim @sessions == (old @sessions).filter(session => not session.slot.overlaps(closed))
  claim every name: Name {
    has_lost =
      (old @sessions).any(session => session.counts_for(name) and session.slot.overlaps(closed))
    @washouts.has(name) == ((old @washouts).has(name) or has_lost)
  }

  claim @now == old @now and @conditions.closures == old @conditions.closures + [closed]

  closure = Slot { court, span: Span { from: @now, until } }
  note_washouts(edit @washouts, @sessions.filter(session => session.slot.overlaps(closure)))
  @sessions.retain(session => not session.slot.overlaps(closure))
  @conditions.closures.push(closure)
}

fn note_washouts(edit washouts: Map<Name, Session>, lost: [Session]) {
  claim every name: Name {
    washouts.has(name) == ((old washouts).has(name) or lost.any(it => it.counts_for(name)))
  }

  for session in lost {
    for name in session.players() {
      if session.counts_for(name) and not washouts.has(name) { washouts[name] = session }
    }
  }
}

// Puts back the matches on the courts that are closed, and takes off any that would then start at
// midnight or later. The sessions in their way are lost to rain.
pub fn Schedule.put_matches_back(edit self) {
  claim starts_dry(@conditions.matches, @conditions, @now)
  claim @now == old @now and @conditions.closures == old @conditions.closures
  claim every session: Session {
    @sessions.has(session)
      == ((old @sessions).has(session) and not is_in_way_of_match(session, self))
  }

  claim every session in old @sessions {
    if session.slot.span.from < @now { is_as_played(session, old self, self) }
  }

  claim every name: Name {
    has_lost = any session in old @sessions {
      session.counts_for(name) and is_in_way_of_match(session, self)
    }

    @washouts.has(name) == ((old @washouts).has(name) or has_lost)
  }

  matches = order_after_rain(@conditions, @now).filter(game => game.start < end_of_day)
  if matches == @conditions.matches { return }
  if not is_in_order(matches) { panic("rain keeps the matches in their order") }

  @conditions.matches = matches
  (conditions, now) = (@conditions, @now)
  note_washouts(edit @washouts, @sessions.filter(it => is_displaced(it, conditions, now)))
  @sessions.retain(it => not is_displaced(it, conditions, now))
}

pub spec fn is_in_way_of_match(session: Session, schedule: Schedule) -> Bool {
  span = session.slot.span
  span.from >= schedule.now and any game in schedule.conditions.matches {
    game.court == session.slot.court and game.start < span.until and span.from < kept_until(game)
  }
}

pub fn is_displaced(session: Session, conditions: Conditions, now: Int) -> Bool {
  session.slot.span.from >= now and conditions.has_match_in(session.slot)
}

// Rain passes over a match that has a result. If that's taken back while its court is still closed,
// it's moved as if the desk had moved it.
pub fn Schedule.catch_up_with_rain(edit self) {
  claim if succeeds { starts_dry(@conditions.matches, @conditions, @now) }
  claim keeps_those_clear_of_matches(old self, self)

  @set_matches(order_after_rain(@conditions, @now))
}

// Ends a court's closures now.
pub fn Schedule.reopen_court(edit self, court: Str) {
  claim every session in old @sessions { @sessions.has(session) }
  claim every closure in old @conditions.closures {
    closure.court == court or @conditions.closures.has(closure)
  }

  claim every closure in @conditions.closures {
    closure.court != court or closure.span.until <= @now
  }

  @conditions.closures = @conditions.closures.filter_map(it => cut_short(it, court, @now))
  @sessions = still_possible(@sessions, @conditions, @now)
}

fn cut_short(closure: Slot, court: Str, now: Int) -> Slot? {
  if closure.court != court or closure.span.until <= now { return closure }
  if closure.span.from >= now { return none }
  Slot { court, span: Span { from: closure.span.from, until: now } }
}
