// Planning the day again when courts close for rain, or reopen.
part of day

// The day once its clock has been set to when the rain begins, and these courts are closed.
pub fn after_rain(take day: Day, courts: [Text], span: Span) -> Day {
  day.schedule.advance(span.from)
  day.close_courts(courts, span.until)
  day
}

// Closes courts from now until the given time, puts their matches back, and finds what it can for
// those who lose out.
pub fn Day.close_courts(edit self, courts: [Text], until: Int) {
  require until > @schedule.now

  claim starts_dry(@schedule.conditions.matches, @schedule.conditions, @schedule.now)
  claim keeps_dry_sessions(old @schedule, @schedule, @wishes, courts, until)
  claim notes_washouts(old @schedule, @schedule, courts, until)
  claim every session in old @schedule.sessions {
    if old @schedule.has_begun(session)
        and not is_rained_on(session, courts, @schedule.now, until) {
      stands_as_played(session, old self, self)
    }
  }

  claim every session in @schedule.sessions {
    not is_rained_on(session, courts, @schedule.now, until)
  }

  var changed = @schedule
  rain_on(edit changed, @wishes, courts, until)
  @fill_gaps_in(changed)
}

fn rain_on(edit schedule: Schedule, wishes: Wishes, courts: [Text], until: Int) {
  require until > schedule.now

  claim starts_dry(schedule.conditions.matches, schedule.conditions, schedule.now)
  claim keeps_dry_sessions(old schedule, schedule, wishes, courts, until)
  claim notes_washouts(old schedule, schedule, courts, until)
  claim keeps_dry_past(old schedule, schedule, courts, until)
  claim are_closed(courts, until, schedule)

  earlier = copy schedule.conditions.matches
  close_each(edit schedule, courts, until)
  schedule.put_matches_back()
  prove notes_washouts(old schedule, schedule, courts, until)

  rebook_after_rain(edit schedule, wishes, earlier)
}

fn close_each(edit schedule: Schedule, courts: [Text], until: Int) {
  require until > schedule.now

  claim schedule.now == old schedule.now
  claim closes_just(courts, until, old schedule, schedule)
  claim keeps_dry_past(old schedule, schedule, courts, until)
  claim are_closed(courts, until, schedule)

  for done, court in courts {
    invariant closes_just(courts[..done], until, old schedule, schedule)

    schedule.close_court(court, until)
  }
}

fn rebook_after_rain(edit schedule: Schedule, wishes: Wishes, earlier: [Match]) {
  claim only_rebooks(old schedule, schedule)
  claim every pin in old schedule.sessions {
    if is_live_pin(pin, wishes, schedule) { schedule.sessions.has(pin) }
  }

  note_delays(edit schedule, earlier)
  drop_lapsed_second_warm_ups(edit schedule)
  restart_rained_off(edit schedule)
  vacate_unwanted(edit schedule, wishes)
}

pub fn Day.reopen_court(edit self, court: Str) {
  claim keeps_fixed(old @schedule, @schedule)
  claim keeps_what_was_played(old self, self)

  @schedule.reopen_court(court)
  @fill_gaps()
}

spec fn is_rained_on(session: Session, courts: [Text], from: Int, until: Int) -> Bool {
  courts.has(session.slot.court)
    and session.slot.span.from < until
    and session.slot.span.until > from
}

// The rain cuts into the session, or puts a match back into its time.
spec fn is_lost(session: Session, after: Schedule, courts: [Text], until: Int) -> Bool {
  is_rained_on(session, courts, after.now, until) or is_in_way_of_match(session, after)
}

// Pins and sessions that have begun are as they were, unless they're lost to the rain. It starts
// now, so it can't take one that's finished.
spec fn keeps_dry_sessions(
  before: Schedule,
  after: Schedule,
  wishes: Wishes,
  courts: [Text],
  until: Int,
) -> Bool {
  after.now == before.now and every session in before.sessions {
    is_fixed = is_live_pin(session, wishes, after) or session.slot.span.from < before.now
    is_finished = session.slot.span.until <= before.now
    if is_finished or (is_fixed and not is_lost(session, after, courts, until)) {
      after.sessions.has(session)
    }
  }
}

// Everyone whose first session is lost to the rain is noted as having lost it, and nobody else is.
spec fn notes_washouts(before: Schedule, after: Schedule, courts: [Text], until: Int) -> Bool {
  every name: Name {
    has_lost = any session in before.sessions {
      session.counts_for(name) and is_lost(session, after, courts, until)
    }

    after.washouts.has(name) == (before.washouts.has(name) or has_lost)
  }
}

spec fn keeps_dry_past(before: Schedule, after: Schedule, courts: [Text], until: Int) -> Bool {
  every session in before.sessions {
    if before.has_begun(session) and not is_rained_on(session, courts, before.now, until) {
      is_as_played(session, before, after)
    }
  }
}

spec fn are_closed(courts: [Text], until: Int, schedule: Schedule) -> Bool {
  every court in courts {
    schedule.conditions.closures.has(Slot { court, span: Span { from: schedule.now, until } })
  }
}

// Just the sessions in the closed time have gone, and just their players are noted.
spec fn closes_just(courts: [Text], until: Int, before: Schedule, after: Schedule) -> Bool {
  are_gone = every session: Session {
    after.sessions.has(session)
      == (before.sessions.has(session) and not is_rained_on(session, courts, before.now, until))
  }

  are_gone and every name: Name {
    has_lost = any session in before.sessions {
      session.counts_for(name) and is_rained_on(session, courts, before.now, until)
    }

    after.washouts.has(name) == (before.washouts.has(name) or has_lost)
  }
}
