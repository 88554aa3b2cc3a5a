// Proves that only rain changes the credit for a session that has begun, or what its explanation
// goes by. Each of the desk's changes claims to leave such a session standing as it was played, and
// then its accounts are as they were.
part of day

pub spec fn keeps_what_was_played(before: Day, after: Day) -> Bool {
  keeps_the_past(before.schedule, after.schedule) and every session in before.schedule.sessions {
    if before.schedule.has_begun(session) { stands_as_played(session, before, after) }
  }
}

spec fn stands_as_played(session: Session, before: Day, after: Day) -> Bool {
  (host, guest) = (session.host, session.guest else session.host)
  is_as_played(session, before.schedule, after.schedule)
    and after.wishes.get(host) == before.wishes.get(host)
    and after.wishes.get(guest) == before.wishes.get(guest)
    and identical(after.players, before.players)
    and identical(after.opening_credit, before.opening_credit)
    and after.old_rules_until == before.old_rules_until
}

pub proof fn a_played_session_keeps_its_credit(
  session: Session,
  before: Day,
  after: Day,
  name: Name,
) {
  require before.schedule.now > 0 and before.schedule.now <= after.schedule.now
  require before.schedule.sessions.has(session) and before.schedule.has_begun(session)
  require session.counts_for(name) and stands_as_played(session, before, after)
  require after.schedule.washouts.has(name) == before.schedule.washouts.has(name)
  claim after.statement_of(name) == before.statement_of(name)

  prove before.schedule.session_of(name) == session
  prove after.schedule.session_of(name) == session
  prove after.request_of(name) == before.request_of(name)
  prove after.outing_of(name) == before.outing_of(name)
}

pub proof fn a_played_session_keeps_its_conditions(
  session: Session,
  before: Day,
  after: Day,
  name: Name,
) {
  require before.schedule.now > 0 and before.schedule.now <= after.schedule.now
  require before.schedule.sessions.has(session) and before.schedule.has_begun(session)
  require session.counts_for(name) and stands_as_played(session, before, after)
  claim after.schedule.conditions_for(name) == before.schedule.conditions_for(name)

  spec (was, still) =
    (before.schedule.conditions_told_to(name), after.schedule.conditions_told_to(name))
  claim still.draw == was.draw and still.matches == was.matches and still.courts == was.courts

  prove before.schedule.session_of(name) == session
  prove after.schedule.session_of(name) == session
}
