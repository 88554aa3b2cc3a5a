// A pin is a promise that the desk has made, so each change claims which pins it keeps.
part of day

pub fn Day.set_pinned(edit self, name: Str, is_pinned: Bool) {
  claim keeps_what_was_played(old self, self)
  claim every pin in old @schedule.sessions {
    if pin.is_pinned and not pin.has(name) { @schedule.sessions.has(pin) }
  }

  @schedule.set_pinned(name, is_pinned)
  @fill_gaps()
}

// A pin lapses when one of its players no longer wants a court, or is no longer down for the second
// warm-up that it holds.
spec fn Day.is_live_pin(self, session: Session) -> Bool { is_live_pin(session, @wishes, @schedule) }

spec fn is_live_pin(session: Session, wishes: Wishes, schedule: Schedule) -> Bool {
  session.is_pinned
    and is_wanted(session, wishes, schedule.conditions.matches)
    and is_still_owed(session, schedule)
}

spec fn is_wanted(session: Session, wishes: Wishes, matches: [Match]) -> Bool {
  wants_court(session.host, wishes, matches)
    and wants_court(session.guest else session.host, wishes, matches)
}
