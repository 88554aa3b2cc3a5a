// What a new draw does to the sheet.
part of schedule

// A result can turn partners into opponents, and then their session goes, even if it was pinned.
// If they're on court already, the result has to wait until they finish.
pub fn Schedule.set_draw(edit self, take draw: Draw) {
  claim fails == any session in old @sessions {
    session.slot.span.from < old @now < session.slot.span.until and pairs_opponents(session, draw)
  }

  claim @conditions.draw == if succeeds { draw } else { old @conditions.draw }
  claim every session in old @sessions {
    if not pairs_opponents(session, @conditions.draw) { @sessions.has(session) }
  }

  @check_draw(draw)
  if @is_evening_before() { @conditions.morning_draw = draw }
  @conditions.draw = draw
  @sessions = still_possible(@sessions, @conditions, @now)
}

fn Schedule.check_draw(self, draw: Draw) {
  claim fails == @has_opponents_on_court(draw)

  for session in @sessions {
    if not @has_begun(session) or @is_finished(session) { continue }
    if session.guest is some(guest) and draw.may_meet_next(session.host, guest) {
      fail Objection.under_way(session)
    }
  }
}

spec fn Schedule.has_opponents_on_court(self, draw: Draw) -> Bool {
  any session in @sessions {
    session.slot.span.from < @now < session.slot.span.until and pairs_opponents(session, draw)
  }
}
