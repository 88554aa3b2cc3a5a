// Putting a session on the sheet, and taking one off.
part of schedule

pub fn Schedule.objection(self, session: Session) -> Objection? {
  if @has_begun(session) { return :already_begun }
  if @conditions.objection(session) is some(objection) { return objection }
  for owed in session.second_warm_ups {
    if not @second_warm_ups.has(owed) { return :no_second_warm_up(owed.name) }
    if session.slot.span.length() != half_hour { return :unfit_for_second_warm_up(owed.name) }
  }

  if @would_book_twice(session.host, session) { return :already_booked(session.host) }
  if session.guest is some(guest) and @would_book_twice(guest, session) {
    return :already_booked(guest)
  }

  if @sessions.any(other => other.slot.overlaps(session.slot)) { :court_taken } else { none }
}

fn Schedule.would_book_twice(self, name: Str, session: Session) -> Bool {
  @sessions.any(other => {
    other.has(name)
      and (other.is_second_warm_up_for(name) == session.is_second_warm_up_for(name)
        or other.slot.span.overlaps(session.slot.span))
  })
}

pub fn Schedule.book(edit self, session: Session) {
  claim succeeds == (old @objection(session) is none)
  claim @sessions == if succeeds { old @sessions + [session] } else { old @sessions }
  claim identical(self, Schedule { ..old self, sessions: @sessions })

  if @objection(session) is some(objection) { fail objection }
  @sessions.push(session)
}

// Takes a player's session off the sheet, unless it has begun.
pub fn Schedule.cancel(edit self, name: Str) {
  session = @current_session_of(name) else return
  if @has_begun(session) { fail Objection.already_begun }
  @sessions = @sessions.filter(it => not @is_current(it, name))
}

// Takes a player out of her session, unless it has begun.
pub fn Schedule.vacate(edit self, name: Str) {
  claim every other in old @sessions { (old self).is_current(other, name) or @sessions.has(other) }

  session = copy @current_session_of(name) else return
  if @has_begun(session) { fail Objection.already_begun }
  @take_out(session, name)
}

// This is how anyone leaves a session, and her partner keeps the court. What's left counts as the
// last to be booked, which settles the planner's ties, unless it keeps its place on the sheet.
fn Schedule.take_out(edit self, session: Session, name: Str, keeps_place: Bool = false) {
  proved require @sessions.has(session) and session.has(name) and not @has_begun(session)
  claim identical(self, Schedule { ..old self, sessions: @sessions })
  claim every it in old @sessions { it == session or @sessions.has(it) }
  claim every it in @sessions { old @sessions.has(it) or it == session.without(name) }
  claim if session.without(name) is some(alone) { @sessions.has(alone) }

  position = @sessions.find(session) else panic("it's on the sheet")
  _ = @sessions.remove(position)
  alone = session.without(name) else return
  @sessions.insert(if keeps_place { position } else { @sessions.size }, alone)
}

pub fn Schedule.set_pinned(edit self, name: Str, is_pinned: Bool) {
  claim every other in old @sessions { other.has(name) or @sessions.has(other) }

  session = @current_session_of(name) else return
  @cancel(name)
  @book(Session { ..session, is_pinned })
}

// Sends a player back to the queue to pick again, unless they're pinned.
pub fn Schedule.release(edit self, name: Str) {
  claim every pin in old @sessions { not pin.is_pinned or @sessions.has(pin) }

  if @current_session_of(name)?.is_pinned == false { @vacate(name) }
}

// Puts a new plan in place of everything that isn't fixed. A proposal that breaks a rule is left
// out.
pub fn Schedule.adopt(edit self, proposals: [Session]) {
  claim every session in old @sessions {
    if (old self).is_fixed(session) { @sessions.has(session) }
  }

  claim identical(self, Schedule { ..old self, sessions: @sessions })

  @sessions = @sessions.filter(session => @is_fixed(session))
  for proposal in proposals {
    @book(proposal) catch _ { continue }
  }
}
