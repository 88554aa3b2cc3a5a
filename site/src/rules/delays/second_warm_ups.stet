// The schedule's list of those who are down for a second warm-up.
part of schedule

pub fn Schedule.second_warm_up_of(self, name: Str) -> SecondWarmUp? {
  @second_warm_ups.first_where(it => it.name == name)
}

pub fn Schedule.is_down_for_second_warm_up(self, name: Str) -> Bool {
  @second_warm_ups.any(it => it.name == name)
}

pub fn Schedule.second_session_of(self, name: Str) -> Session? {
  @sessions.first_where(session => session.has(name) and session.is_second_warm_up_for(name))
}

// A player is down for a second warm-up only once her first session has begun, so from then on
// it's the second that's planned, moved or pinned.
pub fn Schedule.is_current(self, session: Session, name: Str) -> Bool {
  session.has(name) and session.is_second_warm_up_for(name) == @is_down_for_second_warm_up(name)
}

pub fn Schedule.current_session_of(self, name: Str) -> Session? {
  @sessions.first_where(session => @is_current(session, name))
}

// The match that a session warms this player up for. A second warm-up that has begun still names
// the opponent that she had then, who may have been replaced.
pub fn Schedule.match_after(self, session: Session, name: Str) -> Match? {
  if not session.is_second_warm_up_for(name) { return @conditions.match_of(name) }
  @conditions.delayed_match(try @second_warm_up_of(name))
}

// A session that's about to be booked, as the second warm-up of whoever is down for one.
pub fn Schedule.marked(self, session: Session) -> Session {
  Session { ..session, second_warm_ups: @second_warm_ups.filter(it => session.has(it.name)) }
}

// Puts a player down for a second warm-up, unless she has one on the sheet already.
pub fn Schedule.put_down(edit self, owed: SecondWarmUp) {
  if @second_session_of(owed.name) is not none { return }
  @second_warm_ups.retain(it => it.name != owed.name)
  @second_warm_ups.push(owed)
}

// Takes away a player's second warm-up, unless it has begun.
pub fn Schedule.strike_off(edit self, name: Str) {
  if not @is_down_for_second_warm_up(name) { return }
  @vacate(name)
  @second_warm_ups.retain(it => it.name != name)
}
