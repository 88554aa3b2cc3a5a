// What becomes of the sessions that are booked when the matches, the draw or the courts change.
part of schedule

fn Schedule.set_conditions(edit self, conditions: Conditions) {
  proved require @can_take(conditions.matches) and not @has_opponents_on_court(conditions.draw)
  proved require conditions.courts == @conditions.courts
    and conditions.closures == @conditions.closures
  claim @conditions == conditions and @now == old @now
  claim every it in old @sessions { not suits(it, conditions) or @sessions.has(it) }

  @conditions = conditions
  @sessions = still_possible(@sessions, @conditions, @now)
}

pub fn Schedule.set_courts(edit self, take courts: List<Court>) {
  claim every session in old @sessions {
    if is_in_hours(session, courts) { @sessions.has(session) }
  }

  @conditions.courts = courts
  @sessions = still_possible(@sessions, @conditions, @now)
}

fn still_possible(sessions: [Session], conditions: Conditions, now: Int) -> List<Session> {
  sessions.filter(it => it.slot.span.from < now or conditions.objection(it) is none)
}

// No match needs the session's players or its court, and they aren't opponents.
pub spec fn suits(session: Session, conditions: Conditions) -> Bool {
  is_clear_of_all(session, conditions.matches) and not pairs_opponents(session, conditions.draw)
}

pub spec fn is_clear_of_all(session: Session, matches: [Match]) -> Bool {
  every game in matches { is_clear_of(session, game) }
}

// Takes each player out of a session that's too near her match. Her partner keeps the court.
fn Schedule.call_away(edit self, conditions: Conditions) {
  proved require conditions == Conditions { ..@conditions, matches: conditions.matches }
  claim identical(self, Schedule { ..old self, sessions: @sessions })
  claim every it in @sessions { it.slot.span.from >= @now or old @sessions.has(it) }
  claim every it in old @sessions {
    if it.slot.span.from < @now or conditions.objection(it) is none { @sessions.has(it) }
  }

  claim every it in old @sessions {
    it.slot.span.from < @now
      or (leaves_partner(it, it.host, conditions, @sessions)
        and leaves_partner(it, it.guest else it.host, conditions, @sessions))
  }

  left = without_those_called(@sessions, conditions, @now)
  prove every later in 0..left.size {
    every earlier in 0..later { are_apart(left[earlier], left[later]) }
  }

  prove every it in @sessions {
    it.slot.span.from < @now
      or (leaves_partner(it, it.host, conditions, left)
        and leaves_partner(it, it.guest else it.host, conditions, left))
  } by {
    only_the_match_objects(it, it.host, conditions)
    only_the_match_objects(it, it.guest else it.host, conditions)
  }

  @sessions = left
}

fn without_those_called(sessions: [Session], conditions: Conditions, now: Int) -> List<Session> {
  claim result.size == sessions.size
    and every i in 0..result.size { is_part_of(result[i], sessions[i]) }

  claim every it in sessions {
    if it.slot.span.from < now or conditions.objection(it) is none { result.has(it) }
  }

  claim every it in result { it.slot.span.from >= now or sessions.has(it) }
  claim every it in sessions {
    if it.slot.span.from >= now
        and conditions.objection(it) is some(:too_near_match(name))
        and it.without(name) is some(alone) {
      result.has(alone)
    }
  }

  sessions.map(it => {
    if it.slot.span.from >= now and conditions.objection(it) is some(:too_near_match(name)) {
      it.without(name) else it
    } else {
      it
    }
  })
}

// It's the same session, or the same slot for just one of its players.
spec fn is_part_of(part: Session, whole: Session) -> Bool {
  part == whole
    or (part.slot == whole.slot
      and part.guest is none
      and whole.has(part.host)
      and (whole.guest == whole.host
        or part.is_second_warm_up_for(part.host) == whole.is_second_warm_up_for(part.host))
      and part.second_warm_ups.size <= whole.second_warm_ups.size)
}

// If the partner of `other` could hit alone, she is left in a session that nothing objects to.
spec fn leaves_partner(
  session: Session,
  other: Name,
  conditions: Conditions,
  left: [Session],
) -> Bool {
  alone = session.without(other) else return true
  not is_clear_of_all(alone, conditions.matches)
    or (left.has(session) and conditions.objection(session) is none)
    or (left.has(alone) and conditions.objection(alone) is none)
}

proof fn only_the_match_objects(session: Session, other: Name, conditions: Conditions) {
  claim if session.has(other)
      and session.guest != session.host
      and session.slot.span.from < session.slot.span.until
      and is_in_hours(session, conditions.courts)
      and not conditions.is_wet(session.slot)
      and not pairs_opponents(session, conditions.draw)
      and session.without(other) is some(alone)
      and is_clear_of_all(alone, conditions.matches) {
    conditions.objection(alone) is none
      and (conditions.objection(session) is none
        or conditions.objection(session) == :too_near_match(other))
  }
}

// Takes a player out of a session that these conditions would rule out. Her partner keeps the
// court, which may be for a second warm-up.
fn Schedule.make_way(edit self, name: Str, conditions: Conditions) {
  claim identical(self, Schedule { ..old self, sessions: @sessions })
  claim every it in @sessions { it.slot.span.from >= @now or old @sessions.has(it) }
  claim every it in old @sessions { conditions.objection(it) is not none or @sessions.has(it) }

  session = @current_session_of(name) else return
  if @has_begun(session) or conditions.objection(session) is none { return }
  @vacate(name) catch _ { panic("a session that hasn't begun can be left") }
}
