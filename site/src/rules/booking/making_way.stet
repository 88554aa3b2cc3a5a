// What becomes of the sessions that are booked when the matches, the draw or the courts change.
part of schedule

fn Schedule.set_conditions(edit self, conditions: Conditions) {
  proved require @can_take(conditions.matches) and not @has_opponents_on_court(conditions.draw)
  proved require conditions.courts == @conditions.courts
    and conditions.closures == @conditions.closures
  claim @conditions == conditions and @now == old @now
  claim every it in old @sessions { not suits(it, conditions) or @sessions.has(it) }

  @conditions = conditions
  @sessions = still_possible(@sessions, @conditions, @now)
}

pub fn Schedule.set_courts(edit self, take courts: List<Court>) {
  claim every session in old @sessions {
    if is_in_hours(session, courts) { @sessions.has(session) }
  }

  @conditions.courts = courts
  @sessions = still_possible(@sessions, @conditions, @now)
}

fn still_possible(sessions: [Session], conditions: Conditions, now: Int) -> List<Session> {
  sessions.filter(it => it.slot.span.from < now or conditions.objection(it) is none)
}

// No match needs the session's players or its court, and they aren't opponents.
pub spec fn suits(session: Session, conditions: Conditions) -> Bool {
  is_clear_of_all(session, conditions.matches) and not pairs_opponents(session, conditions.draw)
}

pub spec fn is_clear_of_all(session: Session, matches: [Match]) -> Bool {
  every game in matches { is_clear_of(session, game) }
}

// Takes each player out of a session that's too near her match under these conditions. A newcomer
// to the draw leaves hers whatever the objection is.
fn Schedule.make_way(edit self, conditions: Conditions, newcomer: Name? = none) {
  claim identical(self, Schedule { ..old self, sessions: @sessions })
  claim every it in @sessions { it.slot.span.from >= @now or old @sessions.has(it) }
  claim every it in old @sessions {
    if it.slot.span.from < @now or conditions.objection(it) is none { @sessions.has(it) }
  }

  claim newcomer is not none or every it in old @sessions {
    it.slot.span.from < @now or leaves_partner(it, conditions, @sessions)
  }

  booked = copy @sessions
  for done, session in booked {
    invariant every i in done..booked.size { @sessions.has(booked[i]) }
    invariant newcomer is not none or every it in booked[..done] {
      it.slot.span.from < @now or leaves_partner(it, conditions, @sessions)
    }

    if @has_begun(session) { continue }
    objection = conditions.objection(session) else continue
    if newcomer is some(name) and session.has(name) {
      @take_out(session, name)
    } else if objection is :too_near_match(name) {
      @take_out(session, name, keeps_place: true)
    }
  }
}

// If a match needs one of its players, the other has the court to herself.
spec fn leaves_partner(session: Session, conditions: Conditions, left: [Session]) -> Bool {
  if conditions.objection(session) is some(:too_near_match(name))
      and session.without(name) is some(alone) {
    left.has(alone)
  }
}
