// What a replacement does to the draw, the matches and the sheet.
part of schedule

// Gives one player's line and match to another. Like a result or a listing, it has to wait if the
// newcomer is on court with a new opponent, or until after the match starts.
pub fn Schedule.replace_player(edit self, leaving: Str, coming: Str) {
  claim succeeds == (old self).can_replace(leaving, coming)
  claim if fails { identical(self, old self) }
  claim if succeeds {
    @conditions == (old @conditions).with_replacement(leaving, coming)
  }

  claim @now == old @now
  claim if succeeds {
    every session in old @sessions {
      kept = session.with_replacement(leaving, coming)
      if session.slot.span.from >= @now
          and suits(session, @conditions)
          and suits(kept, @conditions) {
        @sessions.has(kept)
      }
    }
  }

  conditions = @conditions.with_replacement(leaving, coming)
  @check_draw(conditions.draw)
  @check_matches(conditions.matches)
  @make_way(conditions, newcomer: coming)
  @set_conditions(conditions)
  @rename_opponent(leaving, coming)
}

pub spec fn Schedule.can_replace(self, leaving: Str, coming: Str) -> Bool {
  conditions = @conditions.with_replacement(leaving, coming)
  @can_take(conditions.matches) and not @has_opponents_on_court(conditions.draw)
}

// Whoever is down for a second warm-up before playing `leaving` keeps it for playing `coming`.
fn Schedule.rename_opponent(edit self, leaving: Str, coming: Str) {
  claim @conditions == old @conditions and @now == old @now
  claim every session in old @sessions {
    kept = session.with_replacement(leaving, coming)
    if session.slot.span.from >= @now and suits(kept, @conditions) { @sessions.has(kept) }
  }

  renamed = with_new_opponent(@sessions, @now, leaving, coming)
  prove every later in 0..renamed.size {
    every earlier in 0..later { are_apart(renamed[earlier], renamed[later]) }
  }

  @sessions = still_possible(renamed, @conditions, @now)
  @second_warm_ups = @second_warm_ups.map(it => it.with_replacement(leaving, coming))
}

// A session that has begun is left just as it was.
fn with_new_opponent(sessions: [Session], now: Int, leaving: Str, coming: Str) -> List<Session> {
  claim result.size == sessions.size
    and every i in 0..result.size { is_same_booking(result[i], sessions[i]) }

  claim every it in sessions {
    result.has(if it.slot.span.from < now { it } else { it.with_replacement(leaving, coming) })
  }

  claim every it in result { it.slot.span.from >= now or sessions.has(it) }

  sessions.map(it => if it.slot.span.from < now {
    it
  } else {
    it.with_replacement(leaving, coming)
  })
}

spec fn is_same_booking(a: Session, b: Session) -> Bool {
  a.slot == b.slot
    and a.host == b.host
    and a.guest == b.guest
    and a.second_warm_ups.size == b.second_warm_ups.size
    and every name: Name {
      a.is_second_warm_up_for(name) == b.is_second_warm_up_for(name)
    }
}
