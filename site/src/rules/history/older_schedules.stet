// A schedule as it was saved before it had a history, when its past was kept in three lists.
// Nothing but `older_days.stet` needs these.
part of schedule

// The courts and matches as they stood until the desk changed them.
pub data Bygone is Json { until: Int, courts: List<Court>, matches: List<Match> }

// The draw and the closures as a change left them. The earliest releases didn't keep these.
pub data Outlook is Json { from: Int, draw: Draw, closures: List<Slot> }

// The morning's draw as it stood until a player was replaced.
pub data BygoneDraw is Json { until: Int, draw: Draw }

pub data ConditionsV1 is Json {
  courts: List<Court>,
  draw: Draw,
  matches: List<Match> = [],
  closures: List<Slot> = [],
}

// It has the same rules for its sessions and matches as a Schedule.
pub type ScheduleV1 {
  conditions: ConditionsV1,
  sessions: List<Session> = [],
  now: Int = 0,
  washouts: Map<Name, Session> = Map(),
  bygones: List<Bygone> = [],
  outlooks: List<Outlook> = [],
  second_warm_ups: List<SecondWarmUp> = [],
}
  // allow(slow-guard): A day has a few dozen sessions.
  claim every later in 0..@sessions.size {
    every earlier in 0..later { are_apart(@sessions[earlier], @sessions[later]) }
  }
  claim every session in @sessions {
    session.guest != session.host and session.slot.span.from < session.slot.span.until
  }
  claim every session in @sessions {
    session.second_warm_ups.is_empty()
      or session.slot.span.until == i128(session.slot.span.from) + 30
  }
  // allow(slow-guard): A day has a few dozen sessions.
  claim every session in @sessions {
    every game in @conditions.matches {
      if is_before(session, game) { session.slot.span.until <= game.start }
    }
  }
  // allow(slow-guard): A day has a few dozen sessions.
  claim every session in @sessions {
    if session.slot.span.from >= @now {
      is_in_hours(session, @conditions.courts)
        and every game in @conditions.matches { is_clear_of(session, game) }
    }
  }
  // allow(slow-guard): A day has a few dozen sessions.
  claim every session in @sessions {
    if session.slot.span.until > @now {
      not pairs_opponents(session, @conditions.draw)
        and not @conditions.closures.any(closure => closure.overlaps(session.slot))
    }
  }
  // allow(slow-guard): A day has a few dozen matches.
  claim every game in @conditions.matches {
    every ahead in @conditions.matches {
      if game.is_behind(ahead) { game.start >= kept_until(ahead) }
    }
  }
  claim every then in @bygones { then.until <= @now }

pub ScheduleV1 is Json

pub fn ScheduleV1.upgraded(self, morning_draw: Draw, bygone_draws: [BygoneDraw]) -> Schedule {
  conditions = Conditions {
    courts: @conditions.courts,
    draw: @conditions.draw,
    morning_draw,
    matches: @conditions.matches,
    closures: @conditions.closures,
  }

  changes =
    @bygones.map(it => it.until) + @outlooks.map(it => it.from) + bygone_draws.map(it => it.until)
  var history = History { snapshots: [@snapshot_at(min(0, @now), conditions, bygone_draws)] }
  for time in changes.sorted() {
    if 0 < time <= @now and history.snapshots.last()?.from != time {
      history.snapshots.push(@snapshot_at(time, conditions, bygone_draws))
    }
  }

  Schedule {
    conditions,
    sessions: @sessions,
    now: @now,
    washouts: @washouts,
    history,
    second_warm_ups: @second_warm_ups,
  }
}

fn ScheduleV1.snapshot_at(self, time: Int, latest: Conditions, draws: [BygoneDraw]) -> Snapshot {
  bygone: read Bygone? = @bygones.first_where(it => time < it.until)
  outlook: read Outlook? = @outlooks.last_where(it => it.from <= time)
  conditions = Conditions {
    courts: bygone?.courts else latest.courts,
    draw: outlook?.draw else latest.draw,
    morning_draw: draws.first_where(it => time < it.until)?.draw else latest.morning_draw,
    matches: bygone?.matches else latest.matches,
    closures: outlook?.closures else latest.closures,
  }

  Snapshot { from: time, conditions: Frozen.of(conditions), is_partial: outlook is none }
}
