// Recording a result, and taking one back.
part of day

pub fn Day.record_result(edit self, winner: Str, loser: Str) {
  // The result reaches the draw that the sheet is checked against.
  claim if succeeds {
    @schedule.conditions.draw == with_result(old @schedule.conditions.draw, winner, loser)
  }

  claim keeps_what_was_played(old self, self)
  claim every pin in old @schedule.sessions {
    if @is_live_pin(pin) and not pairs_opponents(pin, @schedule.conditions.draw) {
      @schedule.sessions.has(pin)
    }
  }

  if not @schedule.conditions.draw.is_due(winner, loser) { return }
  var changed = @schedule
  note_result(edit changed, winner, loser)
  @settle(changed)
}

// A result shows that its match has started, so the clock catches up. Otherwise a desk that hadn't
// touched the clock would see the morning's sessions replanned after they were played.
fn note_result(edit schedule: Schedule, winner: Str, loser: Str) {
  claim if succeeds {
    schedule.conditions.draw == with_result(old schedule.conditions.draw, winner, loser)
  }

  claim parts_only_opponents(old schedule, schedule)

  if schedule.conditions.match_between(winner, loser) is some(game) { schedule.advance(game.start) }
  schedule.set_draw(with_result(schedule.conditions.draw, winner, loser))
}

fn with_result(take draw: Draw, winner: Str, loser: Str) -> Draw {
  draw.record(winner, loser)
  draw
}

spec fn parts_only_opponents(before: Schedule, after: Schedule) -> Bool {
  keeps_the_past(before, after) and every session in before.sessions {
    if not pairs_opponents(session, after.conditions.draw) { after.sessions.has(session) }
  }
}

// This also unlists a match that the result had led to.
pub fn Day.take_back_result(edit self, loser: Str) {
  claim if succeeds {
    starts_dry(@schedule.conditions.matches, @schedule.conditions, @schedule.now)
  }

  claim keeps_what_was_played(old self, self)
  claim every pin in old @schedule.sessions {
    if @is_live_pin(pin)
        and not pairs_opponents(pin, @schedule.conditions.draw)
        and is_clear_of_all(pin, @schedule.conditions.matches) {
      @schedule.sessions.has(pin)
    }
  }

  var changed = @schedule
  take_back(edit changed, loser)
  catch_up_with_rain(edit changed)
  @settle(changed)
}

fn take_back(edit schedule: Schedule, loser: Str) {
  claim parts_only_opponents(old schedule, schedule)

  var draw = schedule.conditions.draw
  draw.take_back(loser)
  for game in copy schedule.conditions.matches {
    is_in_draw =
      draw.is_due(game.first, game.second) or draw.winner_of(game.first, game.second) is not none
    if not is_in_draw { schedule.unlist_match(game.first, game.second) }
  }

  schedule.set_draw(draw)
}

fn catch_up_with_rain(edit schedule: Schedule) {
  claim if succeeds {
    starts_dry(schedule.conditions.matches, schedule.conditions, schedule.now)
  }

  claim keeps_the_past(old schedule, schedule)
    and schedule.conditions.draw == old schedule.conditions.draw
  claim every pin in old schedule.sessions {
    if pin.is_pinned and is_clear_of_all(pin, schedule.conditions.matches) {
      schedule.sessions.has(pin)
    }
  }

  earlier = copy schedule.conditions.matches
  schedule.catch_up_with_rain()
  note_delays(edit schedule, earlier)
}
