// What a delay does for a match's players.
import ./conditions { stays_warm_for }
import ./schedule { Schedule }
import ./sessions { Match }

// This comes after any change to the matches' times, and `earlier` has them as they were.
pub fn note_delays(edit schedule: Schedule, earlier: [Match]) {
  if schedule.is_evening_before() { return }
  for game in copy schedule.conditions.matches {
    if not earlier.any(it => it.is_between(game.first, game.second) and it.start < game.start) {
      continue
    }

    refresh(edit schedule, game.first, game)
    refresh(edit schedule, game.second, game)
  }
}

fn refresh(edit schedule: Schedule, name: Str, game: Match) {
  session = copy schedule.session_of(name) else return
  if game.start <= session.slot.span.until + stays_warm_for or schedule.has_begun(session) {
    return
  }

  schedule.release(name) catch _ { panic("a session that hasn't begun can be left") }
}
