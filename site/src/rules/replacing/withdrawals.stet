// Gives a withdrawn player's line in the draw to one of the other players.
part of day

pub fn Day.replace_player(edit self, leaving: Str, coming: Str) {
  spec was = old @schedule.conditions

  claim succeeds
    == (allows_replacement(old @schedule, old @names(), leaving, coming)
      and (old @schedule).can_replace(leaving, coming))
  claim if fails { identical(self, old self) }
  claim if succeeds { changes_one_name(was, @schedule.conditions, leaving, coming) }
  claim if has_nobody_twice(was.draw) { has_nobody_twice(@schedule.conditions.draw) }

  // Everyone keeps her own credit, hand, seed and wish.
  claim identical(@opening_credit, old @opening_credit)
    and identical(@players, old @players)
    and identical(@wishes, old @wishes)
  claim keeps_what_was_played(old self, self)
  claim if succeeds {
    every pin in old @schedule.sessions {
      kept = pin.with_replacement(leaving, coming)
      if not old @schedule.has_begun(pin)
          and @is_live_pin(kept)
          and suits(pin, @schedule.conditions)
          and suits(kept, @schedule.conditions) {
        @schedule.sessions.has(kept)
      }
    }
  }

  check_replacement(@schedule, @names(), leaving, coming)
  var changed = @schedule
  changed.replace_player(leaving, coming)
  @settle(changed)
}

spec fn allows_replacement(schedule: Schedule, players: [Name], leaving: Str, coming: Str) -> Bool {
  opaque

  (draw, now) = (schedule.conditions.draw, schedule.now)
  may_withdraw = draw.entrant(leaving) is some(own)
    and own.lost_in is none
    and not draw.has_won(leaving)
    and every game in schedule.conditions.matches {
      if game.first == leaving or game.second == leaving { game.start >= now }
    }

  may_come_in = players.has(coming) and every entrant in draw.entrants { entrant.name != coming }
  now < 24 * 60 and may_withdraw and may_come_in
}

// The newcomer's name is wherever the withdrawn player's was. Every line has the result that it
// had, and every match has its court and its time, and follows the one that it followed.
spec fn changes_one_name(before: Conditions, after: Conditions, leaving: Str, coming: Str) -> Bool {
  opaque

  (entrants, matches) = (after.draw.entrants, after.matches)
  keeps_lines = entrants.size == before.draw.entrants.size and every i in 0..entrants.size {
    was = before.draw.entrants[i]
    entrants[i] == if was.name == leaving { Entrant { ..was, name: coming } } else { was }
  }

  keeps_lines and matches.size == before.matches.size and every i in 0..matches.size {
    (game, was) = (matches[i], before.matches[i])
    game.first == (if was.first == leaving { coming } else { was.first })
      and game.second == (if was.second == leaving { coming } else { was.second })
      and (game.court, game.start, game.suspension) == (was.court, was.start, was.suspension)
      and game.follows?.not_before == was.follows?.not_before
      and (game.follows is none) == (was.follows is none)
      and every ahead in 0..matches.size {
        if was.is_behind(before.matches[ahead]) { game.is_behind(matches[ahead]) }
      }
  }
}

spec fn has_nobody_twice(draw: Draw) -> Bool {
  every later in 0..draw.entrants.size {
    every earlier in 0..later { draw.entrants[earlier].name != draw.entrants[later].name }
  }
}

fn check_replacement(schedule: Schedule, players: [Name], leaving: Str, coming: Str) {
  claim succeeds == allows_replacement(schedule, players, leaving, coming)

  (draw, matches) = (schedule.conditions.draw, schedule.conditions.matches)
  if schedule.now >= end_of_day { fail Objection.week_over }
  entrant = draw.entrant(leaving) else fail Objection.not_in_draw(leaving)
  if entrant.lost_in is not none { fail Objection.has_lost(leaving) }
  if draw.has_won(leaving) { fail Objection.has_won(leaving) }
  if matches.first_where(it => it.has(leaving) and it.start < schedule.now) is some(game) {
    fail Objection.match_begun(game)
  }

  if draw.entrant(coming) is some(other) {
    if other.lost_in is none { fail Objection.already_in_draw(coming) }
    fail Objection.has_lost(coming)
  }

  if not players.has(coming) { fail Objection.not_a_player(coming) }
}
