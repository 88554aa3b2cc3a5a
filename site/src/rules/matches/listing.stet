// Listing, moving and taking off matches. `order_of_play.stet` proposes their times, and this
// decides.
part of schedule

// Lists matches, or moves those that are listed already, along with their followers. One can't be
// listed in the past, or to start on a wet court.
pub fn Schedule.list_matches(edit self, listings: [Match]) {
  spec order = order_with(old @conditions, listings)

  claim succeeds == (old self).can_list(listings)
  claim if succeeds { @conditions.matches == order } else { identical(self, old self) }
  claim keeps_those_clear_of_matches(old self, self)
  claim keeps_partners(old self, self)

  @check_listings(listings)
  @set_matches(order_with(@conditions, listings))
}

pub fn Schedule.unlist_match(edit self, a: Str, b: Str) {
  @conditions.matches = order_without(@conditions.matches, a, b)
}

// No match can go ahead of the one that it follows, or be moved to midnight or later, or to a time
// when one of its players or its court is busy with a session that has begun.
fn Schedule.set_matches(edit self, matches: [Match]) {
  claim succeeds == (old self).can_take(matches)
  claim if succeeds { @conditions.matches == matches } else { identical(self, old self) }
  claim keeps_those_clear_of_matches(old self, self)
  claim keeps_partners(old self, self)

  @check_matches(matches)
  conditions = Conditions { ..@conditions, matches }
  @make_way(conditions)
  prove every it in old @sessions {
    it.slot.span.from < @now
      or (may_stay(it, it.host, conditions, @sessions)
        and may_stay(it, it.guest else it.host, conditions, @sessions))
  } by {
    only_the_match_objects(it, it.host, conditions)
    only_the_match_objects(it, it.guest else it.host, conditions)
  }

  @set_conditions(conditions)
}

pub fn Schedule.check_listings(self, listings: [Match]) {
  claim succeeds == @can_list(listings)

  matches = order_with(@conditions, listings)
  for game in matches {
    if lists(listings, game) { @check_start(game) }
  }

  @check_matches(matches)
}

// What's wrong with one match as it's entered, whatever else is entered with it.
pub fn Schedule.check_listing(self, game: Match) {
  if not @conditions.draw.is_due(game.first, game.second) { fail Objection.not_due(game) }
  @check_start(game)
  @check_move(game)
}

fn Schedule.check_start(self, game: Match) {
  if game.start < @now { fail Objection.already_begun }
  if @conditions.starts_wet(game) { fail Objection.wet }
}

fn Schedule.check_matches(self, matches: [Match]) {
  claim succeeds == @can_take(matches)

  if not is_in_order(matches) { fail Objection.out_of_order }
  for game in matches {
    if not is_unmoved(game, @conditions.matches) { @check_move(game) }
  }
}

fn Schedule.check_move(self, game: Match) {
  claim succeeds == (game.start < 24 * 60 and not @is_held_up(game))

  if game.start >= end_of_day { fail Objection.past_midnight(game) }
  if @sessions.first_where(it => @has_begun(it) and holds_up(it, game)) is some(session) {
    fail Objection.under_way(session)
  }
}

fn holds_up(session: Session, game: Match) -> Bool {
  has_player = session.has(game.first) or session.has(game.second)
  (has_player and session.slot.span.until > game.start) or game.slot().overlaps(session.slot)
}

spec fn Schedule.can_list(self, listings: [Match]) -> Bool {
  order = order_with(@conditions, listings)
  has_bad_start = any game in order {
    lists(listings, game) and (game.start < @now or @conditions.starts_wet(game))
  }

  not has_bad_start and @can_take(order)
}

spec fn Schedule.can_take(self, matches: [Match]) -> Bool {
  is_in_order(matches) and every game in matches {
    is_unmoved(game, @conditions.matches) or (game.start < 24 * 60 and not @is_held_up(game))
  }
}

spec fn Schedule.is_held_up(self, game: Match) -> Bool {
  any session in @sessions {
    has_player = session.has(game.first) or session.has(game.second)
    is_on_court = session.slot.court == game.court and session.slot.span.from < kept_until(game)
    (has_player or is_on_court)
      and session.slot.span.from < @now
      and session.slot.span.until > game.start
  }
}

spec fn keeps_those_clear_of_matches(before: Schedule, after: Schedule) -> Bool {
  every session in before.sessions {
    if is_clear_of_all(session, after.conditions.matches) { after.sessions.has(session) }
  }
}

spec fn keeps_partners(before: Schedule, after: Schedule) -> Bool {
  every session in before.sessions {
    keeps_court(session, session.host, after)
      and keeps_court(session, session.guest else session.host, after)
  }
}

// If the matches would let the partner of `other` hit alone in their slot, she still has it.
spec fn keeps_court(session: Session, other: Name, after: Schedule) -> Bool {
  alone = session.without(other) else return true
  not is_clear_of_all(alone, after.conditions.matches)
    or after.sessions.has(session)
    or after.sessions.has(alone)
}

// If the partner of `other` could hit alone, she is left in a session that nothing objects to.
spec fn may_stay(session: Session, other: Name, conditions: Conditions, left: [Session]) -> Bool {
  alone = session.without(other) else return true
  not is_clear_of_all(alone, conditions.matches)
    or (left.has(session) and conditions.objection(session) is none)
    or (left.has(alone) and conditions.objection(alone) is none)
}

proof fn only_the_match_objects(session: Session, other: Name, conditions: Conditions) {
  claim if session.has(other)
      and session.guest != session.host
      and session.slot.span.from < session.slot.span.until
      and is_in_hours(session, conditions.courts)
      and not conditions.is_wet(session.slot)
      and not pairs_opponents(session, conditions.draw)
      and session.without(other) is some(alone)
      and is_clear_of_all(alone, conditions.matches) {
    conditions.objection(alone) is none
      and (conditions.objection(session) is none
        or conditions.objection(session) == :too_near_match(other))
  }
}
