// Who wants a court, what the planner is told about her, and where she stands in the queue.
part of day

pub fn Day.queue(self) -> List<Request> {
  // Every player with a wish or a match is in it, with their own wish and credit, and nobody else.
  claim every player in @players {
    if @is_in_queue(player.name) { result.any(it => it.name == player.name) }
  }

  claim every request in result { @is_in_queue(request.name) and @is_as_asked(request) }
  claim every i in 1..result.size { result[i - 1].credit >= result[i].credit }

  in_queue_order(@requests_of(@names()), @number)
}

// The front of the queue is place 1.
pub fn Day.place_of(self, name: Str) -> Int? {
  @queue().find_where(it => it.name == name).map(position => position + 1)
}

fn Day.requests_of(self, names: [Name]) -> List<Request> {
  names.filter_map(name => @request_of(name))
}

pub fn has_request(name: Str, wishes: Wishes, schedule: Schedule) -> Bool {
  if wishes.get(name) is some(wish) { return not wish.is_resting }
  schedule.conditions.match_of(name) is not none or schedule.has_hit(name)
}

// A player with a match is down for a warm-up without having to ask.
pub fn Day.request_of(self, name: Str) -> Request? {
  claim (result is not none) == @is_in_queue(name)
  claim if result is some(request) { request.name == name and @is_as_asked(request) }
  claim if result is some(request) { request.faces_left_hander == @faces_left_hander(name) }
  claim if result is some(request) { @knows_impossible_wishes(request) }

  if not has_request(name, @wishes, @schedule) { return none }
  wish = @wishes.get(name) else Wish {}
  is_exempt =
    @schedule.sessions.any(it => it.slot.span.from < @old_rules_until and it.counts_for(name))
  Request {
    name,
    wish,
    credit: @credit_of(name),
    is_left_handed: is_left_handed(@players, name),
    faces_left_hander: @are_left_handed(@opponents_of(name)),
    match_start: @first_match_of(name)?.start,
    wants_dawn: wish.hours is some(hours) and @holds_only_dawn(name, hours),
    has_impossible_hours: not is_exempt
      and wish.hours is some(hours)
      and not @could_hit_in(name, hours),
    has_impossible_partner: not is_exempt
      and wish.partner is some(partner)
      and @morning_draw_for(name).may_meet_next(name, partner),
  }
}

// Another player's wish and match time, as this one's explanation has them. That's by the matches
// as they stood when the first of their two sessions began.
pub fn Day.request_seen_by(self, name: Str, other: Str) -> Request? {
  start = @schedule.start_for(name) else return @request_of(other)
  if start >= @schedule.now or (@schedule.start_for(other) is some(theirs) and theirs <= start) {
    return @request_of(other)
  }

  (wish, game) = (@wishes.get(other), @schedule.matches_for(name).first_where(it => it.has(other)))
  if wish?.is_resting == true or (wish is none and game is none) { return none }
  Request { name: other, wish: wish else Wish {}, match_start: game?.start }
}

// The match that a player's session is a warm-up for, or was when it began.
fn Day.first_match_of(self, name: Str) -> Match? {
  @schedule.matches_for(name).first_where(it => it.has(name))
}

pub fn Day.opponents_of(self, name: Str) -> List<Name> {
  game = @first_match_of(name) else return @morning_draw_for(name).next_opponents(name)
  [game.opponent_of(name)]
}

fn Day.are_left_handed(self, opponents: [Name]) -> Bool {
  not opponents.is_empty() and opponents.all(it => is_left_handed(@players, it))
}

// It goes by the opening hours alone, so a slot that's taken, wet or kept for a match counts.
fn Day.could_hit_in(self, name: Str, hours: Span) -> Bool {
  claim result == any from in 0..24 * 60 {
    until = from + if @first_match_of(name) is none { 60 } else { 30 }
    from % 30 == 0
      and hours.from <= from
      and until <= hours.until
      and (if @first_match_of(name) is some(game) { until + 30 <= game.start })
      and any court in @schedule.courts_for(name) {
        court.hours.from <= from and until <= court.hours.until
      }
  }

  (game, courts) = (@first_match_of(name), @schedule.courts_for(name))
  for from in 0..end_of_day by half_hour {
    span = Span { from, until: from + session_length(game is not none) }
    if game is some(it) and span.until + rest_before_match > it.start { break }
    if hours.covers(span) and courts.any(court => court.hours.covers(span)) { return true }
  }

  false
}

fn Day.holds_only_dawn(self, name: Str, hours: Span) -> Bool {
  hours.from < dawn_ends
    and @could_hit_in(name, hours)
    and not @could_hit_in(name, Span { ..hours, from: dawn_ends })
}

// A player wants a court if they have a wish or a match, unless the wish is to rest.
pub spec fn wants_court(name: Str, wishes: Wishes, matches: [Match]) -> Bool {
  if wishes.get(name) is some(wish) { return not wish.is_resting }
  any game in matches { game.first == name or game.second == name }
}

// Someone who has been on court stays in the queue, even if their match is then taken off.
spec fn Day.is_in_queue(self, name: Str) -> Bool {
  wants_court(name, @wishes, @schedule.conditions.matches)
    or (not @wishes.has(name) and any session in @schedule.sessions {
      session.has(name) and session.slot.span.from < @schedule.now
    })
}

spec fn Day.is_as_asked(self, request: Request) -> Bool {
  name = request.name
  request.wish == (@wishes.get(name) else Wish {})
    and request.credit == (@opening_credit.get(name) else 0)
    and request.match_start == @schedule.matches_for(name).first_where(it => it.has(name))?.start
}

spec fn Day.knows_impossible_wishes(self, request: Request) -> Bool {
  (name, wish) = (request.name, request.wish)
  is_under_old_rules = any session in @schedule.sessions {
    session.counts_for(name) and session.slot.span.from < @old_rules_until
  }

  if is_under_old_rules {
    return not request.has_impossible_hours and not request.has_impossible_partner
  }

  request.has_impossible_hours == (wish.hours is some(hours) and not @could_hit_in(name, hours))
    and request.has_impossible_partner
      == (wish.partner is some(partner) and @morning_draw_for(name).may_meet_next(name, partner))
}

// Today's opponent is left-handed, or else all of those who could be next are.
spec fn Day.faces_left_hander(self, name: Str) -> Bool {
  if @schedule.matches_for(name).first_where(it => it.has(name)) is some(game) {
    return is_left_handed(@players, if game.first == name { game.second } else { game.first })
  }

  next = @morning_draw_for(name).next_opponents(name)
  next.size > 0 and every opponent in next { is_left_handed(@players, opponent) }
}
