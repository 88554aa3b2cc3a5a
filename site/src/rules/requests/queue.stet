// Who wants a court, what the planner is told about her, and where she stands in the queue.
part of day

pub fn Day.queue(self) -> List<Request> {
  // Every player with a wish or a match is in it, with their own wish and credit, and nobody else.
  claim every player in @players {
    if @is_in_queue(player.name) { result.any(it => it.name == player.name) }
  }

  claim every request in result { @is_in_queue(request.name) and @is_as_asked(request) }
  claim every i in 1..result.size { result[i - 1].credit >= result[i].credit }

  in_queue_order(@requests_of(@names()), @number)
}

// The front of the queue is place 1.
pub fn Day.place_of(self, name: Str) -> Int? {
  @queue().find_where(it => it.name == name).map(position => position + 1)
}

fn Day.requests_of(self, names: [Name]) -> List<Request> {
  names.filter_map(name => @request_of(name))
}

pub fn has_request(name: Str, wishes: Wishes, schedule: Schedule) -> Bool {
  asks_for_court(name, wishes, schedule.conditions)
    or (not wishes.has(name) and schedule.has_hit(name))
}

fn asks_for_court(name: Str, wishes: Wishes, conditions: Conditions) -> Bool {
  if wishes.get(name) is some(wish) { return not wish.is_resting }
  conditions.match_of(name) is not none
}

// A player with a match is down for a warm-up without having to ask.
pub fn Day.request_of(self, name: Str) -> Request? {
  claim (result is not none) == @is_in_queue(name)
  claim if result is some(request) { request.name == name and @is_as_asked(request) }
  claim if result is some(request) { request.faces_left_hander == @faces_left_hander(name) }
  claim if result is some(request) { @knows_impossible_wishes(request) }

  if not has_request(name, @wishes, @schedule) { return none }
  @request_under(name, @schedule.conditions_for(name))
}

// Another player's request, as this one's account has it. That's as things stood when the first of
// their two sessions began.
pub fn Day.request_seen_by(self, name: Str, other: Str) -> Request? {
  if @schedule.start_for(other) <= @schedule.start_for(name) { return @request_of(other) }
  then = @schedule.conditions_for(name)
  if asks_for_court(other, @wishes, then) { @request_under(other, then) } else { none }
}

fn Day.request_under(self, name: Str, conditions: Conditions) -> Request {
  wish = @wishes.get(name) else Wish {}
  is_exempt =
    @schedule.sessions.any(it => it.slot.span.from < @old_rules_until and it.counts_for(name))
  Request {
    name,
    wish,
    credit: @credit_of(name),
    is_left_handed: is_left_handed(@players, name),
    faces_left_hander: @are_left_handed(conditions.opponents_of(name)),
    match_start: conditions.match_of(name)?.start,
    wants_dawn: wish.hours is some(hours) and holds_only_dawn(name, hours, conditions),
    has_impossible_hours: not is_exempt
      and wish.hours is some(hours)
      and not could_hit_in(name, hours, conditions),
    has_impossible_partner: not is_exempt
      and wish.partner is some(partner)
      and conditions.morning_draw.may_meet_next(name, partner),
  }
}

fn Day.are_left_handed(self, opponents: [Name]) -> Bool {
  not opponents.is_empty() and opponents.all(it => is_left_handed(@players, it))
}

// It goes by the opening hours alone, so a slot that's taken, wet or kept for a match counts.
fn could_hit_in(name: Str, hours: Span, conditions: Conditions) -> Bool {
  claim result == any from in 0..24 * 60 {
    until = from + if conditions.match_of(name) is none { 60 } else { 30 }
    from % 30 == 0
      and hours.from <= from
      and until <= hours.until
      and (if conditions.match_of(name) is some(game) { until + 30 <= game.start })
      and any court in conditions.courts { court.hours.from <= from and until <= court.hours.until }
  }

  (game, courts) = (conditions.match_of(name), conditions.courts)
  for from in 0..end_of_day by half_hour {
    span = Span { from, until: from + session_length(game is not none) }
    if game is some(it) and span.until + rest_before_match > it.start { break }
    if hours.covers(span) and courts.any(court => court.hours.covers(span)) { return true }
  }

  false
}

fn holds_only_dawn(name: Str, hours: Span, conditions: Conditions) -> Bool {
  hours.from < dawn_ends
    and could_hit_in(name, hours, conditions)
    and not could_hit_in(name, Span { ..hours, from: dawn_ends }, conditions)
}

// A player wants a court if they have a wish or a match, unless the wish is to rest.
pub spec fn wants_court(name: Str, wishes: Wishes, matches: [Match]) -> Bool {
  if wishes.get(name) is some(wish) { return not wish.is_resting }
  any game in matches { game.first == name or game.second == name }
}

// Someone who has been on court stays in the queue, even if their match is then taken off.
spec fn Day.is_in_queue(self, name: Str) -> Bool {
  wants_court(name, @wishes, @schedule.conditions.matches)
    or (not @wishes.has(name) and any session in @schedule.sessions {
      session.has(name) and session.slot.span.from < @schedule.now
    })
}

spec fn Day.is_as_asked(self, request: Request) -> Bool {
  name = request.name
  request.wish == (@wishes.get(name) else Wish {})
    and request.credit == (@opening_credit.get(name) else 0)
    and request.match_start
      == @schedule.conditions_for(name).matches.first_where(it => it.has(name))?.start
}

spec fn Day.knows_impossible_wishes(self, request: Request) -> Bool {
  (name, wish) = (request.name, request.wish)
  then = @schedule.conditions_for(name)
  is_under_old_rules = any session in @schedule.sessions {
    session.counts_for(name) and session.slot.span.from < @old_rules_until
  }

  if is_under_old_rules {
    return not request.has_impossible_hours and not request.has_impossible_partner
  }

  request.has_impossible_hours
      == (wish.hours is some(hours) and not could_hit_in(name, hours, then))
    and request.has_impossible_partner
      == (wish.partner is some(partner) and then.morning_draw.may_meet_next(name, partner))
}

// Today's opponent is left-handed, or else all of those who could be next are.
spec fn Day.faces_left_hander(self, name: Str) -> Bool {
  if @schedule.conditions_for(name).matches.first_where(it => it.has(name)) is some(game) {
    return is_left_handed(@players, if game.first == name { game.second } else { game.first })
  }

  next = @schedule.conditions_for(name).morning_draw.next_opponents(name)
  next.size > 0 and every opponent in next { is_left_handed(@players, opponent) }
}
