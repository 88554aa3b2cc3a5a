// When the sheet is planned again, and how much of it.
part of day

// A change is made to a copy of the schedule, which is then handed in here. The evening's sheet is
// a draft, so any change redoes it. Once the day has begun, people have made plans by it.
fn Day.settle(edit self, take changed: Schedule) {
  claim identical(@wishes, old @wishes) and identical(@schedule.conditions, old changed.conditions)
  claim keeps_what_was_played(Day { ..old self, schedule: old changed }, self)
  claim every pin in old changed.sessions {
    if @is_live_pin(pin) { @schedule.sessions.has(pin) }
  }

  drop_lapsed_second_warm_ups(edit changed)
  vacate_unwanted(edit changed, @wishes)
  if changed.is_evening_before() {
    @schedule = changed
    @replan()
  } else {
    @fill_gaps_in(changed)
  }
}

fn vacate_unwanted(edit schedule: Schedule, wishes: Wishes) {
  claim identical(schedule.conditions, old schedule.conditions)
  claim schedule.now == old schedule.now
    and schedule.second_warm_ups == old schedule.second_warm_ups
  claim keeps_the_past(old schedule, schedule)
  claim every session in old schedule.sessions {
    if is_wanted(session, wishes, schedule.conditions.matches) { schedule.sessions.has(session) }
  }

  for name in schedule.sessions.flat_map(session => session.players()) {
    if has_request(name, wishes, schedule) { continue }
    schedule.vacate(name) catch _ {
      panic("a player whose session has begun still has a request")
    }
  }
}

// Plans afresh, around the pins and the sessions that have begun.
pub fn Day.replan(edit self) {
  claim keeps_fixed(old @schedule, @schedule)
  claim keeps_what_was_played(old self, self)

  @schedule.adopt([])
  @sacrifices = sacrifices_of_placed(@schedule, @sacrifices)
  @fill_gaps()
}

fn sacrifices_of_placed(schedule: Schedule, take sacrifices: Sacrifices) -> Sacrifices {
  sacrifices.retain((name, _) => schedule.is_placed(name))
  sacrifices
}

// Takes a changed schedule in place of the day's. If the change cost anyone her warm-up, she comes
// before those who had none.
fn Day.fill_gaps_in(edit self, take changed: Schedule) {
  claim keeps_fixed(old changed, @schedule)
  claim keeps_what_was_played(Day { ..old self, schedule: old changed }, self)

  holders = @schedule.warm_up_holders()
  @schedule = changed
  @fill_gaps(holders)
}

// Finds places for whoever has none. Nobody else is moved, except to make room for a warm-up.
pub fn Day.fill_gaps(edit self, holders: [Name] = []) {
  claim keeps_fixed(old @schedule, @schedule)
  claim keeps_what_was_played(old self, self)

  plan = planner.propose(@schedule, @queue_for_planner(), holders)
  @sacrifices = sacrifices_after(plan, @schedule, @sacrifices)
  @schedule.adopt(plan.sessions)
}

// An earlier sacrifice stays in a player's account until she is given a new session.
fn sacrifices_after(plan: planner.Plan, schedule: Schedule, earlier: Sacrifices) -> Sacrifices {
  var sacrifices = plan.sacrifices
  for name, sacrifice in earlier {
    is_newly_placed = not schedule.is_placed(name) and plan.sessions.any(it => it.has(name))
    if not is_newly_placed and not sacrifices.has(name) { sacrifices[name] = sacrifice }
  }

  sacrifices
}

// A player whom today's results have left facing a left-hander is offered one too.
fn Day.queue_for_planner(self) -> List<Request> {
  draw = @schedule.conditions.draw
  @queue().map(it => Request {
    ..it,
    faces_left_hander: if @schedule.is_down_for_second_warm_up(it.name) {
      @are_left_handed(draw.next_opponents(it.name))
    } else {
      it.faces_left_hander
        or (not it.is_warm_up() and @are_left_handed(draw.next_opponents(it.name)))
    },
  })
}

spec fn keeps_fixed(before: Schedule, after: Schedule) -> Bool {
  after.now == before.now
    and identical(after.washouts, before.washouts)
    and every session in before.sessions {
      if session.is_pinned
          or session.slot.span.from < before.now
          or session.slot.span.until <= before.now {
        after.sessions.has(session)
      }
    }
}
