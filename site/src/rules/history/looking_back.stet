// Setting the clock, which writes the schedule's history, and reading that history for an account.
part of schedule

pub fn Schedule.advance(edit self, time: Int) {
  // The clock never goes back.
  claim @now == max(old @now, time)

  // Whatever begins meanwhile goes by the conditions as they are now.
  claim every start in old @now..time { @conditions_at(start) == @conditions }

  if time <= @now { return }
  @history.record(@now, @conditions)
  @now = time
}

// What a player's account goes by: the conditions as they stood when her session began, if it has.
pub fn Schedule.conditions_for(self, name: Str) -> read Conditions {
  claim @has_hit(name) or result == @conditions

  @conditions_at(@start_for(name))
}

// When a player's first session began, or else the time now.
pub fn Schedule.start_for(self, name: Str) -> Int {
  min(@session_of(name)?.slot.span.from else @now, @now)
}

pub fn Schedule.conditions_at(self, time: Int) -> read Conditions {
  if @snapshot_at(time) is some(then) { then.conditions.value } else { @conditions }
}

fn Schedule.snapshot_at(self, time: Int) -> read Snapshot? {
  if time < @now { @history.at(time) } else { none }
}

// What the account's words go by. That's the same, unless the day was saved without its earlier
// draws and closures. Then it's the morning's draw, and the closures that had begun.
pub fn Schedule.conditions_told_to(self, name: Str) -> Conditions {
  start = @start_for(name)
  then = @conditions_at(start)
  if @snapshot_at(start)?.is_partial != true { return then }
  closures = @conditions.closures.filter(it => it.span.from <= start)
  Conditions { ..then, draw: then.morning_draw, closures }
}
