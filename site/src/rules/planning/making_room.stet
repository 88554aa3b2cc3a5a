// Warm-ups come before any wish. This settles who gets one before the rounds begin, and
// `warm_ups.stet` then keeps room for them.
part of planner

// Settles who gets a warm-up, and takes off any session that's in the way of one. First warm-ups
// that are on the sheet come first, then those of `holders`, and then the rest in queue order.
fn Planner.keep_room_for_warm_ups(edit self, holders: [Name]) {
  if not @is_warm_up_waiting() { return }
  var warm_ups = WarmUps(@schedule, @queue.map(it => it.name))
  playing = @queue.filter(it => {
    it.is_warm_up()
      and not @sessions.any(
        session => @schedule.is_current(session, it.name) and @schedule.is_fixed(session)
      )
  })

  firsts = playing.filter(it => not it.is_second_warm_up).map(it => it.name)
  seconds = playing.filter(it => it.is_second_warm_up).map(it => it.name)
  for name in firsts.sorted_by(it => (@is_waiting(it), not holders.has(it))) + seconds {
    if warm_ups.admit(name) { continue }
    @queue.retain(it => it.name != name)
    @unseat(name)
  }

  if not @is_warm_up_waiting() { return }

  // Practice gives way first, then a second warm-up, and of each kind the last to be booked.
  movable = @sessions
    .filter(it => not @schedule.is_fixed(it))
    .sorted_by(it => (not firsts.any(name => it.has(name)), it.second_warm_ups.is_empty()))
  for session in movable {
    if warm_ups.allows(session) {
      warm_ups.book(session)
    } else {
      @sessions.retain(it => it != session)
      for name in session.players() { @sacrifices[name] = Sacrifice { session, was_booked: true } }
    }
  }

  @warm_ups = warm_ups
}

fn Planner.is_warm_up_waiting(self) -> Bool {
  @queue.any(it => it.is_warm_up() and @is_waiting(it.name))
}

// A second warm-up is picked again if another delay has left it too early, unless it's pinned.
fn Planner.unseat_early_second_warm_ups(edit self) {
  for session in copy @sessions {
    for owed in session.second_warm_ups {
      if not @schedule.is_fixed(session)
          and not @schedule.conditions.suits_second_warm_up(owed, session.slot.span) {
        @unseat(owed.name)
      }
    }
  }
}

// Takes a player out of the plan so far. Her partner keeps the court.
fn Planner.unseat(edit self, name: Str) {
  position = @sessions.find_where(it => @schedule.is_current(it, name)) else return
  if @sessions[position].without(name) is some(rest) {
    @sessions[position] = rest
  } else {
    _ = @sessions.remove(position)
  }
}
