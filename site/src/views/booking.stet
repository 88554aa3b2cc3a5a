// One session on the day sheet.
import icons { Icon }
import ../desk
import ../selection
import ../rules/clock { half_hour, time_text }
import ../rules/day { Day }
import ../rules/sessions { Session }
import ../rules/booking/moves { Move, objection_to }
import ./marks { Again, Change, Hand }

pub view Booking(day: Day, session: Session) {
  if selection.trial is not none {
    <div
      class="booking"
      class.pinned={session.is_pinned}
      class.held={not desk.day.schedule.sessions.has(session)}
    >
      <Seats day={day} session={session}/>
    </div>
  } else if selection.held is not none
      and session.players().any(it => not day.schedule.is_current(session, it)) {
    // A move that named this player would be about her second warm-up.
    <div class="booking barred"><Seats day={day} session={session}/></div>
  } else {
    match selection.held {
      none => <Selectable day={day} session={session}/>
      some(:session(name)) => <SessionTarget day={day} session={session} held={name}/>
      some(:player(name)) => <PlayerTargets day={day} session={session} held={name}/>
    }
  }
}

view Selectable(day: Day, session: Session) {
  live is_selected = selection.session?.slot == session.slot

  <button
    class="plain booking"
    class.finished={day.schedule.is_finished(session)}
    class.pinned={session.is_pinned}
    aria-label={label(session)}
    aria-pressed={@is_selected}
    on.click={selection.select(if @is_selected { none } else { session })}
  >
    <Seats day={day} session={session}/>
  </button>
}

view SessionTarget(day: Day, session: Session, held: Str) {
  if session.has(held) {
    <div class="booking held"><Seats day={day} session={session}/></div>
  } else {
    <Target
      class="booking"
      move={:swap_sessions(held, session.host)}
      aria-label="Swap with {session.players().join(" and ")}"
    >
      <Seats day={day} session={session}/>
    </Target>
  }
}

view PlayerTargets(day: Day, session: Session, held: Str) {
  <div class="booking">
    <Times session={session}/>
    for name in session.players() {
      if session.has(held) {
        <span class="seat" class.held={name == held}>
          <Seat day={day} session={session} name={name}/>
        </span>
      } else {
        <Target class="seat" move={:swap_players(held, name)} aria-label="Swap with {name}">
          <Seat day={day} session={session} name={name}/>
        </Target>
      }
    }
    if session.guest is none and session.host != held {
      <Target class="empty-seat" move={:join(held, session.host)}>
        "Join {day.short_name(session.host)}"
      </Target>
    }
  </div>
}

// A move that would be refused is dimmed, and not disabled, so that pressing it can say why.
pub view Target(move: Move, children: view(), ...button) {
  <button
    class="plain target"
    class.barred={objection_to(desk.day, move) is not none}
    on.click={selection.try_move(move)}
    ...
  >
    children()
  </button>
}

view Seats(day: Day, session: Session) {
  <Times session={session}/>
  for name in session.players() {
    <span class="seat"><Seat day={day} session={session} name={name}/></span>
  }
}

fn label(session: Session) -> Text {
  pin = if session.is_pinned { ", pinned" } else { "" }
  again = session.second_warm_ups.map(it => ", second warm-up for {it.name}").join("")
  "{session.players().join(" and ")}, {session.slot.text()}{again}{pin}"
}

// Half an hour has no room for its times, which the margin gives.
view Times(session: Session) {
  if session.slot.span.length() > half_hour {
    <span class="times">
      {session.slot.span.text()}
      if session.is_pinned { <Icon name={icons.pin}/> }
    </span>
  }
}

view Seat(day: Day, session: Session, name: Str) {
  live change = day.statement_of(name).change()

  <span class="name">{day.short_name(name)}</span>
  <Hand day={day} name={name}/>
  if day.schedule.match_after(session, name) is some(game) {
    <i>" {time_text(game.start)}"</i>
  }
  if session.is_second_warm_up_for(name) {
    <span class="change">" "<Again/></span>
  } else if @change != 0 {
    <span class="change">" "<Change credit={@change}/></span>
  }
}
