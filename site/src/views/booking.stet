// One session on the day sheet.
import icons { Icon }
import ../rules/clock { half_hour, time_text }
import ../rules/day { Day }
import ../rules/sessions { Session }
import ./marks { Change, Hand }

pub view Booking(day: Day, session: Session) {
  <div
    class="booking"
    class.finished={day.schedule.is_finished(session)}
    class.pinned={session.is_pinned}
  >
    <Times session={session}/>
    for name in session.players() { <span class="seat"><Seat day={day} name={name}/></span> }
  </div>
}

// Half an hour has no room for its times, which the margin gives.
view Times(session: Session) {
  if session.slot.span.length() > half_hour {
    <span class="times">
      {session.slot.span.text()}
      if session.is_pinned { <Icon name={icons.pin}/> }
    </span>
  }
}

view Seat(day: Day, name: Str) {
  live change = day.statement_of(name).change()

  <span class="name">{day.short_name(name)}</span>
  <Hand day={day} name={name}/>
  if day.schedule.conditions.match_of(name) is some(game) { <i>" {time_text(game.start)}"</i> }
  if @change != 0 { <span class="change">" "<Change credit={@change}/></span> }
}
