// One session on the day sheet.
import icons { Icon }
import ../selection
import ../rules/clock { half_hour, time_text }
import ../rules/day { Day }
import ../rules/sessions { Session }
import ./marks { Change, Hand }

pub view Booking(day: Day, session: Session) {
  live is_selected = selection.session?.slot == session.slot

  <button
    class="plain booking"
    class.finished={day.schedule.is_finished(session)}
    class.pinned={session.is_pinned}
    aria-label={label(session)}
    aria-pressed={@is_selected}
    on.click={selection.select(if @is_selected { none } else { session.first })}
  >
    <Times session={session}/>
    for name in session.players() { <span class="seat"><Seat day={day} name={name}/></span> }
  </button>
}

fn label(session: Session) -> Text {
  pin = if session.is_pinned { ", pinned" } else { "" }
  "{session.players().join(" and ")}, {session.slot.text()}{pin}"
}

// Half an hour has no room for its times, which the margin gives.
view Times(session: Session) {
  if session.slot.span.length() > half_hour {
    <span class="times">
      {session.slot.span.text()}
      if session.is_pinned { <Icon name={icons.pin}/> }
    </span>
  }
}

view Seat(day: Day, name: Str) {
  live change = day.statement_of(name).change()

  <span class="name">{day.short_name(name)}</span>
  <Hand day={day} name={name}/>
  if day.schedule.conditions.match_of(name) is some(game) { <i>" {time_text(game.start)}"</i> }
  if @change != 0 { <span class="change">" "<Change credit={@change}/></span> }
}
