// What the desk is pointing at on the day sheet, and the move that she's trying out.
import ./desk
import ./rules/day { Day }
import ./rules/players { Name }
import ./rules/sessions { Session }
import ./rules/booking/moves { Held, Move, after_move, objection_to }

// A session is selected by one of its players, so the selection follows them through a replan.
var player: Name? = none
var is_second_warm_up = false
pub var held: Held? = none
var move: Move? = none

pub live session = match @player {
  some(name) if @is_second_warm_up => desk.day.schedule.second_session_of(name)
  some(name) => desk.day.schedule.session_of(name)
  none => none
}

pub live objection = if @move is some(move) { objection_to(desk.day, move) } else { none }

// The day as it would be after the move. Nothing is saved until it's kept.
pub live trial: Day? = if @move is some(move) {
  some(after_move(desk.day, move)) catch _ { none }
} else {
  none
}

// A move is about the sheet as she saw it, so it's dropped if that changes.
task drop_stale_move {
  restart on desk.day

  put_down()
}

pub fn select(chosen: read Session?) {
  @player = chosen?.host
  @is_second_warm_up = chosen is some(it) and it.is_second_warm_up_for(it.host)
  put_down()
}

pub fn pick_up(what: Held) { (@held, @move) = (what, none) }

pub fn put_down() { (@held, @move) = (none, none) }

pub fn try_move(wanted: Move?) { @move = wanted }

pub fn keep() {
  tried = copy (@trial else return)
  select(none)
  desk.change(day => day = copy tried)
}
