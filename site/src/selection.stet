// What the desk is pointing at on the day sheet.
import ./desk
import ./rules/players { Name }

// A session is selected by one of its players, so the selection follows them through a replan.
var player: Name? = none

pub live session = if @player is some(name) { desk.day.schedule.session_of(name) } else { none }

pub fn select(name: Name?) { @player = name }
