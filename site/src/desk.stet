// The week that's on the desk, which is kept in the browser.
import storage
import extra/undo { History }
import widgets/toasts
import ./rules/clock { end_of_day }
import ./rules/conditions { Objection }
import ./rules/day { Day }
import ./rules/week { Week }
import ./rules/wording { objection_text }
import ./sample/sample { invented_week }
import ./rules/booking/moves { broken_pins }

var history = History<Week>.new(max_steps: 100)

// After another tab's change, Undo would erase that tab's work.
live saved = storage.slot("week", invented_week(), on.outside_change: @history.clear())

// The day that's being looked back at, if it isn't the open one.
var earlier_day: Int? = none

pub live week: Week = @saved.value
pub live day = @week.day(@earlier_day else @week.today.number)
pub live is_open = @day.schedule.now < end_of_day
pub live is_unreadable = @saved.is_unreadable
pub live can_undo = @history.can_undo()
pub live can_redo = @history.can_redo()

pub fn show_day(number: Int) {
  @earlier_day = if number < @week.today.number { number } else { none }
}

// Changes the open day, as one step for Undo. If the rules object, it says why and changes nothing.
pub fn change(make_change: fn(edit Day) fails Objection) -> ignorable Bool {
  var changed = copy @week
  make_change(edit changed.today) catch objection {
    toasts.show(objection_text(objection), kind: :warning)
    return false
  }

  warn_of_lost_pins(@week.today, changed.today)
  set_week(changed)
  true
}

// A pin is a promise that the desk has made to someone, so she's told if the rules break one.
fn warn_of_lost_pins(before: Day, after: Day) {
  for (pin, objection) in broken_pins(before, after) {
    toasts.show(
      "The pin for {pin.players().join(" and ")} is gone. {objection_text(objection)}",
      kind: :warning,
      duration: 15s,
    )
  }
}

pub fn set_week(changed: Week) {
  @earlier_day = none
  if changed == @week { return }
  @history.record(@week)
  @saved.set(changed)
}

pub fn undo() {
  var restored = copy @week
  if @history.undo(edit restored) { @saved.set(restored) }
  @earlier_day = none
}

pub fn redo() {
  var restored = copy @week
  if @history.redo(edit restored) { @saved.set(restored) }
  @earlier_day = none
}
