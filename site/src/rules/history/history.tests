import ../day { Day }
import ../testing/desk_steps { Step, after, time }
import ../testing/ranges { When }
import ../testing/tight_days { TightDay }

test "every earlier time keeps the conditions that it had, and they're saved with the day" (
  tight: TightDay,
  steps: List<(Step, Bool)>,
) {
  set_time_limit(120s)
  var day = tight.planned(), put_by = List<(Int, Conditions)>()
  for (step, waits) in steps.filter(it => it.0 != :next_day) {
    if waits {
      put_by.push((day.schedule.now, day.schedule.conditions))
      day.schedule.advance(max(time(0), day.schedule.now + 15))
    }

    day = after(day, step)
  }

  for (then, conditions) in put_by { expect day.schedule.conditions_at(then) == conditions }
  expect json.decode<Day>(json.encode(day)) == day
}

test "what hasn't changed is saved once, however often the clock is set" (tight: TightDay) {
  var day = tight.planned()
  for when in 0..4 {
    day.schedule.advance(time(When(when)))
    day.close_courts(["Far"], 600 + when)
  }

  // That's once as the courts are now, and once in the history.
  expect json.encode(day).split_text(`"courts"`).list().size == 3
}
