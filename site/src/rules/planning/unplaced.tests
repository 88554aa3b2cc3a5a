import ../wording { reason_text }
import ../testing/desk_steps { Step, after, crowded_day }
import ../testing/fixtures { any_time, at, court, day_on, game }

fn reasons(day: Day) -> List<Reason> { unplaced(day).map(it => it.reason) }

test "a match can be too early for any warm-up" {
  var day = day_on([court("Near", :nearby, "9-10")])
  day.enter([:listing(game("Cat", "Dee", "9:30"))])
  expect reasons(day) == [:nothing_open_in_time, :nothing_open_in_time]
}

test "the courts can be full, and then wet" {
  var day = day_on([court("Near", :nearby, "9-10")])
  day.enter(any_time(["Cat", "Eve", "Gil"]))
  expect reasons(day) == [:all_taken]
  day.close_courts(["Near"], at("10"))
  expect reasons(day) == [:rained_off, :rained_off, :all_wet]
}

test "a request can come too late" {
  var day = day_on([court("Near", :nearby, "9-10")])
  day.schedule.advance(at("10"))
  day.enter(any_time(["Cat"]))
  expect reasons(day) == [:free_time_has_passed]
}

test "a court that's kept for a match isn't said to open too late" {
  var day = day_on([court("Center", :match_court, "9-10")])
  day.enter(
    any_time(["Joy"]) + [:listing(game("Ada", "Bea", "9")), :listing(game("Cat", "Dee", "13"))]
  )
  expect unplaced(day).sorted_by(it => it.name).map(it => it.reason) == [
    :nothing_open_in_time, :nothing_open_in_time, :kept_for_matches, :kept_for_matches,
    :kept_for_matches,
  ]
}

test "a court's hours can be too short for any slot" {
  var day = day_on([court("Near", :nearby, each("9:15-9:45", "00:00-00:15"))])
  day.enter(any_time(["Joy"]))
  expect reasons(day) == [:nothing_open]
}

test "some slots can be taken, and the rest wet" {
  var day = day_on([court("Near", :nearby, "9-10"), court("Far", :distant, "9-10")])
  day.close_courts(["Far"], at("10"))
  day.enter(any_time(["Cat", "Eve", "Gil"]))
  expect reasons(day) == [:taken_or_wet]
}

test "a player whom the planner had missed wouldn't be told that the courts were full" {
  var day = day_on([court("Near", :nearby, "9-10")])
  day.schedule.list_matches([game("Cat", "Dee", "13")])
  expect reasons(day) == [:still_free, :still_free]
}

test "a court that was in use until the rain came isn't said to have been free" {
  var day = day_on([court("Near", :nearby, "9-10")])
  day.enter(any_time(["Cat", "Eve", "Gil"]))
  day.schedule.advance(at("9:30"))
  day.close_courts(["Near"], at("12"))
  expect reason_text(reasons(day)[2]) == "Every slot that would do has passed, or is taken or wet."
}

test "nobody who has waited all day is told that a slot was free" (steps: List<Step>) {
  set_time_limit(120s)
  var day = crowded_day()
  day.set_courts([court("Near", :nearby, "7-10")])
  var waiting = unplaced(day).map(it => it.name)
  for step in steps.filter(it => it != :next_day) {
    day = after(day, step)
    still = unplaced(day).filter(it => waiting.has(it.name))
    expect not still.any(it => reason_text(it.reason).contains("free"))
    waiting = still.map(it => it.name)
  }
}
