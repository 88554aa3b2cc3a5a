import ./fixtures { any_time, at, court, day_on, game }

fn reasons(day: Day) -> List<Reason> { unplaced(day).map(it => it.reason) }

test "a match can be too early for any warm-up" {
  var day = day_on([court("Near", :nearby, "9-10")])
  day.enter([:listing(game("Cat", "Dee", "9:30"))])
  expect reasons(day) == [:nothing_open_in_time, :nothing_open_in_time]
}

test "the courts can be full, and then wet" {
  var day = day_on([court("Near", :nearby, "9-10")])
  day.enter(any_time(["Cat", "Eve", "Gil"]))
  expect reasons(day) == [:all_taken]
  day.close_courts(["Near"], at("10"))
  expect reasons(day) == [:rained_off, :rained_off, :all_wet]
}

test "a request can come too late" {
  var day = day_on([court("Near", :nearby, "9-10")])
  day.schedule.advance(at("10"))
  day.enter(any_time(["Cat"]))
  expect reasons(day) == [:free_time_has_passed]
}
