// Who gets the dry slots, and the credit. `matches/` has the tests of what rain does to matches.
import ../testing/fixtures { at, day_with, hit, names, pinned }

test "rain that chases a pair from court to court credits them once" {
  finished = hit("Cat", "Eve", "Near", "8-9")
  pin = pinned(hit("Dee", "Fay", "Near", "12-13"))
  var day = day_with([finished, pin, hit("Gil", "Joy", "Near", "10-11")])
  day.schedule.advance(at("10"))
  day.close_courts(["Near"], at("12"))
  expect day.statement_of("Gil").hardships == [:rained_off, :distant]

  day.close_courts(["Far"], at("13"))
  day.close_courts(["Near", "Far"], at("12"))
  day.replan()
  expect day.schedule.sessions == [finished, pin]
  expect names.map(name => day.next().credit_of(name)) == [0, 0, 0, 0, 0, 0, 5, 0, 0, 5]
}

test "after rain, the one dry slot goes to the two with the most credit" {
  var day = day_with([hit("Cat", "Eve", "Near", "9-10"), hit("Gil", "Joy", "Far", "9-10")])
  for name in ["Eve", "Joy"] { day.opening_credit[name] = 1 }
  day.close_courts(["Near", "Far"], at("13"))
  expect day.schedule.sessions.flat_map(it => it.players()).sorted() == ["Eve", "Joy"]
}
