// What a result does to the sheet and the matches.
import ../testing/fixtures { any_time, at, game, small_day }

test "a result doesn't replan the morning before its match, or change what that earned" {
  var day = small_day()
  day.record_result("Cat", "Dee")
  day.enter(any_time(["Cat", "Joy"]) + [:listing(game("Ada", "Bea", "13"))])
  before = copy day
  day.record_result("Bea", "Ada")
  expect day.schedule.sessions == before.schedule.sessions and day.schedule.now == at("13")
  expect day.statement_of("Cat") == before.statement_of("Cat")
}

test "taking back a result unlists the match that it led to" {
  var day = small_day()
  day.record_result("Ada", "Bea")
  day.record_result("Cat", "Dee")
  day.enter([:listing(game("Ada", "Cat", "13"))])
  day.take_back_result("Dee")
  expect day.schedule.conditions.matches.is_empty() and day.schedule.sessions.is_empty()
}

test "a winner's second match of the day leaves the first one listed" {
  var day = small_day()
  day.record_result("Cat", "Dee")
  day.enter([:listing(game("Ada", "Bea", "11"))])
  day.record_result("Ada", "Bea")
  before = day.statement_of("Bea")
  day.enter([:listing(game("Ada", "Cat", "16"))])
  expect day.schedule.conditions.matches.size == 2 and day.statement_of("Bea") == before
}
