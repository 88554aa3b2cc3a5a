// Only rain stops a session that is under way.
import ../day { Day }
import ../sessions { Match }
import ../requests/requests { Wish }
import ../testing/fixtures { at, court, day_with, game, hit }

// It's 10:30, and Cat and Ada are half way through their hour.
fn half_way() -> Day {
  var day = day_with([hit("Cat", "Ada", "Near", "10-11")])
  day.wishes["Dee"] = Wish { is_resting: true }
  day.schedule.advance(at("10:30"))
  day
}

test "a session under way stays when a match is brought forward into the rest after it" {
  var day = half_way()
  for start in ["12", each("11:15", "11")] { day.enter([:listing(game("Cat", "Dee", start))]) }
  expect day.schedule.sessions == half_way().schedule.sessions
  for name in ["Cat", "Ada"] { expect not day.statement_of(name).hardships.has(:unplaced) }
}

test "a match can't take the player or the court from a session under way" {
  var day = half_way()
  on_near = Match { ..game("Eve", "Fay", "10:59"), court: "Near" }
  expect day.enter([:listing(each(game("Dee", "Cat", "10:59"), on_near))]) fails :under_way(_)
  expect day == half_way()
  day.enter([:listing(Match { ..on_near, start: at("11") })])
  expect day.schedule.sessions == half_way().schedule.sessions
}

test "a result that would make opponents of a pair on court waits until they finish" {
  var day = half_way()
  expect day.record_result("Cat", "Dee") fails :under_way(_)
  expect day == half_way()
  day.schedule.advance(at("11"))
  day.record_result("Cat", "Dee")
  expect day.schedule.conditions.draw.winner_of("Cat", "Dee") == "Cat"
  expect day.schedule.sessions == half_way().schedule.sessions
}
