import ../clock { time_text }
import ../day { Day, Entry }
import ../testing/fixtures { at, behind, day_with, game, hit, pinned, small_day }

fn list(edit day: Day, matches: [Match]) { day.enter(matches.map(it => Entry.listing(it))) }

// Each match by its first player, with a + if it's a follower.
fn times(day: Day) -> List<Text> {
  day.schedule.conditions.matches
    .sorted_by(it => it.start)
    .map(it => "{it.first} {time_text(it.start)}{if it.follows is none { "" } else { "+" }}")
}

fn three_in_a_row() -> Day {
  var day = small_day()
  second = behind(game("Cat", "Dee", "11"), "Eve", "Fay")
  list(edit day, [game("Cat", "Dee", "11"), second, behind(second, "Gil", "Hal", "15")])
  day
}

test "followers move with the match ahead, but not to before their own time" {
  var day = three_in_a_row()
  expect times(day) == ["Cat 11:00", "Eve 12:30+", "Gil 15:00+"]
  list(edit day, [game("Dee", "Cat", "13:15")])
  expect times(day) == ["Dee 13:15", "Eve 14:45+", "Gil 16:15+"]
  list(edit day, [game("Cat", "Dee", "10")])
  expect times(day) == ["Cat 10:00", "Eve 11:30+", "Gil 15:00+"]
}

test "a follower keeps its time when the match ahead goes, or changes court" {
  var day = three_in_a_row()
  if each(false, true) {
    day.unlist_match("Dee", "Cat")
  } else {
    list(edit day, [Match { ..game("Cat", "Dee", "16"), court: "Far" }])
  }

  list(edit day, [game("Cat", "Dee", "12")])
  expect times(day) == ["Cat 12:00", "Eve 12:30", "Gil 15:00+"]
}

test "a court that's corrected further down a paste parts no follower" {
  var day = three_in_a_row()
  list(edit day, [Match { ..game("Cat", "Dee", "12"), court: "Far" }, game("Cat", "Dee", "12")])
  expect times(day) == ["Cat 12:00", "Eve 13:30+", "Gil 15:00+"]
}

test "a follower that has a result stays, and so do those behind it" {
  var day = three_in_a_row()
  day.record_result("Eve", "Fay")
  list(edit day, [game("Cat", "Dee", "17")])
  day.take_back_result("Fay")
  expect times(day) == ["Eve 12:30", "Gil 15:00+", "Cat 17:00"]
}

test "a move that would push a follower to midnight is refused whole" {
  var day = three_in_a_row()
  expect list(edit day, [game("Ada", "Bea", "12"), game("Cat", "Dee", "21")]) fails :past_midnight(
    Match { first: "Gil", .. }
  )
  expect day == three_in_a_row()
  list(edit day, [game("Cat", "Dee", "20:59")])
  expect times(day)[2] == "Gil 23:59+"
}

test "matches can't follow each other in a ring" {
  var day = three_in_a_row()
  ahead = copy day.schedule.conditions.matches[each(0..3)]
  expect list(edit day, [behind(ahead, "Cat", "Dee")]) fails :out_of_order
}

test "a follower that moves takes only the pins that are in its way" {
  (early, late) =
    (pinned(hit("Eve", "Joy", "Near", "11-12")), pinned(hit("Ada", "Ivy", "Near", "12-13")))
  var day = day_with([early, late])
  list(edit day, [game("Cat", "Dee", "11"), behind(game("Cat", "Dee", "11"), "Eve", "Fay")])
  expect day.schedule.sessions.filter(it => it.is_pinned) == [early, late]
  list(edit day, [game("Cat", "Dee", "10:30")])
  expect day.schedule.sessions.filter(it => it.is_pinned) == [late]
  expect day.schedule.session_of("Eve") is some(own) and own.slot.span.until <= at("11:30")
}

fn rain(edit day: Day, from: Str, until: Str) {
  day.schedule.advance(at(from))
  day.close_courts(["Center"], at(until))
}

test "rain keeps matches in their order, with ties as entered, and moves no more than it must" {
  var day = small_day()
  list(edit day, [
    game("Gil", "Hal", "14:15"), game("Eve", "Fay", "11"), game("Cat", "Dee", "11"),
    game("Ada", "Bea", "16:30"),
  ])
  rain(edit day, "11", "12")
  expect times(day) == ["Eve 12:00", "Cat 13:30", "Gil 15:00", "Ada 16:30"]
}

test "matches that overlap after the rain has passed are left to" {
  var day = small_day()
  list(edit day, [game("Cat", "Dee", "13"), game("Eve", "Fay", "13:30")])
  rain(edit day, "11", "13")
  expect times(day) == ["Cat 13:00", "Eve 13:30"]
}

test "a match gets its 90 minutes, however often it's stopped" {
  var day = three_in_a_row()
  rain(edit day, "11:30", "13")
  rain(edit day, "12", "12:30")
  expect times(day) == ["Cat 11:00", "Eve 14:00+", "Gil 15:30+"]
  rain(edit day, "13:30", "15")
  expect times(day) == ["Cat 11:00", "Eve 15:30+", "Gil 17:00+"]
}

test "a follower that rain has put back isn't brought forward by reopening, or by other changes" {
  var day = three_in_a_row()
  rain(edit day, "14", "17")
  day.reopen_court("Center")
  list(edit day, [game("Ada", "Bea", "20")])
  expect times(day) == ["Cat 11:00", "Eve 12:30+", "Gil 17:00+", "Ada 20:00"]
}

test "rain leaves a match that has a result, until that's taken back" {
  var day = three_in_a_row()
  day.record_result("Cat", "Dee")
  rain(edit day, "11", "12")
  expect times(day) == ["Cat 11:00", "Eve 12:30+", "Gil 15:00+"]
  day.take_back_result("Dee")
  expect times(day) == ["Cat 12:00", "Eve 13:30+", "Gil 15:00+"]
}

test "a match that rain pushes to midnight is taken off, and its warm-ups go with it" {
  var day = three_in_a_row()
  rain(edit day, "7", "22:30")
  expect times(day) == ["Cat 22:30"]
  expect day.schedule.sessions.flat_map(it => it.players()).sorted() == ["Cat", "Dee"]
}

test "a match can't be entered to start on a wet court" {
  var day = small_day()
  rain(edit day, "10", "13")
  expect list(edit day, [game("Cat", "Dee", each("10", "12:59"))]) fails :wet
  list(edit day, [game("Cat", "Dee", "13")])
}
