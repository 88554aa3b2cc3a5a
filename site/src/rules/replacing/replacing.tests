import ../conditions { Objection }
import ../day { Day }
import ../sessions { Session }
import ../week { Week }
import ../booking/moves { broken_pins }
import ../planning/unplaced { without_second_warm_up }
import ../requests/requests { Wish }
import ../testing/fixtures {
  any_time, at, behind, court, day_on, day_with, game, hit, pinned, sheet, small_day,
}

fn refusal(day: Day, leaving: Str, coming: Str) -> Objection? {
  var tried = copy day
  tried.replace_player(leaving, coming) catch why {
    expect tried == day
    return why
  }

  none
}

test "a player can withdraw until her match's start is before the clock" {
  var day = small_day()
  day.enter([:listing(game("Cat", "Dee", "11"))])
  day.schedule.advance(at("11"))
  expect refusal(day, "Dee", "Joy") is none
  day.schedule.advance(at("11:01"))
  expect refusal(day, "Dee", "Joy") == :match_begun(game("Cat", "Dee", "11"))
  expect refusal(day, "Eve", "Joy") is none
}

test "only someone in the draw can withdraw, and only another player can come in" {
  day = small_day()
  expect refusal(day, "Ivy", "Joy") == :not_in_draw("Ivy")
  expect refusal(day, "Cat", "Cat") == :already_in_draw("Cat")
  expect refusal(day, "Cat", "Zoe") == :not_a_player("Zoe")
}

test "nobody is replaced once Sunday is closed" {
  var week = Week { title: "Club Cup", today: Day { ..small_day(), number: 6 } }
  week.close_day()
  expect refusal(week.today, "Cat", "Joy") == :week_over
}

test "a match keeps its place between two others, and the time that rain gave it" {
  var day = small_day()
  first = game("Ada", "Bea", "11")
  middle = behind(first, "Cat", "Dee", not_before: "12")
  day.enter([:listing(first), :listing(middle), :listing(behind(middle, "Eve", "Fay"))])
  day.schedule.advance(at("12:30"))
  day.close_courts(["Center"], at("14"))
  day.reopen_court("Center")
  day.replace_player(each("Cat", "Dee"), "Joy")
  [_, replaced, last] = day.schedule.conditions.matches else panic("three are listed")
  expect replaced.has("Joy") and replaced.follows == middle.follows and last.is_behind(replaced)
  expect (replaced.start, last.start) == (at("14"), at("15:30"))
}

test "a newcomer who is on court can't take a match that needs her, or her partner as an opponent" {
  session = hit("Joy", "Eve", "Near", "10-11")
  var day = day_with([session])
  day.schedule.list_matches([game("Cat", "Dee", "10:45"), game("Gil", "Hal", "11")])
  day.schedule.advance(at("10:30"))
  expect refusal(day, each("Cat", "Fay"), "Joy") == :under_way(session)
  day.replace_player("Gil", "Joy")
  expect day.schedule.session_of("Joy") == session and day.schedule.second_warm_ups.is_empty()
}

test "a newcomer leaves a session that no longer suits, and her partner keeps the court" {
  pin = each(pinned(hit("Joy", "Dee", "Near", "9-10")), pinned(hit("Joy", "Eve", "Near", "11-12")))
  var day = day_with([pin])
  day.schedule.list_matches([game("Cat", "Dee", "11")])
  day.schedule.advance(at("8"))
  before = copy day
  day.replace_player("Cat", "Joy")
  expect day.schedule.session_of(pin.guest else "")?.slot == pin.slot
  expect day.schedule.session_of("Joy") is some(own) and own.slot.span.until <= at("10:30")
  why: Objection = if pin.has("Dee") { :opponents("Joy", "Dee") } else { :too_near_match("Joy") }
  expect broken_pins(before, day) == [(pin, why)]
}

test "a withdrawn player keeps her session only if she asked for one" {
  var day = day_with([hit("Cat", "Eve", "Near", "9-9:30")])
  day.schedule.list_matches([game("Cat", "Dee", "11")])
  has_asked = each(true, false)
  if not has_asked { _ = day.wishes.swap_remove("Cat") }
  day.schedule.advance(at("8"))
  day.replace_player("Cat", "Joy")
  expect day.schedule.is_placed("Cat") == has_asked
  expect day.schedule.session_of("Eve")?.slot.span.from == at("9")
}

fn misses_left_hander(day: Day, name: Str) -> Bool {
  day.statement_of(name).hardships.has(:no_left_hander)
}

test "on the day, credit goes by the new line, except for a session that has begun" {
  var day = day_with([
    hit("Ada", "Gil", "Near", "8-9"), hit("Joy", "Eve", "Near", "9-10"),
    hit("Dee", "Hal", "Near", "10-11"),
  ])
  day.wishes["Joy"] = Wish { partner: "Bea" }
  now = at(each("8", "8:30", "9:30", "10:30"))
  day.schedule.advance(now)
  day.replace_player("Ada", "Joy")
  day.replace_player("Cat", "Ivy")
  expect misses_left_hander(day, "Ada") == (now > at("8"))
  expect misses_left_hander(day, "Joy") == (now <= at("9"))
  expect day.statement_of("Joy").hardships.has(:wrong_partner) == (now > at("9"))
  expect misses_left_hander(day, "Dee") == (now <= at("10"))
}

test "each session keeps the draw that it began under, through several replacements" {
  var day = day_with([hit("Dee", "Eve", "Near", "8-9"), hit("Gil", "Ada", "Near", "9-10")])
  day.schedule.advance(at("7"))
  day.replace_player("Cat", "Ivy")
  day.schedule.advance(at("9"))
  day.replace_player("Ivy", "Cat")
  day.replace_player("Hal", "Ivy")
  day.schedule.advance(at("10"))
  day.replace_player("Ivy", "Hal")
  expect misses_left_hander(day, "Dee") and misses_left_hander(day, "Gil")
}

test "a replacement doesn't bring the day's results into the morning's draw" {
  var day = day_with([hit("Cat", "Eve", "Near", "12-13")])
  day.schedule.advance(at("8"))
  day.record_result("Bea", "Ada")
  day.record_result("Cat", "Dee")
  day.replace_player("Hal", "Joy")
  expect not misses_left_hander(day, "Cat")
}

// It's 10:00. Cat and Dee have warmed up, and their match has been put back to 17:00.
fn delayed(afternoon: Str) -> Day {
  var day = day_on([court("Center", :match_court, "9-10"), court("Near", :nearby, afternoon)])
  day.enter([:listing(game("Cat", "Dee", "11"))])
  day.schedule.advance(at("10"))
  day.enter([:listing(game("Cat", "Dee", "17"))])
  day
}

fn second_session(day: Day, name: Str) -> Session {
  day.schedule.second_session_of(name) else panic("she has a second warm-up")
}

test "the opponent's second warm-up stays pinned, and goes by the new match" {
  var day = delayed("14-17")
  day.set_pinned("Dee", true)
  before = copy day
  day.replace_player("Cat", "Joy")
  expect second_session(day, "Dee").slot == second_session(before, "Dee").slot
    and second_session(day, "Dee").is_pinned
  expect broken_pins(before, day).is_empty() and not day.schedule.is_down_for_second_warm_up("Cat")
  day.enter([:listing(game("Joy", "Dee", "12"))])
  expect day.schedule.second_warm_ups.is_empty()
}

test "the opponent keeps a second warm-up that she was to share with the newcomer" {
  var day = delayed("14-15")
  day.decline_second_warm_up("Cat")
  day.enter(any_time(["Joy"]))
  before = copy day
  expect second_session(before, "Dee").has("Joy")
  day.replace_player("Cat", "Joy")
  expect second_session(day, "Dee").slot == second_session(before, "Dee").slot
    and not second_session(day, "Dee").has("Joy")
  expect day.schedule.is_placed("Joy")
}

test "a second warm-up that has begun stays, and is owed again after rain" {
  var day = delayed("14-17")
  session = second_session(day, "Dee")
  day.schedule.advance(session.slot.span.from + 15)
  day.replace_player("Cat", "Joy")
  expect second_session(day, "Dee") == session
  day.close_courts(["Near"], session.slot.span.until)
  expect second_session(day, "Dee").slot.span.from >= session.slot.span.until
}

test "the newcomer's first warm-up comes before her opponent's second, who is still down for it" {
  var day = delayed("15-15:30")
  day.decline_second_warm_up("Cat")
  day.replace_player("Cat", "Joy")
  expect sheet(day).last() == "Joy: Near, 15:00–15:30"
  expect without_second_warm_up(day.schedule).map(it => it.name) == ["Dee"]
}
