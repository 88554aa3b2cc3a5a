import test_tabs { BrowserTab, css }
import ../page_tests/club { carried, open_on, paste, seats, start_on }
import ../rules/testing/fixtures { at, day_with, game, hit, pinned, small_day }

with test_tabs

test "a match is listed from the draw, and taken off from the sheet" {
  tab = open_on(small_day())
  for button in ["Draw and results", "Cat v Dee"] { tab.click(button) }
  tab.type("Not before", "lunch")
  tab.click("List the match")
  expect tab.is_visible("Write the time like 11:00.")
  tab.type("Not before", "1")
  for button in ["List the match", "Day sheet"] { tab.click(button) }
  expect seats(tab).sorted() == ["Cat 13:00 +1", "Dee 13:00 +1"]
  tab.click(css(".match button"))
  tab.click("Take it off")
  expect seats(tab).is_empty()
}

fn semifinalists(tab: BrowserTab) -> List<Text> {
  tab.texts(css("[aria-label=Semifinals] .line")).filter(line => line != "")
}

test "a result moves the winner along the draw, and can be taken back" {
  tab = open_on(small_day())
  for button in ["Draw and results", "Ada v Bea", "Bea won"] { tab.click(button) }
  expect semifinalists(tab) == ["Bea L"] and tab.texts(css(".lost")) == ["Ada"]
  for button in ["Ada v Bea", "Take back the result", "Close"] { tab.click(button) }
  expect semifinalists(tab).is_empty()
}

test "a result parts a pinned pair who could now meet" {
  tab = open_on(day_with([pinned(hit("Eve", "Gil", "Near", "9-10"))]))
  for button in ["Draw and results", "Eve v Fay", "Eve won", "Day sheet"] { tab.click(button) }
  expect tab.count(css(".session")) == 2 and tab.count(css(".pinned")) == 0
  expect tab.is_visible(
    "The pin for Eve and Gil is gone. Eve and Gil could meet in their next match."
  )
}

test "a match's time shows in the draw, and its winner comes first on the sheet" {
  var day = small_day()
  day.players[3].seed = 2
  day.enter([:listing(game("Cat", "Dee", "12:30"))])
  tab = open_on(day)
  tab.click("Draw and results")
  expect tab.texts(css(".tie", showing: "Cat")) == ["Cat Dee [2] 12:30"]
  for button in ["Cat v Dee", "Dee won", "Day sheet"] { tab.click(button) }
  expect tab.is_visible("Dee beat Cat") and tab.count(css(".finished")) == 2
}

test "a match can be brought forward to the end of a session under way, and no further" {
  var day = day_with([hit("Cat", "Joy", "Near", "10-11"), hit("Dee", "Eve", "Near", "9-10")])
  day.schedule.list_matches([game("Cat", "Dee", "12")])
  tab = open_on(day)
  tab.type("Time now", "It’s 10:30")
  for button in ["Draw and results", "Cat v Dee"] { tab.click(button) }
  tab.type("Not before", "10:45")
  tab.click("Move the match")
  expect tab.is_visible(
    "Cat and Joy are hitting on Near until 11:00, so that has to wait until then."
  )
  tab.type("Not before", "11:15")
  for button in ["Move the match", "Day sheet"] { tab.click(button) }
  expect seats(tab) == ["Dee 11:15", "Eve", "Cat 11:15", "Joy"]
  expect tab.is_visible("Cat and Joy, Near, 10:00–11:00")
}

test "the advice for a walkover fits the buttons, whoever has been on court" {
  var day = day_with([hit(each("Cat", "Dee", "Joy"), "Eve", "Near", "8-9")])
  day.schedule.list_matches([game("Cat", "Dee", "16")])
  day.schedule.advance(each(0, at("8"), at("8:30"), at("9")))
  tab = open_on(day)
  tab.click(css(".match button"))
  expect tab.is_visible(
    "A result sets the clock to 16:00. For a walkover, take the match off first."
  )
  for button in ["Take it off", "Draw and results", "Cat v Dee"] { tab.click(button) }
  expect not tab.has_text(css("dialog"), "sets the clock")
}

test "a walkover after the warm-ups leaves the clock, the sessions and their credit" {
  tab = start_on(["Near, practice, 8-18"])
  paste(tab, ["15:00 Near: Coe v Day", "Coe: 9-10", "Day: 9-10"])
  expect seats(tab).sorted() == ["Coe 15:00 +1", "Day 15:00 +1"]
  tab.type("Time now", "It’s 10:00")
  tab.click(css(".match button"))
  for button in ["Take it off", "Draw and results", "Cat Coe v Dee Day", "Coe won"] {
    tab.click(button)
  }

  expect semifinalists(tab) == ["Cat Coe"]
  tab.click("Day sheet")
  expect tab.value("Time now") == "{at("10")}"
  expect seats(tab).sorted() == ["Coe +1", "Day +1"] and carried(tab, ["Coe", "Day"]) == [1, 1]
}
