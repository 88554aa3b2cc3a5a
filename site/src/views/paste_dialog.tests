import test_tabs { css }
import ../club { open_on, seats }
import ../rules/fixtures { day_with, hit, pinned, small_day }

with test_tabs

test "good lines are planned, and a bad one stays to be corrected" {
  tab = open_on(small_day())
  tab.click("Paste matches and wishes")
  tab.type("Matches and wishes", "12 center ada v bea\n\nIvvy: morning")
  expect tab.texts(css(".readings li"))
    == ["Line 3: No player is called “Ivvy”.", "12:00 Center: Ada v Bea"]
  tab.click("Enter 1 line")
  expect tab.value("Matches and wishes") == "Ivvy: morning"

  tab.type("Matches and wishes", "Ivy: morning")
  tab.click("Enter 1 line")
  expect seats(tab).sorted() == ["Ada 12:00", "Bea L 12:00 +1", "Ivy L"]
}

test "what was typed survives closing the dialog" {
  tab = open_on(small_day())
  tab.click("Paste")
  tab.type("Matches and wishes", "Ada: 9-11")
  tab.press("escape")
  tab.click("Paste")
  expect tab.value("Matches and wishes") == "Ada: 9-11"
}

test "she's told when a pasted rest day undoes a pin" {
  tab = open_on(day_with([pinned(hit("Cat", "Eve", "Near", "11-12"))]))
  tab.click("Paste")
  tab.type("Matches and wishes", "Cat: rest")
  tab.click("Enter 1 line")
  expect tab.is_visible("The pin for Cat and Eve is gone. Cat hasn't asked for a court.")
}
