import test_tabs { css, open_tab }
import ../page_tests/club { open_on, paste, seats, start_with_draw, usual_courts }
import ../rules/testing/fixtures { two_pairs }

with test_tabs

test "a tournament of one's own is set up, joined late and planned" {
  tab = open_tab("/")
  for button in ["Tournament", "Start your own tournament…"] { tab.click(button) }
  tab.type("Name", "Village Cup")
  tab.type("The draw, from the top", "Ada Ash\nBea Bly, L\nCat Coe")
  tab.click("Start the week")
  expect tab.has_text(css("dialog .alert"), "The draw has 3 lines.")
  tab.type("The draw, from the top", "Ada Ash\nBea Bly, L")
  tab.click("Start the week")
  expect tab.texts(css("h1")) == ["Village Cup"] and tab.is_visible("Monday’s practice")

  for button in ["Tournament", "Add a player…"] { tab.click(button) }
  tab.type("Name", "Cat Coe, L")
  for button in ["Add", "Paste"] { tab.click(button) }
  expect not tab.is_visible("Paste an invented evening")
  tab.type("Matches and wishes", "Ash\nCoe")
  tab.click("Enter 2 lines")
  expect seats(tab).sorted() == ["Ash", "Coe L"]
}

test "restarting asks first, and can be undone" {
  tab = open_on(two_pairs())
  for button in ["Tournament", "Restart the invented one…", "Restart"] { tab.click(button) }
  expect tab.texts(css("h1")) == ["Port Ellery Open"]
  tab.click("Undo")
  expect tab.texts(css("h1")) == ["Club Cup"]
}

test "courts can be changed, but not from under a session that has begun" {
  tab = open_on(two_pairs())
  tab.type("Time now", "It’s 08:00")
  for button in ["Tournament", "Change the courts…"] { tab.click(button) }
  expect tab.value("Courts").lines()[1] == "Near, practice, 07:00–13:00"
  tab.type("Courts", "Near, distant, 7-8")
  tab.click("Save")
  expect tab.is_visible("That would change a session that has begun: Near, 07:00–08:00.")
  tab.type("Courts", "Near, practice, 7-8\nPark, distant, 14-15")
  tab.click("Save")
  expect seats(tab).sorted() == ["Cat +3", "Dee +2", "Eve +3", "Gil +2"]
}

test "a bye from a spreadsheet is a bye, so next opponents don't hit together" {
  tab = start_with_draw("Ada Ash\t1\nBye\t\nCat Coe\t\nDee Day\t2", usual_courts)
  paste(tab, ["Ash: with Coe", "Coe: with Ash"])
  expect tab.count(css(".session")) == 2 and seats(tab).sorted() == ["Ash +1", "Coe +1"]
  tab.click("Draw and results")
  expect tab.texts(css(".lost")) == ["Bye"] and not tab.is_visible("Ada Ash v Bye")
}

test "two byes from a spreadsheet aren't one player who is listed twice" {
  tab = start_with_draw("Ada Ash\nBYE\t\t\nBye,\nDee Day", usual_courts)
  expect tab.count(css("dialog .alert")) == 0
  tab.click("Draw and results")
  expect tab.count(css("button.tie")) == 1 and tab.is_visible("Ada Ash v Dee Day")
}
