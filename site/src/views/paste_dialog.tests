import test_tabs { BrowserTab, css }
import ../page_tests/club {
  booking, matches, open_on, paste, rain, replace_player, seats, start_on, usual_courts,
}
import ../rules/testing/fixtures { day_with, hit, pinned, small_day }

with test_tabs

test "good lines are planned, and a bad one stays to be corrected" {
  tab = open_on(small_day())
  tab.click("Paste matches and wishes")
  tab.type("Matches and wishes", "12 center ada v bea\n\nIvvy: morning")
  expect tab.texts(css(".readings li"))
    == ["Line 3: No player is called “Ivvy”.", "12:00 Center: Ada v Bea"]
  tab.click("Enter 1 line")
  expect tab.value("Matches and wishes") == "Ivvy: morning"

  tab.type("Matches and wishes", "Ivy: morning")
  tab.click("Enter 1 line")
  expect seats(tab).sorted() == ["Ada 12:00", "Bea L 12:00 +1", "Ivy L"]
}

test "what was typed survives closing the dialog" {
  tab = open_on(small_day())
  tab.click("Paste")
  tab.type("Matches and wishes", "Ada: 9-11")
  tab.press("escape")
  tab.click("Paste")
  expect tab.value("Matches and wishes") == "Ada: 9-11"
}

test "she's told when a pasted rest day undoes a pin" {
  tab = open_on(day_with([pinned(hit("Cat", "Eve", "Near", "11-12"))]))
  tab.click("Paste")
  tab.type("Matches and wishes", "Cat: rest")
  tab.click("Enter 1 line")
  expect tab.is_visible("The pin for Cat and Eve is gone. Cat hasn't asked for a court.")
}

fn with_typos_left(first_line: Str = "", follower: Str = "followed by") -> BrowserTab {
  tab = start_on(usual_courts)
  tab.click("Paste")
  tab.type("Matches and wishes", "{first_line}\n14:00 Near: Coe v Day\n{follower} Elm v Foxx")
  tab.click("Enter 1 line")
  tab
}

fn correct_typos(tab: BrowserTab) {
  corrected = tab.value("Matches and wishes").replace("Blyy", "Bly").replace("Foxx", "Fox")
  tab.type("Matches and wishes", corrected)
}

test "a corrected follower follows the match that it was written under" {
  tab = with_typos_left(first_line: "11:00 Center: Ash v Blyy")
  expect tab.value("Matches and wishes")
    == "11:00 Center: Ash v Blyy\nfollowed by Elm v Foxx (after Cat Coe v Dee Day)"
  correct_typos(tab)
  tab.click("Enter 2 lines")
  expect matches(tab) == ["11:00 Ash v Bly", "14:00 Coe v Day", "15:30 Elm v Fox Follows Coe v Day"]
  expect tab.count(css("[aria-label=Near] .match button")) == 2
}

test "it does so with no match above it in the box, and wherever that match has gone" {
  tab = with_typos_left()
  correct_typos(tab)
  expect tab.texts(css(".readings li"))
    == ["15:30 Near: Eve Elm v Fay Fox, after Cat Coe v Dee Day"]
  tab.click("Close")
  tab.click(css(".match button"))
  tab.type("Not before", "12:00")
  for button in ["Move the match", "Paste", "Enter 1 line"] { tab.click(button) }
  expect matches(tab) == ["12:00 Coe v Day", "13:30 Elm v Fox Follows Coe v Day"]
}

test "it's refused if that match is no longer listed" {
  tab = with_typos_left(first_line: "11:00 Center: Ash v Blyy")
  tab.click("Close")
  tab.click(css(".match button"))
  for button in ["Take it off", "Paste"] { tab.click(button) }
  correct_typos(tab)
  expect tab.texts(css(".readings li")) == [
    "Line 2: This follows Cat Coe v Dee Day, which is no longer listed.",
    "11:00 Center: Ada Ash v Bea Bly",
  ]
}

test "it follows that match once rain has put it back" {
  tab = with_typos_left(follower: "not before 16:00:")
  tab.click("Close")
  rain(tab, "Near", "13:00", "15:00")
  tab.click("Paste")
  correct_typos(tab)
  tab.click("Enter 1 line")
  expect matches(tab) == ["15:00 Coe v Day", "16:30 Elm v Fox Follows Coe v Day, not before 16:00"]
  expect tab.count(css("[aria-label=Near] .match button")) == 2
}

test "after a replacement, it's refused until it names the newcomer" {
  tab = with_typos_left()
  tab.click("Close")
  replace_player(tab, "Coe", "Jay")
  tab.click("Paste")
  correct_typos(tab)
  expect tab.texts(css(".readings li"))
    == ["Line 1: This follows Cat Coe v Dee Day, which is no longer listed."]
  tab.type("Matches and wishes", tab.value("Matches and wishes").replace("Cat Coe", "Jay"))
  expect tab.texts(css(".readings li"))
    == ["15:30 Near: Eve Elm v Fay Fox, after Joy Jay v Dee Day"]
}

test "a match whose player is on court is marked and left in the box, and the rest is entered" {
  tab = start_on(usual_courts)
  paste(tab, ["12:00 Center: Coe v Day", "Coe: 10-11, with Jay", "Jay: 10-11, with Coe"])
  tab.type("Time now", "It’s 10:30")
  tab.click("Paste")
  tab.type("Matches and wishes", "10:45 Center: Coe v Day\nElm: 14-15")
  expect tab.texts(css(".readings li")) == [
    "Line 1: Cat Coe and Joy Jay are hitting on Near until 11:00, so that has to wait until then.",
    "Eve Elm: 14:00–15:00",
  ]
  tab.click("Enter 1 line")
  expect tab.value("Matches and wishes") == "10:45 Center: Coe v Day"
  tab.click("Close")
  expect booking(tab, "Elm") == "Eve Elm, Near, 14:00–15:00" and matches(tab) == ["12:00 Coe v Day"]
}
