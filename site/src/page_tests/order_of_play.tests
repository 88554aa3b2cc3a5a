// The order of play, as it's entered and read back through the page.
import test_tabs { css }
import ./club { late_courts, matches, paste, start_on }

with test_tabs

test "followers move with the match ahead, and keep their times when it's taken off" {
  tab = start_on(late_courts)
  paste(tab, [
    "11:00 Center: Coe v Day",
    "followed by Elm v Fox",
    "not before 15:00: Gow v Hay",
    "followed by Ash v Bly",
  ])
  first_times: List<Text> = [
    "11:00 Coe v Day",
    "12:30 Elm v Fox Follows Coe v Day",
    "15:00 Gow v Hay Follows Elm v Fox, not before 15:00",
    "16:30 Ash v Bly Follows Gow v Hay",
  ]
  expect matches(tab) == first_times and tab.count(css("[aria-label=Center] .match button")) == 4
  tab.reload()
  paste(tab, ["13:00 Center: Coe v Day"])
  expect matches(tab).map(it => it.first_bytes(9))
    == ["13:00 Coe", "14:30 Elm", "16:00 Gow", "17:30 Ash"]
  paste(tab, ["11:00 Center: Coe v Day"])
  expect matches(tab) == first_times
  tab.click(css(".match button", showing: "11:00"))
  tab.click("Take it off")
  expect matches(tab) == ["12:30 Elm v Fox"] + first_times[2..]
}

test "the preview refuses a follower with no match above, and one at midnight" {
  tab = start_on(late_courts)
  tab.click("Paste")
  tab.type(
    "Matches and wishes",
    "followed by Elm v Fox\n22:30 Center: Coe v Day\nfollowed by Gow v Hay",
  )
  expect tab.texts(css(".readings li")) == [
    "Line 1: There's no match above for this to follow.",
    "Line 3: Gil Gow v Hal Hay would start at midnight or later.",
    "22:30 Center: Cat Coe v Dee Day",
  ]
  for button in ["Enter 1 line", "Close"] { tab.click(button) }
  expect matches(tab) == ["22:30 Coe v Day"]
}

test "a move that a follower can't make is refused, with the reason" {
  tab = start_on(late_courts)
  paste(tab, ["11:00 Center: Coe v Day", "followed by Elm v Fox"])
  tab.click("Paste")
  tab.type("Matches and wishes", "22:30 Center: Coe v Day\n12:00 Near: Ash v Bly")
  expect tab.texts(css(".readings li")) == [
    "Line 1: Eve Elm v Fay Fox would start at midnight or later.",
    "12:00 Near: Ada Ash v Bea Bly",
  ]
  for button in ["Enter 1 line", "Close"] { tab.click(button) }
  expect matches(tab) == ["11:00 Coe v Day", "12:30 Elm v Fox Follows Coe v Day", "12:00 Ash v Bly"]
}

test "a match's form makes it a follower, and an ordinary match again" {
  tab = start_on(late_courts)
  paste(tab, ["11:00 Near: Coe v Day", "17:00 Center: Elm v Fox"])
  tab.click(css(".match button", showing: "17:00"))
  tab.type("Follows", "Coe v Day, Near, 11:00")
  expect tab.is_visible("That’s 12:30, on Near.")
  tab.type("Not before", "soon")
  tab.click("Move the match")
  expect tab.is_visible("Write the time like 11:00.")
  tab.type("Not before", "2pm")
  tab.click("Move the match")
  expect matches(tab) == ["11:00 Coe v Day", "14:00 Elm v Fox Follows Coe v Day, not before 14:00"]

  // The match ahead isn't offered its own follower.
  tab.click(css(".match button", showing: "11:00"))
  expect not tab.has_text(css("dialog"), "Follows")
  tab.click("Close")

  tab.click(css(".match button", showing: "14:00"))
  expect tab.value("Follows") == "Coe v Day" and tab.value("Not before") == "14:00"
  tab.type("Follows", "No other match")
  tab.click("Move the match")
  expect matches(tab) == ["11:00 Coe v Day", "14:00 Elm v Fox"]
}
