// The order of play, as it's entered and read back through the page.
import test_tabs { BrowserTab, css, open_tab }
import ./club { account, booking, carried, forecast, matches, paste, pin, rain, start_on }

with test_tabs

fn start() -> BrowserTab { start_on(["Center, match, 9-10", "Near, practice, 8-20"]) }

test "followers move with the match ahead, and keep their times when it's taken off" {
  tab = start()
  paste(tab, [
    "11:00 Center: Coe v Day",
    "followed by Elm v Fox",
    "not before 15:00: Gow v Hay",
    "followed by Ash v Bly",
  ])
  first_times: List<Text> = [
    "11:00 Coe v Day",
    "12:30 Elm v Fox Follows Coe v Day",
    "15:00 Gow v Hay Follows Elm v Fox, not before 15:00",
    "16:30 Ash v Bly Follows Gow v Hay",
  ]
  expect matches(tab) == first_times and tab.count(css("[aria-label=Center] .match button")) == 4
  tab.reload()
  paste(tab, ["13:00 Center: Coe v Day"])
  expect matches(tab).map(it => it.first_bytes(9))
    == ["13:00 Coe", "14:30 Elm", "16:00 Gow", "17:30 Ash"]
  paste(tab, ["11:00 Center: Coe v Day"])
  expect matches(tab) == first_times
  tab.click(css(".match button", showing: "11:00"))
  tab.click("Take it off")
  expect matches(tab) == ["12:30 Elm v Fox"] + first_times[2..]
}

test "the preview refuses a follower with no match above, and one at midnight" {
  tab = start()
  tab.click("Paste")
  tab.type(
    "Matches and wishes",
    "followed by Elm v Fox\n22:30 Center: Coe v Day\nfollowed by Gow v Hay",
  )
  expect tab.texts(css(".readings li")) == [
    "Line 1: There's no match above for this to follow.",
    "Line 3: Gil Gow v Hal Hay would start at midnight or later.",
    "22:30 Center: Cat Coe v Dee Day",
  ]
  for button in ["Enter 1 line", "Close"] { tab.click(button) }
  expect matches(tab) == ["22:30 Coe v Day"]
}

test "a move that a follower can't make is refused, with the reason" {
  tab = start()
  paste(tab, ["11:00 Center: Coe v Day", "followed by Elm v Fox"])
  tab.click("Paste")
  tab.type("Matches and wishes", "22:30 Center: Coe v Day\n12:00 Near: Ash v Bly")
  expect tab.texts(css(".readings li")) == [
    "Line 1: Eve Elm v Fay Fox would start at midnight or later.",
    "12:00 Near: Ada Ash v Bea Bly",
  ]
  for button in ["Enter 1 line", "Close"] { tab.click(button) }
  expect matches(tab) == ["11:00 Coe v Day", "12:30 Elm v Fox Follows Coe v Day", "12:00 Ash v Bly"]
}

test "a match's form makes it a follower, and an ordinary match again" {
  tab = start()
  paste(tab, ["11:00 Near: Coe v Day", "17:00 Center: Elm v Fox"])
  tab.click(css(".match button", showing: "17:00"))
  tab.type("Follows", "Coe v Day, Near, 11:00")
  expect tab.is_visible("That’s 12:30, on Near.")
  tab.type("Not before", "soon")
  tab.click("Move the match")
  expect tab.is_visible("Write the time like 11:00.")
  tab.type("Not before", "2pm")
  tab.click("Move the match")
  expect matches(tab) == ["11:00 Coe v Day", "14:00 Elm v Fox Follows Coe v Day, not before 14:00"]

  // The match ahead isn't offered its own follower.
  tab.click(css(".match button", showing: "11:00"))
  expect not tab.has_text(css("dialog"), "Follows")
  tab.click("Close")

  tab.click(css(".match button", showing: "14:00"))
  expect tab.value("Follows") == "Coe v Day" and tab.value("Not before") == "14:00"
  tab.type("Follows", "No other match")
  tab.click("Move the match")
  expect matches(tab) == ["11:00 Coe v Day", "14:00 Elm v Fox"]
}

test "rain puts matches back as forecast, and reopening brings none forward" {
  tab = start()
  paste(tab, [
    "11:00 Center: Coe v Day",
    "12:30 Center: Elm v Fox",
    "17:00 Center: Gow v Hay",
    "12:00 Near: Ash v Bly",
  ])
  expect forecast(tab, "Center", "10:00", "13:00") == [
    "Center: Coe v Day is put back to 13:00.",
    "Center: Elm v Fox is put back to 14:30.",
    "No session is lost.",
  ]
  tab.click("Close and replan")
  delayed: List<Text> = ["13:00 Coe v Day", "14:30 Elm v Fox", "17:00 Gow v Hay", "12:00 Ash v Bly"]
  expect matches(tab) == delayed
  tab.click("Paste")
  tab.type("Matches and wishes", "12:00 Center: Coe v Day")
  expect tab.texts(css(".readings li")) == ["Line 1: That court is closed for rain then."]
  for button in ["Close", "Reopen Center"] { tab.click(button) }
  expect matches(tab) == delayed
}

test "a match under way is suspended, and gets the rest of its time" {
  tab = start()
  paste(tab, ["11:00 Center: Coe v Day", "followed by Elm v Fox"])
  expect forecast(tab, "Center", "11:30", "14:00")[..2]
    == ["Center: Coe v Day is suspended until 14:00.", "Center: Elm v Fox is put back to 15:00."]
  tab.click("Close and replan")
  expect matches(tab)
    == ["11:00 Coe v Day Suspended until 14:00", "15:00 Elm v Fox Follows Coe v Day"]
  tab.reload()
  rain(tab, "Center", "13:00", "15:00")
  expect matches(tab)
    == ["11:00 Coe v Day Suspended until 15:00", "16:00 Elm v Fox Follows Coe v Day"]
  tab.type("Time now", "It’s 15:00")
  expect matches(tab)[0] == "11:00 Coe v Day Suspended, and resumed at 15:00"
  for name in ["Coe", "Day", "Elm", "Fox"] {
    expect account(tab, name, ".second").size == if name is "Coe" | "Day" { 0 } else { 1 }
  }
}

test "a pin that a delayed match displaces is lost to rain" {
  tab = start_on(["Near, practice, 8-18"])
  paste(tab, [
    "11:00 Near: Coe v Day",
    "Coe: rest",
    "Day: rest",
    "Elm: 13-14, with Jay",
    "Jay: 13-14, with Elm",
    "Gow: 16-17, with Ince",
    "Ince: 16-17, with Gow",
  ])
  for name in ["Elm", "Gow"] { pin(tab, name) }
  expect forecast(tab, "Near", "10:30", "12:00")[1]
    == "1 session is lost, with a new slot for 2 of 2 players."
  tab.click("Close and replan")
  expect matches(tab) == ["12:00 Coe v Day"]
  expect tab.has_text(css("body"), " is gone. There's a match on that court then.")
  expect booking(tab, "Elm") == "Eve Elm and Joy Jay, Near, 17:00–18:00"
  for name in ["Elm", "Jay"] {
    expect account(tab, name, ".ledger li").count(it => it == "Session lost to rain +5") == 1
  }

  expect booking(tab, "Gow") == "Gil Gow and Ivy Ince, Near, 16:00–17:00, pinned"
  expect carried(tab, ["Gow", "Ince"]) == [0, 0]
}

test "the page says when rain takes a match off" {
  tab = start()
  paste(tab, ["21:00 Center: Coe v Day", "followed by Elm v Fox"])
  rain(tab, "Center", "20:30", "22:30")
  expect tab.has_text(
    css("body"),
    "Center: Elm v Fox is taken off, since it couldn't start before midnight.",
  )
  expect matches(tab) == ["22:30 Coe v Day"]
}

test "three hours of rain on the invented Tuesday puts all eight matches back" {
  tab = open_tab("/")
  rain(tab, "Every court", "10:00", "13:00")
  each_court: List<Text> = ["13:00", "14:30", "16:00", "17:30"]
  expect matches(tab).map(it => "{it.first_bytes(5)}") == each_court + each_court
}
