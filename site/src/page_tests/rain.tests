// Closing wet courts, and what that does to the sessions and the matches.
import test_tabs { css, open_tab }
import ../rules/requests/requests { Wish }
import ../rules/testing/fixtures { day_with, game, hit, two_pairs }
import ./club {
  account, booking, carried, forecast, late_courts, matches, open_on, paste, pin, rain, seats,
  start_on,
}

with test_tabs

test "two showers leave the finished session, and credit the lost one once" {
  tab = open_on(two_pairs())
  expect forecast(tab, "Near", "08:30", "13:00")
    == ["1 session is lost, with a new slot for 2 of 2 players."]
  tab.click("Close and replan")
  expect seats(tab).sorted() == ["Cat +3", "Dee +5", "Eve +3", "Gil +5"]  // Center was free.

  rain(tab, "Every court", "08:30", "13:00")
  tab.click("Replan")
  expect seats(tab) == ["Cat +3", "Eve +3"]
  expect tab.texts(css(".waiting b")) == ["+5", "+5"]
  expect tab.has_text(css(".waiting"), "Rained off, and no dry slot was left.")

  tab.click("Reopen Far")
  expect seats(tab).sorted() == ["Cat +3", "Dee +7", "Eve +3", "Gil +7"]
}

test "rain that ends before it starts isn't accepted" {
  tab = open_on(two_pairs())
  _ = forecast(tab, "Near", "11:00", "10:00")
  expect tab.is_disabled("Close and replan")
  tab.click("Cancel")
  expect tab.is_disabled("Undo")
}

test "once the clock passes a session, it can't be moved, and Replan leaves it" {
  tab = open_on(two_pairs())
  tab.click("Cat and Eve, Near, 07:00–08:00")
  expect tab.is_visible("Move or swap")
  tab.type("Time now", "It’s 07:30")
  expect not tab.is_visible("Move or swap")
  tab.click("Replan")
  expect tab.is_visible("Cat and Eve, Near, 07:00–08:00")
}

test "a warm-up that's rained off takes a dry practice slot, and she's told beforehand" {
  var day = day_with([hit("Cat", "Eve", "Near", "9-9:30"), hit("Gil", "Joy", "Center", "9-10")])
  for it in [game("Cat", "Dee", "11"), game("Eve", "Fay", "12:30")] {
    day.schedule.list_matches([it])
  }

  for name in ["Dee", "Fay"] { day.wishes[name] = Wish { is_resting: true } }
  tab = open_on(day)
  _ = forecast(tab, "Near", "09:00", "13:00")
  tab.click(css("dialog label", text: "Far"))
  expect tab.has_text(css(".forecast"), "That changes the plans of 2 others.")
  tab.click("Close and replan")
  expect seats(tab).sorted() == ["Cat 11:00 +5", "Eve 12:30 +5", "Gil +3", "Joy +3"]
  tab.type("Open a player’s account", "Cat")
  tab.press("enter")
  expect tab.texts(css(".washout")) == ["Near, 09:00–09:30"]
}

test "a closure is drawn over its own hours, and leaves a later pin on that court" {
  tab = open_on(two_pairs())
  for button in ["Dee and Gil, Near, 09:00–10:00", "Pin"] { tab.click(button) }
  rain(tab, "Near", "08:00", "09:00")
  expect tab.is_visible("Dee and Gil, Near, 09:00–10:00, pinned")
  (wet, eight) = (tab.bounding_box(css(".wet")), tab.bounding_box(css(".hours div", text: "08:00")))
  expect (wet.y - eight.y).abs() < 1.0 and (wet.height - eight.height).abs() < 1.0
}

test "rain puts matches back as forecast, and reopening brings none forward" {
  tab = start_on(late_courts)
  paste(tab, [
    "11:00 Center: Coe v Day",
    "12:30 Center: Elm v Fox",
    "17:00 Center: Gow v Hay",
    "12:00 Near: Ash v Bly",
  ])
  expect forecast(tab, "Center", "10:00", "13:00") == [
    "Center: Coe v Day is put back to 13:00.",
    "Center: Elm v Fox is put back to 14:30.",
    "No session is lost.",
  ]
  tab.click("Close and replan")
  delayed: List<Text> = ["13:00 Coe v Day", "14:30 Elm v Fox", "17:00 Gow v Hay", "12:00 Ash v Bly"]
  expect matches(tab) == delayed
  tab.click("Paste")
  tab.type("Matches and wishes", "12:00 Center: Coe v Day")
  expect tab.texts(css(".readings li")) == ["Line 1: That court is closed for rain then."]
  for button in ["Close", "Reopen Center"] { tab.click(button) }
  expect matches(tab) == delayed
}

test "a match under way is suspended, and gets the rest of its time" {
  tab = start_on(late_courts)
  paste(tab, ["11:00 Center: Coe v Day", "followed by Elm v Fox"])
  expect forecast(tab, "Center", "11:30", "14:00")[..2]
    == ["Center: Coe v Day is suspended until 14:00.", "Center: Elm v Fox is put back to 15:00."]
  tab.click("Close and replan")
  expect matches(tab)
    == ["11:00 Coe v Day Suspended until 14:00", "15:00 Elm v Fox Follows Coe v Day"]
  tab.reload()
  rain(tab, "Center", "13:00", "15:00")
  expect matches(tab)
    == ["11:00 Coe v Day Suspended until 15:00", "16:00 Elm v Fox Follows Coe v Day"]
  tab.type("Time now", "It’s 15:00")
  expect matches(tab)[0] == "11:00 Coe v Day Suspended, and resumed at 15:00"
  for name in ["Coe", "Day", "Elm", "Fox"] {
    expect account(tab, name, ".second").size == if name is "Coe" | "Day" { 0 } else { 1 }
  }
}

test "a pin that a delayed match displaces is lost to rain" {
  tab = start_on(["Near, practice, 8-18"])
  paste(tab, [
    "11:00 Near: Coe v Day",
    "Coe: rest",
    "Day: rest",
    "Elm: 13-14, with Jay",
    "Jay: 13-14, with Elm",
    "Gow: 16-17, with Ince",
    "Ince: 16-17, with Gow",
  ])
  for name in ["Elm", "Gow"] { pin(tab, name) }
  expect forecast(tab, "Near", "10:30", "12:00")[1]
    == "1 session is lost, with a new slot for 2 of 2 players."
  tab.click("Close and replan")
  expect matches(tab) == ["12:00 Coe v Day"]
  expect tab.has_text(css("body"), " is gone. There's a match on that court then.")
  expect booking(tab, "Elm") == "Eve Elm and Joy Jay, Near, 17:00–18:00"
  for name in ["Elm", "Jay"] {
    expect account(tab, name, ".ledger li").count(it => it == "Session lost to rain +5") == 1
  }

  expect booking(tab, "Gow") == "Gil Gow and Ivy Ince, Near, 16:00–17:00, pinned"
  expect carried(tab, ["Gow", "Ince"]) == [0, 0]
}

test "the page says when rain takes a match off" {
  tab = start_on(late_courts)
  paste(tab, ["21:00 Center: Coe v Day", "followed by Elm v Fox"])
  rain(tab, "Center", "20:30", "22:30")
  expect tab.has_text(
    css("body"),
    "Center: Elm v Fox is taken off, since it couldn't start before midnight.",
  )
  expect matches(tab) == ["22:30 Coe v Day"]
}

test "three hours of rain on the invented Tuesday puts all eight matches back" {
  tab = open_tab("/")
  rain(tab, "Every court", "10:00", "13:00")
  each_court: List<Text> = ["13:00", "14:30", "16:00", "17:30"]
  expect matches(tab).map(it => "{it.first_bytes(5)}") == each_court + each_court
}
