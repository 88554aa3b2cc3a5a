import test_tabs { css }
import ../club { forecast, open_on, rain, seats }
import ../rules/fixtures { day_with, game, hit, two_pairs }
import ../rules/requests { Wish }

with test_tabs

test "two showers leave the finished session, and credit the lost one once" {
  tab = open_on(two_pairs())
  expect forecast(tab, "Near", "08:30", "13:00")
    == ["1 session is lost, with a new slot for 2 of 2 players."]
  tab.click("Close and replan")
  expect seats(tab).sorted() == ["Cat +3", "Dee +5", "Eve +3", "Gil +5"]  // Center was free.

  rain(tab, "Every court", "08:30", "13:00")
  tab.click("Replan")
  expect seats(tab) == ["Cat +3", "Eve +3"]
  expect tab.texts(css(".waiting b")) == ["+5", "+5"]
  expect tab.has_text(css(".waiting"), "Rained off, and no dry slot was left.")

  tab.click("Reopen Far")
  expect seats(tab).sorted() == ["Cat +3", "Dee +7", "Eve +3", "Gil +7"]
}

test "rain that ends before it starts isn't accepted" {
  tab = open_on(two_pairs())
  _ = forecast(tab, "Near", "11:00", "10:00")
  expect tab.is_disabled("Close and replan")
  tab.click("Cancel")
  expect tab.is_disabled("Undo")
}

test "once the clock passes a session, it can't be moved, and Replan leaves it" {
  tab = open_on(two_pairs())
  tab.click("Cat and Eve, Near, 07:00–08:00")
  expect tab.is_visible("Move or swap")
  tab.type("Time now", "It’s 07:30")
  expect not tab.is_visible("Move or swap")
  tab.click("Replan")
  expect tab.is_visible("Cat and Eve, Near, 07:00–08:00")
}

test "a warm-up that's rained off takes a dry practice slot, and she's told beforehand" {
  var day = day_with([hit("Cat", "Eve", "Near", "9-9:30"), hit("Gil", "Joy", "Center", "9-10")])
  for it in [game("Cat", "Dee", "11"), game("Eve", "Fay", "12:30")] {
    day.schedule.list_matches([it])
  }

  for name in ["Dee", "Fay"] { day.wishes[name] = Wish { is_resting: true } }
  tab = open_on(day)
  _ = forecast(tab, "Near", "09:00", "13:00")
  tab.click(css("dialog label", text: "Far"))
  expect tab.has_text(css(".forecast"), "That changes the plans of 2 others.")
  tab.click("Close and replan")
  expect seats(tab).sorted() == ["Cat 11:00 +5", "Eve 12:30 +5", "Gil +3", "Joy +3"]
  tab.type("Open a player’s account", "Cat")
  tab.press("enter")
  expect tab.texts(css(".washout")) == ["Near, 09:00–09:30"]
}

test "a closure is drawn over its own hours, and leaves a later pin on that court" {
  tab = open_on(two_pairs())
  for button in ["Dee and Gil, Near, 09:00–10:00", "Pin"] { tab.click(button) }
  rain(tab, "Near", "08:00", "09:00")
  expect tab.is_visible("Dee and Gil, Near, 09:00–10:00, pinned")
  (wet, eight) = (tab.bounding_box(css(".wet")), tab.bounding_box(css(".hours div", text: "08:00")))
  expect (wet.y - eight.y).abs() < 1.0 and (wet.height - eight.height).abs() < 1.0
}
