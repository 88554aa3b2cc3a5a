// What earns credit and what it buys, on days that are entered and read back through the page.
import test_tabs
import ../rules/requests/requests { Wish }
import ../rules/testing/fixtures { at, court, day_on }
import ./club {
  account, booking, carried, change_courts, close_monday, open_on, paste, seats, start_on,
}

with test_tabs

test "half an hour's practice keeps its credit when the player is then given a match" {
  tab = start_on(["Center, match, 9-9:30"])
  paste(tab, ["Coe", "Jay"])
  expect carried(tab, ["Coe", "Jay"]) == [3, 3]
  tab.type("Time now", "It’s 09:30")
  paste(tab, ["15:00 Center: Coe v Day"])
  expect carried(tab, ["Coe", "Jay"]) == [3, 3]
  tab.reload()
  expect carried(tab, ["Coe", "Jay"]) == [3, 3]
}

test "a wish that can't be met is accepted, and earns nothing" {
  tab = start_on(["Near, practice, 8-18"])
  paste(tab, ["Coe: 22-23, with Day", "Jay"])
  expect booking(tab, "Coe") == "Cat Coe and Joy Jay, Near, 08:00–09:00"
  expect carried(tab, ["Coe"]) == [0]
  expect account(tab, "Coe", "dd .note")[..3] == [
    "Day could be the next opponent, so they can't hit together.",
    "Those hours earn nothing, since no court is open in them for a whole hour’s slot.",
    "Asking for Day earns nothing, since the morning’s draw ruled it out.",
  ]

  paste(tab, ["11:00 Near: Elm v Fox", "Elm: 15-16"])
  expect seats(tab).has("Elm 11:00") and carried(tab, ["Elm"]) == [0]
  expect account(tab, "Elm", "dd .note")[0]
    == "Those hours earn nothing, since no court is open in them for a slot in time for the match."
}

test "hours that are merely taken still earn" {
  tab = start_on(["Near, practice, 8-18"])
  paste(tab, ["Coe: 8-9", "Elm: 8-9", "Gow: 8-9", "Jay: 8-9"])
  expect carried(tab, ["Coe", "Elm", "Gow", "Jay"]).sorted() == [0, 0, 2, 2]
}

test "opening a court for those hours earns nothing once the session has begun" {
  tab = start_on(["Near, practice, 8-18"])
  paste(tab, ["Coe: 22-23", "Jay"])
  tab.type("Time now", "It’s 08:30")
  change_courts(tab, ["Near, practice, 8-23"])
  expect carried(tab, ["Coe"]) == [0]
}

test "naming the picker doesn't win the place that someone else saved for" {
  tab = start_on(["Center, match, 9-10", "Near, practice, 7-8"])
  paste(tab, ["Coe: 7-8, with Elm", "Elm: 7-8, with Coe", "Jay: match court", "Ince: match court"])
  close_monday(tab)
  expect carried(tab, ["Coe", "Elm"]) == [3, 3]
  paste(tab, ["Coe: match court", "Elm: match court", "Jay: with Coe", "Gow: with Elm"])
  expect booking(tab, "Coe") == "Cat Coe and Eve Elm, Center, 09:00–10:00"
  expect booking(tab, "Jay") == "Gil Gow and Joy Jay, Near, 07:00–08:00"
  expect carried(tab, ["Coe", "Elm", "Jay", "Gow"]) == [0, 0, 4, 4]
}

// The clock's list begins when the first court opens, so it's set here before the page opens.
test "a left-hander who is added on the day joins the player who asked for one" {
  var day = day_on([court("Near", :nearby, "14-15")])
  day.enter([:wish("Joy", Wish { wants_left_hander: true })])
  day.schedule.advance(at("10"))
  tab = open_on(day)
  for button in ["Tournament", "Add a player…"] { tab.click(button) }
  tab.type("Name", "Kim Kay, L, 1")
  tab.click("Add")
  expect booking(tab, "Joy") == "Joy, Near, 14:00–15:00" and carried(tab, ["Joy"]) == [3]
  paste(tab, ["Kay"])
  expect booking(tab, "Joy") == "Joy and Kim Kay, Near, 14:00–15:00"
  expect carried(tab, ["Joy", "Kay"]) == [0, 0]
}
