// What earns credit, on days that are entered and read back through the page.
import test_tabs
import ./club { booking, carried, paste, seats, start_on }

with test_tabs

test "half an hour's practice keeps its credit when the player is then given a match" {
  tab = start_on(["Center, match, 9-9:30"])
  paste(tab, ["Coe", "Jay"])
  expect carried(tab, ["Coe", "Jay"]) == [3, 3]
  tab.type("Time now", "It’s 09:30")
  paste(tab, ["15:00 Center: Coe v Day"])
  expect carried(tab, ["Coe", "Jay"]) == [3, 3]
  tab.reload()
  expect carried(tab, ["Coe", "Jay"]) == [3, 3]
}

test "a wish that can't be met is accepted, and earns nothing" {
  tab = start_on(["Near, practice, 8-18"])
  paste(tab, ["Coe: 22-23, with Day", "Jay"])
  expect booking(tab, "Coe") == "Cat Coe and Joy Jay, Near, 08:00–09:00"
  expect carried(tab, ["Coe"]) == [0]
  paste(tab, ["11:00 Near: Elm v Fox", "Elm: 15-16"])
  expect seats(tab).has("Elm 11:00") and carried(tab, ["Elm"]) == [0]
}

test "hours that are merely taken still earn" {
  tab = start_on(["Near, practice, 8-18"])
  paste(tab, ["Coe: 8-9", "Elm: 8-9", "Gow: 8-9", "Jay: 8-9"])
  expect carried(tab, ["Coe", "Elm", "Gow", "Jay"]).sorted() == [0, 0, 2, 2]
}
