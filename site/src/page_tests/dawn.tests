// Wishes for dawn, as they're entered and read back through the page.
import test_tabs { BrowserTab }
import ./club { account, booking, carried, paste, rain, start_on }

with test_tabs

fn start() -> BrowserTab { start_on(["Center, match, 9-10", "Near, practice, 7-18"]) }

test "two players who ask for dawn get it, and it earns as ever" {
  tab = start()
  paste(tab, ["Jay: 7-8, with Ince", each("Ince: 7-8, with Jay", "Ince: with Jay", "Ince")])
  expect booking(tab, "Jay") == "Ivy Ince and Joy Jay, Near, 07:00–08:00"
  expect carried(tab, ["Jay", "Ince"]) == [3, 3]
}

test "a warm-up can be at dawn" {
  tab = start()
  paste(tab, ["11:00 Center: Coe v Day", "Coe: 7-8"])
  expect booking(tab, "Coe") == "Cat Coe, Near, 07:30–08:00"
  expect account(tab, "Coe", ".rival").is_empty()
}

test "dawn is still the last choice if her hours hold a later slot" {
  tab = start()
  paste(tab, ["Jay: 7-9"])
  expect booking(tab, "Jay") == "Joy Jay, Near, 08:00–09:00"
}

test "hours that go on past dawn may hold no later slot" {
  tab = start_on(["Near, practice, 6:30-8:00am", "Park, practice, 16-18"])
  paste(tab, [each("Jay: 6-8am", "Jay: before 8", "Jay: morning")])
  expect booking(tab, "Jay").starts_with("Joy Jay, Near, ")
}

test "nobody is taken to dawn or from it just for company, whoever picks first" {
  tab = start()
  (early, other) = each(("Jay", "Elm"), ("Elm", "Jay"))
  paste(tab, ["{early}: 7-8", other])
  expect booking(tab, early).ends_with("{early}, Near, 07:00–08:00")
  expect booking(tab, other).ends_with("{other}, Near, 08:00–09:00")
}

test "a player who misses the dawn that she asked for is told who got it" {
  tab = start()
  paste(tab, ["Jay: 7-8, with Ince", "Ince: 7-8, with Jay", "Ash: 7-8"])
  expect booking(tab, "Ash") == "Ada Ash, Near, 08:00–09:00"
  expect account(tab, "Ash", ".rival small") == ["Near, 07:00–08:00"]
}

test "a wish for dawn doesn't apply to a second warm-up" {
  tab = start()
  paste(tab, ["11:00 Center: Coe v Day", "Coe: 7-8"])
  tab.type("Time now", "It’s 10:00")
  paste(tab, ["17:00 Center: Coe v Day"])
  [_, got, again] = account(tab, "Coe", "dd") else panic("it has three parts")
  expect got.starts_with("Near, 07:30–08:00") and again.starts_with("Near, 15:00–15:30")
  expect account(tab, "Coe", ".ledger li")[1..]
    == ["Dawn slot +3", "No hitting partner +1", "Carried forward 4"]
}

test "a pair that's rained off at dawn moves to another court at dawn" {
  tab = start_on(["Near, practice, 7-18", "Park, distant, 7-8"])
  paste(tab, ["Jay: 7-8, with Ince", "Ince: 7-8, with Jay"])
  expect booking(tab, "Jay") == "Ivy Ince and Joy Jay, Near, 07:00–08:00"
  rain(tab, "Near", "07:00", "09:00")
  expect booking(tab, "Jay") == "Ivy Ince and Joy Jay, Park, 07:00–08:00"
  expect account(tab, each("Jay", "Ince"), ".ledger li")[1..]
    == ["Session lost to rain +5", "Dawn slot +3", "Distant court +2", "Carried forward 10"]
}
