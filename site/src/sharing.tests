// Who gets which court, on days that are entered and read back through the page.
import test_tabs
import ./club { booking, carried, paste, start_on }

with test_tabs

test "naming the picker doesn't win the place that someone else saved for" {
  tab = start_on(["Center, match, 9-10", "Near, practice, 7-8"])
  paste(tab, ["Coe: 7-8, with Elm", "Elm: 7-8, with Coe", "Jay: match court", "Ince: match court"])
  for button in ["Close Monday", "Plan Tuesday"] { tab.click(button) }
  expect carried(tab, ["Coe", "Elm"]) == [3, 3]
  paste(tab, ["Coe: match court", "Elm: match court", "Jay: with Coe", "Gow: with Elm"])
  expect booking(tab, "Coe") == "Cat Coe and Eve Elm, Center, 09:00–10:00"
  expect booking(tab, "Jay") == "Gil Gow and Joy Jay, Near, 07:00–08:00"
  expect carried(tab, ["Coe", "Elm", "Jay", "Gow"]) == [0, 0, 4, 4]
}
