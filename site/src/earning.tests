// What earns credit, on days that are entered and read back through the page.
import test_tabs
import ./club { carried, paste, start_on }

with test_tabs

test "half an hour's practice keeps its credit when the player is then given a match" {
  tab = start_on(["Center, match, 9-9:30"])
  paste(tab, ["Coe", "Jay"])
  expect carried(tab, ["Coe", "Jay"]) == [3, 3]
  tab.type("Time now", "It’s 09:30")
  paste(tab, ["15:00 Center: Coe v Day"])
  expect carried(tab, ["Coe", "Jay"]) == [3, 3]
  tab.reload()
  expect carried(tab, ["Coe", "Jay"]) == [3, 3]
}
