// The example in README.md, as it's written there.
import test_tabs { css }
import ./club { account, booking, carried, close_monday, matches, paste, start_with_draw }

with test_tabs

test "the example gives the sheet that README.md shows" {
  courts: List<Text> = ["Center, match, 9-10", "Near, practice, 7-18"]
  tab = start_with_draw("Ada Ash\nBea Bly, L\nCat Coe\nDee Day", courts)
  paste(tab, ["11:00 Center: Ash v Bly", "followed by Coe v Day", "Ince: morning", "Jay: 7-8"])
  expect matches(tab) == ["11:00 Ash v Bly", "12:30 Coe v Day Follows Ash v Bly"]
  expect tab.count(css("[aria-label=Center] .match button")) == 2
  expect ["Jay", "Ash", "Bly", "Coe"].map(name => booking(tab, name)) == [
    "Joy Jay, Near, 07:00–08:00",
    "Ada Ash and Ivy Ince, Near, 08:00–09:00",
    "Bea Bly and Dee Day, Near, 10:00–10:30",
    "Cat Coe, Near, 10:30–11:00",
  ]
  expect carried(tab, ["Jay", "Ash", "Ince", "Bly", "Day", "Coe"]) == [4, 0, 0, 0, 0, 1]
  close_monday(tab)
  paste(tab, ["Ash", "Coe", "Jay"])
  expect account(tab, "Jay", "h3")[0] == "Tuesday 1st of 3 in the queue"
}
