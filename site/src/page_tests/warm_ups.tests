// Making room for the warm-ups, on days that are entered and read back through the page.
import test_tabs { BrowserTab, css }
import ./club { account, booking, carried, paste, rain, seats, start_on }

with test_tabs

fn in_queue_order(tab: BrowserTab, names: [Text]) -> List<Text> {
  places = names.map(name => (account(tab, name, "h3")[0], name))
  places.sorted().map(it => it.1)
}

fn slot_of(tab: BrowserTab, name: Str) -> Text { booking(tab, name).cut_text(", ").1 else "" }

fn expect_coe_and_day_to_split_center(tab: BrowserTab) {
  expect [slot_of(tab, "Coe"), slot_of(tab, "Day")].sorted()
    == ["Center, 09:00–09:30", "Center, 09:30–10:00"]
}

test "a warm-up with a player who has no match doesn't take the only hour" {
  tab = start_on(["Center, match, 9-10"])
  paste(tab, ["11:00 Center: Coe v Day", "Jay"])
  expect seats(tab).size == 3
  expect_coe_and_day_to_split_center(tab)
  tab.reload()
  for (name, partner) in [("Day", "Jay"), ("Jay", "Day")] {
    expect account(tab, name, ".sacrifice")
      == ["Center, 09:00–10:00, with {partner}, was barred, because it would have cost a warm-up."]
  }

  expect account(tab, "Jay", ".rival .note")
    == ["It holds a warm-up, and fitting those in comes before any wish."]
  expect account(tab, "Coe", ".sacrifice").is_empty()
  paste(tab, ["Coe: rest"])
  expect account(tab, "Day", ".sacrifice").is_empty()
}

test "the afternoon's players leave room in the morning for those who play at 11" {
  tab = start_on(["Center, match, 9-10", "Near, practice, 12-14"])
  askers: List<Text> = ["Elm", "Fox", "Gow", "Hay"]
  paste(tab, ["11:00 Center: Coe v Day", "15:00 Center: Elm v Fox", "16:30 Center: Gow v Hay"])
  paste(tab, askers.map(name => "{name}: match court"))
  expect seats(tab).size == 6
  expect_coe_and_day_to_split_center(tab)
  expect in_queue_order(tab, askers).map(name => slot_of(tab, name).starts_with("Center"))
    == [true, true, false, false]
  for name in askers {
    expect account(tab, name, ".sacrifice")[0].ends_with("cost a warm-up.")
  }
}

fn before_the_rain() -> BrowserTab {
  tab = start_on(["Center, match, 9-10", "Near, practice, 8-9"])
  paste(tab, ["11:00 Center: Coe v Day", "Coe: match court, with Jay", "Jay: with Coe", "Day: 8-9"])
  expect booking(tab, "Coe") == "Cat Coe and Joy Jay, Center, 09:00–10:00"
  expect slot_of(tab, "Day").starts_with("Near")
  tab
}

test "after rain, an hour is cut to half to fit in the warm-up that was lost" {
  tab = before_the_rain()
  rain(tab, "Near", "08:00", "09:00")
  expect seats(tab).size == 3
  expect_coe_and_day_to_split_center(tab)
  for name in ["Coe", "Day", "Jay"] {
    expect account(tab, name, ".ledger li").has("Session lost to rain +5") == (name == "Day")
  }

  paste(tab, ["Gow"])
  expect account(tab, "Jay", ".sacrifice")
    == ["Center, 09:00–10:00, with Coe, was given up to fit in another warm-up."]
}

test "a pinned hour isn't cut for it" {
  tab = before_the_rain()
  tab.click(css(".booking", showing: "Coe"))
  tab.click("Pin")
  rain(tab, "Near", "08:00", "09:00")
  expect booking(tab, "Coe") == "Cat Coe and Joy Jay, Center, 09:00–10:00, pinned"
  expect tab.texts(css(".waiting p")) == ["Rained off, and no dry slot was left. Plays at 11:00."]
}

test "if the warm-ups can't all fit, the earlier in the queue from each match gets one" {
  tab = start_on(["Center, match, 9-9:30"])
  paste(tab, ["11:00 Center: Coe v Day", "12:30 Center: Elm v Fox"])
  for (a, b) in [("Coe", "Day"), ("Elm", "Fox")] {
    queue = in_queue_order(tab, [a, b])
    expect slot_of(tab, queue[0]) == "Center, 09:00–09:30" and carried(tab, queue) == [0, 5]
  }

  expect tab.count(css(".waiting li", showing: "Every slot that would do was taken.")) == 2
}
