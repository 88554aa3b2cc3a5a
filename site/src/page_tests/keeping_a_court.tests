// On the day, a player keeps the court that she has, as it's entered and read back on the page.
import test_tabs { BrowserTab, css }
import ./club { account, booking, paste, pin, start_on }

with test_tabs

fn names_waiting(tab: BrowserTab) -> List<Text> { tab.texts(css(".waiting .player")).sorted() }

fn with_two_waiting() -> BrowserTab {
  tab = start_on(["Center, match, 9-10", "Near, practice, 14-15"])
  paste(tab, ["Jay: 2-3, with Coe", "Coe: 2-3, with Jay"])
  tab.type("Time now", "It’s 10:00")
  paste(tab, ["Elm", "Gow"])
  expect names_waiting(tab) == ["Eve Elm", "Gil Gow"]
  tab
}

test "a player keeps her court when a match takes her partner, even from a pin" {
  (tab, is_pinned) = (with_two_waiting(), each(false, true))
  if is_pinned { pin(tab, "Jay") }
  paste(tab, ["12:00 Center: Coe v Day"])
  expect booking(tab, "Jay") == "Gil Gow and Joy Jay, Near, 14:00–15:00"
  expect names_waiting(tab) == ["Cat Coe", "Dee Day", "Eve Elm"]
  expect tab.has_text(css("body"), "is gone. Cat Coe has to be off court") == is_pinned
}

test "the partner's practice still gives way to warm-ups" {
  tab = with_two_waiting()
  paste(tab, ["15:00 Center: Coe v Day"])
  expect tab.texts(css(".seat i")) == ["15:00"]
  expect account(tab, "Jay", ".sacrifice")
    == ["Near, 14:00–15:00, alone, was given up to fit in another warm-up."]
}

test "a new wish that her session meets moves nobody" {
  tab = with_two_waiting()
  paste(tab, each(["Jay: afternoon, with Coe"], ["Jay"], ["Jay: 9-10", "Jay: after 1", "Coe"]))
  expect booking(tab, "Jay") == "Cat Coe and Joy Jay, Near, 14:00–15:00"
  expect names_waiting(tab) == ["Eve Elm", "Gil Gow"]
}

test "nor does it cost her the court if her partner leaves in the same paste" {
  tab = with_two_waiting()
  paste(tab, [each("12:00 Center: Coe v Day", "Coe: rest"), "Jay: afternoon, with Coe"])
  expect booking(tab, "Jay") == "Gil Gow and Joy Jay, Near, 14:00–15:00"
}
