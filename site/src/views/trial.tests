import test_tabs { BrowserTab, css, open_tab }
import ../page_tests/club { open_on, seats }
import ../rules/testing/fixtures { any_time, court, day_on, two_pairs }

with test_tabs

fn trying_a_swap() -> BrowserTab {
  tab = open_on(two_pairs())
  for button in ["Cat and Eve, Near, 07:00–08:00", "Move or swap", "Swap with Dee and Gil"] {
    tab.click(button)
  }

  tab
}

test "a swap shows what it would do, and is only saved when it's kept" {
  tab = trying_a_swap()
  expect seats(tab) == ["Dee +3", "Gil +3", "Cat", "Eve"]
  expect tab.texts(css(".effects .spread")) == ["Cat −3", "Dee +3", "Eve −3", "Gil +3"]
  expect seats(open_tab("/")) == ["Cat +3", "Eve +3", "Dee", "Gil"]
  tab.click("Keep")
  expect tab.count(css(".pinned")) == 2
  expect seats(open_tab("/")) == ["Dee +3", "Gil +3", "Cat", "Eve"]
}

test "Escape abandons a swap" {
  tab = trying_a_swap()
  tab.press("escape")
  expect seats(tab) == ["Cat +3", "Eve +3", "Dee", "Gil"] and tab.is_disabled("Undo")
}

test "a swap is dropped if the sheet changes under it" {
  tab = trying_a_swap()
  other = open_tab("/")
  for button in ["Dee and Gil, Near, 09:00–10:00", "Pin"] { other.click(button) }
  expect not tab.is_visible("Keep") and tab.count(css(".pinned")) == 1
}

test "a swap that would pair opponents says so, and another can be tried" {
  tab = open_on(two_pairs())
  for button in ["Cat and Eve, Near, 07:00–08:00", "Swap Eve", "Swap with Dee"] {
    tab.click(button)
  }

  expect tab.is_visible("Cat and Dee could meet in their next match.")
  expect tab.texts(css(".barred")) == ["Dee"]
  for button in ["Move to Far at 11:00", "Keep"] { tab.click(button) }
  expect seats(tab) == ["Cat +4", "Dee", "Gil", "Eve +3"]
  for button in ["Dee and Gil, Near, 09:00–10:00", "Swap Dee", "Join Eve", "Keep"] {
    tab.click(button)
  }

  expect tab.is_visible("Eve and Dee, Far, 11:00–12:00, pinned")
}

test "finding a place for someone shows who would lose theirs" {
  var day = day_on([court("Near", :nearby, "9-10")])
  for name in ["Cat", "Eve"] { day.opening_credit[name] = 2 }
  day.enter(any_time(["Cat", "Eve", "Gil"]))
  tab = open_on(day)
  for button in ["Find a place for Gil", "Swap with Eve"] { tab.click(button) }
  expect tab.texts(css(".effects li")) == [
    "Cat 0 Near, 09:00–10:00, with Gil",
    "Eve +5 No court",
    "Gil −5 Near, 09:00–10:00, with Cat",
  ]
}
