import test_tabs { css, open_tab }
import ../page_tests/club { open_on, seats }
import ../rules/testing/fixtures { game, two_pairs }

with test_tabs

test "closing a day takes its results, carries its credit, and locks its sheet" {
  var day = two_pairs()
  day.schedule.list_matches([game("Cat", "Dee", "12")])
  day.opening_credit["Joy"] = 4
  tab = open_on(day)
  for button in ["Close Monday", "Dee won"] { tab.click(button) }
  expect tab.texts(css(".decided")) == ["Dee beat Cat"]
  tab.click("Plan Tuesday")
  expect tab.is_visible("A blank sheet") and seats(tab).is_empty()
  expect tab.texts(css(".creditors li")) == ["Joy 4", "Cat 3", "Eve 3"]

  for button in ["Monday", "Cat and Eve, Near, 07:00–08:00"] { tab.click(button) }
  expect not tab.is_visible("Pin") and not tab.is_visible("Rain")
  tab.click("Undo")
  expect tab.is_visible("Rain") and tab.is_disabled("Tuesday")
}

test "the invented week can be played to its end" {
  set_time_limit(3m)
  tab = open_tab("/")
  for number in 1..7 {
    for button in ["Close {weekdays[number]}", "Invent the results"] { tab.click(button) }
    tab.click(css("dialog .primary"))
    if number == 6 { break }
    for button in ["Paste matches and wishes", "Paste an invented evening"] { tab.click(button) }
    tab.click(css("dialog .primary"))
  }

  tab.click("Draw and results")
  expect tab.count(css(".won")) == 31 and not tab.is_visible("Close Sunday")
}
