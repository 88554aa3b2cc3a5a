// Hours that could be morning or evening, in each place where they can be typed.
import test_tabs { css }
import ./club { change_courts, start_on }

with test_tabs

fn needs_am_or_pm(range: Str) -> Text { "“{range}” could be morning or evening. Add am or pm." }

test "a range that could be morning or evening asks for am or pm, and a single time doesn't" {
  tab = start_on(["Near, practice, 6:30-8:00am", "Park, practice, 16-18"])
  tab.click("Paste")
  tab.type("Matches and wishes", "Jay: 6-8\nJay: 6:30-8\nJay: 5-7\nJay: 6:30")
  expect tab.texts(css(".readings li")) == [
    "Line 1: {needs_am_or_pm("6-8")}",
    "Line 2: {needs_am_or_pm("6:30-8")}",
    "Line 3: {needs_am_or_pm("5-7")}",
    "Joy Jay: 18:30–19:30",
  ]
}

test "so do the forms for a wish and for the courts" {
  set_time_limit(120s)
  tab = start_on(["Near, practice, 6:30-8:00am", "Park, practice, 16-18"])
  change_courts(tab, ["Near, practice, 6:30-8"])
  expect tab.texts(css("dialog .alert")) == [needs_am_or_pm("6:30-8")]
  for button in ["Cancel", "Wishes and credit", "Edit the wish of Ada Ash"] { tab.click(button) }
  tab.type("Hours", "6-8")
  expect tab.is_visible(needs_am_or_pm("6-8")) and tab.is_disabled("Save")
}
