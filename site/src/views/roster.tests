import test_tabs { BrowserTab, css, open_tab }
import ../page_tests/club { open_on, paste }
import ../rules/testing/fixtures { two_pairs }

with test_tabs

// Cat and Eve bring 3 credit each from Monday's dawn slot.
fn on_tuesday() -> BrowserTab {
  tab = open_on(two_pairs().next(), past: [two_pairs()])
  tab.click("Wishes and credit")
  tab
}

fn first_row(tab: BrowserTab) -> Text { tab.texts(css("tbody td"))[..7].join(" | ") }

test "a wish is entered by its form, and can be withdrawn" {
  tab = on_tuesday()
  tab.click("Edit the wish of Eve")
  tab.type("Hours", "After 9")
  tab.type("Partner", "Joy")
  tab.click("Wants a match court")
  tab.click("Save")

  // She pays her 3, and earns 1 for missing Joy and 1 for hitting alone.
  expect first_row(tab)
    == "Eve | 1 | 3 | after 09:00, match court, with Joy | Center, 09:00–10:00 | −1 | 2"
  tab.click("Edit the wish of Eve")
  expect tab.value("Hours") == "after 09:00" and tab.is_checked("Wants a match court")
  tab.click("Withdraw")
  tab.click("Day sheet")
  expect tab.is_visible("A blank sheet")
}

test "hours that can't be read aren't saved, and a form that's abandoned leaves nothing" {
  tab = on_tuesday()
  tab.click("Edit the wish of Eve")
  tab.type("Hours", "soonish")
  tab.press("enter")
  expect tab.is_disabled("Save")
  tab.click("Cancel")
  expect tab.is_disabled("Undo")
  tab.click("Edit the wish of Cat")
  expect tab.value("Hours") == ""
}

test "on a laptop, no wish or session is cut off, however long" {
  set_time_limit(120s)
  tab = open_tab("/")
  tab.resize(1366, 768)
  paste(tab, ["Belkacem: 8:30-10:30, match court, with Esme Thackeray, left-hander"])
  tab.click("Wishes and credit")
  expect first_row(tab).contains("with Esme Thackeray, left-hander | Center Court, ")
  for row in 1..=10 {
    for column in [4, 5] {
      expect not tab.overflows_horizontally(
        css("tbody tr[aria-rowindex='{row + 1}'] td:nth-child({column})")
      )
    }
  }
}
