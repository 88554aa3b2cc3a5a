import test_tabs { css }
import ../page_tests/club { account, open_on }
import ../rules/day { Entry }
import ../rules/requests/requests { Wish }
import ../rules/testing/fixtures { at, game, small_day, two_pairs }

with test_tabs

// Cat and Eve had Monday's dawn slot, and now all four want Center.
fn tuesday() -> Day {
  var day = two_pairs().next()
  wish = Wish { wants_match_court: true }
  day.enter(["Cat", "Eve", "Dee", "Gil"].map(name => Entry.wish(name, wish)))
  day
}

test "an account shows credit being earned one day and spent the next" {
  tab = open_on(tuesday(), past: [two_pairs()])
  tab.type("Open a player’s account", "cat")
  tab.press("enter")
  expect tab.texts(css(".ledger li")) == [
    "Brought forward 3", "Time on a match court −3", "Carried forward 0",
    "Brought forward 0", "Dawn slot +3", "Carried forward 3",
  ]

  expect tab.count(css("[aria-label=Tuesday] .rival")) == 0
  tab.click("Close")
  expect tab.count(css(".ledger")) == 0
}

test "an account says who got the slot that was wanted, and why" {
  tab = open_on(tuesday(), past: [two_pairs()])
  tab.type("Open a player’s account", "Gil")
  tab.press("enter")
  (first, second) = (tuesday().queue()[0].name, tuesday().queue()[1].name)
  expect [first, second].sorted() == ["Cat", "Eve"]
  expect tab.texts(css("[aria-label=Tuesday] .rival"))
    == ["{first} & {second} Center, 09:00–10:00 {first} had more credit, 3 to 0."]
}

test "a session's card says who picked it, and leads to their place in the queue" {
  var day = two_pairs().next()
  day.enter([:wish("Cat", Wish { partner: "Gil" }), :wish("Gil", Wish { wants_left_hander: true })])
  tab = open_on(day, past: [two_pairs()])
  tab.click(css(".booking"))
  expect tab.is_visible(
    "Cat picked this in the round for practice, with 3 credit. Cat asked for Gil."
  )
  expect tab.texts(css(".panel li"))
    == ["Cat 0 Wish: with Gil.", "Gil +2 Wish: left-hander. No left-hander."]
  tab.click(css(".panel .player", text: "Gil"))
  expect tab.texts(css("[aria-label=Tuesday] h3")) == ["Tuesday 2nd of 2 in the queue"]
}

fn washed_out() -> Day {
  var day = small_day()
  day.enter([:listing(game("Cat", "Dee", "12"))])
  day.close_courts(["Center", "Near", "Far"], at("13"))
  day
}

test "an account still shows a lost warm-up once its match is put off" {
  var day = washed_out()
  day.unlist_match("Cat", "Dee")
  tab = open_on(day)
  tab.click(css(".creditors .player", text: "Cat"))
  expect tab.count(css(".washout")) == 1 and not tab.is_visible("Didn't ask for a court.")
}

test "rain credit is always shown with the session that was lost" {
  var day = washed_out()
  if each(false, true) { day.reopen_court("Near") }
  if each(false, true) {
    day.enter([:wish("Cat", Wish { is_resting: each(false, true) })])
  }

  if each(false, true) { day.unlist_match("Cat", "Dee") }
  lost = day.schedule.washouts["Cat"].slot.text()
  tab = open_on(day)
  tab.click(css(".creditors .player", text: "Cat"))
  expect tab.has_text(css(".ledger"), "Session lost to rain")
    and tab.texts(css(".washout")) == [lost]
}
