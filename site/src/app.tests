import test_tabs { css, open_tab }
import ./page_tests/club { open_on, seats }
import ./rules/players { Player }
import ./rules/testing/fixtures { any_time, court, day_on, game, hit, two_pairs }

with test_tabs

test "the page opens on the invented tournament's Tuesday, and can look back at Monday" {
  tab = open_tab("/")
  expect tab.is_visible("Tuesday’s practice") and tab.is_disabled("Wednesday")
  expect seats(tab).size + tab.count(css(".waiting li")) == 56
  tab.click("Monday")
  expect tab.is_visible("Monday’s practice")
}

test "the sheet marks left-handers, match times and credit" {
  var day = two_pairs()
  day.schedule.list_matches([game("Ada", "Bea", "12")])
  day.schedule.book(hit("Bea", none, "Far", "11-11:30"))
  tab = open_on(day)
  expect seats(tab) == ["Cat +3", "Eve +3", "Dee", "Gil", "Bea L 12:00 +3"]
  expect tab.texts(css(".tally")) == ["5 of 6 requests placed"]
  expect tab.is_visible("Ada v Bea")
}

test "a session is drawn level with its hour" {
  tab = open_on(two_pairs())
  session = tab.bounding_box(css(".session", showing: "Dee"))
  nine = tab.bounding_box(css(".hours div", text: "09:00"))
  expect (session.y - nine.y).abs() < 1.0 and (session.height - nine.height).abs() < 1.0
}

test "a player without a court is shown with the reason" {
  var day = day_on([court("Near", :nearby, "9-10")])
  for name in ["Cat", "Eve"] { day.opening_credit[name] = 2 }
  day.enter(any_time(["Cat", "Eve", "Gil"]))
  tab = open_on(day)
  expect tab.texts(css(".waiting .spread > *")) == ["Gil", "+5"]
  expect tab.is_visible("Every slot that would do was taken. 3rd in the queue, with 0 credit.")
}

test "a pin is saved, and can be undone and redone" {
  tab = open_on(two_pairs())
  tab.click("Cat and Eve, Near, 07:00–08:00")
  tab.click("Pin")
  expect tab.count(css(".pinned")) == 1
  tab.press("ctrl+z")
  expect tab.count(css(".pinned")) == 0 and tab.is_disabled("Undo")
  tab.click("Redo")
  tab.reload()
  expect tab.is_visible("Cat and Eve, Near, 07:00–08:00, pinned")
}

test "two tabs share the week, and neither can undo the other's work" {
  (first, second) = (open_on(two_pairs()), open_tab("/"))
  first.click("Cat and Eve, Near, 07:00–08:00")
  second.click("Dee and Gil, Near, 09:00–10:00")
  first.click("Pin")
  second.click("Pin")
  expect first.count(css(".pinned")) == 2 and first.is_disabled("Undo")
}

test "a saved week that double-books someone is turned away" {
  tab = open_on(two_pairs())
  saved = tab.stored(:local, "week") else panic("it was saved")
  tab.store(:local, "week", saved.replace(`"second":"Gil"`, `"second":"Eve"`))
  tab.reload()
  expect tab.is_visible("The saved week couldn't be read, so this is the invented one.")
}

test "the house rules give the prices that the sheet uses" {
  tab = open_on(two_pairs())
  tab.click("House rules")
  prices = tab.texts(css(".tariff li"))
  expect prices.has("Dawn slot +3") and prices.has("A match court, if asked for −4")
}

test "nothing that can be pressed or typed breaks the page" {
  set_time_limit(5m)
  open_on(two_pairs()).run_random_steps(150)
}

test "every part of the desk fits a phone" {
  tab = open_tab("/")
  tab.resize(390, 800)
  for shown in Part.all {
    tab.click(shown.label)
    expect not tab.overflows_horizontally(css("html"))
  }
}

test "two matches that are listed for one court and time can both be seen" {
  var day = two_pairs()
  day.enter([:listing(game("Ada", "Bea", "11")), :listing(game("Cat", "Dee", "11"))])
  [upper, lower] = open_on(day).bounding_boxes(css(".match button")) else panic("there are two")
  expect upper.y + upper.height <= lower.y + 1.0
}

test "no match covers another, in whatever order and at whatever times they're listed" {
  set_time_limit(120s)
  var day = two_pairs()
  day.enter([
    :listing(game("Ada", "Bea", "12")),
    :listing(game("Cat", "Dee", each("11", "12", "13:30"))),
    :listing(game("Eve", "Fay", each("11:45", "12", "14"))),
  ])

  cards = open_on(day).bounding_boxes(css(".match button"))
  expect cards.size == 3 and cards.all(it => it.height >= 40.0)
  for i, card in cards {
    expect cards[..i].all(
      it => it.y + it.height <= card.y + 1.0 or card.y + card.height <= it.y + 1.0
    )
  }
}

test "the names can be read on a printed sheet, however many courts there are" {
  set_time_limit(120s)
  courts = each(1, 5, 6, 8, 10, 11, 24)
  var day = day_on(List.filled_by(courts, i => court("Court {i + 1}", :nearby, "7-8")))
  day.players.push(Player { name: "Esme Thackeray", is_left_handed: true })
  day.enter(any_time(["Esme Thackeray"]) + [:listing(game("Ada", "Bea", "11"))])
  tab = open_on(day)
  tab.resize(720, 1000)
  tab.set_printing(true)
  for name in ["Ada", "Bea", "Thackeray"] {
    expect not tab.overflows_horizontally(css(".name", text: name))
  }
}
