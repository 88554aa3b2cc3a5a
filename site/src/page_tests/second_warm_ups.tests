// Warm-ups after a delay, on days that are entered and read back through the page.
import test_tabs { BrowserTab, css }
import ./club { account, booking, carried, forecast, paste, pin, rain, seats, start_on, waiting }

with test_tabs

fn second_warm_up(tab: BrowserTab, name: Str) -> Text {
  account(tab, name, ".second").join("").cut_text(" A second").0
}

fn after_the_morning() -> BrowserTab {
  tab = start_on(["Near, practice, 8-18"])
  paste(tab, ["11:00 Near: Coe v Day", "Coe: 9-10", "Day: 9-10"])
  expect seats(tab) == ["Day 11:00 +1", "Coe 11:00 +1"]
  tab.type("Time now", "It’s 10:00")
  tab
}

test "a delay of over three hours brings a second warm-up, which earns nothing" {
  tab = after_the_morning()
  paste(tab, ["13:00 Near: Coe v Day"])
  expect seats(tab) == ["Day 13:00 +1", "Coe 13:00 +1", "Day 13:00 2nd"]
  expect tab.is_visible("Dee Day, Near, 10:30–11:00, second warm-up for Dee Day")
  paste(tab, ["17:00 Near: Coe v Day"])
  for _ in 0..2 {
    expect seats(tab) == ["Day 17:00 +1", "Coe 17:00 +1", "Day 17:00 2nd", "Coe 17:00 2nd"]
    expect [second_warm_up(tab, "Day"), second_warm_up(tab, "Coe")]
      == ["Near, 14:30–15:00", "Near, 15:00–15:30"]
    expect account(tab, "Coe", "dd")[1].starts_with("Near, 09:30–10:00")
    expect carried(tab, ["Coe", "Day"]) == [1, 1] and tab.is_visible("2 of 2 requests placed")
    tab.reload()
  }
}

test "before her warm-up has begun, a player just picks again" {
  tab = start_on(["Near, practice, 8-18"])
  paste(tab, ["11:00 Near: Coe v Day"])
  tab.type("Time now", "It’s 08:00")
  paste(tab, ["17:00 Near: Coe v Day"])
  expect seats(tab).size == 2
  expect [booking(tab, "Day"), booking(tab, "Coe")]
    == ["Dee Day, Near, 14:30–15:00", "Cat Coe, Near, 15:00–15:30"]
}

fn with_one_afternoon_hour() -> BrowserTab {
  tab = start_on(["Center, match, 9-10", "Near, practice, 15-16"])
  paste(tab, ["11:00 Center: Coe v Day", "Gow: 15-16, with Jay", "Jay: 15-16, with Gow"])
  tab.type("Time now", "It’s 10:00")
  tab
}

fn expect_coe_and_day_to_wait(tab: BrowserTab, reason: Str) {
  expect waiting(tab)[..2] == ["Dee Day", "Cat Coe"].map(
    name => "{name} 2nd No second warm-up. {reason} Plays at 17:00. Decline"
  )
  expect carried(tab, ["Coe", "Day"]) == [1, 1]
}

test "practice gives way to second warm-ups, and rain on those earns nothing" {
  tab = with_one_afternoon_hour()
  paste(tab, ["17:00 Center: Coe v Day"])
  expect second_warm_up(tab, "Day").starts_with("Near, 15:00–15:30")
    and second_warm_up(tab, "Coe").starts_with("Near, 15:30–16:00")
  expect account(tab, "Gow", ".sacrifice")
    == ["Near, 15:00–16:00, with Jay, was given up to fit in another warm-up."]
  rain(tab, "Near", "15:00", "16:00")
  expect_coe_and_day_to_wait(tab, "Every court that would do is closed for rain.")
  for name in ["Coe", "Day", "Gow"] {
    expect account(tab, name, ".ledger li").has("Session lost to rain +5") == (name == "Gow")
  }
}

test "pinned practice doesn't give way" {
  tab = with_one_afternoon_hour()
  pin(tab, "Gow")
  paste(tab, ["17:00 Center: Coe v Day"])
  expect booking(tab, "Gow") == "Gil Gow and Joy Jay, Near, 15:00–16:00, pinned"
  expect_coe_and_day_to_wait(tab, "Every slot that would do was taken.")
}

test "the queue decides between second warm-ups, and first ones come before both" {
  tab = start_on(["Center, match, 9-10", "Near, practice, 15-15:30"])
  paste(tab, ["11:00 Center: Coe v Day"])
  tab.type("Time now", "It’s 10:00")
  paste(tab, ["17:00 Center: Coe v Day"])
  expect [second_warm_up(tab, "Day"), second_warm_up(tab, "Coe")]
    == ["Near, 15:00–15:30", "No court Every slot that would do was taken."]
  paste(tab, ["18:30 Center: Elm v Fox", "20:00 Center: Gow v Hay"])
  expect tab.texts(css("[aria-label=Near] .seat i")).sorted() == ["18:30", "20:00"]
  expect_coe_and_day_to_wait(tab, "Every slot that would do was taken.")
  tab.click("Decline for Cat Coe")
  expect waiting(tab).count(it => it.contains("second warm-up")) == 1
}

test "the desk pins, moves and declines a second warm-up, and the first stays as it was" {
  tab = after_the_morning()
  paste(tab, ["17:00 Near: Coe v Day"])
  for button in ["Cat Coe, Near, 15:00–15:30, second warm-up for Cat Coe", "Pin", "Move or swap"] {
    tab.click(button)
  }

  expect tab.count(css(".pinned")) == 0 and tab.count(css("button[aria-label^='Swap with']")) == 1
  tab.click("Move to Near at 13:00")
  expect tab.is_visible(
    "A second warm-up for Cat Coe has to be half an hour, and end within three hours of the match."
  )
  tab.click("Move to Near at 16:00")
  expect tab.texts(css(".effects li")) == ["Cat Coe 0 Near, 16:00–16:30, alone"]
  for button in ["Keep", "Cat Coe, Near, 09:30–10:00"] { tab.click(button) }
  expect tab.is_visible("This session has begun, so it stays as it is.")
  for button in [
    "Cat Coe, Near, 16:00–16:30, second warm-up for Cat Coe, pinned",
    "Decline for Coe",
    "Replan",
  ] {
    tab.click(button)
  }

  expect seats(tab) == ["Day 17:00 +1", "Coe 17:00 +1", "Day 17:00 2nd"] and waiting(tab).is_empty()
}

test "the page says so when a pinned second warm-up goes with its delay" {
  tab = after_the_morning()
  paste(tab, ["17:00 Near: Coe v Day"])
  for button in ["Cat Coe, Near, 15:00–15:30, second warm-up for Cat Coe", "Pin"] {
    tab.click(button)
  }

  tab.click(css(".match button"))
  tab.click("Take it off")
  expect tab.is_visible(
    "The pin for Cat Coe is gone. Cat Coe is no longer down for a second warm-up."
  )
  expect seats(tab) == ["Day +1", "Coe +1"]
}

test "the forecast says how many are down for a second warm-up" {
  tab = after_the_morning()
  expect forecast(tab, "Near", "10:00", "14:00") == [
    "Near: Coe v Day is put back to 14:00.",
    "No session is lost.",
    "2 players are down for a second warm-up, with a slot for 0.",
  ]
}

test "the forecast says how many pick again, though no session is lost" {
  tab = start_on(["Center, match, 8-8:30", "Near, practice, 9-18"])
  paste(tab, ["11:00 Center: Coe v Day", "Coe: after 9", "Day: after 9"])
  expect forecast(tab, "Center", "08:00", "15:00")[1]
    == "No session is lost. The delay changes the plans of 2 players."
}
