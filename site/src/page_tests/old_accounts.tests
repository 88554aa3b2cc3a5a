// An account goes by how things stood when its session began.
import test_tabs
import ./club {
  account, booking, carried, change_courts, close_monday, paste, rain, replace_player, start_on,
  usual_courts,
}

with test_tabs

test "a result doesn't turn a partner who was allowed into an opponent" {
  tab = start_on(usual_courts)
  paste(tab, ["11:00 Center: Ash v Bly", "Ash: with Coe", "Coe: with Elm", "Elm: with Coe"])
  before = account(tab, "Ash", "[aria-label=Monday] dd")
  expect before[0].ends_with("Coe is with Elm. Coe asked for Elm.")
  for button in ["Close Monday", "Ash won", "Plan Tuesday"] { tab.click(button) }
  tab.reload()
  expect account(tab, "Ash", "[aria-label=Monday] dd") == before
}

test "a delay doesn't say that others got a slot which was too late for her match" {
  tab = start_on(["Center, match, 12-13", "Near, practice, 7-8"])
  paste(tab, ["9:00 Center: Coe v Day", "Jay: 12-13, with Ince", "Ince: 12-13, with Jay"])
  expect account(tab, "Coe", "dt") == ["Asked for", "Got"]
  tab.type("Time now", "It’s 08:30")
  paste(tab, ["17:00 Center: Coe v Day"])
  expect account(tab, "Coe", "dt") == ["Asked for", "Got", "Second warm-up"]
}

test "a result that came before her session still explains it, whatever comes after" {
  tab = start_on(usual_courts)
  paste(tab, ["9:00 Center: Coe v Day"])
  for button in ["Draw and results", "Cat Coe v Dee Day", "Coe won"] { tab.click(button) }
  paste(tab, ["Ash: 2-3, with Coe"])
  tab.type("Time now", "It’s 15:00")
  expect account(tab, "Ash", "dd")[1].starts_with("Near, 14:00–15:00")
  for button in ["Ada Ash v Bea Bly", "Bly won"] { tab.click(button) }
  expect account(tab, "Ash", "dd")[0]
    .ends_with("Coe could be the next opponent, so they can't hit together.")
}

test "a delay, a replacement and rain leave a warm-up explained by its first match and opponent" {
  tab = start_on(usual_courts)
  paste(tab, ["11:00 Center: Ash v Bly", "Ash: 8-9, with Jay", "Jay: 8-9, with Ash"])
  tab.type("Time now", "It’s 09:30")
  paste(tab, ["16:00 Center: Ash v Bly"])
  tab.type("Time now", "It’s 10:00")
  replace_player(tab, "Bly", "Jay")
  rain(tab, "Center", "15:00", "17:00")
  tab.reload()
  close_monday(tab)
  [asked, got, again] =
    account(tab, "Ash", "[aria-label=Monday] dd") else panic("it has three parts")
  expect asked.starts_with("Warm-up for 11:00")
  expect asked.ends_with("Faces a left-hander next (Bly), but isn't hitting with one.")
  expect got.starts_with("Near, 08:00–08:30, with Joy Jay")
    and again.starts_with("Near, 14:00–14:30")
  expect account(tab, "Ash", "[aria-label=Monday] .total") == ["Carried forward 0"]
}

test "a court that's added later isn't one that she could have had" {
  tab = start_on(["Near, practice, 7-8"])
  paste(tab, ["Jay: 14-15"])
  tab.type("Time now", "It’s 08:00")
  change_courts(tab, ["Near, practice, 7-8", "Park, practice, 14-16"])
  paste(tab, ["Elm: 14-15"])
  tab.reload()
  expect booking(tab, "Elm") == "Eve Elm, Park, 14:00–15:00"
  expect account(tab, "Jay", "dd .note")[0].starts_with("Those hours earn nothing")
  expect account(tab, "Jay", "dt") == ["Asked for", "Got"] and carried(tab, ["Jay"]) == [4]
}
