// Weeks that earlier releases saved.
import test_tabs
import ./club { account, carried, matches, open_saved, rain, replace_player, seats, waiting }

with test_tabs

// On both days Coe asked for "22-23, with Day". It's 08:30 on Tuesday, and she is on court. Elm
// asked for 22-23 too, and hits at 09:00.
const before_impossible_wishes: Str = embed "saved_weeks/before_impossible_wishes.json"

test "a week from when impossible wishes earned keeps that credit, and earns no more of it" {
  tab = open_saved(before_impossible_wishes)
  for time in ["It’s 09:00", "It’s 09:30", "It’s 10:00"] {
    tab.reload()
    expect account(tab, "Coe", ".total") == ["Carried forward 6", "Carried forward 3"]
    expect account(tab, "Coe", ".ledger li")[0] == "Brought forward 3"
    expect carried(tab, ["Elm"]) == [0]
    tab.type("Time now", time)
  }
}

// It's 10:00, and both players have hit. Their match was put back to 14:00, and then its court was
// closed until 15:00.
const before_delays: Str = embed "saved_weeks/before_delays.json"

test "a week from before second warm-ups opens as it was, and the next rain brings them" {
  tab = open_saved(before_delays)
  tab.reload()
  expect matches(tab) == ["14:00 Cat v Dee"] and waiting(tab).is_empty()
  expect seats(tab) == ["Dee 14:00 +1", "Cat 14:00 +1"]
  rain(tab, "Center", "10:00", "11:00")
  expect matches(tab) == ["15:00 Cat v Dee"]
  expect seats(tab).count(it => it.ends_with("2nd")) == 2 and carried(tab, ["Cat", "Dee"]) == [1, 1]
}

test "a player is replaced in a week that an earlier release saved" {
  tab = open_saved(before_delays)
  tab.reload()
  replace_player(tab, "Cat", "Ivy")
  tab.reload()
  expect matches(tab) == ["14:00 Ivy v Dee"] and carried(tab, ["Cat", "Dee"]) == [1, 1]
}

// The Monday on which Ash asked for Coe and then won, saved before the day's draws were kept.
const before_draws_were_kept: Str = embed "saved_weeks/before_draws_were_kept.json"

test "an older saved week opens as it was, and explains by the morning's draw" {
  tab = open_saved(before_draws_were_kept)
  tab.reload()
  expect account(tab, "Ash", ".total") == ["Carried forward 4", "Carried forward 4"]
  expect account(tab, "Ash", "dd")[0].ends_with("Coe is with Elm. Coe asked for Elm.")
}
