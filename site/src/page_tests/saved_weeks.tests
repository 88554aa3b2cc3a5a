// Weeks that earlier releases saved.
import test_tabs
import ./club { account, carried, matches, open_saved, rain, replace_player, seats, waiting }

with test_tabs

// On both days Coe asked for "22-23, with Day". It's 08:30 on Tuesday, and she is on court. Elm
// asked for 22-23 too, and hits at 09:00.
const before_impossible_wishes: Str = embed "saved_weeks/before_impossible_wishes.json"

test "a week from when impossible wishes earned keeps that credit, and earns no more of it" {
  tab = open_saved(before_impossible_wishes)
  for time in ["It’s 09:00", "It’s 09:30", "It’s 10:00"] {
    tab.reload()
    expect account(tab, "Coe", ".total") == ["Carried forward 6", "Carried forward 3"]
    expect account(tab, "Coe", ".ledger li")[0] == "Brought forward 3"
    expect carried(tab, ["Elm"]) == [0]
    tab.type("Time now", time)
  }
}

// It's 10:00, and both players have hit. Their match was put back to 14:00, and then its court was
// closed until 15:00.
const before_delays: Str = embed "saved_weeks/before_delays.json"

test "a week from before second warm-ups opens as it was, and the next rain brings them" {
  tab = open_saved(before_delays)
  tab.reload()
  expect matches(tab) == ["14:00 Cat v Dee"] and waiting(tab).is_empty()
  expect seats(tab) == ["Dee 14:00 +1", "Cat 14:00 +1"]
  rain(tab, "Center", "10:00", "11:00")
  expect matches(tab) == ["15:00 Cat v Dee"]
  expect seats(tab).count(it => it.ends_with("2nd")) == 2 and carried(tab, ["Cat", "Dee"]) == [1, 1]
}

test "a player is replaced in a week that an earlier release saved" {
  tab = open_saved(before_delays)
  tab.reload()
  replace_player(tab, "Cat", "Ivy")
  tab.reload()
  expect matches(tab) == ["14:00 Ivy v Dee"] and carried(tab, ["Cat", "Dee"]) == [1, 1]
}

// The Monday on which Ash asked for Coe and then won, saved before the day's draws were kept.
const before_draws_were_kept: Str = embed "saved_weeks/before_draws_were_kept.json"

test "an older saved week opens as it was, and explains by the morning's draw" {
  tab = open_saved(before_draws_were_kept)
  tab.reload()
  expect account(tab, "Ash", ".total") == ["Carried forward 4", "Carried forward 4"]
  expect account(tab, "Ash", "dd")[0].ends_with("Coe is with Elm. Coe asked for Elm.")
}

// It's 11:00, and Elm has beaten Fox. Gow has asked for Elm, and hits at 12:00.
const open_before_draws_were_kept: Str = embed "saved_weeks/before_draws_were_kept_mid_day.json"

test "a day that was open then goes on by the morning's draw, until its draw changes again" {
  tab = open_saved(open_before_draws_were_kept)
  tab.reload()
  has_new_result = each(false, true)
  if has_new_result {
    for button in ["Draw and results", "Cat Coe v Ivy Ince", "Coe won"] { tab.click(button) }
  }

  for time in ["It’s 11:30", "It’s 12:30"] { tab.type("Time now", time) }
  tab.reload()
  expect account(tab, "Gow", "dd .note")[0]
    == if has_new_result {
      "Elm could be the next opponent, so they can't hit together."
    } else {
      "Elm didn't ask for a court."
    }
}

// It's 13:30 on the same day. Since Ash and Coe hit, Ash's match has been put back, Ince has
// replaced Coe's opponent, and Near's hours have grown to 23:00. Since Gow hit, Elm's win has been
// taken back.
const before_snapshots: Str = embed "saved_weeks/before_snapshots.json"

test "each session in a week from before the snapshots is explained as things stood then" {
  tab = open_saved(before_snapshots)
  for time in ["It’s 14:00", "It’s 14:30"] {
    tab.reload()
    expect account(tab, "Ash", "dd")[0].starts_with("Warm-up for 11:00")
    expect account(tab, "Coe", "dd")[0]
      == "Practice, 22:00–23:00 Those hours earn nothing, since no court is open in them for a whole hour’s slot."
    expect account(tab, "Gow", "dd .note")[0]
      == "Elm could be the next opponent, so they can't hit together."
    expect carried(tab, ["Ash", "Coe", "Gow"]) == [3, 0, 2]
    tab.type("Time now", time)
  }
}
