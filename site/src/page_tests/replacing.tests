// Replacing a withdrawn player, on days that are entered and read back through the page.
import test_tabs { BrowserTab, css }
import ./club {
  account, booking, carried, close_monday, matches, paste, pin, replace_player, seats, start_on,
  usual_courts,
}

with test_tabs

fn refusal(tab: BrowserTab, leaving: Str, coming: Str) -> Text {
  replace_player(tab, leaving, coming)
  why = tab.texts(css("dialog .alert")).join("")
  tab.click("Cancel")
  why
}

// The names in one round of the draw, from the top.
fn lines(tab: BrowserTab, round: Str = "Quarterfinals") -> List<Text> {
  tab.click("Draw and results")
  names = tab.texts(css("[aria-label={round}] .line"))
  tab.click("Day sheet")
  names
}

test "the newcomer takes the line and the match, whose follower still follows it" {
  tab = start_on(usual_courts)
  paste(tab, ["11:00 Center: Coe v Day", "followed by Elm v Fox"])
  replace_player(tab, "Coe", "Jay")
  expect tab.is_visible(
    "Joy Jay takes Cat Coe’s line in the draw, and plays Dee Day on Center at 11:00. Cat Coe is now one of the other players."
  )
  expect lines(tab)
    == ["Ada Ash", "Bea Bly L", "Joy Jay", "Dee Day", "Eve Elm", "Fay Fox", "Gil Gow", "Hal Hay"]
  expect matches(tab) == ["11:00 Jay v Day", "12:30 Elm v Fox Follows Jay v Day"]
  expect tab.count(css("[aria-label=Center] .match button")) == 2
  expect seats(tab).sorted() == ["Day 11:00", "Elm 12:30", "Fox 12:30", "Jay 11:00"]
  expect tab.is_visible("Nobody who asked is without a court.")

  tab.click("Paste")
  tab.type("Matches and wishes", "13:00 Center: Coe v Day")
  expect tab.has_text(css("dialog"), "The draw doesn't have Cat Coe playing Dee Day next.")
  tab.click("Close")
  paste(tab, ["13:00 Center: Jay v Day"])
  expect matches(tab) == ["13:00 Jay v Day", "14:30 Elm v Fox Follows Jay v Day"]
}

test "a replacement in a follower is one step for Undo, and is saved" {
  tab = start_on(usual_courts)
  paste(tab, ["11:00 Center: Coe v Day", "followed by Elm v Fox"])
  before = (lines(tab), tab.texts(css(".sheet")))
  replace_player(tab, "Fox", "Jay")
  replaced: List<Text> = ["11:00 Coe v Day", "12:30 Elm v Jay Follows Coe v Day"]
  expect matches(tab) == replaced
  tab.click("Undo")
  expect (lines(tab), tab.texts(css(".sheet"))) == before
  tab.click("Redo")
  tab.reload()
  expect matches(tab) == replaced and lines(tab)[5] == "Joy Jay"
}

test "a left-handed newcomer's opponent is offered a left-hander" {
  tab = start_on(usual_courts)
  paste(tab, ["11:00 Center: Coe v Day", "Bly"])
  replace_player(tab, "Day", "Ince")
  expect account(tab, "Coe", ".note").has("Faces a left-hander next (Ince), and hits with one.")
  expect booking(tab, "Coe").starts_with("Bea Bly and Cat Coe,")
}

test "each keeps her own credit, and a closed day keeps the old draw" {
  tab = start_on(["Near, practice, 7-8"])
  paste(tab, ["Coe: 7-8, with Elm", "Elm: 7-8, with Coe", "Jay"])
  close_monday(tab)

  // It's the open day that changes, even if the desk is looking back.
  if each(false, true) { tab.click("Monday") }
  replace_player(tab, "Coe", "Jay")
  expect account(tab, "Jay", ".ledger li")[0] == "Brought forward 5"
  expect account(tab, "Coe", ".ledger li")[0] == "Brought forward 3"
  expect lines(tab)[2] == "Joy Jay"
  tab.click("Monday")
  expect lines(tab)[2] == "Cat Coe"
  tab.click("Tuesday")
  paste(tab, ["Coe"])
  expect booking(tab, "Coe") == "Cat Coe, Near, 07:00–08:00"
}

test "a refusal gives its reason, and changes nothing" {
  set_time_limit(120s)
  tab = start_on(usual_courts)
  for button in ["Draw and results", "Ada Ash v Bea Bly", "Ash won", "Day sheet"] {
    tab.click(button)
  }

  before = lines(tab)
  has_lost = "Bea Bly has lost in this draw, so can neither withdraw nor come in."
  expect refusal(tab, "Ash", "Jay") == "Ada Ash has already won a match, so can't withdraw."
  expect refusal(tab, "Bly", "Jay") == has_lost and refusal(tab, "Coe", "Bly") == has_lost
  expect refusal(tab, "Coe", "Elm") == "Eve Elm is already in the draw."
  expect refusal(tab, "Ince", "Jay") == "Ivy Ince isn't in the draw."
  expect refusal(tab, "Coe", "Zed") == "No player is called “Zed”."
  expect refusal(tab, "Coe", " ") == "Choose who withdraws, and who comes in."
  paste(tab, ["11:00 Center: Coe v Day"])
  tab.type("Time now", "It’s 11:30")
  expect refusal(tab, "Coe", "Jay")
    == "Cat Coe v Dee Day was due to start at 11:00, so it's too late to withdraw."
  expect lines(tab) == before and matches(tab) == ["11:00 Coe v Day"]

  paste(tab, ["13:00 Center: Coe v Day"])
  replace_player(tab, "Coe", "Jay")
  expect matches(tab) == ["13:00 Jay v Day"] and lines(tab, round: "Semifinals")[0] == "Ada Ash"
}

fn after_a_delay() -> BrowserTab {
  tab = start_on(usual_courts)
  paste(tab, ["11:00 Center: Coe v Day"])
  tab.type("Time now", "It’s 10:00")
  paste(tab, ["17:00 Center: Coe v Day"])
  tab
}

test "the opponent keeps her second warm-up, and the newcomer's is a first" {
  tab = after_a_delay()
  expect seats(tab).sorted() == ["Coe 17:00 +1", "Coe 17:00 2nd", "Day 17:00 +1", "Day 17:00 2nd"]
  hers = account(tab, "Day", "dd")
  replace_player(tab, "Coe", "Jay")
  for _ in 0..2 {
    expect seats(tab).sorted() == ["Coe +1", "Day 17:00 +1", "Day 17:00 2nd", "Jay 17:00 +1"]
    expect account(tab, "Day", "dd") == hers and account(tab, "Coe", ".second").is_empty()
    expect tab.count(css(".finished")) == 2 and carried(tab, ["Coe", "Day"]) == [1, 1]
    tab.reload()
  }
}

test "a second warm-up that has been played still shows its match" {
  tab = after_a_delay()
  tab.type("Time now", "It’s 16:00")
  replace_player(tab, "Coe", "Jay")
  expect seats(tab).sorted()
    == ["Coe +1", "Coe 2nd", "Day 17:00 +1", "Day 17:00 2nd", "Jay 17:00 +1"]
}

test "the page says so when a pin goes with its player" {
  tab = start_on(usual_courts)
  paste(tab, ["11:00 Center: Coe v Day"])
  pin(tab, "Coe")
  replace_player(tab, "Coe", "Jay")
  expect tab.is_visible("The pin for Cat Coe is gone. Cat Coe hasn't asked for a court.")
}

test "a bye isn't a win, and a withdrawn player can come in again, with her own seed" {
  tab = start_on(usual_courts, first_lines: "Ada Ash, 1\nBye")
  replace_player(tab, "Ash", "Jay")
  expect tab.is_visible(
    "Joy Jay takes Ada Ash’s line in the draw. Ada Ash is now one of the other players."
  )
  expect lines(tab)[..2] == ["Joy Jay", "Bye"] and lines(tab, round: "Semifinals")[0] == "Joy Jay"
  replace_player(tab, "Hay", "Ash")
  expect lines(tab)[6..] == ["Gil Gow", "Ada Ash [1]"]
}

test "the form offers those in the draw to withdraw, and the other players to come in" {
  tab = start_on(usual_courts)
  for button in ["Tournament", "Replace a player…"] { tab.click(button) }
  tab.type("Who withdraws", "ay")
  expect tab.texts(css("[role=option]")) == ["Dee Day", "Fay Fox", "Hal Hay"]
  tab.click(css("[role=option]", text: "Hal Hay"))
  tab.click("Who comes in")
  expect tab.texts(css("[role=option]")) == ["Ivy Ince", "Joy Jay"]
  tab.click(css("[role=option]", text: "Ivy Ince"))
  tab.click("Replace")
  expect lines(tab)[7] == "Ivy Ince L"
}
