// Opens the page on a week that's small enough to work out by hand.
import json
import test_tabs { BrowserTab, css, open_tab }
import ../rules/day { Day }
import ../rules/week { Week }
import ../rules/testing/fixtures { day_with }

pub fn open_on(today: Day, past: List<Day> = []) -> BrowserTab {
  open_saved(json.encode(Week { title: "Club Cup", past, today }))
}

pub fn open_saved(week: Str) -> BrowserTab {
  tab = open_tab("/")
  tab.store(:local, "week", week)
  tab
}

// Each player on the sheet with their marks, court by court and from the top down.
pub fn seats(tab: BrowserTab) -> List<Text> { tab.texts(css(".seat")) }

pub const usual_courts: List<Text> = ["Center, match, 9-10", "Near, practice, 8-18"]
pub const late_courts: List<Text> = ["Center, match, 9-10", "Near, practice, 8-20"]

// Starts a tournament on these courts, as the desk would. Ash plays Bly, Coe plays Day, and so on.
pub fn start_on(courts: [Text], first_lines: Str = "Ada Ash\nBea Bly, L") -> BrowserTab {
  start_with_draw("{first_lines}\nCat Coe\nDee Day\nEve Elm\nFay Fox\nGil Gow\nHal Hay", courts)
}

pub fn start_with_draw(draw: Str, courts: [Text]) -> BrowserTab {
  tab = open_on(day_with([]))
  for button in ["Tournament", "Start your own tournament…"] { tab.click(button) }
  tab.type("Name", "Club Cup")
  tab.type("The draw, from the top", draw)
  tab.type("Other players", "Ivy Ince, L\nJoy Jay")
  tab.type("Courts", courts.join("\n"))
  tab.click("Start the week")
  tab
}

pub fn paste(tab: BrowserTab, lines: [Text]) {
  tab.click("Paste")
  tab.type("Matches and wishes", lines.join("\n"))
  tab.click("Enter {lines.size.with_noun("line", "lines")}")
}

// Fills in the form for rain, and returns its forecast.
pub fn forecast(tab: BrowserTab, court: Str, from: Str, until: Str) -> List<Text> {
  tab.click("Rain")
  tab.click(css("dialog label", text: court))
  tab.type("From", from)
  tab.type("Until", until)
  tab.texts(css(".forecast li, .forecast p"))
}

pub fn rain(tab: BrowserTab, court: Str, from: Str, until: Str) {
  _ = forecast(tab, court, from, until)
  tab.click("Close and replan")
}

pub fn pin(tab: BrowserTab, name: Str) {
  tab.click(css(".booking", showing: name))
  for button in ["Pin", "Deselect"] { tab.click(button) }
}

pub fn replace_player(tab: BrowserTab, leaving: Str, coming: Str) {
  for button in ["Tournament", "Replace a player…"] { tab.click(button) }
  tab.type("Who withdraws", leaving)
  tab.type("Who comes in", coming)
  tab.press("enter")
}

pub fn change_courts(tab: BrowserTab, courts: [Text]) {
  for button in ["Tournament", "Change the courts…"] { tab.click(button) }
  tab.type("Courts", courts.join("\n"))
  tab.click("Save")
}

pub fn close_monday(tab: BrowserTab) {
  for button in ["Close Monday", "Plan Tuesday"] { tab.click(button) }
}

// Each match on the sheet with its marks, court by court and from the top down.
pub fn matches(tab: BrowserTab) -> List<Text> {
  tab.texts(css(".match button")).map(text => text.replace("Match, ", ""))
}

// The list of those without a court.
pub fn waiting(tab: BrowserTab) -> List<Text> {
  tab.texts(css(".waiting li")).map(it => it.replace(" Find a place", ""))
}

// Reads the parts of a player's account that a selector picks out.
pub fn account(tab: BrowserTab, name: Str, selector: Str) -> List<Text> {
  tab.type("Open a player’s account", name)
  tab.press("enter")
  texts = tab.texts(css(".account {selector}"))
  tab.click("Close")
  texts
}

// What each of these players carries forward from the open day.
pub fn carried(tab: BrowserTab, names: [Text]) -> List<Int> {
  names.map(name => {
    total = account(tab, name, ".total")[0].replace("Carried forward ", "")
    total.to_int() else panic("an account ends with its total")
  })
}

// A player's session, with the pair in alphabetical order, whichever of them picked it.
pub fn booking(tab: BrowserTab, name: Str) -> Text {
  label = tab.attribute(css(".booking", showing: name), "aria-label") else panic("it's labeled")
  (players, place) = label.cut(',')
  "{players.split_text(" and ").list().sorted().join(" and ")},{place else ""}"
}
