// Opens the page on a week that's small enough to work out by hand.
import json
import test_tabs { BrowserTab, css, open_tab }
import ./rules/day { Day }
import ./rules/fixtures { day_with, hit }
import ./rules/week { Week }

pub fn open_on(today: Day, past: List<Day> = []) -> BrowserTab {
  tab = open_tab("/")
  tab.store(:local, "week", json.encode(Week { title: "Club Cup", past, today }))
  tab
}

pub fn two_pairs() -> Day {
  day_with([hit("Cat", "Eve", "Near", "7-8"), hit("Dee", "Gil", "Near", "9-10")])
}

// Each player on the sheet with their marks, court by court and from the top down.
pub fn seats(tab: BrowserTab) -> List<Text> { tab.texts(css(".seat")) }
