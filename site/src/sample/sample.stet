// The invented tournament that the page opens with. Each day's requests and results come from a
// fixed seed, so it's the same for everyone.
import random
import ../rules/clock { Span, half_hour, hour }
import ../rules/day { Day, Entry }
import ../rules/players { Name }
import ../rules/sessions { Match }
import ../rules/week { Week }
import ../rules/reading/setup { Setup, read_week }
import ../rules/requests/requests { Wish }

const draw_file: Str = embed "draw.txt"
const others_file: Str = embed "others.txt"
const courts_file: Str = embed "courts.txt"

pub const invented_setup = Setup {
  title: "Port Ellery Open",
  draw: draw_file,
  others: others_file,
  courts: courts_file,
}

const matches_each_day = [8, 8, 4, 4, 4, 2, 1]
const percent_still_in_town = [100, 100, 95, 90, 85, 70, 50]

// Monday has been played, with a shower, and Tuesday's sheet is on the desk.
pub fn invented_week() -> Week {
  var week = read_week(invented_setup) catch _ { panic("the invented tournament can be read") }
  week.is_invented = true
  enter_invented(edit week.today)
  week.today.schedule.advance(11 * hour)
  week.today.close_courts(["Court 4", "Harbor Park"], 12 * hour)
  invent_results(edit week.today) catch _ { panic("nobody is hitting once their match has begun") }
  week.close_day()
  enter_invented(edit week.today)
  week
}

fn enter_invented(edit day: Day) {
  entries = invented_entries(day)
  day.enter(entries) catch _ { panic("nothing has begun on the evening before") }
}

pub fn invented_entries(day: Day) -> List<Entry> {
  var rng = random.new(u64(day.number) + 1)
  var entries = invented_matches(day).map(game => Entry.listing(game))
  in_town = day.names().filter(name => {
    is_still_in = not day.schedule.conditions.draw.next_opponents(name).is_empty()
    rng.below(100) < percent_still_in_town[day.number] or is_still_in
  })

  for name in in_town {
    is_playing = entries.any(entry => entry is :listing(game) and game.has(name))
    entries.push(
      :wish(name, invented_wish(edit rng, is_playing, in_town.filter(other => other != name)))
    )
  }

  entries
}

fn invented_matches(day: Day) -> List<Match> {
  (draw, courts) = (day.schedule.conditions.draw, day.schedule.conditions.courts)
  var due = draw.due_matches().sorted_by(((a, b)) => draw.round_between(a, b) else 0)
  due.truncate(matches_each_day[day.number])
  first_start = if due.size > 4 { 11 * hour } else { 12 * hour + half_hour }
  courts_used = min(courts.size, 2)
  List.filled_by(due.size, i => Match {
    first: due[i].0,
    second: due[i].1,
    court: courts[i % courts_used].name,
    start: first_start + i / courts_used * 3 * half_hour,
  })
}

// Most people want the middle of the morning, which is the desk's whole problem.
fn invented_wish(edit rng: random.Rng, is_playing: Bool, others: [Name]) -> Wish {
  var wish = Wish { wants_match_court: rng.below(100) < if is_playing { 50 } else { 35 } }
  if is_playing { return wish }
  if rng.below(100) < 55 {
    from = hour * if wish.wants_match_court { 8 } else { [8, 9, 9, 10, 10, 13][rng.below(6)] }
    wish.hours = Span { from, until: from + 3 * hour }
  }

  if rng.below(100) < 12 and not others.is_empty() { wish.partner = others[rng.below(others.size)] }
  wish
}

// Decides each of the day's matches that has no result yet.
pub fn invent_results(edit day: Day) {
  var rng = random.new(u64(day.number) + 100)
  for game in day.schedule.conditions.matches.sorted_by(game => game.start) {
    if rng.below(2) == 0 {
      day.record_result(game.first, game.second)
    } else {
      day.record_result(game.second, game.first)
    }
  }
}
