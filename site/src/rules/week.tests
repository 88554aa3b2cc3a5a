// Keeps a second set of books through generated weeks. They go by the house rules, and call nothing
// in credit.stet, and they note who was rained off from the rain itself.
import ./clock { Span }
import ./players { Name }
import ./sessions { Session }
import ./draw/draw { Draw }
import ./requests/requests { Wish }
import ./testing/desk_steps { Step, after, crowded_day, rains_on, successor }
import ./testing/fixtures { any_time, names }
import ./testing/ranges { When, Where }

type Books {
  brought_forward: Map<Name, Int>,
  morning_draw: Draw,
  rained_off: Set<Name> = Set(),
  // A session's lines are written in ink as it begins.
  inked: Map<Name, List<(Text, Int)>> = Map(),
}

fn is_left(name: Str) -> Bool { name is "Bea" | "Ivy" }

// Any later session is a second warm-up, which earns and costs nothing.
fn first_session(day: Day, name: Str) -> Session? {
  day.schedule.sessions.filter(it => it.players().has(name)).min_by(it => it.slot.span.from)
}

// The lines of a player's account for the day, each with its credit.
fn Books.lines(self, day: Day, name: Str) -> List<(Text, Int)> {
  var lines = List<(Text, Int)>()
  if @rained_off.has(name) { lines.push(("Session lost to rain", 5)) }
  if first_session(day, name) is some(session) {
    return lines + (@inked.get(name) else @session_lines(day, name, session))
  }

  has_match = day.schedule.conditions.matches.any(it => it.has(name))
  has_asked = day.wishes.get(name).map(wish => not wish.is_resting) else has_match
  if has_asked and lines.is_empty() { lines.push(("No court", 5)) }
  lines
}

fn Books.session_lines(self, day: Day, name: Str, session: Session) -> List<(Text, Int)> {
  (court, from, until) = (session.slot.court, session.slot.span.from, session.slot.span.until)
  wish = day.wishes.get(name) else Wish {}
  game = day.schedule.conditions.matches.first_where(it => it.has(name))
  var lines = List<(Text, Int)>()
  if from < 480 { lines.push(("Dawn slot", 3)) }
  if game is none and until - from == 30 { lines.push(("Only half an hour", 3)) }
  if court == "Far" { lines.push(("Distant court", 2)) }
  if wish.hours is some(hours)
      and not hours.from <= from < until <= hours.until
      and holds_a_session(day, hours, game?.start) {
    lines.push(("Outside the hours asked for", 2))
  }

  if wish.wants_match_court {
    price = min(4, @brought_forward[name])
    lines.push(if court == "Center" { ("Spent", -price) } else { ("No match court", 1) })
  }

  partner = session.players().first_where(it => it != name)
  if partner is none { lines.push(("No hitting partner", 1)) }
  if wish.partner is some(wanted) {
    if partner == wanted { return lines }
    if not @morning_draw.may_meet_next(name, wanted) {
      lines.push(("Not the partner asked for", 1))
    }
  }

  var opponents = @morning_draw.next_opponents(name)
  if game is some(listed) {
    opponents = [listed.first, listed.second].filter(it => it != name)
  }

  needs_left = wish.wants_left_hander or (opponents.size > 0 and opponents.all(it => is_left(it)))
  if needs_left and not is_left(partner else "") { lines.push(("No left-hander", 2)) }
  lines
}

// The generated courts and wishes all begin on the hour or the half hour.
fn holds_a_session(day: Day, hours: Span, match_start: Int?) -> Bool {
  day.schedule.conditions.courts.any(court => {
    (from, until) = (max(hours.from, court.hours.from), min(hours.until, court.hours.until))
    if match_start is some(start) {
      min(until, start - 30) - from >= 30
    } else {
      until - from >= 60
    }
  })
}

fn Books.ink(edit self, day: Day) {
  for session in day.schedule.sessions.filter(it => it.slot.span.from < day.schedule.now) {
    for name in session.players() {
      if not @inked.has(name) and first_session(day, name) == session {
        @inked[name] = @session_lines(day, name, session)
      }
    }
  }
}

fn Books.balance(self, day: Day, name: Str) -> Int {
  @brought_forward[name] + @lines(day, name).sum(line => line.1)
}

fn Books.expect_to_match(self, day: Day) {
  for name in names {
    account = day.statement_of(name)
    expect account.opening == @brought_forward[name]
    expect account.hardships.map(it => ("{it.label}", it.credit)).sorted()
      == @lines(day, name).filter(line => line.1 > 0).sorted()
    expect account.closing() == @balance(day, name)
  }
}

type UpToEightSteps = List<Step> where it.size <= 8

// Every day has two showers, since the second is the one that could credit a session again.
data Script { evening: UpToEightSteps, showers: [(Where, When); 2], daytime: UpToEightSteps }

fn Script.steps(self) -> List<Step> {
  rain = @showers.map(((place, until)) => Step.rain(place, place, until))
  (@evening + [Step.tick, rain[0]] + @daytime + [rain[1], Step.replan]).filter(
    it => it != :next_day
  )
}

test "every account agrees with a second set of books, through three wet days" (
  scripts: [Script; 3],
) {
  set_time_limit(120s)
  var week = Week { title: "Club Cup", today: crowded_day() }
  var balances = Map.of(names, name => (name, 0))
  for number, script in scripts {
    var books = Books {
      brought_forward: balances,
      morning_draw: week.today.schedule.conditions.draw,
    }

    for step in script.steps() {
      then = after(week.today, step)
      for session in week.today.schedule.sessions {
        if not rains_on(step, session, week.today, then) { continue }
        for name in session.players() {
          if first_session(week.today, name) != session { continue }
          books.rained_off.add(name)
          _ = books.inked.swap_remove(name)
        }
      }

      for edit entrant in books.morning_draw.entrants {
        entrant.name = successor(entrant.name, week.today, then)
      }

      week.today = then
      if week.today.schedule.now == 0 { books.morning_draw = week.today.schedule.conditions.draw }
      books.ink(week.today)
      books.expect_to_match(week.today)
    }

    balances = Map.of(names, name => (name, books.balance(week.today, name)))
    week.close_day()
    books.expect_to_match(week.day(number))
    expect week.today.opening_credit == balances
    week.today.enter(any_time(names[number + 1..]))
  }
}

test "closing Sunday locks its sheet, and changes no account" {
  var week = Week { title: "Club Cup", today: Day { ..crowded_day(), number: 6 } }
  accounts = names.map(name => week.today.statement_of(name))
  for _ in 0..2 { week.close_day() }
  expect week.today.schedule.now == end_of_day and week.past.is_empty()
  expect names.map(name => week.today.statement_of(name)) == accounts
}
