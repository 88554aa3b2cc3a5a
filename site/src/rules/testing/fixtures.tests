// A small tournament for the rules' tests.
import ../clock { Span, read_time }
import ../conditions { Conditions }
import ../day { Day, Entry }
import ../players { Name, Player }
import ../sessions { Court, CourtKind, Match, Session, Slot }
import ../draw/draw { Draw }
import ../requests/requests { Wish }

pub fn at(time: Str) -> Int { read_time(time) else panic("not a time") }

// Reads "9-10:30".
pub fn span(times: Str) -> Span {
  (from, until) = times.cut('-')
  Span { from: at(from), until: at(until else "") }
}

pub fn slot(court: Str, times: Str) -> Slot { Slot { court, span: span(times) } }

pub fn court(name: Str, kind: CourtKind, times: Str) -> Court {
  Court { name, kind, hours: span(times) }
}

pub fn hit(host: Str, guest: Name?, court: Str, times: Str) -> Session {
  Session { slot: slot(court, times), host, guest }
}

pub fn pinned(session: Session) -> Session { Session { ..session, is_pinned: true } }

pub fn game(first: Str, second: Str, start: Str) -> Match {
  Match { first, second, court: "Center", start: at(start) }
}

pub fn behind(ahead: Match, first: Str, second: Str, not_before: Str = "") -> Match {
  Match.after(ahead, first, second, read_time(not_before))
}

// Ada plays Bea, Cat plays Dee, and so on.
pub fn small_conditions() -> Conditions {
  courts: List<Court> = [
    court("Center", :match_court, "9-10"),
    court("Near", :nearby, "7-13"),
    court("Far", :distant, "9-13"),
  ]

  Conditions(courts, Draw.of(["Ada", "Bea", "Cat", "Dee", "Eve", "Fay", "Gil", "Hal"]))
}

pub fn describe(sessions: [Session]) -> List<Text> {
  sessions.map(session => {
    players = session.players()
      .map(name => if session.is_second_warm_up_for(name) { "{name} again" } else { name })
    "{players.join(" & ")}: {session.slot.text()}"
  })
}

// The day's sessions, with the earliest first.
pub fn sheet(day: Day) -> List<Text> {
  describe(day.schedule.sessions.sorted_by(it => it.slot.span.from))
}

pub const names: List<Name> = ["Ada", "Bea", "Cat", "Dee", "Eve", "Fay", "Gil", "Hal", "Ivy", "Joy"]

// Bea and Ivy are left-handed. Ivy and Joy aren't in the draw.
pub fn day_on(courts: [Court]) -> Day {
  players = names.map(name => Player { name, is_left_handed: name is "Bea" | "Ivy" })
  Day.first(players, courts, small_conditions().draw)
}

pub fn small_day() -> Day { day_on(small_conditions().courts) }

pub fn any_time(players: [Name]) -> List<Entry> { players.map(name => Entry.wish(name, Wish {})) }

// A day on which just these sessions were asked for and booked.
pub fn day_with(sessions: [Session]) -> Day {
  var day = small_day()
  for session in sessions {
    for name in session.players() { day.wishes[name] = Wish {} }
    day.schedule.book(session)
  }

  day
}

pub fn two_pairs() -> Day {
  day_with([hit("Cat", "Eve", "Near", "7-8"), hit("Dee", "Gil", "Near", "9-10")])
}
