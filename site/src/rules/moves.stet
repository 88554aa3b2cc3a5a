// Changes that the desk makes to the sheet by hand. Each is tried on a copy of the day, so that she
// can see what it would do before she keeps it.
import ./clock { Span, half_hour }
import ./conditions { Objection }
import ./day { Day }
import ./players { Name }
import ./schedule { Schedule, keeps_the_past }
import ./sessions { Session, Slot }

// A session is named by either of its players.
pub type Move =
  | move_session(Name, court: Text, from: Int)
  | swap_sessions(Name, Name)
  | move_player(Name, court: Text, from: Int)
  | swap_players(Name, Name)
  | join(Name, host: Name)

// What the desk has picked up.
pub type Held = session(Name) | player(Name)

pub fn Held.onto_time(self, court: Str, from: Int) -> Move {
  match self {
    :session(name) => :move_session(name, court, from)
    :player(name) => :move_player(name, court, from)
  }
}

// Whatever was moved is pinned, or the next plan would move it back.
pub fn after_move(take day: Day, move: Move) -> Day {
  claim if succeeds { moves_only(move, old day.schedule, result.schedule) }

  make(edit day, move)
  day.fill_gaps()
  day
}

// A move leaves whatever has begun, and every pin but those of the players that it names.
spec fn moves_only(move: Move, before: Schedule, after: Schedule) -> Bool {
  keeps_the_past(before, after) and every session in before.sessions {
    if session.is_pinned and not is_about(move, session) { after.sessions.has(session) }
  }
}

spec fn is_about(move: Move, session: Session) -> Bool {
  match move {
    :move_session(name, _, _) | :move_player(name, _, _) => session.has(name)
    :swap_sessions(a, b) | :swap_players(a, b) | :join(a, b) => session.has(a) or session.has(b)
  }
}

pub fn objection_to(take day: Day, move: Move) -> Objection? {
  make(edit day, move) catch objection { return objection }
  none
}

fn make(edit day: Day, move: Move) {
  claim moves_only(move, old day.schedule, day.schedule)

  for name in players_named(move) {
    if day.request_of(name) is none { fail Objection.not_asking(name) }
  }

  match move {
    :move_session(name, court, from) => move_session(edit day, name, court, from)
    :swap_sessions(a, b) => swap_sessions(edit day, a, b)
    :move_player(name, court, from) => move_player(edit day, name, court, from)
    :swap_players(a, b) => swap_players(edit day, a, b)
    :join(name, host) => join(edit day, name, host)
  }
}

fn players_named(move: Move) -> List<Name> {
  match move {
    :move_session(name, _, _) | :move_player(name, _, _) => [name]
    :swap_sessions(a, b) | :swap_players(a, b) | :join(a, b) => [a, b]
  }
}

fn lift(edit day: Day, name: Str) -> Session? {
  session = copy day.schedule.session_of(name)
  day.schedule.cancel(name)
  session
}

fn pin(edit day: Day, session: Session) {
  day.schedule.book(Session { ..session, origin: :by_hand, is_pinned: true })
}

fn move_session(edit day: Day, name: Str, court: Str, from: Int) {
  claim moves_only(:move_session(name, court, from), old day.schedule, day.schedule)

  session = lift(edit day, name) else return
  slot = longest_slot(day, session.players(), court, from)
  pin(edit day, Session { ..session, slot })
}

fn swap_sessions(edit day: Day, a: Str, b: Str) {
  claim moves_only(:swap_sessions(a, b), old day.schedule, day.schedule)

  if day.schedule.session_of(a) == day.schedule.session_of(b) { return }
  if not (day.schedule.is_placed(a) and day.schedule.is_placed(b)) { return }
  (some(first), some(second)) = (lift(edit day, a), lift(edit day, b)) else panic("both are placed")
  pin(edit day, Session { ..first, slot: second.slot })
  pin(edit day, Session { ..second, slot: first.slot })
}

// The session is pinned only after someone who's waiting has had the chance to join it.
fn move_player(edit day: Day, name: Str, court: Str, from: Int) {
  claim moves_only(:move_player(name, court, from), old day.schedule, day.schedule)

  day.schedule.vacate(name)
  slot = longest_slot(day, [name], court, from)
  day.schedule.book(Session { slot, first: name })
  day.fill_gaps()
  day.set_pinned(name, true)
}

// Either player may be without a court, and then the other gives theirs up.
fn swap_players(edit day: Day, a: Str, b: Str) {
  claim moves_only(:swap_players(a, b), old day.schedule, day.schedule)

  if day.schedule.session_of(a) == day.schedule.session_of(b) { return }
  (of_a, of_b) = (lift(edit day, a), lift(edit day, b))
  if of_a is some(session) { pin(edit day, with_stand_in(session, a, b)) }
  if of_b is some(session) { pin(edit day, with_stand_in(session, b, a)) }
}

fn with_stand_in(session: Session, leaving: Str, coming: Str) -> Session {
  if session.first == leaving {
    Session { ..session, first: coming }
  } else {
    Session { ..session, second: coming }
  }
}

fn join(edit day: Day, name: Str, host: Str) {
  claim moves_only(:join(name, host), old day.schedule, day.schedule)

  if name == host or not day.schedule.sessions.any(it => it.first == host and it.second is none) {
    return
  }

  day.schedule.vacate(name)
  session = lift(edit day, host) else panic("the host is placed")
  pin(edit day, Session { ..session, second: name })
}

// As long as the players want, if that fits, and otherwise half an hour.
fn longest_slot(day: Day, players: [Name], court: Str, from: Int) -> Slot {
  wanted = players.filter_map(name => day.request_of(name)?.length()).max() else half_hour
  slot = Slot { court, span: Span { from, until: from + wanted } }
  if players.all(name => day.schedule.objection(Session { slot, first: name }) is none) {
    return slot
  }

  Slot { court, span: Span { from, until: from + half_hour } }
}

// Where a change leaves one player, and what it does to their credit.
pub data Effect { key name: Name, session: Session?, credit: Int }

pub fn effects(before: Day, after: Day) -> List<Effect> {
  var found = List<Effect>()
  for player in after.players {
    name = player.name
    (was, session) = (before.schedule.session_of(name), after.schedule.session_of(name))
    if was?.slot == session?.slot and was?.partner_of(name) == session?.partner_of(name) {
      continue
    }

    credit = after.statement_of(name).change() - before.statement_of(name).change()
    found.push(Effect { name, session, credit })
  }

  found
}
