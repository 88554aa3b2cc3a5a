// Changes that the desk makes to the sheet by hand. Each is tried on a copy of the day, so that she
// can see what it would do before she keeps it.
import ../clock { Span, half_hour }
import ../conditions { Objection }
import ../day { Day, Wishes, has_request, keeps_what_was_played }
import ../players { Name }
import ../schedule { Schedule, keeps_the_past }
import ../sessions { Session, Slot }
import ../requests/requests { session_length }

// A session is named by either of its players. For one who is down for a second warm-up, it's that.
pub type Move =
  | move_session(Name, court: Text, from: Int)
  | swap_sessions(Name, Name)
  | move_player(Name, court: Text, from: Int)
  | swap_players(Name, Name)
  | join(Name, host: Name)

// What the desk has picked up.
pub type Held = session(Name) | player(Name)

pub fn Held.onto_time(self, court: Str, from: Int) -> Move {
  match self {
    :session(name) => :move_session(name, court, from)
    :player(name) => :move_player(name, court, from)
  }
}

// Whatever was moved is pinned, or the next plan would move it back.
pub fn after_move(take day: Day, move: Move) -> Day {
  claim if succeeds { moves_only(move, old day.schedule, result.schedule) }
  claim if succeeds { keeps_what_was_played(old day, result) }

  make(edit day, move)
  day.fill_gaps()
  day
}

// A move leaves whatever has begun, and every pin but those of the players that it names.
spec fn moves_only(move: Move, before: Schedule, after: Schedule) -> Bool {
  keeps_the_past(before, after) and every session in before.sessions {
    if session.is_pinned and not is_about(move, session) { after.sessions.has(session) }
  }
}

spec fn is_about(move: Move, session: Session) -> Bool {
  match move {
    :move_session(name, _, _) | :move_player(name, _, _) => session.has(name)
    :swap_sessions(a, b) | :swap_players(a, b) | :join(a, b) => session.has(a) or session.has(b)
  }
}

pub fn objection_to(take day: Day, move: Move) -> Objection? {
  make(edit day, move) catch objection { return objection }
  none
}

fn make(edit day: Day, move: Move) {
  claim moves_only(move, old day.schedule, day.schedule)

  rearrange(edit day.schedule, day.wishes, move)

  // A player's new session is pinned only after someone who's waiting has had the chance to join.
  // If a warm-up would take its slot meanwhile, it's pinned at once.
  if move is :move_player(name, _, _) {
    var offered = copy day
    offered.fill_gaps()
    if offered.schedule.current_session_of(name)?.origin == :by_hand { day = offered }
    day.schedule.set_pinned(name, true)
  }
}

fn rearrange(edit schedule: Schedule, wishes: Wishes, move: Move) {
  claim moves_only(move, old schedule, schedule)

  for name in players_named(move) {
    if not has_request(name, wishes, schedule) { fail Objection.not_asking(name) }
  }

  match move {
    :move_session(name, court, from) => move_session(edit schedule, name, court, from)
    :swap_sessions(a, b) => swap_sessions(edit schedule, a, b)
    :move_player(name, court, from) => move_player(edit schedule, name, court, from)
    :swap_players(a, b) => swap_players(edit schedule, a, b)
    :join(name, host) => join(edit schedule, name, host)
  }
}

fn players_named(move: Move) -> List<Name> {
  match move {
    :move_session(name, _, _) | :move_player(name, _, _) => [name]
    :swap_sessions(a, b) | :swap_players(a, b) | :join(a, b) => [a, b]
  }
}

fn lift(edit schedule: Schedule, name: Str) -> Session? {
  session = copy schedule.current_session_of(name)
  schedule.cancel(name)
  session
}

fn pin(edit schedule: Schedule, session: Session) {
  place(edit schedule, Session { ..session, origin: :by_hand, is_pinned: true })
}

fn place(edit schedule: Schedule, session: Session) {
  marked = schedule.marked(session)
  if schedule.objection(marked) is some(objection) { fail objection }
  for owed in marked.second_warm_ups {
    if not schedule.conditions.suits_second_warm_up(owed, session.slot.span) {
      fail Objection.unfit_for_second_warm_up(owed.name)
    }
  }

  schedule.book(marked)
}

fn move_session(edit schedule: Schedule, name: Str, court: Str, from: Int) {
  claim moves_only(:move_session(name, court, from), old schedule, schedule)

  session = lift(edit schedule, name) else return
  slot = longest_slot(schedule, session.players(), court, from)
  pin(edit schedule, Session { ..session, slot })
}

fn swap_sessions(edit schedule: Schedule, a: Str, b: Str) {
  claim moves_only(:swap_sessions(a, b), old schedule, schedule)

  if schedule.current_session_of(a) == schedule.current_session_of(b) { return }
  if schedule.current_session_of(a) is none or schedule.current_session_of(b) is none { return }
  (some(of_a), some(of_b)) =
    (lift(edit schedule, a), lift(edit schedule, b)) else panic("both are placed")
  pin(edit schedule, Session { ..of_a, slot: of_b.slot })
  pin(edit schedule, Session { ..of_b, slot: of_a.slot })
}

fn move_player(edit schedule: Schedule, name: Str, court: Str, from: Int) {
  claim moves_only(:move_player(name, court, from), old schedule, schedule)

  schedule.vacate(name)
  slot = longest_slot(schedule, [name], court, from)
  place(edit schedule, Session { slot, host: name })
}

// Either player may be without a court, and then the other gives theirs up.
fn swap_players(edit schedule: Schedule, a: Str, b: Str) {
  claim moves_only(:swap_players(a, b), old schedule, schedule)

  if schedule.current_session_of(a) == schedule.current_session_of(b) { return }
  if would_cost_first(schedule, a, b) { fail Objection.costs_first_warm_up(b) }
  if would_cost_first(schedule, b, a) { fail Objection.costs_first_warm_up(a) }
  (of_a, of_b) = (lift(edit schedule, a), lift(edit schedule, b))
  if of_a is some(session) { pin(edit schedule, with_stand_in(session, a, b)) }
  if of_b is some(session) { pin(edit schedule, with_stand_in(session, b, a)) }
}

fn would_cost_first(schedule: Schedule, coming: Str, leaving: Str) -> Bool {
  schedule.is_down_for_second_warm_up(coming)
    and schedule.second_session_of(coming) is none
    and schedule.conditions.match_of(leaving) is not none
    and not schedule.has_hit(leaving)
}

fn with_stand_in(session: Session, leaving: Str, coming: Str) -> Session {
  if session.host == leaving {
    Session { ..session, host: coming }
  } else {
    Session { ..session, guest: coming }
  }
}

fn join(edit schedule: Schedule, name: Str, host: Str) {
  claim moves_only(:join(name, host), old schedule, schedule)

  is_alone = schedule.current_session_of(host) is some(own) and own.guest is none
  if name == host or not is_alone { return }
  schedule.vacate(name)
  session = lift(edit schedule, host) else panic("the host is placed")
  pin(edit schedule, Session { ..session, guest: name })
}

// As long as the players want, if that fits, and otherwise half an hour.
fn longest_slot(schedule: Schedule, players: [Name], court: Str, from: Int) -> Slot {
  is_warm_up = players.all(name => schedule.conditions.match_of(name) is not none)
    or players.any(name => schedule.is_down_for_second_warm_up(name))
  wanted = session_length(is_warm_up)
  slot = Slot { court, span: Span { from, until: from + wanted } }
  if players.all(name => schedule.objection(Session { slot, host: name }) is none) { return slot }

  Slot { court, span: Span { from, until: from + half_hour } }
}

// Where a change leaves one player, and what it does to their credit.
pub data Effect { key name: Name, session: Session?, credit: Int }

pub fn effects(before: Day, after: Day) -> List<Effect> {
  var found = List<Effect>()
  for player in after.players {
    name = player.name
    (was, session) =
      (before.schedule.current_session_of(name), after.schedule.current_session_of(name))
    if was?.slot == session?.slot and was?.partner_of(name) == session?.partner_of(name) {
      continue
    }

    credit = after.statement_of(name).change() - before.statement_of(name).change()
    found.push(Effect { name, session, credit })
  }

  found
}

// The pins that a change has lost to the rules, each with its cause. A second warm-up that has
// become its player's first isn't lost.
pub fn broken_pins(before: Day, after: Day) -> List<(Session, Objection)> {
  before.schedule.sessions
    .filter(it => it.is_pinned and not after.schedule.sessions.has(it))
    .filter(it => not after.schedule.sessions.has(after.schedule.marked(it)))
    .filter_map(pin => (pin, try objection_to_pin(after, pin)))
}

fn objection_to_pin(day: Day, pin: Session) -> Objection? {
  if day.schedule.conditions.objection(pin) is some(objection) { return objection }
  if pin.second_warm_ups.first_where(it => not day.schedule.second_warm_ups.has(it))
      is some(lapsed) {
    return :no_second_warm_up(lapsed.name)
  }

  :not_asking(try pin.players().first_where(it => not has_request(it, day.wishes, day.schedule)))
}
