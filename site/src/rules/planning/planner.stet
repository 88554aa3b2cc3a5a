// Players take turns in queue order, and each takes the court, time and partner that are best for
// them out of what's left. An optimizer could make the sum of everyone's hardships a little
// smaller, but the desk couldn't explain it to a coach, and this it can: "she was ahead of you".
// The one limit is that no choice may cost a warm-up.
import ../clock { Span, hour }
import ../conditions { is_second_warm_up_time, rest_before_match }
import ../players { Name }
import ../schedule { Schedule }
import ../sessions { CourtKind, Round, Sacrifice, Session, Slot }
import ../accounts/credit { credit_for, partner_hardships, slot_hardships }
import ../requests/requests { Request }
import ./dislike { dislike, is_dragged_to_dawn, loses_dawn }
import ./pairing { Pairing, were_pinned }
import ./vacancies { Vacancy, earliest_free_slot, vacancies }
import ./warm_ups { WarmUps }

part choosing
part making_room
part match_courts
part turns

pub data Plan { sessions: List<Session>, sacrifices: Map<Name, Sacrifice> }

// Proposes a whole sheet, which adds to the sessions that the schedule already has. Its steps are
// those of the House rules. `holders` are the players who had a warm-up before the latest change.
pub fn propose(schedule: Schedule, queue: [Request], holders: [Name] = []) -> Plan {
  draw = schedule.conditions.draw
  var planner = Planner(schedule, queue)

  // Warm-ups come before any wish.
  planner.unseat_early_second_warm_ups()
  planner.keep_room_for_warm_ups(holders)

  // Some pairs are settled first.
  var pairing = Pairing(planner.hopefuls(), draw, schedule.washouts)

  // Then come the rounds, each in queue order.
  planner.deal_match_courts(edit pairing)
  planner.deal(:warm_ups, edit pairing)

  // Second warm-ups pair off among themselves, or join someone who's alone. So nobody's first
  // session is drawn into their hours.
  var among_themselves = Pairing(planner.waiting_for(:second_warm_ups), draw, Map())
  planner.deal(:second_warm_ups, edit among_themselves)
  planner.deal(:practice, edit pairing)

  // An account's sacrifice is about the player's first session.
  planner.sacrifices.retain((name, _) => not schedule.is_down_for_second_warm_up(name))
  Plan { sessions: planner.sessions, sacrifices: planner.sacrifices }
}

type Planner {
  // This gives the conditions and the clock. The plan so far is in `sessions`.
  schedule: read Schedule,
  queue: List<Request>,
  sessions: List<Session>,
  // When each player's first match starts, which is asked of every slot.
  first_starts: Map<Name, Int?>,
  // It's none if nobody is waiting for one.
  warm_ups: WarmUps? = none,
  sacrifices: Map<Name, Sacrifice> = Map(),
}

fn Planner.new(schedule: Schedule, queue: [Request]) -> Planner {
  Planner {
    schedule,
    queue: queue.map(request => as_planned(request, schedule)),
    sessions: schedule.sessions,
    first_starts: Map.of(queue, it => (it.name, schedule.conditions.first_start(it.name))),
  }
}

fn as_planned(request: Request, schedule: Schedule) -> Request {
  owed = schedule.second_warm_up_of(request.name) else return request
  request.for_second_warm_up(schedule.conditions.delayed_match(owed)?.start)
}

// Those who are waiting for a first session, less any whose match leaves no time to hit. A promise
// would be wasted on them.
fn Planner.hopefuls(self) -> List<Request> {
  slot = @first_to_end() else return []
  @queue.filter(it => not it.is_second_warm_up and @is_waiting(it.name) and @is_in_time(it, slot))
}

// Those who have a turn in a round, unless someone ahead takes them as her partner.
fn Planner.waiting_for(self, round: Round) -> List<Request> {
  @queue.filter(it => has_turn(it, round) and @is_waiting(it.name))
}

fn has_turn(request: Request, round: Round) -> Bool {
  match round {
    :match_courts => request.wish.wants_match_court
    :warm_ups => request.is_warm_up() and not request.is_second_warm_up
    :second_warm_ups => request.is_second_warm_up
    :practice => not request.is_second_warm_up
  }
}

fn Planner.is_waiting(self, name: Str) -> Bool {
  not @sessions.any(session => @schedule.is_current(session, name))
}

fn Planner.is_in_time(self, player: Request, slot: Slot) -> Bool {
  if player.is_second_warm_up {
    return player.match_start is some(start) and is_second_warm_up_time(start, slot.span)
  }

  start = @first_starts[player.name] else return true
  slot.span.until + rest_before_match <= start
}

fn Planner.request(self, name: Str) -> read Request {
  @queue.first_where(it => it.name == name) else panic("everyone in a plan is in the queue")
}

fn Planner.first_to_end(self) -> Slot? {
  earliest_free_slot(@schedule.conditions, @schedule.now, @sessions)
}
