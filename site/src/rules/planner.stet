// Players take turns in queue order, and each takes the court, time and partner that are best for
// them out of what's left. An optimizer could make the sum of everyone's hardships a little
// smaller, but the desk couldn't explain it to a coach, and this it can: "she was ahead of you".
import ./clock { half_hour, hour }
import ./credit { credit_for, partner_hardships, slot_hardships }
import ./pairing { Pairing }
import ./requests { Request }
import ./schedule { Schedule }
import ./sessions { Round, Session }
import ./vacancies { Vacancy, free_slots, vacancies }

type Planner {
  // This gives the conditions and the clock. The plan so far is in `sessions`.
  schedule: Schedule,
  queue: List<Request>,
  pairing: Pairing,
  sessions: List<Session>,
}

// Proposes a whole sheet, which adds to the sessions that the schedule already has.
pub fn propose(schedule: Schedule, queue: [Request]) -> List<Session> {
  waiting = queue.filter(request => not schedule.is_placed(request.name))
  pairing = Pairing(waiting, schedule.conditions.draw, schedule.washouts)
  var planner = Planner { schedule, queue, pairing, sessions: schedule.sessions }
  for round in Round.all {
    for request in queue {
      if has_turn(request, round) and planner.is_waiting(request.name) {
        planner.take_turn(request, round)
      }
    }
  }

  planner.sessions
}

fn has_turn(request: Request, round: Round) -> Bool {
  match round {
    :match_courts => request.wish.wants_match_court
    :warm_ups => request.is_warm_up()
    :practice => true
  }
}

fn Planner.is_waiting(self, name: Str) -> Bool { not @sessions.any(session => session.has(name)) }

fn Planner.take_turn(edit self, picker: Request, round: Round) {
  if @book_pair(picker, round) { return }

  // Missing a match court breaks no promise, since the player has another turn to come.
  if not @pairing.is_free(picker.name) {
    if round == :match_courts { return }
    @pairing.release(picker.name)
    if @book_pair(picker, round) { return }
  }

  if round != :match_courts and @join_lone_player(picker) { return }
  if @book_alone(picker, round) { return }
  if round == :warm_ups and @make_room_for(picker) { @take_turn(picker, round) }
}

// In the round for match courts, a player only takes one that's all they asked for.
fn Planner.vacancies_for(self, picker: Request, round: Round) -> List<Vacancy> {
  vacancies(@schedule.conditions, @schedule.now, @sessions).filter(vacancy => {
    span = vacancy.slot.span
    is_as_asked =
      vacancy.kind == :match_court and picker.wish.allows(span) and span.length() >= picker.length()
    (round != :match_courts or is_as_asked)
      and @schedule.conditions.is_in_time(picker.name, vacancy.slot)
  })
}

fn Planner.partners_for(self, picker: Request) -> List<Request> {
  if @pairing.partner_of(picker.name) is some(promised) {
    return @queue.filter(it => it.name == promised)
  }

  @queue.filter(
    it => @is_waiting(it.name)
      and @pairing.is_free(it.name)
      and @pairing.may_pair(picker.name, it.name)
  )
}

// How good a choice is. The fields are compared in order, and less is better.
type Score {
  own_hardship: Int,
  // How much worse this is for the partner than the best slot that they could still get.
  partners_loss: Int = 0,
  // This comes after the partner's loss, so a wish for someone doesn't drag them out of their
  // hours.
  wrong_company: Int = 0,
  is_odd_couple: Bool = false,
  hours_cooling: Int,
  partners_place: Int = 0,
  length: Int,
  offcuts: Int,
  start: Int,
}

Score is Ordered

type Choice { score: Score, session: Session }

fn Planner.book_pair(edit self, picker: Request, round: Round) -> Bool {
  open = @vacancies_for(picker, round)
  var choices = List<Choice>()
  for place, partner in @partners_for(picker) {
    usable = open.filter(it => @schedule.conditions.is_in_time(partner.name, it.slot))
    best_left = usable.map(it => slot_cost(partner, it)).min() else continue
    floor = if round == :match_courts { 0 } else { best_left }
    vacancy = usable.min_by(it => pair_score(picker, partner, it, floor)) else continue
    score = Score {
      ..pair_score(picker, partner, vacancy, floor),
      is_odd_couple: is_odd_couple(picker, partner, round),
      partners_place: place,
    }

    session = Session { slot: vacancy.slot, first: picker.name, second: partner.name }
    choices.push(Choice {
      score: if round == :match_courts { by_credit(score) } else { score },
      session,
    })
  }

  best = choices.min_by(choice => choice.score) else return false
  @add(best.session, round)
  true
}

// The other place on a match court goes to the next in the queue who wants it and whom it suits,
// however long before their match that is.
fn by_credit(score: Score) -> Score { Score { ..score, hours_cooling: 0 } }

fn is_odd_couple(picker: Request, partner: Request, round: Round) -> Bool {
  if round == :match_courts {
    not partner.wish.wants_match_court
  } else {
    picker.length() != partner.length()
  }
}

fn pair_score(picker: Request, partner: Request, vacancy: Vacancy, partners_best: Int) -> Score {
  own = lone_score(picker, vacancy)
  Score {
    ..own,
    wrong_company: credit_for(partner_hardships(picker, partner.name, partner.is_left_handed)),
    partners_loss: slot_cost(partner, vacancy) - partners_best,
    hours_cooling: own.hours_cooling + hours_cooling(partner, vacancy),
  }
}

fn lone_score(picker: Request, vacancy: Vacancy) -> Score {
  Score {
    own_hardship: slot_cost(picker, vacancy),
    hours_cooling: hours_cooling(picker, vacancy),
    length: vacancy.slot.span.length(),
    offcuts: vacancy.offcuts,
    start: vacancy.slot.span.from,
  }
}

fn slot_cost(request: Request, vacancy: Vacancy) -> Int {
  credit_for(slot_hardships(request, vacancy.slot.span, vacancy.kind))
}

// A warm-up is best within two hours of the match.
fn hours_cooling(request: Request, vacancy: Vacancy) -> Int {
  start = request.match_start else return 0
  max(0, start - vacancy.slot.span.until - 2 * hour).ceil_div(hour)
}

fn Planner.join_lone_player(edit self, picker: Request) -> Bool {
  found = @sessions.find_where(session => {
    session.second is none
      and not @schedule.is_fixed(session)
      and @schedule.conditions.objection(Session { ..session, second: picker.name }) is none
  })

  position = found else return false
  @sessions[position].second = picker.name
  true
}

fn Planner.book_alone(edit self, picker: Request, round: Round) -> Bool {
  open = @vacancies_for(picker, round)
  best = open.min_by(vacancy => lone_score(picker, vacancy)) else return false
  @add(Session { slot: best.slot, first: picker.name }, round)
  true
}

// A warm-up can't wait, so the last practice to be booked in a slot that it could use gives way.
fn Planner.make_room_for(edit self, picker: Request) -> Bool {
  found = @sessions.find_last_where(session => @can_give_way(session, picker))
  bumped = @sessions.remove(found else return false)
  for name in bumped.players() { @pairing.admit(name, @schedule.conditions.draw) }
  true
}

fn Planner.can_give_way(self, session: Session, picker: Request) -> Bool {
  if @schedule.is_fixed(session) { return false }
  if @queue.any(request => request.is_warm_up() and session.has(request.name)) { return false }
  var first_half = session.slot
  first_half.span.until = first_half.span.from + half_hour
  @schedule.conditions.is_in_time(picker.name, first_half)
}

fn Planner.add(edit self, session: Session, round: Round) {
  turn = (@sessions.filter_map(it => it.turn()).max() else 0) + 1
  @sessions.push(Session { ..session, origin: :picked(session.first, round, turn) })
}
