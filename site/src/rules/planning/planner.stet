// Players take turns in queue order, and each takes the court, time and partner that are best for
// them out of what's left. An optimizer could make the sum of everyone's hardships a little
// smaller, but the desk couldn't explain it to a coach, and this it can: "she was ahead of you".
// The one limit is that no choice may cost a warm-up.
import ../clock { Span, hour }
import ../conditions { rest_before_match, is_second_warm_up_time }
import ../players { Name }
import ../schedule { Schedule }
import ../sessions { CourtKind, Round, Sacrifice, Session, Slot }
import ../accounts/credit { credit_for, dislike, is_chosen_dawn, partner_hardships, slot_hardships }
import ../requests/requests { Request }
import ./pairing { Pairing, were_pinned }
import ./vacancies { Vacancy, earliest_free_slot, vacancies }
import ./warm_ups { WarmUps }

type Planner {
  // This gives the conditions and the clock. The plan so far is in `sessions`.
  schedule: Schedule,
  queue: List<Request>,
  pairing: Pairing,
  sessions: List<Session>,
  // When each player's first match starts, which is asked of every slot.
  first_starts: Map<Name, Int?>,
  // It's none if nobody is waiting for one.
  warm_ups: WarmUps? = none,
  sacrifices: Map<Name, Sacrifice> = Map(),
}

pub data Plan { sessions: List<Session>, sacrifices: Map<Name, Sacrifice> }

// Proposes a whole sheet, which adds to the sessions that the schedule already has. If the warm-ups
// don't all fit, those in `holders` come before the others who are waiting.
pub fn propose(schedule: Schedule, queue: [Request], holders: [Name] = []) -> Plan {
  pairing = Pairing([], schedule.conditions.draw, Map())
  requests = queue.map(request => as_planned(request, schedule))
  first_starts = Map.of(queue, it => (it.name, schedule.conditions.first_start(it.name)))
  var planner = Planner {
    schedule,
    queue: requests,
    pairing,
    sessions: schedule.sessions,
    first_starts,
  }

  planner.unseat_early_second_warm_ups()
  planner.keep_room_for_warm_ups(holders)
  planner.pairing = Pairing(planner.hopefuls(), schedule.conditions.draw, schedule.washouts)
  planner.deal(:match_courts)
  planner.fill_sought_places()
  planner.deal(:warm_ups)
  planner.deal_second_warm_ups()
  planner.deal(:practice)

  // An account's sacrifice is about the player's first session.
  planner.sacrifices.retain((name, _) => not schedule.is_down_for_second_warm_up(name))
  Plan { sessions: planner.sessions, sacrifices: planner.sacrifices }
}

fn as_planned(request: Request, schedule: Schedule) -> Request {
  owed = schedule.second_warm_up_of(request.name) else return request
  request.for_second_warm_up(schedule.conditions.delayed_match(owed)?.start)
}

// A second warm-up is picked again if another delay has left it too early, unless it's pinned.
fn Planner.unseat_early_second_warm_ups(edit self) {
  for session in copy @sessions {
    for owed in session.second_warm_ups {
      if not @schedule.is_fixed(session)
          and not @schedule.conditions.suits_second_warm_up(owed, session.slot.span) {
        @unseat(owed.name)
      }
    }
  }
}

// Her partner keeps the court.
fn Planner.unseat(edit self, name: Str) {
  position = @sessions.find_where(it => @schedule.is_current(it, name)) else return
  if @sessions[position].without(name) is some(rest) {
    @sessions[position] = rest
  } else {
    _ = @sessions.remove(position)
  }
}

// Second warm-ups pair off among themselves, or join someone who's alone. So nobody's first session
// is drawn into their hours.
fn Planner.deal_second_warm_ups(edit self) {
  waiting = @queue.filter(it => it.is_second_warm_up and @is_waiting(it.name))
  others = replace(edit @pairing, Pairing(waiting, @schedule.conditions.draw, Map()))
  @deal(:second_warm_ups)
  @pairing = others
}

fn Planner.deal(edit self, round: Round) {
  for request in copy @queue {
    if has_turn(request, round) and @is_waiting(request.name) { @take_turn(request, round) }
  }
}

// Settles who gets a warm-up, and takes off any session that's in the way of one.
fn Planner.keep_room_for_warm_ups(edit self, holders: [Name]) {
  if not @is_warm_up_waiting() { return }
  var warm_ups = WarmUps(@schedule, @queue.map(it => it.name))
  playing = @queue.filter(it => {
    it.is_warm_up()
      and not @sessions.any(
        session => @schedule.is_current(session, it.name) and @schedule.is_fixed(session)
      )
  })

  firsts = playing.filter(it => not it.is_second_warm_up).map(it => it.name)
  seconds = playing.filter(it => it.is_second_warm_up).map(it => it.name)
  for name in firsts.sorted_by(it => (@is_waiting(it), not holders.has(it))) + seconds {
    if warm_ups.admit(name) { continue }
    @queue.retain(it => it.name != name)
    @unseat(name)
  }

  if not @is_warm_up_waiting() { return }

  // Practice gives way first, then a second warm-up, and of each kind the last to be booked.
  movable = @sessions
    .filter(it => not @schedule.is_fixed(it))
    .sorted_by(it => (not firsts.any(name => it.has(name)), it.second_warm_ups.is_empty()))
  for session in movable {
    if warm_ups.allows(session) {
      warm_ups.book(session)
    } else {
      @sessions.retain(it => it != session)
      for name in session.players() { @sacrifices[name] = Sacrifice { session, was_booked: true } }
    }
  }

  @warm_ups = warm_ups
}

fn Planner.is_warm_up_waiting(self) -> Bool {
  @queue.any(it => it.is_warm_up() and @is_waiting(it.name))
}

// Those who are waiting for a first session, less any whose match leaves no time to hit. A promise
// would be wasted on them.
fn Planner.hopefuls(self) -> List<Request> {
  slot = @first_to_end() else return []
  @queue.filter(it => not it.is_second_warm_up and @is_waiting(it.name) and @is_in_time(it, slot))
}

fn has_turn(request: Request, round: Round) -> Bool {
  match round {
    :match_courts => request.wish.wants_match_court
    :warm_ups => request.is_warm_up() and not request.is_second_warm_up
    :second_warm_ups => request.is_second_warm_up
    :practice => not request.is_second_warm_up
  }
}

fn Planner.is_waiting(self, name: Str) -> Bool {
  not @sessions.any(session => @schedule.is_current(session, name))
}

fn Planner.is_in_time(self, player: Request, slot: Slot) -> Bool {
  if player.is_second_warm_up {
    return player.match_start is some(start) and is_second_warm_up_time(start, slot.span)
  }

  start = @first_starts[player.name] else return true
  slot.span.until + rest_before_match <= start
}

fn Planner.request(self, name: Str) -> read Request {
  @queue.first_where(it => it.name == name) else panic("everyone in a plan is in the queue")
}

// With `warm_ups`, a turn leaves out the choices that would cost one.
type Turn { picker: Request, round: Round, open: List<Vacancy>, warm_ups: WarmUps? = none }

fn Turn.allows(self, session: Session) -> Bool { @warm_ups?.allows(session) else true }

// Whom the picker may take, at each time at which it matters. The court makes no difference.
fn Turn.limits(self) -> Map<Span, Set<Name>> {
  var limits = Map<Span, Set<Name>>()
  warm_ups = @warm_ups else return limits
  for span in Set.of(@open.map(it => it.slot.span)) {
    if warm_ups.company_for(@picker.name, span) is :only(names) { limits[span] = names }
  }

  limits
}

fn Planner.take_turn(edit self, picker: Request, round: Round) {
  var turn = Turn { picker, round, open: @vacancies_for(picker, round) }
  var chosen = @choose(turn)
  turn.warm_ups = @warm_ups
  if copy chosen is some(wanted) and not turn.allows(wanted) {
    chosen = @choose(turn)
    @note_bar(turn, wanted, chosen)
  }

  if chosen is some(session) {
    @add(session, round)
  } else if round != :match_courts {
    @pairing.release(picker.name)
  }
}

// A bar is noted for the picker, for a partner who was promised to her or goes with her, and for
// anyone whom it keeps from the place beside her on a match court.
fn Planner.note_bar(edit self, turn: Turn, wanted: Session, chosen: Session?) {
  picker = turn.picker.name
  @note_barred(picker, wanted)
  if wanted.partner_of(picker) is some(partner)
      and (@pairing.partner_of(picker) == partner or chosen?.has(partner) == true) {
    @note_barred(partner, wanted)
  }

  for claimed in @claims_on(chosen else return) {
    if claimed.guest is some(claimant) and not turn.allows(claimed) {
      @note_barred(claimant, claimed)
    }
  }
}

// A player's first loss is the one that she cares about most.
fn Planner.note_barred(edit self, name: Str, session: Session) {
  if not @sacrifices.has(name) { @sacrifices[name] = Sacrifice { session } }
}

// The picker's new session, or the one that she'd join, with her in it.
fn Planner.choose(self, turn: Turn) -> Session? {
  is_for_match_court = turn.round == :match_courts
  if is_for_match_court and turn.open.is_empty() { return none }
  if @pairing.partner_of(turn.picker.name) is some(promised) {
    if @best_pair(turn, [@request(promised)], is_promised: true) is some(pair)
        and not (is_for_match_court and @jumps_queue(turn, pair.session)) {
      return pair.session
    }

    // A player who is tied to their partner passes up a match court, and has another turn to come.
    if is_for_match_court and @is_tied(turn.picker, @first_to_end()) { return none }
  }

  pair = @best_pair(turn, @free_partners(turn))
  fresh = if pair is none { best_alone(turn) } else { pair }
  if not is_for_match_court and @place_to_join(turn, fresh) is some(joined) { return joined }
  fresh?.session
}

// In the round for match courts, a player only takes one that's all they asked for.
fn Planner.vacancies_for(self, picker: Request, round: Round) -> List<Vacancy> {
  vacancies(@schedule.conditions, @schedule.now, @sessions).filter(vacancy => {
    (round != :match_courts or is_as_asked(picker, vacancy.slot, vacancy.kind))
      and @is_in_time(picker, vacancy.slot)
  })
}

fn is_as_asked(player: Request, slot: Slot, kind: CourtKind?) -> Bool {
  kind == :match_court and player.wish.allows(slot.span) and slot.span.length() >= player.length()
}

// The session as it would be with each player who asked for a match court and whom its second place
// suits, in queue order.
fn Planner.claims_on(self, session: Session) -> List<Session> {
  (kind, first_to_end) = (@schedule.conditions.kind_of(session.slot.court), @first_to_end())
  claimants = @queue.filter(it => {
    it.wish.wants_match_court
      and is_as_asked(it, session.slot, kind)
      and @is_waiting(it.name)
      and (session.has(it.name) or not @is_tied(it, first_to_end))
  })

  claimants
    .map(it => Session { ..session, guest: it.name })
    .filter(it => @schedule.conditions.objection(it) is none)
}

// Whether a wish that the picker doesn't return would keep the place beside her from a claimant,
// either in this slot or in the one that she'd pick without it.
fn Planner.jumps_queue(self, turn: Turn, session: Session) -> Bool {
  guest = @request(session.guest else return false)
  if not @is_unreturned(guest, turn.picker) { return false }
  var claims = @claims_on(session)
  if @best_pair(turn, @free_partners(turn)) is some(other) {
    claims += @claims_on(other.session).filter(it => it == other.session)
  }

  next = @queue.first_where(player => claims.any(it => it.guest == player.name and turn.allows(it)))
  next is some(claimant) and claimant.name != guest.name
}

fn Planner.is_unreturned(self, wisher: Request, picker: Request) -> Bool {
  @stays_for(wisher, picker) and not @stays_for(picker, wisher)
}

// A place beside someone who's alone is taken in the later rounds. If it's on a match court and
// such a wish could win it there, it goes to its first claimant now.
fn Planner.fill_sought_places(edit self) {
  for session in copy @sessions {
    if session.guest is not none or @schedule.is_fixed(session) { continue }
    host = @request(session.host)
    is_sought =
      @queue.any(it => @is_unreturned(it, host) and @is_waiting(it.name) and @can_join(it, session))

    if not is_sought { continue }
    claimed = @claims_on(session).first_where(it => @warm_ups?.allows(it) else true) else continue
    @add(claimed, :match_courts)
  }
}

// Whether a promise may cost this player a match court. It mayn't if it's only the other's wish, if
// the other may yet leave for a match court, or if the two have no time left to hit in.
fn Planner.is_tied(self, player: Request, first_to_end: Slot?) -> Bool {
  promised = @pairing.partner_of(player.name) else return false
  partner = @request(promised)
  slot = first_to_end else return false
  @stays_for(player, partner)
    and (@stays_for(partner, player) or not partner.wish.wants_match_court)
    and [player.name, promised].all(name => @schedule.conditions.is_in_time(name, slot))
}

fn Planner.stays_for(self, player: Request, partner: Request) -> Bool {
  player.wish.partner == partner.name
    or (player.needs_left_hander() and partner.is_left_handed)
    or (partner.faces_left_hander and player.is_left_handed)
    or were_pinned(@schedule.washouts, player.name, partner.name)
}

fn Planner.first_to_end(self) -> Slot? {
  earliest_free_slot(@schedule.conditions, @schedule.now, @sessions)
}

fn Planner.free_partners(self, turn: Turn) -> List<Request> {
  (picker, round) = (turn.picker, turn.round)
  first_to_end = if round == :match_courts { @first_to_end() } else { none }
  @queue.filter(it => {
    may_leave = round == :match_courts and it.wish.wants_match_court
    it.is_second_warm_up == picker.is_second_warm_up
      and @is_waiting(it.name)
      and (@pairing.is_free(it.name) or (may_leave and not @is_tied(it, first_to_end)))
      and @pairing.may_pair(picker.name, it.name)
  })
}

// How good a choice is. The fields are compared in order, and less is better.
type Score {
  own_hardship: Int,
  // How much worse this is for the partner than the best slot that they could still get.
  partners_loss: Int = 0,
  // This comes after the partner's loss, so a wish for someone doesn't drag them out of their
  // hours.
  wrong_company: Int = 0,
  is_odd_couple: Bool = false,
  hours_cooling: Int,
  partners_place: Int = 0,
  length: Int,
  offcuts: Int,
  start: Int,
}

Score is Ordered

type Choice { score: Score, session: Session }

fn Planner.best_pair(self, turn: Turn, partners: [Request], is_promised: Bool = false) -> Choice? {
  (round, limits) = (turn.round, turn.limits())

  // Two who are promised to each other go at dawn if either wants to.
  var picker = copy turn.picker, choices = List<Choice>()
  if is_promised and partners.any(it => it.wants_dawn) { picker.wants_dawn = true }
  for place, partner in partners {
    // A player leaves the one who asked for them only for a match court that suits them.
    is_sought = @pairing.partner_of(partner.name) is some(seeker) and seeker != picker.name
    usable = turn.open.filter(
      it => @is_in_time(partner, it.slot)
        and (not is_sought or is_as_asked(partner, it.slot, it.kind))
        and limits.get(it.slot.span)?.has(partner.name) != false
    )
    floor = if round == :match_courts {
      0
    } else {
      usable.map(it => slot_cost(partner, it)).min() else continue
    }

    vacancy = usable.min_by(it => pair_score(picker, partner, it, floor)) else continue
    score = Score {
      ..pair_score(picker, partner, vacancy, floor),
      is_odd_couple: is_odd_couple(picker, partner, round),
      partners_place: place,
    }

    if not is_promised and score.partners_loss > 0 and differ_on_dawn(turn, partner, vacancy) {
      continue
    }

    session = Session { slot: vacancy.slot, host: picker.name, guest: partner.name }
    choices.push(Choice {
      score: if round == :match_courts { by_credit(score, partner, vacancy) } else { score },
      session,
    })
  }

  choices.min_by(choice => choice.score)
}

// Nobody is taken from a dawn that she asked for, or to the picker's, just to be company. The place
// beside the picker on a match court still goes by credit.
fn differ_on_dawn(turn: Turn, partner: Request, vacancy: Vacancy) -> Bool {
  span = vacancy.slot.span
  if partner.wants_dawn { return not is_chosen_dawn(partner, span) }
  turn.round != :match_courts and is_chosen_dawn(turn.picker, span)
}

fn best_alone(turn: Turn) -> Choice? {
  picker = turn.picker
  best = try turn.open
    .sorted_by(it => lone_score(picker, it))
    .first_where(it => turn.allows(Session { slot: it.slot, host: picker.name }))
  Choice {
    score: Score { ..lone_score(picker, best), wrong_company: lone_cost(picker) },
    session: Session { slot: best.slot, host: picker.name },
  }
}

// The other place on a match court goes to the next in the queue who wants it and whom it suits,
// however long before their match that is, and whether or not they asked for dawn.
fn by_credit(score: Score, partner: Request, vacancy: Vacancy) -> Score {
  partners_loss = credit_for(slot_hardships(partner, vacancy.slot.span, vacancy.kind))
  Score { ..score, partners_loss, hours_cooling: 0 }
}

fn is_odd_couple(picker: Request, partner: Request, round: Round) -> Bool {
  if round == :match_courts {
    not partner.wish.wants_match_court
  } else {
    picker.length() != partner.length()
  }
}

fn pair_score(picker: Request, partner: Request, vacancy: Vacancy, partners_best: Int) -> Score {
  own = lone_score(picker, vacancy)
  Score {
    ..own,
    wrong_company: company_cost(picker, partner),
    partners_loss: slot_cost(partner, vacancy) - partners_best,
    hours_cooling: own.hours_cooling + hours_cooling(partner, vacancy),
  }
}

fn lone_score(picker: Request, vacancy: Vacancy) -> Score {
  Score {
    own_hardship: slot_cost(picker, vacancy),
    hours_cooling: hours_cooling(picker, vacancy),
    length: vacancy.slot.span.length(),
    offcuts: vacancy.offcuts,
    start: vacancy.slot.span.from,
  }
}

fn slot_cost(request: Request, vacancy: Vacancy) -> Int {
  dislike(request, vacancy.slot.span, vacancy.kind)
}

fn company_cost(request: Request, partner: Request) -> Int {
  credit_for(partner_hardships(request, partner.name, partner.is_left_handed))
}

fn lone_cost(request: Request) -> Int { credit_for(partner_hardships(request, none, false)) }

// A warm-up is best within two hours of the match.
fn hours_cooling(request: Request, vacancy: Vacancy) -> Int {
  start = request.match_start else return 0
  max(0, start - vacancy.slot.span.until - 2 * hour).ceil_div(hour)
}

// The best place beside someone who would have hit alone, unless a new session is better. If
// they're level, a new pair wins, but a new court for one doesn't.
fn Planner.place_to_join(self, turn: Turn, fresh: Choice?) -> Session? {
  picker = turn.picker
  var places = List<(Int, Int, Int)>()
  for position, session in @sessions {
    if not @can_join(picker, session) { continue }
    if not turn.allows(Session { ..copy session, guest: picker.name }) { continue }
    host = @request(session.host)
    kind = @schedule.conditions.kind_of(session.slot.court)
    cost = dislike(picker, session.slot.span, kind) + company_cost(picker, host)
    hosts_change = company_cost(host, picker) - lone_cost(host)
    places.push((cost, hosts_change, position))
  }

  (cost, _, position) = try places.min()
  if fresh is some(choice) {
    fresh_cost = choice.score.own_hardship + choice.score.wrong_company
    if fresh_cost < cost or (fresh_cost == cost and choice.session.guest is not none) {
      return none
    }
  }

  Session { ..@sessions[position], guest: picker.name }
}

fn Planner.can_join(self, picker: Request, session: Session) -> Bool {
  session.guest is none
    and not @schedule.is_fixed(session)
    and @is_in_time(picker, session.slot)
    and @schedule.conditions.objection(@schedule.marked(Session { ..session, guest: picker.name }))
      is none
}

fn Planner.add(edit self, session: Session, round: Round) {
  // Either player may be leaving someone else.
  for name in session.players() { @pairing.release(name) }
  if edit @warm_ups is some(warm_ups) { warm_ups.book(session) }
  if @sessions.find_where(it => it.slot == session.slot) is some(joined) {
    @sessions[joined] = @schedule.marked(session)
    return
  }

  turn = (@sessions.filter_map(it => it.turn()).max() else 0) + 1
  @sessions.push(Session {
    ..@schedule.marked(session),
    origin: :picked(session.host, round, turn),
  })
}
