// The rounds for warm-ups and practice. Each player takes the best slot that's left, with the
// partner whom it suits best.
part of planner

fn Planner.deal(edit self, round: Round, edit pairing: Pairing) {
  for picker in @waiting_for(round) {
    if not @is_waiting(picker.name) { continue }
    turn = Turn { picker, round, open: @vacancies_for(picker) }
    @take_turn(turn, edit pairing, Planner.choose_best)

    // If she got nothing, her partner is no longer held for her.
    pairing.release(picker.name)
  }
}

fn Planner.choose_best(self, turn: Turn, pairing: Pairing) -> Session? {
  if @with_promised_partner(turn, pairing) is some(session) { return session }
  fresh = @with_best_partner(turn, pairing) else best_alone(turn)
  @place_to_join(turn, fresh) else fresh
}

// A pair that was settled first goes at dawn if either of them asks for it.
fn Planner.with_promised_partner(self, turn: Turn, pairing: Pairing) -> Session? {
  (picker, partner) = (turn.picker, @request(try pairing.partner_of(turn.picker.name)))
  best = try @slots_with(partner, turn, turn.limits())
    .min_by(it => pair_fit(picker, partner, it, goes_along: partner.wants_dawn))
  Session { slot: best.slot, host: picker.name, guest: partner.name }
}

// How well a partner suits the picker, in the slot that's best for the two. The fields are compared
// in order, and less is better. Partners who are level go by the queue.
type Suitability {
  pickers_dislike: Int,
  // How much more the partner would mind this slot than the best that she could still get.
  partners_loss: Int,
  // This comes after the partner's loss, so a wish for someone doesn't drag her out of her hours.
  unmet_wishes: Int,
  differs_in_length: Bool,
  hours_cooling: Int,
}

Suitability is Ordered

fn Planner.with_best_partner(self, turn: Turn, pairing: Pairing) -> Session? {
  (picker, limits) = (turn.picker, turn.limits())
  var choices = List<(Suitability, Session)>()
  for partner in @queue {
    if not @may_invite(picker, partner, pairing) or not pairing.is_free(partner.name) { continue }
    slots = @slots_with(partner, turn, limits)
    best = slots.min_by(it => pair_fit(picker, partner, it)) else continue
    least = slots.map(it => dislike(partner, it.slot.span, it.kind)).min() else continue
    (fit, span) = (pair_fit(picker, partner, best), best.slot.span)
    partners_loss = fit.partners_dislike - least

    // Nobody is taken from her dawn, or to the picker's, just to be company.
    if partners_loss > 0
        and (loses_dawn(partner, span) or is_dragged_to_dawn(partner, picker, span)) {
      continue
    }

    suitability = Suitability {
      pickers_dislike: fit.pickers_dislike,
      partners_loss,
      unmet_wishes: unmet_wishes(picker, partner),
      differs_in_length: picker.length() != partner.length(),
      hours_cooling: fit.hours_cooling,
    }

    choices.push((suitability, Session { slot: best.slot, host: picker.name, guest: partner.name }))
  }

  choices.min_by(it => it.0)?.1
}

fn best_alone(turn: Turn) -> Session? {
  picker = turn.picker
  best = try turn.open
    .sorted_by(it => lone_fit(picker, it))
    .first_where(it => turn.allows(Session { slot: it.slot, host: picker.name }))
  Session { slot: best.slot, host: picker.name }
}

// The best place beside someone who would have hit alone, unless a new session is better. If
// they're level, a new pair wins, but a new court for one doesn't.
fn Planner.place_to_join(self, turn: Turn, fresh: Session?) -> Session? {
  picker = turn.picker
  var places = List<(Int, Int, Int)>()
  for position, session in @sessions {
    if not @can_join(picker, session) { continue }
    joined = Session { ..copy session, guest: picker.name }
    if not turn.allows(joined) { continue }
    host = @request(session.host)
    hosts_change = unmet_wishes(host, picker) - unmet_wishes(host, none)
    places.push((@drawbacks(picker, joined), hosts_change, position))
  }

  (least, _, position) = try places.min()
  if fresh is some(session) {
    drawbacks = @drawbacks(picker, session)
    if drawbacks < least or (drawbacks == least and session.guest is not none) { return none }
  }

  Session { ..@sessions[position], guest: picker.name }
}

fn Planner.can_join(self, picker: Request, session: Session) -> Bool {
  session.guest is none
    and not @schedule.is_fixed(session)
    and @is_in_time(picker, session.slot)
    and @schedule.conditions.objection(@schedule.marked(Session { ..session, guest: picker.name }))
      is none
}

fn Planner.may_invite(self, picker: Request, partner: Request, pairing: Pairing) -> Bool {
  partner.is_second_warm_up == picker.is_second_warm_up
    and @is_waiting(partner.name)
    and pairing.may_pair(picker.name, partner.name)
}

// Those of the picker's slots that this partner could share.
fn Planner.slots_with(
  self,
  partner: Request,
  turn: Turn,
  limits: Map<Span, Set<Name>>,
) -> List<Vacancy> {
  turn.open.filter(
    it => @is_in_time(partner, it.slot) and limits.get(it.slot.span)?.has(partner.name) != false
  )
}

// How well a slot suits a player or a pair. The fields are compared in order, and less is better.
type Fit {
  pickers_dislike: Int,
  partners_dislike: Int = 0,
  hours_cooling: Int,
  length: Int,
  offcuts: Int,
  start: Int,
}

Fit is Ordered

fn lone_fit(picker: Request, vacancy: Vacancy, goes_along: Bool = false) -> Fit {
  Fit {
    pickers_dislike: dislike(picker, vacancy.slot.span, vacancy.kind, goes_along),
    hours_cooling: hours_cooling(picker, vacancy),
    length: vacancy.slot.span.length(),
    offcuts: vacancy.offcuts,
    start: vacancy.slot.span.from,
  }
}

fn pair_fit(picker: Request, partner: Request, vacancy: Vacancy, goes_along: Bool = false) -> Fit {
  own = lone_fit(picker, vacancy, goes_along)
  Fit {
    ..own,
    partners_dislike: dislike(partner, vacancy.slot.span, vacancy.kind),
    hours_cooling: own.hours_cooling + hours_cooling(partner, vacancy),
  }
}

// A warm-up is best within two hours of the match.
fn hours_cooling(request: Request, vacancy: Vacancy) -> Int {
  start = request.match_start else return 0
  max(0, start - vacancy.slot.span.until - 2 * hour).ceil_div(hour)
}

// What a player would earn for having this partner, or none, in place of the company that she
// wants.
fn unmet_wishes(player: Request, partner: read Request?) -> Int {
  credit_for(partner_hardships(player, partner?.name, partner?.is_left_handed == true))
}

// All that a player would mind about a session, in its slot and in her company.
fn Planner.drawbacks(self, player: Request, session: Session) -> Int {
  in_slot = dislike(player, session.slot.span, @schedule.conditions.kind_of(session.slot.court))
  partner = session.partner_of(player.name) else return in_slot + unmet_wishes(player, none)
  in_slot + unmet_wishes(player, @request(partner))
}
