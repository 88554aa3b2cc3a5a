// The round for match courts, in which both places on a court go by credit. A player takes only a
// slot that's all she asked for. If there's none, she keeps her partner, and has another turn to
// come.
part of planner

fn Planner.deal_match_courts(edit self, edit pairing: Pairing) {
  for picker in @waiting_for(:match_courts) {
    if not @is_waiting(picker.name) { continue }
    open = @vacancies_for(picker).filter(it => is_as_asked(picker, it.slot, it.kind))
    if open.is_empty() { continue }
    @take_turn(
      Turn { picker, round: :match_courts, open },
      edit pairing,
      Planner.choose_match_court,
    )
  }

  @fill_sought_places(edit pairing)
}

fn is_as_asked(player: Request, slot: Slot, kind: CourtKind?) -> Bool {
  kind == :match_court and player.wish.allows(slot.span) and slot.span.length() >= player.length()
}

fn Planner.choose_match_court(self, turn: Turn, pairing: Pairing) -> Session? {
  if not pairing.is_free(turn.picker.name) {
    if @with_promised_partner(turn, pairing) is some(session)
        and not @jumps_queue(turn, session, pairing) {
      return session
    }

    // A player who is tied to her partner passes up a match court that the two can't share.
    if @is_tied(turn.picker, pairing, @first_to_end()) { return none }
  }

  @with_next_in_line(turn, pairing) else best_alone(turn)
}

// A partner's claim to the place beside the picker. The fields are compared in order, and less is
// better. Partners who are level go by the queue, however long before their matches the slot is.
type Standing {
  pickers_dislike: Int,
  // This is what the slot would earn her, so asking for dawn wins nobody the place.
  partners_hardship: Int,
  unmet_wishes: Int,
  did_not_ask: Bool,
}

Standing is Ordered

// The other place goes to the next in the queue who wants it and whom it suits.
fn Planner.with_next_in_line(self, turn: Turn, pairing: Pairing) -> Session? {
  (picker, limits, first_to_end) = (turn.picker, turn.limits(), @first_to_end())
  var choices = List<(Standing, Session)>()
  for partner in @queue {
    if not @may_invite(picker, partner, pairing) { continue }
    is_on_offer = pairing.is_free(partner.name)
      or (partner.wish.wants_match_court and not @is_tied(partner, pairing, first_to_end))
    if not is_on_offer { continue }

    // A player leaves someone else who asked for her only for a slot that's all she asked for.
    var slots = @slots_with(partner, turn, limits)
    if pairing.partner_of(partner.name) is some(seeker) and seeker != picker.name {
      slots.retain(it => is_as_asked(partner, it.slot, it.kind))
    }

    best = slots.min_by(it => pair_fit(picker, partner, it)) else continue
    if loses_dawn(partner, best.slot.span) { continue }
    standing = Standing {
      pickers_dislike: dislike(picker, best.slot.span, best.kind),
      partners_hardship: credit_for(slot_hardships(partner, best.slot.span, best.kind)),
      unmet_wishes: unmet_wishes(picker, partner),
      did_not_ask: not partner.wish.wants_match_court,
    }

    choices.push((standing, Session { slot: best.slot, host: picker.name, guest: partner.name }))
  }

  choices.min_by(it => it.0)?.1
}

// Whether a wish that the picker doesn't return would keep the place beside her from a claimant,
// either in this slot or in the one that she'd pick without it.
fn Planner.jumps_queue(self, turn: Turn, session: Session, pairing: Pairing) -> Bool {
  guest = @request(session.guest else return false)
  if not @is_unreturned(guest, turn.picker) { return false }
  var claims = @claims_on(session, pairing)
  if @with_next_in_line(turn, pairing) is some(other) {
    claims += @claims_on(other, pairing).filter(it => it == other)
  }

  next = @queue.first_where(player => claims.any(it => it.guest == player.name and turn.allows(it)))
  next is some(claimant) and claimant.name != guest.name
}

// A place beside someone who's alone is taken in the later rounds. If it's on a match court and
// such a wish could win it there, it goes to its first claimant now.
fn Planner.fill_sought_places(edit self, edit pairing: Pairing) {
  for session in copy @sessions {
    if session.guest is not none or @schedule.is_fixed(session) { continue }
    host = @request(session.host)
    is_sought =
      @queue.any(it => @is_unreturned(it, host) and @is_waiting(it.name) and @can_join(it, session))

    if not is_sought { continue }
    claimed =
      @claims_on(session, pairing).first_where(it => @warm_ups?.allows(it) else true) else continue
    @add(claimed, :match_courts, edit pairing)
  }
}

// The session as it would be with each player who asked for a match court and whom the guest's
// place suits, in queue order.
fn Planner.claims_on(self, session: Session, pairing: Pairing) -> List<Session> {
  (kind, first_to_end) = (@schedule.conditions.kind_of(session.slot.court), @first_to_end())
  claimants = @queue.filter(it => {
    it.wish.wants_match_court
      and is_as_asked(it, session.slot, kind)
      and @is_waiting(it.name)
      and (session.has(it.name) or not @is_tied(it, pairing, first_to_end))
  })

  claimants
    .map(it => Session { ..session, guest: it.name })
    .filter(it => @schedule.conditions.objection(it) is none)
}

// Whether a promise may cost this player a match court. It mayn't if it's only the other's wish, if
// the other may yet leave for a match court, or if the two have no time left to hit in.
fn Planner.is_tied(self, player: Request, pairing: Pairing, first_to_end: Slot?) -> Bool {
  promised = pairing.partner_of(player.name) else return false
  partner = @request(promised)
  slot = first_to_end else return false
  @stays_for(player, partner)
    and (@stays_for(partner, player) or not partner.wish.wants_match_court)
    and [player.name, promised].all(name => @schedule.conditions.is_in_time(name, slot))
}

fn Planner.is_unreturned(self, wisher: Request, picker: Request) -> Bool {
  @stays_for(wisher, picker) and not @stays_for(picker, wisher)
}

fn Planner.stays_for(self, player: Request, partner: Request) -> Bool {
  player.wish.partner == partner.name
    or (player.needs_left_hander() and partner.is_left_handed)
    or (partner.faces_left_hander and player.is_left_handed)
    or were_pinned(@schedule.washouts, player.name, partner.name)
}
