// A player's account for the day, from her request and her session. `credit.stet` has the prices.
part of day

pub fn Day.credit_of(self, name: Str) -> Int { @opening_credit.get(name) else 0 }

pub fn Day.statement_of(self, name: Str) -> Statement {
  claim result.closing() == @balance_due(name)
  claim result.hardships.count(it => it == :rained_off)
    == if @schedule.washouts.has(name) { 1 } else { 0 }

  statement(@credit_of(name), @request_of(name), @outing_of(name), @schedule.washouts.has(name))
}

spec fn Day.balance_due(self, name: Str) -> Int {
  opening = @opening_credit.get(name) else 0
  balance_due(opening, @request_of(name), @outing_of(name), @schedule.washouts.has(name))
}

fn Day.outing_of(self, name: Str) -> Outing? {
  // It's the player's own session on the sheet, and not a second warm-up, with that court's kind
  // and that partner's hand.
  claim (result is none) == @schedule.sessions.all(
    it => (it.host != name and it.guest != name) or it.is_second_warm_up_for(name)
  )
  claim if result is some(got) {
    any held in @schedule.sessions {
      (held.host == name or held.guest == name)
        and not held.is_second_warm_up_for(name)
        and got.span == held.slot.span
        and got.court
          == @schedule.conditions_for(name).courts
            .first_where(it => it.name == held.slot.court)?.kind
        and got.partner == if held.host == name { held.guest } else { some(held.host) }
    }
  }

  claim if result is some(got) {
    got.has_left_hander == @players.any(it => got.partner == it.name and it.is_left_handed)
  }

  session = try @schedule.session_of(name)
  partner = session.partner_of(name)
  Outing {
    span: session.slot.span,
    court: @schedule.conditions_for(name).kind_of(session.slot.court),
    partner,
    has_left_hander: partner is some(other) and is_left_handed(@players, other),
  }
}
