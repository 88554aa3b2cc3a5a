// One player's turn, which is the same in every round but for how she chooses.
part of planner

// `open` has the slots that she may pick from. With `warm_ups`, a turn leaves out the choices that
// would cost one.
type Turn { picker: Request, round: Round, open: List<Vacancy>, warm_ups: WarmUps? = none }

fn Turn.allows(self, session: Session) -> Bool { @warm_ups?.allows(session) else true }

// Whom the picker may take, at each time at which it matters. The court makes no difference.
fn Turn.limits(self) -> Map<Span, Set<Name>> {
  var limits = Map<Span, Set<Name>>()
  warm_ups = @warm_ups else return limits
  for span in Set.of(@open.map(it => it.slot.span)) {
    if warm_ups.company_for(@picker.name, span) is :only(names) { limits[span] = names }
  }

  limits
}

// The free slots that are in time for a player's match.
fn Planner.vacancies_for(self, picker: Request) -> List<Vacancy> {
  vacancies(@schedule.conditions, @schedule.now, @sessions)
    .filter(it => @is_in_time(picker, it.slot))
}

// The picker chooses freely. If her choice would cost a warm-up, it's barred and she chooses again.
// `choose` returns her new session, or the one that she'd join, with her in it.
fn Planner.take_turn(
  edit self,
  take turn: Turn,
  edit pairing: Pairing,
  choose: fn(Planner, Turn, Pairing) -> Session?,
) {
  var chosen = choose(self, turn, pairing)
  turn.warm_ups = @warm_ups
  if copy chosen is some(wanted) and not turn.allows(wanted) {
    chosen = choose(self, turn, pairing)
    @note_bar(turn, pairing, wanted, chosen)
  }

  if chosen is some(session) { @add(session, turn.round, edit pairing) }
}

// A bar is noted for the picker, for a partner who was promised to her or goes with her, and for
// anyone whom it keeps from the place beside her on a match court.
fn Planner.note_bar(edit self, turn: Turn, pairing: Pairing, wanted: Session, chosen: Session?) {
  picker = turn.picker.name
  @note_barred(picker, wanted)
  if wanted.partner_of(picker) is some(partner)
      and (pairing.partner_of(picker) == partner or chosen?.has(partner) == true) {
    @note_barred(partner, wanted)
  }

  for claimed in @claims_on(chosen else return, pairing) {
    if claimed.guest is some(claimant) and not turn.allows(claimed) {
      @note_barred(claimant, claimed)
    }
  }
}

// A player's first loss is the one that she cares about most.
fn Planner.note_barred(edit self, name: Str, session: Session) {
  if not @sacrifices.has(name) { @sacrifices[name] = Sacrifice { session } }
}

fn Planner.add(edit self, session: Session, round: Round, edit pairing: Pairing) {
  // Either player may be leaving someone else.
  for name in session.players() { pairing.release(name) }
  if edit @warm_ups is some(warm_ups) { warm_ups.book(session) }
  if @sessions.find_where(it => it.slot == session.slot) is some(joined) {
    @sessions[joined] = @schedule.marked(session)
    return
  }

  turn = (@sessions.filter_map(it => it.turn()).max() else 0) + 1
  @sessions.push(Session {
    ..@schedule.marked(session),
    origin: :picked(session.host, round, turn),
  })
}
