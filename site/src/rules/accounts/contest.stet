// Answers the coach's question: who got the slot that my player wanted, and why?
import ../day { Day }
import ../players { Name }
import ../sessions { Session }
import ../planning/dislike { dislike }
import ../planning/vacancies { free_slots }
import ../requests/requests { Request }

// Why someone else has the slot. Each name is that of the player who picked it.
pub type Verdict =
  | placed_by_desk
  | pinned_by_desk
  | own_session_pinned
  | stayed_dry
  | needed_for_warm_up
  | booked_later
  | left_behind(Name)
  | asked_for_match_court(Name)
  | warming_up(Name)
  | more_credit(Name)
  | won_the_lot(Name)
  | not_on_offer

pub data Rival { session: Session, verdict: Verdict }

// The sessions in the way of the slots that would have suited this player best, if their own is
// worse. The desk's decisions come first, and then the narrowest misses.
pub fn rivals(day: Day, name: Str) -> List<Rival> {
  request = day.request_of(name) else return []
  then = day.schedule.conditions_told_to(name)
  others = day.schedule.sessions.filter(it => not it.has(name))
  taken = free_slots(then, 0, [])
    .filter(slot => then.is_in_time(name, slot) and others.any(it => it.slot.overlaps(slot)))
  least = taken.map(it => dislike(request, it.span, then.kind_of(it.court))).min() else return []
  if day.schedule.session_of(name)?.slot is some(own)
      and dislike(request, own.span, then.kind_of(own.court)) <= least {
    return []
  }

  wanted = taken.filter(it => dislike(request, it.span, then.kind_of(it.court)) == least)
  queue = day.queue()
  others
    .filter(session => wanted.any(slot => slot.overlaps(session.slot)))
    .sorted_by(session => (not session.is_pinned, -(session.turn() else Int.max_value())))
    .map(session => Rival { session, verdict: verdict(day, queue, request, session) })
}

fn verdict(day: Day, queue: [Request], request: Request, session: Session) -> Verdict {
  // A coach is never told that someone had more credit, or the same, unless they did.
  claim if result is :more_credit(rival) { day.credit_of(rival) > request.credit }
  claim if result is :won_the_lot(rival) { day.credit_of(rival) == request.credit }

  // Whoever is said to have won the slot is in it.
  claim match result {
    :asked_for_match_court(rival)
      | :warming_up(rival)
      | :more_credit(rival)
      | :won_the_lot(rival) => session.has(rival)
    else => true
  }

  :picked(picker, round, turn) = session.origin else return :placed_by_desk
  if session.is_pinned { return :pinned_by_desk }
  own = day.schedule.session_of(request.name)
  if own is some(it) and (it.is_pinned or it.origin == :by_hand) { return :own_session_pinned }

  // The player gave way to a warm-up, and this one has that slot, or was booked after her turn.
  is_later = own?.turn() is some(own_turn) and own_turn < turn
  if day.sacrifices.get(request.name) is some(lost)
      and (is_later or lost.session.slot.overlaps(session.slot))
      and session.players().any(
        it => session.is_second_warm_up_for(it)
          or day.request_seen_by(request.name, it)?.is_warm_up() == true
      ) {
    return :needed_for_warm_up
  }

  if is_later { return :booked_later }
  if not session.has(picker) { return :left_behind(picker) }

  washouts = day.schedule.washouts
  if washouts.has(request.name) and not washouts.has(picker) { return :stayed_dry }

  // Asking for a match court wouldn't have won her a warm-up, since the queue decides those.
  is_cold = request.is_warm_up() and own is none
  if round == :match_courts and not request.wish.wants_match_court and not is_cold {
    return :asked_for_match_court(picker)
  }

  if round is (:warm_ups | :second_warm_ups) and not request.is_warm_up() {
    return :warming_up(picker)
  }

  if day.credit_of(picker) > request.credit { return :more_credit(picker) }

  is_ahead = queue.first_where(it => it.name == picker or it.name == request.name)?.name == picker
  if is_ahead and day.credit_of(picker) == request.credit {
    :won_the_lot(picker)
  } else {
    :not_on_offer
  }
}
