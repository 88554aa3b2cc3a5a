// Who is left without a court, and why.
import ../clock { Span }
import ../day { Day, wants_court }
import ../players { Name }
import ../schedule { Schedule }
import ../sessions { SecondWarmUp, Slot }
import ./vacancies { all_slots, is_slot }

pub type Reason =
  | rained_off
  | nothing_open
  | nothing_open_in_time
  | nothing_open_near_match
  | kept_for_matches
  | all_wet
  | free_time_has_passed
  | taken_or_wet
  | all_taken
  // The planner leaves nobody like this. If it ever did, the other reasons would be untrue.
  | still_free

pub data Unplaced { key name: Name, reason: Reason }

pub fn unplaced(day: Day) -> List<Unplaced> {
  // Everyone in the queue is either on the sheet or in this list, and nobody is in both.
  claim every request in day.queue() {
    day.schedule.is_placed(request.name) != result.any(it => it.name == request.name)
  }

  // Whatever the queue says, nobody with a wish or a match is left off both.
  claim every player in day.players {
    if wants_court(player.name, day.wishes, day.schedule.conditions.matches) {
      day.schedule.sessions.any(
        it => (it.host == player.name or it.guest == player.name)
          and not it.is_second_warm_up_for(player.name)
      ) != result.any(it => it.name == player.name)
    }
  }

  claim every player in result {
    is_true(player.reason, day.schedule, :first_session(player.name))
  }

  day.queue().filter(request => not day.schedule.is_placed(request.name)).map(request => Unplaced {
    name: request.name,
    reason: reason_for(day.schedule, :first_session(request.name)),
  })
}

// Those who are down for a second warm-up and have none.
pub fn without_second_warm_up(schedule: Schedule) -> List<Unplaced> {
  claim every owed in schedule.second_warm_ups {
    schedule.sessions.any(it => it.has(owed.name) and it.is_second_warm_up_for(owed.name))
      != result.any(it => it.name == owed.name)
  }

  claim every player in result {
    any owed in schedule.second_warm_ups {
      owed.name == player.name and is_true(player.reason, schedule, :second_warm_up(owed))
    }
  }

  schedule.second_warm_ups
    .filter(owed => schedule.second_session_of(owed.name) is none)
    .map(owed => Unplaced { name: owed.name, reason: reason_for(schedule, :second_warm_up(owed)) })
}

// The session that a player is waiting for.
type Need = first_session(Name) | second_warm_up(SecondWarmUp)

fn reason_for(schedule: Schedule, need: Need) -> Reason {
  claim is_true(result, schedule, need)

  conditions = schedule.conditions
  open = all_slots(conditions.courts)
  in_time = open.filter(slot => match need {
    :first_session(name) => conditions.is_in_time(name, slot)
    :second_warm_up(owed) => conditions.suits_second_warm_up(owed, slot.span)
  })

  usable = in_time.filter(slot => not conditions.has_match_in(slot))
  dry = usable.filter(slot => not conditions.is_wet(slot))
  free = dry.filter(slot => not schedule.sessions.any(it => it.slot.overlaps(slot)))

  prove every slot: Slot {
    state = state_of(slot, schedule, need)
    (state == :mistimed) == (open.has(slot) and not in_time.has(slot))
      and (state == :match_on) == (in_time.has(slot) and not usable.has(slot))
      and (state == :wet) == (usable.has(slot) and conditions.is_wet(slot))
      and (state == :taken) == (dry.has(slot) and not free.has(slot))
      and (state == :passed) == (free.has(slot) and slot.span.from < schedule.now)
      and (state == :free) == (free.has(slot) and slot.span.from >= schedule.now)
  }

  if free.any(slot => slot.span.from >= schedule.now) { return :still_free }
  if need is :first_session(name) and schedule.washouts.has(name) { return :rained_off }
  if open.is_empty() { return :nothing_open }
  if in_time.is_empty() {
    return if need is :first_session(_) { :nothing_open_in_time } else { :nothing_open_near_match }
  }

  if usable.is_empty() { return :kept_for_matches }
  if dry.is_empty() { return :all_wet }
  if not free.is_empty() { return :free_time_has_passed }
  if usable.any(slot => conditions.is_wet(slot)) { :taken_or_wet } else { :all_taken }
}

// What each reason tells a coach, in the words of `wording.reason_text`.
spec fn is_true(reason: Reason, schedule: Schedule, need: Need) -> Bool {
  has_match = need is :first_session(name)
    and any game in schedule.conditions.matches { game.first == name or game.second == name }
  mistimed = any slot: Slot { state_of(slot, schedule, need) == :mistimed }
  match_on = any slot: Slot { state_of(slot, schedule, need) == :match_on }
  wet = any slot: Slot { state_of(slot, schedule, need) == :wet }
  taken = any slot: Slot { state_of(slot, schedule, need) == :taken }
  passed = any slot: Slot { state_of(slot, schedule, need) == :passed }
  free = any slot: Slot { state_of(slot, schedule, need) == :free }
  match reason {
    :rained_off => need is :first_session(name) and schedule.washouts.has(name) and not free
    :nothing_open => not (mistimed or match_on or wet or taken or passed or free)
    :nothing_open_in_time =>
      has_match and mistimed and not (match_on or wet or taken or passed or free)
    :nothing_open_near_match =>
      need is :second_warm_up(_) and not (match_on or wet or taken or passed or free)
    :kept_for_matches => match_on and not (wet or taken or passed or free)
    :all_wet => wet and not (taken or passed or free)
    :free_time_has_passed => passed and not free
    :taken_or_wet => taken and wet and not (passed or free)
    :all_taken => taken and not (wet or passed or free)
    :still_free => free
  }
}

// The first thing that keeps a player out of a slot.
type SlotState = not_offered | mistimed | match_on | wet | taken | passed | free

spec fn state_of(slot: Slot, schedule: Schedule, need: Need) -> SlotState {
  opaque

  (matches, span) = (schedule.conditions.matches, slot.span)
  if not is_slot(slot, schedule.conditions.courts) { return :not_offered }
  if is_mistimed(span, schedule, need) { return :mistimed }
  if any game in matches {
    game.court == slot.court
      and game.start < span.until
      and span.from < game.start + 90 + game.minutes_lost()
  } {
    return :match_on
  }

  if any closure in schedule.conditions.closures { closure.overlaps(slot) } { return :wet }
  if any session in schedule.sessions { session.slot.overlaps(slot) } { return :taken }
  if span.from < schedule.now { :passed } else { :free }
}

spec fn is_mistimed(span: Span, schedule: Schedule, need: Need) -> Bool {
  match need {
    :first_session(name) => any game in schedule.conditions.matches {
      game.has(name) and span.until + 30 > game.start
    }
    :second_warm_up(owed) => not (schedule.conditions.match_between(owed.name, owed.opponent)
        is some(game)
      and span.until == span.from + 30
      and game.start - 180 <= span.until <= game.start - 30)
  }
}
