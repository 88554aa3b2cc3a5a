// A session's explanation stays true once it has begun, on generated days. Each is checked against
// a copy of the day that was put by as the session began.
import ../day { Day }
import ../players { Name }
import ../wording {
  impossible_wish_texts, left_hander_text, missed_partner_text, origin_text, sacrifice_text,
}
import ../accounts/contest { rivals }
import ../planning/dislike { dislike }
import ../planning/vacancies { free_slots }
import ../testing/desk_steps { Step, after, time }
import ../testing/fixtures { names }
import ../testing/tight_days { TightDay }

// What the account says of her own session and wishes.
fn own_words(day: Day, name: Str) -> List<Text?> {
  (some(session), some(request)) =
    (day.schedule.session_of(name), day.request_of(name)) else panic("her session has begun")
  [
    origin_text(day, session),
    left_hander_text(day, name),
    sacrifice_text(day, name),
    impossible_wish_texts(day, request).join(" "),
  ]
}

// Where the partner is now may change, but not why the two couldn't have hit together.
fn expect_the_same_bar_to_her_partner(then: Day, now: Day, name: Str) {
  wanted = then.wishes.get(name)?.partner else return
  (said, says) = (missed_partner_text(then, name) else "", missed_partner_text(now, name) else "")
  expect says.contains("next opponent") == said.contains("next opponent")
  has_lost_session = then.schedule.session_of(wanted) is some(own)
    and own.slot.span.from <= (then.schedule.session_of(name)?.slot.span.from else 0)
    and now.schedule.session_of(wanted) != own
  if now.wishes.get(wanted) != then.wishes.get(wanted) or has_lost_session { return }
  for bar in ["isn't free", "didn't ask"] { expect says.contains(bar) == said.contains(bar) }
}

// Whoever is named is in the way of a slot that she could have used then, and would have preferred.
fn expect_true_rivals(then: Day, now: Day, name: Str) {
  (some(own), some(request)) =
    (then.schedule.session_of(name), then.request_of(name)) else panic("she's about to begin")
  conditions = then.schedule.conditions
  own_dislike = dislike(request, own.slot.span, conditions.kind_of(own.slot.court))
  better = free_slots(conditions, 0, []).filter(slot => {
    conditions.is_in_time(name, slot)
      and dislike(request, slot.span, conditions.kind_of(slot.court)) < own_dislike
  })

  in_the_way = now.schedule.sessions.filter(
    it => not it.has(name) and better.any(slot => slot.overlaps(it.slot))
  )
  named = rivals(now, name)
  expect named.all(it => in_the_way.has(it.session)) and named.is_empty() == in_the_way.is_empty()
  if Set.of(now.schedule.sessions) == Set.of(then.schedule.sessions)
      and now.schedule.washouts == then.schedule.washouts {
    expect Set.of(named) == Set.of(rivals(then, name))
  }
}

type StepsAndWaits = List<(Step, Bool)> where it.size <= 12

test "nothing that comes later makes a begun session's explanation false" (
  tight: TightDay,
  steps: StepsAndWaits,
) {
  set_time_limit(120s)
  var day = tight.planned(), as_it_began = Map<Name, Day>()
  day.schedule.advance(time(0))
  for step in steps.flat_map(((step, waits)) => if waits { [Step.tick, step] } else { [step] }) {
    if step == :next_day { continue }
    now = after(day, step)
    for name in names {
      if not now.has_hit(name) { continue }
      if not day.has_hit(name) { as_it_began[name] = day }
      then = as_it_began[name]
      expect own_words(now, name) == own_words(then, name)
      expect_the_same_bar_to_her_partner(then, now, name)
      expect_true_rivals(then, now, name)
    }

    day = now
  }
}
