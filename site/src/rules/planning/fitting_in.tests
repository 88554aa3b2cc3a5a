// The sheet holds every warm-up that could fit, on generated days. The checks read only the
// finished sheet, as a coach would.
import ../clock { Span }
import ../day { Day, Entry }
import ../players { Name }
import ../sessions { Session }
import ../requests/requests { Wish }
import ../testing/desk_steps { Step, after, as_kept, has_all_of, time }
import ../testing/fixtures { names }
import ../testing/ranges { When, Who }
import ../testing/tight_days {
  DelayedDay, TightDay, could_fit, is_fixed, is_timely, playing, with_second_warm_up,
}

fn with_first_warm_up(day: Day) -> List<Name> {
  playing(day).filter(it => day.schedule.is_placed(it))
}

fn could_add(day: Day, name: Name, others: [Name]) -> Bool {
  could_fit(day, others + [name], day.schedule.sessions.filter(it => is_fixed(day, it)))
}

test "the evening's warm-ups go to all who fit beside those ahead in the queue" (tight: TightDay) {
  day = tight.planned()
  var expected = List<Name>()
  for name in playing(day) {
    if could_add(day, name, expected) { expected.push(name) }
  }

  expect with_first_warm_up(day) == expected
}

test "an account says that a choice was barred only if it would have cost a warm-up" (
  tight: TightDay,
) {
  day = tight.planned()
  for _, lost in day.sacrifices {
    barred = lost.session

    // Only its own players, and those in its slot, are free to move.
    rest = day.schedule.sessions.filter(it => not it.slot.overlaps(barred.slot)).filter_map(it => {
      staying = it.players().filter(name => not barred.has(name))
      Session { slot: it.slot, host: try staying.first(), guest: staying.get(1) }
    })

    expect not could_fit(day, with_first_warm_up(day), rest + [barred])
  }
}

type Steps = List<Step> where it.size <= 12

test "whatever the desk does, nobody goes without a warm-up that could be fitted in" (
  tight: TightDay,
  pinned: Who,
  steps: Steps,
) {
  set_time_limit(120s)
  var day = tight.planned()
  for step in [Step.pin(pinned, true)] + steps {
    day = after(day, step)
    for name in playing(day) {
      expect day.schedule.is_placed(name) or not could_add(day, name, with_first_warm_up(day))
    }
  }
}

fn is_desks_own_plan(step: Step) -> Bool {
  match step {
    :replan | :swap_players(_, _) | :swap_sessions(_, _) => true
    :move_player(_, _, _) | :move_session(_, _, _) | :join(_, _) => true
    else => false
  }
}

// Whether the change itself left this session alone.
fn could_stay(session: Session, before: Day, then: Day) -> Bool {
  then.schedule.conditions.objection(session) is none and session.players().all(name => {
    if session.is_second_warm_up_for(name) {
      return with_second_warm_up(then).has(name) and is_timely(then, name, session.slot.span)
    }

    wish = then.request_of(name)?.wish else return false
    (then.wishes.get(name) == before.wishes.get(name) or has_all_of(wish, name, before))
      and (session.is_pinned or not is_put_back(name, session.slot.span.until + 180, before, then))
  })
}

fn is_put_back(name: Str, beyond: Int, before: Day, then: Day) -> Bool {
  before.schedule.conditions.match_of(name) is some(was)
    and then.schedule.conditions.match_of(name) is some(game)
    and game.start > max(was.start, beyond)
}

// If the change took her slot, her warm-up still isn't given to someone who had none.
fn expect_warm_ups_to_be_kept(before: Day, then: Day) {
  others = with_first_warm_up(then).filter(it => before.schedule.is_placed(it))
  for name in with_first_warm_up(before)
      .filter(it => playing(then).has(it) and not others.has(it)) {
    expect before.schedule.session_of(name) is some(lost) and not could_stay(lost, before, then)
    expect not could_add(then, name, others)
  }
}

fn is_newcomer(name: Str, before: Day, then: Day) -> Bool {
  before.schedule.conditions.draw.entrant(name) is none
    and then.schedule.conditions.draw.entrant(name) is not none
}

fn is_parted_by_result(session: Session, before: Day, then: Day) -> Bool {
  session.guest is some(guest)
    and then.schedule.conditions.draw.may_meet_next(session.host, guest)
    and not session.players().any(name => is_newcomer(name, before, then))
}

fn expect_no_needless_move(before: Day, then: Day) {
  var stayed = then.schedule.sessions.filter(it => is_fixed(then, it)), moved = List<Session>()
  for session in before.schedule.sessions.map(it => as_kept(it, before, then)) {
    if stayed.any(it => it.slot == session.slot) { continue }
    unpinned = Session { ..session, is_pinned: false }
    now_there = then.schedule.sessions.first_where(it => it.slot == session.slot)
    still_there = session.players().filter(name => now_there?.has(name) == true)
    if could_stay(session, before, then) {
      if still_there == session.players() { stayed.push(unpinned) } else { moved.push(unpinned) }
    } else {
      left_alone =
        still_there.map(name => then.schedule.marked(Session { slot: session.slot, host: name }))
      stayed += left_alone.filter(it => could_stay(it, before, then))

      // If one player has to leave, the other keeps the court. A result that makes opponents of
      // the two sends both back to pick again, and a replacement sends the newcomer.
      alone = session.players()
        .map(first => Session {
          slot: session.slot,
          host: first,
          second_warm_ups: session.second_warm_ups.filter(it => it.name == first),
        })
        .filter(it => could_stay(it, before, then))
      keepers = alone.filter(it => alone.size == 1 or not is_newcomer(it.host, before, then))
      if keepers.size == 1 and not is_parted_by_result(session, before, then) {
        moved += keepers.filter(it => not still_there.has(it.host))
      }
    }
  }

  for session in moved {
    expect not could_fit(
      then,
      with_first_warm_up(then),
      stayed + [session],
      again: with_second_warm_up(then),
    )
  }
}

test "on the day, warm-ups are kept, and a session moves only to fit in another" (
  tight: TightDay,
  now: When,
  steps: Steps,
) {
  set_time_limit(120s)
  var day = tight.planned()
  day.schedule.advance(time(now % 3) - 30)

  // A match that's listed late can leave a player waiting behind others who have less credit.
  for name in names { day.opening_credit[name] = 3 - day.credit_of(name) }
  for step in steps.filter(it => it != :next_day) {
    then = after(day, step)
    if not is_desks_own_plan(step) {
      expect_warm_ups_to_be_kept(day, then)
      expect_no_needless_move(day, then)
    }

    day = then
  }
}

data Rewording { who: Who, margin: When?, names_partner: Bool, names_court: Bool }

test "on the day, wishes that the sheet already meets move nobody" (
  tight: TightDay,
  steps: Steps,
  rewordings: [Rewording; 3],
) {
  set_time_limit(120s)
  var day = tight.planned()
  day.schedule.advance(time(0) - 30)
  for step in steps.filter(it => it != :next_day) { day = after(day, step) }

  var entries = List<Entry>()
  for new in rewordings {
    session = day.schedule.session_of(names[new.who]) else continue
    if day.schedule.has_begun(session) { continue }
    (span, partner) = (session.slot.span, session.partner_of(names[new.who]))
    entries.push(:wish(names[new.who], Wish {
      hours: new.margin.map(it => Span { from: span.from - 15 * it, until: span.until + 15 * it }),
      partner: if new.names_partner { partner } else { none },
      wants_match_court: new.names_court and session.slot.court == "Center",
      wants_left_hander: partner == "Bea" or partner == "Ivy",
    }))
  }

  var reworded = copy day
  reworded.enter(entries)
  expect Set.of(reworded.schedule.sessions) == Set.of(day.schedule.sessions)
}

test "second warm-ups cost nobody a first, and go in queue order to all who fit" (
  delayed: DelayedDay,
  steps: Steps,
) {
  set_time_limit(120s)
  var day = delayed.planned()
  for step in [Step.reopen(0)] + steps.filter(it => it != :next_day) {
    then = after(day, step)
    if not is_desks_own_plan(step) {
      expect_warm_ups_to_be_kept(day, then)
      expect_no_needless_move(day, then)
    }

    day = then
    for name in playing(day) {
      expect day.schedule.is_placed(name) or not could_add(day, name, with_first_warm_up(day))
    }

    fixed = day.schedule.sessions.filter(it => is_fixed(day, it))
    var expected = List<Name>()
    for request in day.queue().filter(it => day.schedule.is_down_for_second_warm_up(it.name)) {
      if could_fit(day, with_first_warm_up(day), fixed, again: expected + [request.name]) {
        expected.push(request.name)
      }
    }

    expect with_second_warm_up(day) == expected
  }
}
