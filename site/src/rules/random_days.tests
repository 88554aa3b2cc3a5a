// Plays generated days at the desk, and checks the brief's rules after every step. The checks are
// written out here, and don't call the schedule's own.
import json
import ./day { Day }
import ./players { Name }
import ./sessions { Session }
import ./booking/moves { broken_pins }
import ./planning/planner
import ./planning/unplaced { unplaced, without_second_warm_up }
import ./planning/vacancies { free_slots }
import ./testing/desk_steps {
  Listing, Morning, Step, after, as_kept, crowded_day, is_in_way, rains_on, successor, time,
}
import ./testing/fixtures { names }
import ./testing/ranges { When, Who }
import ./testing/tight_days { DelayedDay, TightDay, is_timely }

fn expect_a_sound_sheet(day: Day) {
  (sessions, conditions) = (day.schedule.sessions, day.schedule.conditions)
  var in_use = Set<Text>()
  for session in sessions {
    span = session.slot.span
    for user in session.players() + [session.slot.court] {
      for minute in span.from..span.until by 30 {
        expect not in_use.has("{user} {minute}")
        in_use.add("{user} {minute}")
      }
    }

    for game in conditions.matches {
      if session.counts_for(game.first) or session.counts_for(game.second) {
        expect span.until <= game.start
      }
    }

    for owed in session.second_warm_ups {
      if conditions.match_between(owed.name, owed.opponent) is some(game) {
        expect span.until <= game.start
      }
    }

    for (a, b) in conditions.draw.due_matches() {
      expect span.until <= day.schedule.now or not (session.has(a) and session.has(b))
    }
  }
}

fn expect_no_court_wasted(day: Day) {
  conditions = day.schedule.conditions
  free = free_slots(conditions, day.schedule.now, day.schedule.sessions)
  for player in unplaced(day) {
    expect not free.any(slot => conditions.is_in_time(player.name, slot))
    expect player.reason != :still_free
  }

  for player in without_second_warm_up(day.schedule) {
    expect not free.any(slot => is_timely(day, player.name, slot.span))
    expect player.reason != :still_free
  }
}

test "whatever the desk does, the sheet is sound and the past stays put" (
  morning: Morning,
  steps: List<Step>,
) {
  set_time_limit(120s)
  var day = each(crowded_day(), morning.day())
  for step in steps {
    finished = day.schedule.sessions.filter(it => it.slot.span.until <= day.schedule.now)
    day = after(day, step)
    expect_a_sound_sheet(day)
    expect_no_court_wasted(day)
    expect step == :next_day or finished.all(session => day.schedule.sessions.has(session))
  }
}

// Whether the desk asked for this session to change, or the step has made it break a rule.
fn undoes_pin(step: Step, pin: Session, then: Day) -> Bool {
  (conditions, span) = (then.schedule.conditions, pin.slot.span)
  if pin.second_warm_ups.any(it => not then.schedule.second_warm_ups.has(it)) { return true }
  match step {
    :rest(who) | :pin(who, _) | :move_player(who, _, _) | :move_session(who, _, _) =>
      pin.has(names[who])
    :swap_players(a, b) | :swap_sessions(a, b) | :join(a, b) =>
      pin.has(names[a]) or pin.has(names[b])
    :withdraw(_) | :unlist(_) => has_lapsed(pin, then)
    :list(_, _) => is_needed_by_match(pin, then)
    :win(_) => has_lapsed(pin, then) or pairs_opponents(pin, then)
    :take_back(_) | :replace(_, _) =>
      has_lapsed(pin, then) or pairs_opponents(pin, then) or is_needed_by_match(pin, then)
    :shorten_hours(_) => not conditions.courts.any(
      it => it.name == pin.slot.court
        and it.hours.from <= span.from
        and span.until <= it.hours.until
    )
    else => false
  }
}

fn is_needed_by_match(pin: Session, day: Day) -> Bool {
  day.schedule.conditions.matches.any(game => {
    has_player = pin.players().any(name => pin.leads_to(name, game))
    (has_player and pin.slot.span.until + 30 > game.start) or is_in_way(pin, game)
  })
}

fn pairs_opponents(pin: Session, day: Day) -> Bool {
  pin.guest is some(guest) and day.schedule.conditions.draw.may_meet_next(pin.host, guest)
}

fn has_lapsed(pin: Session, day: Day) -> Bool {
  pin.players().any(
    name => not day.wishes.has(name) and not day.schedule.conditions.matches.any(it => it.has(name))
  )
}

test "only rain stops a session under way, and a pin goes only for a cause" (
  morning: Morning,
  steps: List<Step>,
) {
  set_time_limit(120s)
  var day = morning.day()
  for step in steps {
    then = after(day, step)
    for session in day.schedule.sessions {
      if step == :next_day or rains_on(step, session, day, then) { continue }
      if session.slot.span.from < day.schedule.now {
        expect then.schedule.sessions.has(session)
      } else if session.is_pinned {
        kept = as_kept(session, day, then)
        expect then.schedule.sessions.has(kept) or undoes_pin(step, kept, then)
      }
    }

    day = then
  }
}

test "the desk is told of just the pins that she didn't move or unpin herself" (
  morning: Morning,
  steps: List<Step>,
) {
  set_time_limit(120s)
  var day = morning.day()
  for step in steps.filter(it => it != :next_day) {
    then = after(day, step)
    gone = day.schedule.sessions.filter(
      pin => pin.is_pinned
        and not then.schedule.sessions.any(
          it => Session { ..it, second_warm_ups: pin.second_warm_ups } == pin
        )
    )
    told = broken_pins(day, then).map(it => it.0)
    match step {
      :pin(_, _) | :move_player(_, _, _) | :move_session(_, _, _) => expect told.is_empty()
      :swap_players(_, _) | :swap_sessions(_, _) | :join(_, _) => expect told.is_empty()
      else => expect told == gone
    }

    day = then
  }
}

test "the schedule never has to turn down what the planner proposes" (steps: List<Step>) {
  set_time_limit(120s)
  var day = crowded_day()
  for step in steps { day = after(day, step) }
  day.schedule.adopt([])
  proposals = planner.propose(day.schedule, day.queue()).sessions
  day.schedule.adopt(proposals)
  expect day.schedule.sessions == proposals
}

test "seeding makes no difference to any sheet or account" (steps: List<Step>, seeds: [u8; 10]) {
  set_time_limit(120s)
  var unseeded = crowded_day(), seeded = crowded_day()
  for i, seed in seeds { seeded.players[i].seed = Int(seed) }
  for step in [Step.replan] + steps {
    (unseeded, seeded) = (after(unseeded, step), after(seeded, step))
    expect seeded.schedule == unseeded.schedule and seeded.opening_credit == unseeded.opening_credit
  }
}

test "only rain changes the account of a player whose session has begun" (
  evening: [Step; 6],
  listings: [Listing; 2],
  now: When,
  steps: List<Step>,
) {
  set_time_limit(120s)
  var day = crowded_day()
  for step in evening[..] + [Step.list(listings[0], listings[1])] { day = after(day, step) }
  day.schedule.advance(time(now))
  for step in steps.filter(it => it != :next_day) {
    then = after(day, step)
    for session in day.schedule.sessions {
      if session.slot.span.from >= day.schedule.now or rains_on(step, session, day, then) {
        continue
      }

      for name in session.players() { expect then.statement_of(name) == day.statement_of(name) }
    }

    day = then
  }
}

// Who is down for a second warm-up after a step, and against whom, by the house rules.
fn down_after(step: Step, day: Day, then: Day, take down: Map<Name, Name>) -> Map<Name, Name> {
  for name in names {
    if copy down.get(name) is some(opponent) { down[name] = successor(opponent, day, then) }
    begun = then.schedule.sessions
      .filter(it => it.has(name) and it.slot.span.from < then.schedule.now)
      .sorted_by(it => it.slot.span.from)
    if begun.size == 2 { continue }
    far_off = then.schedule.conditions.matches.filter(
      game => game.has(name) and begun.any(first => game.start > first.slot.span.until + 180)
    )

    for game in far_off {
      if day.schedule.conditions.match_between(game.first, game.second) is some(was)
          and was.start < game.start {
        down[name] = game.opponent_of(name)
      }
    }

    is_declined = step is :decline(who) and names[who] == name
    if is_declined or not far_off.any(game => game.opponent_of(name) == down.get(name)) {
      _ = down.swap_remove(name)
    }
  }

  down
}

test "through any delays, just those who are owed a second warm-up are down for one, at no cost" (
  delayed: DelayedDay,
  pinned: [Who; 2],
  steps: List<Step>,
) {
  set_time_limit(120s)
  var day = delayed.planned()
  var down = Map.of(day.schedule.second_warm_ups, it => (it.name, it.opponent))
  for step in pinned.map(who => Step.pin(who, true)) + steps.filter(it => it != :next_day) {
    then = after(day, step)
    down = down_after(step, day, then, down)
    expect Map.of(then.schedule.second_warm_ups, it => (it.name, it.opponent)) == down
    expect_a_sound_sheet(then)
    expect_no_court_wasted(then)
    for name in names {
      own = then.schedule.sessions.filter(it => it.has(name)).sorted_by(it => it.slot.span.from)
      expect own.map(it => it.is_second_warm_up_for(name)) is [] | [false] | [false, true]
      is_listed = without_second_warm_up(then.schedule).any(it => it.name == name)
      expect down.has(name) == (own.size == 2 or is_listed)
      if own.get(1) is some(later) and not then.schedule.is_fixed(later) {
        expect is_timely(then, name, later.slot.span)
      }

      if down.has(name) { expect then.statement_of(name) == day.statement_of(name) }
    }

    for session in day.schedule.sessions.filter(it => not rains_on(step, it, day, then)) {
      kept = as_kept(session, day, then)
      if then.schedule.sessions.has(kept) { continue }
      expect not day.schedule.has_begun(session)
      expect not session.is_pinned or undoes_pin(step, kept, then)
    }

    day = then
  }
}

data Win { name: Name, loser: Name }

// The results are kept on paper. Each step is followed by a replacement that's tried on a copy.
test "a replacement is refused just when the rules say, and changes one name and nothing else" (
  tight: TightDay,
  steps: List<(Step, Who, Who)>,
) {
  set_time_limit(120s)
  var day = tight.planned(), results = List<Win>()
  for (step, out, into) in steps {
    then = after(day, step)
    if step is :win(who) and then.schedule.conditions.draw != day.schedule.conditions.draw {
      loser = day.schedule.conditions.draw.next_opponents(names[who])[0]
      results.push(Win { name: names[who], loser })
    }

    day = then
    results.retain(it => day.schedule.conditions.draw.entrant(it.loser)?.lost_in is not none)
    (leaving, was, now) = (names[out], day.schedule.conditions, day.schedule.now)
    in_draw = was.draw.entrants.map(it => it.name)
    coming = if into < 7 {
      names.filter(name => not in_draw.has(name))[into % 2]
    } else {
      in_draw[into - 7]
    }

    start = was.match_of(leaving)?.start else (24 * 60)
    is_on_court = day.schedule.sessions.any(it => {
      faces_partner = it.partner_of(coming) is some(other)
        and other != leaving
        and was.draw.may_meet_next(leaving, other)
      it.has(coming)
        and it.slot.span.from < now < it.slot.span.until
        and (faces_partner or it.slot.span.until > start)
    })

    is_day_open = now < 24 * 60
    is_allowed = is_day_open
      and in_draw.has(leaving)
      and not results.any(it => it.name == leaving or it.loser == leaving)
      and start >= now
      and not in_draw.has(coming)
      and not is_on_court

    var tried = copy day
    tried.replace_player(leaving, coming) catch _ {
      expect not is_allowed and tried == day
      continue
    }

    expect is_allowed
    expect json.encode(tried.schedule.conditions)
      == json.encode(was).replace("\"{leaving}\"", "\"{coming}\"")
    expect tried.opening_credit == day.opening_credit and tried.wishes == day.wishes
    expect json.decode<Day>(json.encode(tried)) == tried
  }
}
